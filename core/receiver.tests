import ../label { Label }
import ../memory_store { MemoryStore }
import ../store { Handover, Written }
import ./bits { Bits }
import ./samples { block_datagram, label_of, poll_datagram }

const origin = MonotonicTime.distant_past() + 1h
const small = Image { id: 1, size: 4, block_size: 1 }
const other = Image { id: 2, size: 4, block_size: 1 }

type Call = write | sync | save_map | finish | read
data Broken {}

// A store whose calls can be made to fail. A failed sync loses what it should have saved.
type Flaky {
  inner: MemoryStore = MemoryStore.new(),
  failing: Call? = none,
  is_busy: Bool = false,
  bytes_read: Size = 0,
}

fn Flaky.attempt(edit self, call: Call) {
  if @failing != call { return }
  @failing = none
  if call == :sync { @inner.cut_power() }
  fail Broken {}
}

Flaky is Store {
  fn load_map(edit self, id: u64) -> List<u8>? { @inner.load_map(id) }
  fn create(edit self, image: Image) { @inner.create(image) }
  fn resume(edit self, image: Image) -> Bool { @inner.resume(image) }
  fn close(edit self, image: Image) { @inner.close(image) }

  fn write(edit self, image: Image, offset: Size, bytes: [u8]) -> Written fails Broken {
    @attempt(:write)
    if @is_busy { :busy } else { @inner.write(image, offset, bytes) }
  }

  fn sync(edit self, image: Image) fails Broken {
    @attempt(:sync)
    @inner.sync(image)
  }

  fn save_map(edit self, image: Image, map: [u8]) fails Broken {
    @attempt(:save_map)
    @inner.save_map(image, map)
  }

  fn finish(edit self, image: Image) fails Broken {
    @attempt(:finish)
    @inner.finish(image)
  }

  fn read(edit self, image: Image, offset: Size, edit into: [u8]) fails Broken {
    @attempt(:read)
    @bytes_read += into.size
    @inner.read(image, offset, edit into)
  }

  fn is_name_taken(edit self, image: Image, label: Label) -> Bool {
    @inner.is_name_taken(image, label)
  }

  fn finish_as(edit self, image: Image, label: Label) -> Handover { @inner.finish_as(image, label) }

  fn discard(edit self, image: Image, map: [u8]) { @inner.discard(image, map) }
  fn recreate(edit self, image: Image) { @inner.recreate(image) }
}

// Drives a Receiver by hand. Block i holds the byte i + 10.
type Bench { receiver: Receiver<Flaky>, now: MonotonicTime = origin, sequence: Size = 0 }

fn Bench.new(settings: ReceiverSettings = ReceiverSettings {}) -> Bench {
  Bench { receiver: Receiver.new(Flaky {}, settings) }
}

fn Bench.restarted(take self) -> Bench {
  var flaky = take @receiver.store
  flaky.inner.cut_power()
  Bench { receiver: Receiver.new(flaky) }
}

fn Bench.header(edit self, image: Image) -> Header {
  @sequence += 1
  Header { session: 5, sequence: @sequence, image }
}

// Returns the image that the last of the blocks completed.
fn Bench.send(edit self, image: Image, blocks: [Size]) -> ignorable Image? {
  var completed: Image? = none
  for block in blocks {
    bytes = List.filled(image.size_of(block), u8.wrap(block + 10))
    datagram = block_datagram(@header(image), block, bytes)
    completed = @receiver.receive(datagram, @now)
  }

  completed
}

fn Bench.poll(
  edit self,
  image: Image,
  pass: Size = 1,
  from: Size = 0,
  label: Label? = none,
) -> ignorable Image? {
  datagram = poll_datagram(@header(image), Poll { pass, from }, label)
  @receiver.receive(datagram, @now)
}

// Lets time pass, and describes the images that pass their checks, and the replies other than
// statuses.
fn Bench.wait(edit self, time: Duration = 10ms) -> ignorable Text {
  end = @now + time
  var out = List<u8>(), replies = List<Text>()
  while @receiver.wake_at() is some(wake) and wake <= end {
    @now = max(@now, wake)
    if @check() is some((image, label)) { replies.push("{image.id} is {label.name}") }
    if not @receiver.next_datagram(@now, edit out) { continue }

    match wire.decode_reply(out).body {
      :report(image, pass, found) => {
        var stored = Bits.filled(image.block_count(), true)
        found.copy_into(edit stored, 0)
        missing = List.filled_by(stored.size, i => i).filter(i => not stored.has(i))
        replies.push("{image.id}?{pass} lacks {missing}")
      }
      :complete(image) => replies.push("{image.id} complete")
      :refused(image, reason) => replies.push("{image.id} {reason.name}")
      :status(_) => {}
    }
  }

  @now = end
  replies.join("; ")
}

fn Bench.check(edit self) -> (Image, Label)? {
  earlier_bytes = @receiver.store.bytes_read
  checked = @receiver.check(@now)
  expect @receiver.store.bytes_read - earlier_bytes <= @receiver.settings.check_bytes
  checked
}

fn Bench.ask(edit self, image: Image, label: Label? = none) -> Text {
  @poll(image, label: label)
  @wait()
}

test "holes are reported until the last block completes the image" {
  var bench = Bench.new()
  expect bench.send(small, [3, 0, 0]) is none
  expect bench.ask(small) == "1?1 lacks [1, 2]"
  expect bench.send(small, [1, 2]) == small and bench.wait() == "1 complete"
  expect bench.receiver.store.inner.finished.get(1) == [10, 11, 12, 13]

  // The news may have been lost, so a poll gets it again. A stray block doesn't.
  expect bench.send(small, [1]) is none and bench.ask(small) == "1 complete"
  expect bench.receiver.stats()
    == ReceiverStats { blocks_stored: 4, duplicates: 2, bitmap_reports: 1 }
  expect bench.wait(2s) == "" and bench.receiver.wake_at() is none
}

test "an empty image is complete at its first poll" {
  var bench = Bench.new()
  empty = Image { ..small, size: 0 }
  expect bench.poll(empty) == empty and bench.wait() == "1 complete"
}

test "a poll waits for the blocks that it overtook, and isn't set back by an older one" {
  var bench = Bench.new()
  bench.poll(small, pass: 2)
  expect bench.wait(4ms) == ""
  bench.send(small, [0, 1])
  bench.poll(small, pass: 1)
  bench.poll(small, pass: 2)
  expect bench.wait(1ms) == "1?2 lacks [2, 3]" and bench.wait() == ""
}

test "a newer poll takes the place of one that's still waiting" {
  var bench = Bench.new()
  bench.poll(small, pass: 1)
  bench.poll(small, pass: 2)
  expect bench.wait() == "1?2 lacks [0, 1, 2, 3]"
}

test "a long answer is paced, and starts where the poll says" {
  var bench = Bench.new(ReceiverSettings { report_room: 1, report_rate: 4160, reorder_wait: 0s })
  image = Image { ..small, size: 20 }
  bench.send(image, List.filled_by(20, i => Size(i)).filter(i => i % 5 != 0))
  bench.poll(image, from: 2)
  expect bench.wait(98ms) == "1?1 lacks [5]"
  expect bench.wait(100ms) == "1?1 lacks [10, 15]" and bench.wait(1s) == "1?1 lacks []"
}

test "after a restart, it asks for the blocks that weren't saved, and only those" {
  var bench = Bench.new()
  bench.send(small, [0, 2])
  bench.wait(1s)
  bench.send(small, [1])
  bench.wait(999ms)

  bench = bench.restarted()
  expect bench.ask(small) == "1?1 lacks [1, 3]"
  expect bench.send(small, [1, 3]) == small

  bench = bench.restarted()
  expect bench.ask(small) == "1 complete"
  expect bench.receiver.store.inner.finished.get(1) == [10, 11, 12, 13]
}

test "a damaged map, or another image's, vouches for nothing" {
  var bench = Bench.new()
  bench.send(other, [0, 1])
  bench.receiver.save()
  others = bench.receiver.store.inner.maps.get(2) else panic("it was saved")
  bench.receiver.store.inner.save_map(small, others[each(0, 1)..])

  expect bench.ask(small) == "1?1 lacks [0, 1, 2, 3]"
  expect bench.receiver.stats().damaged_maps == 1
}

test "a block that met a busy or failing disk is still missing" {
  var bench = Bench.new()
  bench.receiver.store.is_busy = true
  bench.send(small, [0])
  bench.receiver.store.is_busy = false
  bench.receiver.store.failing = :write
  expect bench.send(small, [1]) fails Broken {}

  expect bench.send(small, [2, 3]) is none and bench.ask(small) == "1?1 lacks [0, 1]"
  bench.receiver.note_overflow(3, origin)
  expect bench.receiver.stats().dropped_for_disk == 4
}

test "an overflow goes to the sender as drops, and isn't blamed on the line" {
  var bench = Bench.new(), out = List<u8>()
  bench.send(small, [0])
  bench.sequence += 5
  bench.receiver.note_overflow(3, origin)
  bench.send(small, [1])

  expect bench.receiver.stats().lost_on_line == 2
  expect bench.receiver.next_datagram(origin + 50ms, edit out)
  expect wire.decode_reply(out).body is :status(status)
    and status.taken == 2
    and status.dropped == 3
}

test "after a failed save, it trusts only the saved map" {
  var bench = Bench.new()
  bench.send(small, [0])
  bench.receiver.save()
  bench.receiver.store.failing = each(Call.sync, :save_map)
  if each(false, true) {
    expect bench.send(small, [1, 2, 3]) fails Broken {}
  } else {
    bench.send(small, [1])
    expect bench.wait(1s) fails Broken {}
  }

  expect bench.ask(small) == "1?1 lacks [1, 2, 3]"
  expect bench.send(small, [1, 2, 3]) == small
  expect bench.receiver.store.inner.finished.get(1) == [10, 11, 12, 13]
}

test "an image isn't complete until the store has handed it over" {
  var bench = Bench.new()
  bench.receiver.store.failing = :finish
  expect bench.send(small, [0, 1, 2, 3]) fails Broken {}
  expect bench.wait() == "" and bench.poll(small) == small
  expect bench.receiver.store.inner.finished.get(1) == [10, 11, 12, 13]
}

test "an id with another size is refused, before a restart and after it" {
  var bench = Bench.new()
  bench.send(small, [0])
  bench.receiver.save()
  if each(false, true) { bench = bench.restarted() }

  impostor = each(Image { ..small, size: 5 }, Image { ..small, block_size: 2 })
  expect bench.send(impostor, [1]) is none and bench.ask(impostor) == "1 id_in_use"
  expect bench.ask(small) == "1?1 lacks [1, 2, 3]"
}

test "an image with too many blocks is refused, and a damaged datagram is only counted" {
  var bench = Bench.new(ReceiverSettings { max_blocks: 4 })
  expect bench.ask(Image { ..small, size: each(5, 1 << 56) }) == "1 too_many_blocks"
  expect bench.receiver.receive([1, 2, 3, 4, 5], origin) is none
  expect bench.receiver.stats() == ReceiverStats { damaged_datagrams: 1 }
  expect bench.ask(small) == "1?1 lacks [0, 1, 2, 3]"
}

test "an image that's closed to make room loses nothing" {
  var bench = Bench.new(ReceiverSettings { max_open_images: 1 })
  bench.send(small, [0])
  bench.send(other, [1])
  bench.poll(small)
  bench.poll(other)
  expect bench.wait() == "1?1 lacks [1, 2, 3]; 2?1 lacks [0, 2, 3]"
  expect bench.receiver.store.inner.open_count() == 1
}

test "it's the quietest image that's closed" {
  var bench = Bench.new(ReceiverSettings { max_open_images: 2 })
  bench.send(other, [0])
  bench.send(small, [0])
  if each(false, true) { bench.send(other, [1]) }
  bench.wait(1ms)
  bench.send(small, [1])

  bench.send(Image { ..small, id: 3 }, [0])
  expect bench.receiver.store.inner.maps.keys() == [2]
}

type Id = Int where 1 <= it <= 5
type Block = Int where 0 <= it < 3

test "blocks reach their own images, however those are opened and closed" (
  arrivals: List<(Id, Block)>,
  most_open: Id,
) {
  var bench = Bench.new(ReceiverSettings { max_open_images: most_open })
  for (id, block) in arrivals {
    bench.send(Image { ..small, id: u64(id) }, [block])
    bench.wait(1ms)
    expect bench.receiver.store.inner.open_count() <= most_open
  }

  for id in 1..=5 {
    missing = [0, 1, 2, 3].filter(block => not arrivals.any(((a, b)) => a == id and b == block))
    expect bench.ask(Image { ..small, id: u64(id) }) == "{id}?1 lacks {missing}"
  }
}

// ## Labeled images

const contents: List<u8> = [10, 11, 12, 13]
const m83 = label_of("m83", contents)
const m31 = label_of("m31", contents)
const first = Image { ..small, tag: m83.tag() }
const second = Image { ..other, tag: m31.tag() }

test "a labeled image waits for its label, and is complete only after its check" {
  var bench = Bench.new()
  expect bench.send(first, [0, 1, 2, 3]) is none and bench.wait(5s) == ""
  if each(false, true) { bench = bench.restarted() }

  expect bench.poll(first, label: m83) is none and bench.receiver.store.inner.images.is_empty()
  expect bench.wait() == "1 is m83; 1 complete" and bench.ask(first, m83) == "1 complete"
  expect bench.receiver.store.inner.images.get("m83") == contents
  expect bench.receiver.store.inner.finished.is_empty()
}

test "a label is saved in time, so the last block is enough after a restart" {
  var bench = Bench.new()
  bench.poll(first, label: m83)
  bench.wait(1s)

  bench = bench.restarted()
  bench.send(first, [0, 1, 2, 3])
  expect bench.wait() == "1 is m83" and bench.ask(first, m83) == "1 complete"
}

test "an id is in use if it's known with another label or without one, or comes without its own" {
  var bench = Bench.new()
  bench.poll(first, label: m83)
  bench.send(other, [0])
  bench.wait(1s)
  if each(false, true) { bench = bench.restarted() }

  for impostor in [small, Image { ..first, tag: m31.tag() }, second] { bench.send(impostor, [1]) }
  expect bench.ask(small) == "1 id_in_use" and bench.ask(second, m31) == "2 id_in_use"
  expect bench.ask(Image { ..first, tag: each(m31, m83).tag() }, m31) == "1 id_in_use"
  expect bench.ask(first, label_of("m83", "other contents")) == "1 id_in_use"
  expect bench.ask(first, m83) == "1?1 lacks [0, 1, 2, 3]"
  expect bench.ask(other) == "2?1 lacks [1, 2, 3]"
}

test "a poll that carries a bad name is damaged, and never reaches the store" {
  var bench = Bench.new()
  var poll = poll_datagram(bench.header(first), Poll { pass: 0, from: 0 }, m83)
  poll.truncate(79)
  poll.extend(each("../x", "a//b", "a/../../x"))
  wire.seal(edit poll)

  expect bench.receiver.receive(poll, origin) is none and bench.receiver.wake_at() is none
  expect bench.receiver.stats() == ReceiverStats { damaged_datagrams: 1 }
  expect bench.receiver.store == Flaky {}
}

test "during a check, blocks are stored and polls are answered" {
  settings = ReceiverSettings { check_bytes: 1, reorder_wait: 0s, max_open_images: each(1, 64) }
  var bench = Bench.new(settings), out = List<u8>()
  bench.send(first, [0, 1, 2, 3])
  bench.poll(first, label: m83)
  for block in 0..2 {
    expect bench.check() is none
    bench.send(second, [block])
    expect bench.receiver.stats().blocks_stored == 5 + block
  }

  // The report has no holes, so a sender that has restarted doesn't send the image again.
  expect bench.receiver.next_datagram(origin, edit out)
  expect wire.decode_reply(out).body is :report(image, _, found)
    and image == first
    and found.end == 4
    and found.holes == :ranges([])

  bench.send(second, [2, 3])
  bench.poll(second, label: m31)
  replies = bench.wait()
  expect replies.contains("1 is m83; 1 complete") and replies.ends_with("2 is m31; 2 complete")
  expect bench.receiver.store.bytes_read == 8
}

test "a failed read holds no other image up for long, and costs no block" {
  var bench = Bench.new()
  for (image, label) in [(first, m83), (second, m31)] {
    bench.send(image, [0, 1, 2, 3])
    bench.poll(image, label: label)
  }

  bench.receiver.store.failing = :read
  expect bench.check() fails Broken {}
  expect bench.wait(249ms) == "1?1 lacks []; 2?1 lacks []"
  expect bench.wait(1ms) == "2 is m31; 2 complete; 1 is m83"
}

test "after two mismatches an image is refused, until its map is removed" {
  var bench = Bench.new()
  wrong = label_of("m83", "other contents")
  for verdict in ["1?1 lacks [0, 1, 2, 3]", "1 checksum_mismatch"] {
    bench.send(first, [0, 1, 2, 3])
    expect bench.ask(first, wrong) == verdict and bench.receiver.stats().failed_checks > 0
    if each(false, true) { bench = bench.restarted() }
  }

  stored = bench.receiver.stats().blocks_stored
  bench.send(first, [0, 1, 2, 3])
  expect bench.ask(first, wrong) == "1 checksum_mismatch" and bench.ask(first, m83) == "1 id_in_use"
  expect bench.receiver.stats().blocks_stored == stored

  bench.receiver.store.inner.remove_map(1)
  expect bench.ask(first, m83) == ""
  bench.send(first, [0, 1, 2, 3])
  expect bench.ask(first, m83) == "1 is m83; 1 complete"
}

test "a name that's taken from the start is refused at once, and the blocks are kept" {
  var bench = Bench.new()
  bench.receiver.store.inner.images["m83"] = [9]
  bench.send(first, [0])
  expect bench.ask(first, m83) == "1 name_taken"
  bench.send(first, [1])
  if each(false, true) { bench = bench.restarted() }
  expect bench.ask(first, m83) == "1 name_taken"

  expect bench.receiver.store.inner.images.swap_remove("m83") == [9]
  expect bench.ask(first, m83) == "1?1 lacks [1, 2, 3]"
}

test "of two images with one name, the first to pass its check gets it" {
  var bench = Bench.new()
  rival = Image { ..other, tag: m83.tag() }
  bench.poll(first, label: m83)
  bench.poll(rival, label: m83)
  bench.wait()

  bench.send(rival, [0, 1, 2, 3])
  bench.send(first, [0, 1, 2, 3])
  expect bench.wait() == "2 is m83; 2 complete; 1 name_taken"
  expect bench.ask(first, m83) == "1 name_taken" and bench.ask(rival, m83) == "2 complete"
}

test "two images of 64 MiB are checked 1 MiB at a time, with no datagram to prompt it" {
  set_time_limit(120s)
  numbers = List.filled_by(2048, block => Size(block))
  var whole = List<u8>()
  for block in numbers { whole.grow_by(1 << 15, u8.wrap(block + 10)) }
  (a, b) = (label_of("a", whole), label_of("b", whole))
  earlier = Image { id: 1, size: 64 << 20, block_size: 1 << 15, tag: a.tag() }
  later = Image { ..earlier, id: 2, tag: b.tag() }

  var bench = Bench.new()
  bench.send(earlier, numbers)
  bench.poll(earlier, label: a)
  expect bench.check() is none and bench.receiver.store.bytes_read == 1_048_576

  bench.send(later, numbers[..1])
  expect bench.receiver.stats().blocks_stored == 2049
  bench.send(later, numbers[1..])
  bench.poll(later, label: b)
  expect bench.receiver.store.bytes_read == 1_048_576
  expect bench.wait() == "1 is a; 1 complete; 2 is b; 2 complete"
}
