import ./bits { Bits }
import ./report { describe }
import ./samples { label_of }
import ./wire { Reply, ReplyBody, Status }

const origin = MonotonicTime.distant_past() + 1h
const first_image = Image { id: 1, size: 58, block_size: 10 }

// The burst is long enough that these tests never wait for the pacer.
const quick = SenderSettings { rate: 1_000_000_000, block_size: 10, max_overlap: 2, burst: 1s }

data Unreadable {}

// Each byte of a block is the block's offset.
fn read_offsets(_id: u64, offset: Size, edit into: [u8]) -> Int {
  into.fill(u8(offset))
  into.size
}

fn sender_of(sizes: [Size]) -> Sender {
  var sender = Sender.new(quick, 5)
  for i, size in sizes { sender.add(u64(i + 1), size) }
  sender
}

// Describes each datagram that's due. "1:4" is block 4 of image 1, and "1?2@3" is the poll of its
// pass 2, from block 3.
fn Sender.drain(edit self, after: Duration = 0s) -> Text {
  var out = List<u8>(), sent = List<Text>()
  while @next_datagram(origin + after, edit out, read_offsets) {
    request = wire.decode_request(out) catch _ { panic("the sender's datagrams are valid") }
    id = request.header.image.id
    sent.push(match request.body {
      :poll(poll) => "{id}?{poll.pass}@{poll.from}"
      :block(block, bytes) => if bytes.all(b => b == block * 10) { "{id}:{block}" } else { "wrong" }
    })
  }

  sent.join(" ")
}

fn Sender.send_one(edit self) {
  var out = List<u8>()
  _ = @next_datagram(origin, edit out, read_offsets)
}

fn Sender.tell(
  edit self,
  body: ReplyBody,
  session: u32 = 5,
  poll_sequence: Size = 0,
) -> ignorable Outcome? {
  var out = List<u8>()
  wire.encode_reply(Reply { session, body, poll_sequence }, edit out)
  @receive(out, origin)
}

// A report on the first image, for the blocks in start..end.
fn holes(pass: Size, missing: [Size], start: Size = 0, end: Size = 6) -> ReplyBody {
  var stored = Bits.filled(end, true)
  for block in missing { stored.set(block, false) }
  :report(first_image, pass, describe(stored, start, 100))
}

fn after_first_pass() -> Sender {
  var sender = sender_of([58])
  _ = sender.drain()
  sender
}

test "the first pass sends every block without waiting, and the next image follows at once" {
  var sender = sender_of([58, 20, 20])
  expect sender.drain() == "1?0@0 1:0 1:1 1:2 1:3 1:4 1:5 1?1@0 2?0@0 2:0 2:1 2?1@0"
  expect sender.wake_at() == origin + 300ms

  expect sender.tell(:complete(first_image)) == :delivered(first_image)
  expect sender.drain() == "3?0@0 3:0 3:1 3?1@0"
}

test "an older image's holes go before a newer image's blocks" {
  var sender = sender_of([58, 30])
  for _ in 0..10 { sender.send_one() }
  sender.tell(holes(1, [1, 4]))
  expect sender.drain() == "1:1 1:4 1?2@0 2:1 2:2 2?1@0"
  expect sender.stats == SenderStats { blocks_sent: 11, blocks_resent: 2, polls_sent: 5 }
}

test "a repeated or late report doesn't send a block twice" {
  var sender = after_first_pass()
  sender.tell(holes(0, [0, 1, 2, 3, 4, 5]))
  expect sender.drain() == ""

  sender.tell(holes(1, [1], end: 3))
  expect sender.drain() == "1:1"
  sender.tell(holes(1, [1], end: 3))
  expect sender.drain() == ""
}

test "after a report that's cut short, the sender asks about the rest" {
  var sender = after_first_pass()
  sender.tell(holes(1, [1], end: 3))
  expect sender.drain() == "1:1" and sender.drain(299ms) == ""
  expect sender.drain(300ms) == "1?1@3"

  sender.tell(holes(1, [4], start: 3))
  expect sender.drain(300ms) == "1:4 1?2@0"
}

test "each pass waits for a last report of its own" {
  var sender = after_first_pass()
  sender.tell(holes(1, [1, 4]))
  expect sender.drain() == "1:1 1:4 1?2@0"
  sender.tell(holes(2, [1], end: 3))
  expect sender.drain() == "1:1" and sender.drain(300ms) == "1?2@3"
}

test "a repeated poll doesn't ask about the blocks that its pass has sent" {
  var sender = sender_of([58])
  for _ in 0..3 { sender.send_one() }
  expect sender.drain(300ms) == "1?0@2 1:2 1:3 1:4 1:5 1?1@0"
}

test "only the receiver's word ends a transfer, and not a report without holes" {
  var sender = after_first_pass()
  expect sender.tell(holes(1, [])) is none
  expect sender.drain() == "1?2@0"

  expect sender.tell(:complete(first_image), session: 4) is none
  expect sender.tell(:complete(Image { ..first_image, size: 57 })) is none
  expect sender.receive([1, 2, 3], origin) is none and sender.stats.damaged_replies == 1
  expect not sender.is_idle()

  expect sender.tell(:complete(first_image)) == :delivered(first_image)
  expect sender.tell(:complete(first_image)) is none
  expect sender.is_idle() and sender.wake_at() is none
}

test "the first pass skips what the receiver already has" {
  var sender = sender_of([58])
  for _ in 0..2 { sender.send_one() }
  sender.tell(holes(0, [0, 3]))
  expect sender.drain() == "1:3 1?1@0"
}

test "a block that was once reported stored can be asked for again" {
  var sender = after_first_pass()
  sender.tell(holes(1, [5]))
  expect sender.drain() == "1:5 1?2@0"
  sender.tell(holes(2, [0, 5]))
  expect sender.drain() == "1:0 1:5 1?3@0"
}

test "an empty image is polled until it's answered" {
  var sender = sender_of([0])
  expect sender.drain() == "1?0@0" and sender.drain(300ms) == "1?0@0"
}

test "an id can be added again only once it's refused or canceled" {
  var sender = sender_of([58, 10, 10])
  _ = sender.drain()
  expect sender.add(1, 58) fails AlreadyAdded { id: 1 }
  expect sender.tell(:refused(first_image, :id_in_use)) == :refused(first_image, :id_in_use)

  sender.cancel(2)
  sender.cancel(3)
  expect sender.is_idle() and sender.drain(1s) == ""
  sender.add(1, 10)
  expect sender.drain(1s) == "1?0@0 1:0 1?1@0"
}

test "each poll of a labeled image has its label, and its blocks are no longer" {
  label = label_of("m83.fits", "")
  var sender = Sender.new(quick, 5), out = List<u8>(), sent = List<(Int, Label?)>()
  sender.add(1, 10, label)
  while sender.next_datagram(origin, edit out, read_offsets) {
    request = wire.decode_request(out)
    expect request.header.image.is_labeled()
    sent.push((out.size, request.label))
  }

  expect sent == [(91, some(label)), (53, none), (91, some(label))]
}

test "a verdict on an earlier add of a labeled image doesn't end a later one" {
  label = label_of("m83.fits", "")
  image = Image { ..first_image, size: 10, tag: label.tag() }
  verdict = each(ReplyBody.complete(image), :refused(image, :name_taken))
  var sender = Sender.new(quick, 5)
  sender.add(1, 10, label)
  expect sender.drain() == "1?0@0 1:0 1?1@0" and sender.tell(verdict, poll_sequence: 0) is not none

  sender.add(1, 10, label)
  expect sender.drain() == "1?0@0 1:0 1?1@0" and sender.tell(verdict, poll_sequence: 2) is none
  expect sender.tell(verdict, poll_sequence: 3) is not none
}

test "a block that couldn't be read in full is tried again" {
  var sender = sender_of([10]), out = List<u8>()
  sender.send_one()
  expect sender.next_datagram(
    origin,
    edit out,
    (_, _, edit _) => fail Unreadable {},
  ) fails Unreadable {}
  expect sender.next_datagram(origin, edit out, (_, _, edit _) => 9) fails ShortRead {
    id: 1,
    offset: 0,
  }

  expect sender.drain() == "1:0 1?1@0"
}

test "a status with drops stretches the gap between datagrams" {
  var sender = Sender.new(SenderSettings { rate: 8000, block_size: 57, burst: 0s }, 5)
  sender.add(1, 1000)
  expect sender.drain() == "1?0@0" and sender.wake_at() == origin + 51ms

  sender.tell(:status(Status { first_sequence: 0, taken: 0, dropped: 1 }))
  expect sender.rate() == 4000 and sender.drain(50ms) == ""
  expect sender.drain(51ms) == "1:0" and sender.wake_at() == origin + 251ms
}

// The plain choice, which looks at every image each time.
fn Sender.plain_choice(self, now: MonotonicTime) -> u64? {
  if @active.first_where(outgoing => outgoing.ready_at() <= now) is some(outgoing) {
    return outgoing.image.id
  }

  if @can_start_image() { @waiting.first()?.image.id } else { none }
}

fn Sender.plain_wake_at(self) -> MonotonicTime? {
  if @can_start_image() { return @pacer.due }
  max(@pacer.due, try @active.map(outgoing => outgoing.ready_at()).min())
}

type Small = Int where 0 <= it <= 5
type Step = send(Small) | wait(Small) | hear(Small, Small) | cancel(Small)

test "remembering the last image chosen changes no choice" (steps: List<Step>) {
  var sender = Sender.new(SenderSettings { ..quick, max_overlap: 4 }, 5)
  for id in 0..6 { sender.add(u64(id), 58) }

  var now = origin, out = List<u8>()
  for step in steps {
    match step {
      :send(count) => for _ in 0..=2 * count {
        expected = sender.plain_choice(now)
        is_sent = sender.next_datagram(now, edit out, read_offsets)
        expect expected == if is_sent { wire.decode_request(out).header.image.id } else { none }
        expect sender.wake_at() == sender.plain_wake_at()
      }
      :wait(time) => now += time * 100ms
      :hear(at, missing) => if sender.active.get(at) is some(outgoing) {
        var stored = Bits.filled(6, true)
        stored.set(missing, false)
        sender.tell(:report(outgoing.image, outgoing.pass, describe(stored, 0, 100)))
      }
      :cancel(id) => sender.cancel(u64(id))
    }

    expect sender.wake_at() == sender.plain_wake_at()
  }
}
