import codec
import file_details
import system { FakeDisk }
import ./core/samples { block_datagram, label_of }
import ./core/wire { Header }
import ./folder_store/rig {
  Run, bytes_of, connect, contents, exists, finish, folder, half_done, has_image, image_of, m83,
  names, nested, new_store, outcomes, put, read_contents, ready_store, run_until, size, start,
  thousand_blocks, wrong, zeros,
}
import ./longhaul { Receiver, ReceiverSettings }
import ./memory_store { MemoryStore }
import ./simulation { Simulation, SlowDisk }

with Fs, Disk, FileInfo, FileControl = FakeDisk.new()

test "an image gets its name only when it's complete" {
  var run = half_done()
  expect run_until(edit run, 1s) and has_image(none)
  expect names() == ["7.image", "7.map"] and Disk.open_count() == 0
}

test "a complete image isn't fetched again, even after it's moved away" {
  var run = start(none)
  expect run_until(edit run, 1s)
  folder().rename("7.image", "archived")

  run = start(none)
  expect run_until(edit run, 1s) and run.receiver.stats().blocks_stored == 0
}

test "an image whose receipt is removed is fetched again, with or without a restart" {
  var run = start(none)
  expect run_until(edit run, 1s)
  for name in names() { folder().remove(name) }

  if each(true, false) { run = start(none) } else { run.sender.add(7, size) }
  expect run_until(edit run, 1s) and names() == ["7.image", "7.map"] and has_image(none)
}

test "a folder that's emptied as soon as its image is complete stays empty" {
  var run = start(none)
  expect run.next_event(1s, read_contents) is some(:completed(_))
  for name in names() { folder().remove(name) }

  // The sender polls once more before it hears.
  run.back.settings.delay = 15ms
  expect run_until(edit run, 1s) and run.sender.stats.polls_sent == 2 and names().is_empty()
}

test "a map isn't believed if its file is gone or cut short" {
  _ = half_done()
  if each(true, false) { folder().remove("7.part") } else { put("7.part", contents[..100]) }

  var run = start(none)
  expect run_until(edit run, 1s) and has_image(none)
  expect run.receiver.stats().blocks_stored == 10
}

test "an image starts again if its file is moved or cut short while it's open" {
  var run = half_done()
  if each(true, false) {
    folder().with_open("7.part", file => file.resize(100))
  } else {
    folder().rename("7.part", "moved")
  }

  expect run_until(edit run, 1s) fails io.Error { path: "7.part", reason: :changed, .. }
  expect run_until(edit run, 1s) and has_image(none)
}

// Every block is saved, but the file still has its old name.
fn stop_before_rename() {
  folder().make_folders("7.image")
  var run = start(none)
  expect run_until(edit run, 1s) fails io.Error { .. }
  folder().remove("7.image")
  expect names() == ["7.map", "7.part"]
}

test "an image that only lacks its name isn't fetched again" {
  stop_before_rename()
  if each(false, true) { folder().rename("7.part", "7.image") }

  var run = start(none)
  expect run_until(edit run, 1s) and has_image(none)
  expect run.receiver.stats().blocks_stored == 0 and names() == ["7.image", "7.map"]
}

test "a map with every block isn't believed if its file was lost before the rename" {
  stop_before_rename()
  if each(true, false) { folder().remove("7.part") } else { put("7.part", contents[..100]) }

  var run = start(none)
  expect run_until(edit run, 1s) and has_image(none)
  expect run.receiver.stats().blocks_stored == 10 and names() == ["7.image", "7.map"]
}

test "an older file with the image's name isn't taken for one that was lost before the rename" {
  stop_before_rename()
  put("7.image", zeros)
  folder().remove("7.part")

  var run = start(none)
  expect run_until(edit run, 1s) and has_image(none)
}

test "images that overlap each get their own file" {
  var run = start(none)
  for id in 8..=9 { run.sender.add(u64(id), size - id) }
  run.forward.settings.loss = 0.3
  run.receiver =
    Receiver.new(take run.receiver.store, ReceiverSettings { max_open_images: each(1, 3) })

  // Each image starts at another place in the contents.
  while run.next_event(
    1m,
    (id, offset, edit into) => read_contents(id, offset + Int(id) - 7, edit into),
  ) is not none {}

  expect has_image(none) and Disk.open_count() == 0
  for id in 8..=9 { expect bytes_of("{id}.image") == contents[id - 7..size - 7] }
}

// What another program might do to an image's `.part` file.
type Mishap = remove | move | cut_short | replace

fn Mishap.happen(self) {
  if not exists("7.part") { return }
  match self {
    :remove => folder().remove("7.part")
    :move => folder().rename("7.part", "moved")
    :cut_short => folder().with_open("7.part", file => file.resize(100))
    :replace => put("7.part", zeros)
  }
}

// A FolderStore that has a mishap just before one of its calls.
unique type Unlucky { inner: FolderStore, mishap: Mishap, calls_left: Int }

fn Unlucky.call<T: Owned>(edit self, call: fn(edit FolderStore) -> T fails io.Error) -> T {
  if @calls_left == 0 { @mishap.happen() }
  @calls_left -= 1
  call(edit @inner)
}

Unlucky is Store {
  fn load_map(edit self, id: u64) -> List<u8>? fails io.Error {
    @call((edit store) => store.load_map(id))
  }

  fn resume(edit self, image: Image) -> Bool fails io.Error {
    @call((edit store) => store.resume(image))
  }

  fn write(edit self, image: Image, offset: Size, bytes: [u8]) -> Written fails io.Error {
    @call((edit store) => store.write(image, offset, bytes))
  }

  fn save_map(edit self, image: Image, map: [u8]) fails io.Error {
    @call((edit store) => store.save_map(image, map))
  }

  fn create(edit self, image: Image) fails io.Error { @call((edit store) => store.create(image)) }
  fn sync(edit self, image: Image) fails io.Error { @call((edit store) => store.sync(image)) }
  fn finish(edit self, image: Image) fails io.Error { @call((edit store) => store.finish(image)) }
  fn close(edit self, image: Image) { @inner.close(image) }

  fn read(edit self, image: Image, offset: Size, edit into: [u8]) fails io.Error {
    @call((edit store) => store.read(image, offset, edit into))
  }

  fn is_name_taken(edit self, image: Image, label: Label) -> Bool fails io.Error {
    @call((edit store) => store.is_name_taken(image, label))
  }

  fn finish_as(edit self, image: Image, label: Label) -> Handover fails io.Error {
    @call((edit store) => store.finish_as(image, label))
  }

  fn discard(edit self, image: Image, map: [u8]) fails io.Error {
    @call((edit store) => store.discard(image, map))
  }

  fn recreate(edit self, image: Image) fails io.Error {
    @call((edit store) => store.recreate(image))
  }
}

test "an image that's delivered is right, whatever befell its file and whenever" {
  most_calls = 24  // An undisturbed transfer makes 18.
  mishap = each(Mishap.all)
  if each(false, true) { put("7.image", zeros) }

  var run = connect(Unlucky { inner: new_store(), mishap, calls_left: each(0..most_calls) })
  run.sender.add(7, size)

  // Block 1 may be lost, so that the image's last block isn't the last to be written.
  _ = run_until(edit run, 5ms) catch _ { false }
  run.forward.settings.loss = each(0.0, 1.0)
  _ = run_until(edit run, 15ms) catch _ { false }
  run.forward.settings.loss = 0.0

  // A new receiver has no way to tell the file from another of the same size.
  if mishap != :replace and each(false, true) {
    _ = run_until(edit run, each(60ms, 89ms)) catch _ { false }
    run.receiver.store.inner.inner = new_store()
    run.receiver = Receiver.new(take run.receiver.store)
  }

  // The mishap may cost one failure.
  _ = run_until(edit run, 1s) catch _ { false }
  expect run_until(edit run, 1s) and has_image(none)
}

// ## Labeled images

const labeled = image_of(m83)

type Squatter = file | folder | dangling_link

fn Squatter.move_in(self) {
  folder().make_folders("images")
  match self {
    :file => put("images/m83.fits", "mine")
    :folder => folder().make_folders("images/m83.fits")
    :dangling_link => file_details.make_symlink("nowhere", "images/m83.fits")
  }
}

fn Squatter.move_out(self) {
  expect names("images") == ["m83.fits"]
  if self == :file { expect bytes_of("images/m83.fits") == "mine".bytes }

  folder().remove("images/m83.fits")
}

test "a handover replaces nothing" {
  var store = ready_store(m83)
  expect not store.is_name_taken(labeled, m83)
  squatter = each(Squatter.all)
  squatter.move_in()
  expect store.is_name_taken(labeled, m83) and store.finish_as(labeled, m83) == :name_taken

  squatter.move_out()
  expect store.finish_as(labeled, m83) == :handed_over
  Disk.restart(each(0..5))
  expect has_image(m83) and names() == ["7.map", "images"]
}

test "a handover that left both names is finished, and isn't in its own way" {
  var store = ready_store(m83)
  folder().make_folders("images")
  file_details.make_hard_link("7.part", "images/m83.fits")
  expect not store.is_name_taken(labeled, m83) and store.finish_as(labeled, m83) == :handed_over
  expect has_image(m83) and names() == ["7.map", "images"]
}

test "only the file that was checked is handed over" {
  var store = ready_store(m83)
  each(Mishap.all).happen()
  if each(false, true) { put("images/m83.fits", zeros) }

  expect store.finish_as(labeled, m83) == :lost
}

test "a discarded image leaves only its new map" {
  var store = ready_store(m83), read = [u8(0); 2]
  store.read(labeled, 1, edit read)
  expect read == [2, 3]

  store.discard(labeled, [9])
  expect names() == ["7.map"] and Disk.open_count() == 0
  store.recreate(labeled)
  store.read(labeled, 1, edit read)
  expect read == [0, 0] and store.load_map(7) == [9]
}

fn restart_receiver(edit run: Run) {
  Disk.restart(0)
  run.receiver = Receiver.new(SlowDisk.new(new_store(), 1_000_000_000))
}

fn label_from_hex(name: Str, hex: Str) -> Label {
  var checksum = [u8(0); 32]
  checksum.copy_from(codec.from_hex(hex) else panic("it's hex"))
  Label.new(name, checksum)
}

test "labeled images go into images, whatever their names, and an unlabeled one stays as it was" {
  omega = "OMEGA.2027-01-07T03:14:15.926.fits"
  abc = "ba7816bf8f01cfea414140de5dae2223b00361a396177a9cb410ff61f20015ad"
  empty = "e3b0c44298fc1c149afbf4c8996fb92427ae41e4649b934ca495991b7852b855"
  var run = connect(new_store())
  run.sender.add(1, 2)
  run.sender.add(2, 3, label_from_hex(omega, abc))
  run.sender.add(3, 0, label_from_hex("1.map", empty))
  expect outcomes(edit run, "abc") == "delivered delivered delivered"

  expect names() == ["1.image", "1.map", "2.map", "3.map", "images"]
  expect names("images") == ["1.map", omega]
  expect bytes_of("images/{omega}") == "abc".bytes and bytes_of("images/1.map").is_empty()
  expect bytes_of("1.image") == "ab".bytes
  expect block_map.whole_image(bytes_of("1.map")) == Image { id: 1, size: 2, block_size: 3000 }
}

test "a name of 200 letters is delivered, and the receiving program is given the label" {
  label = label_of("a".repeat(200), contents)
  var run = start(label)
  expect run.next_event(1s, read_contents) is some(:checked(_, given)) and given == label
  expect outcomes(edit run) == "delivered"
  expect bytes_of("images/{label.name}") == contents
}

test "a labeled image stays delivered after it's moved away, whatever takes its place" {
  var run = start(m83)
  expect outcomes(edit run) == "delivered"
  folder().rename("images/m83.fits", "archived")
  if each(false, true) { Squatter.file.move_in() }

  if each(true, false) { run = start(m83) } else { run.sender.add(7, size, m83) }
  stored = run.receiver.stats().blocks_stored
  expect outcomes(edit run) == "delivered" and run.receiver.stats().blocks_stored == stored
}

fn run_until_stored(edit run: Run, blocks: Size) {
  while run.receiver.stats().blocks_stored < blocks {
    expect not exists("images") and run.next_event(run.elapsed + 500us, read_contents) is none
  }

  expect run.receiver.stats().blocks_stored == blocks
}

fn change_a_byte() { folder().with_open("7.part", file => file.write_at(5, [0])) }

test "a byte that's changed between two runs is found, and the image is fetched again" {
  var run = start(m83, thousand_blocks)
  run_until_stored(edit run, 400)
  run.receiver.save()
  change_a_byte()

  run = start(m83, thousand_blocks)
  run_until_stored(edit run, 599)
  expect run.receiver.stats().failed_checks == 0
  run_until_stored(edit run, 1599)
  expect run.next_event(1m, read_contents) is some(:checked(_, _))
  expect run.next_event(1m, read_contents) is some(:ended(:delivered(_))) and has_image(m83)
  expect run.receiver.stats().failed_checks == 1 and run.receiver.stats().blocks_stored == 1600
}

test "a wrong checksum costs two tries, and is refused until the map is removed" {
  var run = start(wrong), stored = 0
  if each(false, true) {
    while run.receiver.stats().failed_checks == 0 { run_until(edit run, run.elapsed + 100us) }
    stored = run.receiver.stats().blocks_stored
    restart_receiver(edit run)
  }

  expect outcomes(edit run) == "checksum_mismatch" and names() == ["7.map"]
  expect stored + run.receiver.stats().blocks_stored == 20 and Disk.open_count() == 0

  Disk.restart(each(0..3))
  run = start(wrong)
  expect outcomes(edit run) == "checksum_mismatch" and names() == ["7.map"]
  run.sender.add(7, size, m83)
  expect outcomes(edit run) == "id_in_use" and run.receiver.stats().blocks_stored == 0

  folder().remove("7.map")
  run.sender.add(7, size, m83)
  expect outcomes(edit run) == "delivered" and has_image(m83)
}

test "a mismatch is remembered when the file is lost" {
  var run = start(wrong)
  run_until(edit run, 150ms)
  expect run.receiver.stats().failed_checks == 1
  folder().remove("7.part")

  run = start(wrong)
  expect outcomes(edit run) == "checksum_mismatch" and run.receiver.stats().blocks_stored == 10
}

test "a name that's taken on the way is refused, and freeing it costs no block" {
  var run = start(m83, thousand_blocks)
  run_until_stored(edit run, 500)
  squatter = each(Squatter.all)
  squatter.move_in()
  expect outcomes(edit run) == "name_taken"

  squatter.move_out()
  if each(false, true) { restart_receiver(edit run) }
  stored = run.receiver.stats().blocks_stored
  run.sender.add(7, size, m83)
  expect outcomes(edit run) == "delivered" and has_image(m83)
  expect run.receiver.stats().blocks_stored == stored and run.sender.stats.blocks_resent == 0
}

test "an image that changed while its name was taken isn't delivered as it is" {
  var run = start(m83)
  run_until(edit run, 50ms)
  Squatter.file.move_in()
  expect outcomes(edit run) == "name_taken"

  change_a_byte()
  Squatter.file.move_out()
  run.sender.add(7, size, m83)
  expect outcomes(edit run) == "delivered" and has_image(m83)
  expect run.receiver.stats().failed_checks == 1
}

test "nor is one that changed between its match and its rename" {
  _ = ready_store(m83)
  change_a_byte()
  var run = start(m83)
  expect outcomes(edit run) == "delivered" and has_image(m83)
}

test "blocks without their label never make an unlabeled image" {
  var run = start(m83)
  run.forward.settings.loss = 1.0

  // The line loses everything, so the blocks come by hand.
  for block in 0..10 {
    bytes = contents[labeled.offset_of(block)..][..labeled.size_of(block)]
    header = Header { session: 1, sequence: block, image: labeled }
    expect run.receiver.receive(block_datagram(header, block, bytes), MonotonicTime.distant_past())
      is none
  }

  run_until(edit run, 2s)
  restart_receiver(edit run)
  expect not run_until(edit run, 5s) and names() == ["7.map", "7.part"]

  run.forward.settings.loss = 0.0
  expect outcomes(edit run) == "delivered" and run.receiver.stats().blocks_stored == 0
  expect has_image(m83) and names() == ["7.map", "images"]
}

test "a labeled image that's delivered is right, whatever befell its file and whenever" {
  most_calls = 24  // An undisturbed transfer makes 22.
  mishap = each(Mishap.all)
  var run = connect(Unlucky { inner: new_store(), mishap, calls_left: each(0..most_calls) })
  run.sender.add(7, size, m83)
  run.receiver = Receiver.new(take run.receiver.store, ReceiverSettings { check_bytes: 10_000 })

  // The mishap may cost one failure.
  _ = run_until(edit run, 1s) catch _ { false }
  expect run_until(edit run, 2s) and has_image(m83)
}

// ## Names with folders

// Sends one image, and says how it ended.
fn send_named<S: Store>(edit run: Simulation<S>, id: u64, name: Str, bytes: [u8]) -> Text {
  run.sender.add(id, bytes.size, label_of(name, bytes))
  outcomes(edit run, bytes)
}

const biases: List<(Text, Text)> = [
  ("2027-01-07/bias_001.fits", "abc"),
  ("2027-01-08/bias_001.fits", "abd"),
  ("bias_001.fits", "abe"),
]

// All three are under way at once.
fn deliver_biases<S: Store>(edit run: Simulation<S>) {
  for id, bias in biases { run.sender.add(u64(id), 3, label_of(bias.0, bias.1)) }

  var given = List<Text>(), delivered = 0
  while run.next_event(1s, (id, _, edit into) => {
    into.copy_from(biases[Int(id)].1.bytes)
    into.size
  }) is some(event) {
    if event is :checked(_, label) { given.push(label.name) }
    if event is :ended(:delivered(_)) { delivered += 1 }
  }

  expect delivered == 3 and given == biases.map(bias => bias.0)
}

test "names that differ only in their folders are all delivered" {
  var run = connect(new_store())
  deliver_biases(edit run)
  expect names("images") == ["2027-01-07", "2027-01-08", "bias_001.fits"]
  for night in ["2027-01-07", "2027-01-08"] { expect names("images/{night}") == ["bias_001.fits"] }

  for (name, bytes) in biases { expect bytes_of("images/{name}") == bytes.bytes }
}

test "so they are with a MemoryStore" {
  var run = connect(MemoryStore.new())
  deliver_biases(edit run)
  images = run.receiver.store.inner.images
  expect images.size == 3
  for (name, bytes) in biases { expect images.get(name) == copy bytes.bytes }
}

test "a name is delivered with one folder, or with 99" {
  name = each("a/b", "a/".repeat(99) + "bc")
  var run = connect(new_store())
  expect send_named(edit run, 1, name, "abc") == "delivered"
  expect bytes_of("images/{name}") == "abc".bytes
}

test "a folder that's there is used, and a name is taken as a whole" {
  put("images/2027-01-08/notes.txt", "mine")

  var run = connect(new_store())
  expect send_named(edit run, 1, "2027-01-08/r/m83.fits", "abc") == "delivered"
  expect send_named(edit run, 2, "2027-01-08/r/m83.fits", "abd") == "name_taken"
  expect names("images/2027-01-08") == ["notes.txt", "r"]
  expect bytes_of("images/2027-01-08/notes.txt") == "mine".bytes
  expect bytes_of("images/2027-01-08/r/m83.fits") == "abc".bytes
}

test "an image that's still arriving, or has failed its check, has made no folder" {
  label = label_of("2027-01-09/m83.fits", contents)
  var run = start(label, thousand_blocks)
  run_until_stored(edit run, 400)
  run.receiver.save()
  expect names() == ["7.map", "7.part"]

  run = start(label, thousand_blocks)
  expect outcomes(edit run) == "delivered" and run.receiver.stats().blocks_stored == 600
  expect bytes_of("images/2027-01-09/m83.fits") == contents

  run.sender.add(8, 3, label_of("2027-01-10/x.fits", "other contents"))
  expect outcomes(edit run) == "checksum_mismatch" and names("images") == ["2027-01-09"]
}

test "a night that's moved away stays delivered, and only a new image makes its folder again" {
  var run = connect(new_store())
  deliver_biases(edit run)
  folder().rename("images/2027-01-07", "archived")
  if each(false, true) { restart_receiver(edit run) }

  stored = run.receiver.stats().blocks_stored
  expect send_named(edit run, 0, "2027-01-07/bias_001.fits", "abc") == "delivered"
  expect send_named(edit run, 0, "2027-01-06/bias_001.fits", "abc") == "id_in_use"
  expect run.receiver.stats().blocks_stored == stored
  expect names("images") == ["2027-01-08", "bias_001.fits"]

  expect send_named(edit run, 3, "2027-01-07/bias_002.fits", "abf") == "delivered"
  expect names("images/2027-01-07") == ["bias_002.fits"]
}

test "a name can't be both a file and a folder, in either store" {
  (first, second) = each(("a", "a/a"), ("a/a", "a"), ("n/a", "n/a/b/c"), ("n/a/b/c", "n/a"))
  var run = connect(new_store()), in_memory = connect(MemoryStore.new())
  expect send_named(edit run, 1, first, "abc") == "delivered"
  expect send_named(edit run, 2, second, "abd") == "name_taken"
  expect bytes_of("images/{first}") == "abc".bytes

  expect send_named(edit in_memory, 1, first, "abc") == "delivered"
  expect send_named(edit in_memory, 2, second, "abd") == "name_taken"
}

// Few enough parts that names often meet. One of them begins with another.
type Part = a | ab | b
data ShortName { outer: Part?, inner: Part?, file: Part }

test "both stores take the same names, and keep each image's own bytes" (sent: List<ShortName>) {
  var run = connect(new_store()), in_memory = connect(MemoryStore.new())
  for id, short in sent.first_items(8) {
    name = [short.outer, short.inner, short.file].filter_map(part => part?.name).join("/")
    expect send_named(edit run, u64(id), name, "{id}")
      == send_named(edit in_memory, u64(id), name, "{id}")
  }

  for name, bytes in in_memory.receiver.store.inner.images {
    expect bytes_of("images/{name}") == bytes
  }
}

// What may be where a folder should. The links lead to `elsewhere`, `images/other`, /tmp or
// nowhere.
type Obstacle = file | link_out_of_images | link_in_images | link_out_of_store | dangling_link

// Returns where it is, which is at either of `nested`'s folders.
fn Obstacle.put(self) -> Path {
  is_deep = each(false, true)
  for name in ["elsewhere", "images/other", if is_deep { "images/night" } else { "images" }] {
    folder().make_folders(name)
  }

  at: Path = if is_deep { "images/night/r" } else { "images/night" }
  match self {
    :file => io.save(at, "mine")
    :link_out_of_images =>
      file_details.make_symlink(if is_deep { "../../elsewhere" } else { "../elsewhere" }, at)
    :link_in_images => file_details.make_symlink(if is_deep { "../other" } else { "other" }, at)
    :link_out_of_store => file_details.make_symlink("/tmp", at)
    :dangling_link => file_details.make_symlink("nowhere", at)
  }

  io.sync_parent(at)
  at
}

fn every_entry() -> List<Text> { folder().readable.walk(_ => true).map(entry => entry.name) }

test "a handover neither replaces nor follows what's in a folder's place" {
  var store = ready_store(nested)
  image = image_of(nested)
  at = each(Obstacle.all).put()
  earlier = every_entry()
  expect store.is_name_taken(image, nested) and store.finish_as(image, nested) == :name_taken
  expect every_entry() == earlier

  io.remove(at)
  expect not store.is_name_taken(image, nested) and store.finish_as(image, nested) == :handed_over
  expect has_image(nested)
}

test "an image is refused while a folder's place is taken, and freeing it costs no block" {
  var run = start(nested)
  run_until(edit run, 50ms)
  at = each(Obstacle.all).put()
  expect outcomes(edit run) == "name_taken"

  if each(false, true) { restart_receiver(edit run) }
  stored = run.receiver.stats().blocks_stored
  run.sender.add(7, size, nested)
  expect outcomes(edit run) == "name_taken"

  io.remove(at)
  run.sender.add(7, size, nested)
  expect outcomes(edit run) == "delivered" and run.receiver.stats().blocks_stored == stored
  expect has_image(nested)
}

test "a file that's only reached through a link isn't taken for one that was handed over" {
  var store = ready_store(nested)
  for name in ["elsewhere/r", "images"] { folder().make_folders(name) }
  folder().rename("7.part", "elsewhere/r/m83.fits")
  file_details.make_symlink("../elsewhere", "images/night")
  expect store.finish_as(image_of(nested), nested) == :lost
}
