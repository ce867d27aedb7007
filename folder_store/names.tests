// Where a labeled image goes in a folder, and what happens when something else is there.
import codec
import file_details
import io
import system { FakeDisk }
import ../core/block_map
import ../core/samples { label_of }
import ../longhaul { Image, Label, Store }
import ../memory_store { MemoryStore }
import ./rig {
  Squatter, bytes_of, connect, contents, folder, has_image, image_of, m83, names, nested, new_store,
  outcomes, put, read_contents, ready_store, restart_receiver, run_until, run_until_stored, size,
  start, thousand_blocks,
}
import ../simulation { Simulation }

with Fs, Disk, FileInfo, FileControl = FakeDisk.new()

// Sends one image, and says how it ended.
fn send_named<S: Store>(edit run: Simulation<S>, id: u64, name: Str, bytes: [u8]) -> Text {
  run.sender.add(id, bytes.size, label_of(name, bytes))
  outcomes(edit run, bytes)
}

fn label_from_hex(name: Str, hex: Str) -> Label {
  var checksum = [u8(0); 32]
  checksum.copy_from(codec.from_hex(hex) else panic("it's hex"))
  Label.new(name, checksum)
}

test "labeled images go into images, whatever their names, and an unlabeled one stays as it was" {
  omega = "OMEGA.2027-01-07T03:14:15.926.fits"
  abc = "ba7816bf8f01cfea414140de5dae2223b00361a396177a9cb410ff61f20015ad"
  empty = "e3b0c44298fc1c149afbf4c8996fb92427ae41e4649b934ca495991b7852b855"
  var run = connect(new_store())
  run.sender.add(1, 2)
  run.sender.add(2, 3, label_from_hex(omega, abc))
  run.sender.add(3, 0, label_from_hex("1.map", empty))
  expect outcomes(edit run, "abc") == "delivered delivered delivered"

  expect names() == ["1.image", "1.map", "2.map", "3.map", "images"]
  expect names("images") == ["1.map", omega]
  expect bytes_of("images/{omega}") == "abc".bytes and bytes_of("images/1.map").is_empty()
  expect bytes_of("1.image") == "ab".bytes
  expect block_map.decode_whole(bytes_of("1.map"))?.image
    == Image { id: 1, size: 2, block_size: 3000 }
}

test "a name of 200 letters is delivered, and the receiving program is given the label" {
  label = label_of("a".repeat(200), contents)
  var run = start(label)
  expect run.next_event(1s, read_contents) is some(:checked(_, given)) and given == label
  expect outcomes(edit run) == "delivered"
  expect bytes_of("images/{label.name}") == contents
}

test "a name is delivered with one folder, or with 99" {
  name = each("a/b", "a/".repeat(99) + "bc")
  var run = connect(new_store())
  expect send_named(edit run, 1, name, "abc") == "delivered"
  expect bytes_of("images/{name}") == "abc".bytes
}

const biases: List<(Text, Text)> = [
  ("2027-01-07/bias_001.fits", "abc"),
  ("2027-01-08/bias_001.fits", "abd"),
  ("bias_001.fits", "abe"),
]

// All three are under way at once.
fn deliver_biases<S: Store>(edit run: Simulation<S>) {
  for id, bias in biases { run.sender.add(u64(id), 3, label_of(bias.0, bias.1)) }

  var given = List<Text>(), delivered = 0
  while run.next_event(1s, (id, _, edit into) => {
    into.copy_from(biases[Int(id)].1.bytes)
    into.size
  }) is some(event) {
    if event is :checked(_, label) { given.push(label.name) }
    if event is :ended(:delivered(_)) { delivered += 1 }
  }

  expect delivered == 3 and given == biases.map(bias => bias.0)
}

test "names that differ only in their folders are all delivered to a FolderStore" {
  var run = connect(new_store())
  deliver_biases(edit run)
  expect names("images") == ["2027-01-07", "2027-01-08", "bias_001.fits"]
  for night in ["2027-01-07", "2027-01-08"] { expect names("images/{night}") == ["bias_001.fits"] }

  for (name, bytes) in biases { expect bytes_of("images/{name}") == bytes.bytes }
}

test "names that differ only in their folders are all delivered to a MemoryStore" {
  var run = connect(MemoryStore.new())
  deliver_biases(edit run)
  images = run.receiver.store.inner.images
  expect images.size == 3
  for (name, bytes) in biases { expect images.get(name) == copy bytes.bytes }
}

test "a folder that's there is used, and a name is taken as a whole" {
  put("images/2027-01-08/notes.txt", "mine")

  var run = connect(new_store())
  expect send_named(edit run, 1, "2027-01-08/r/m83.fits", "abc") == "delivered"
  expect send_named(edit run, 2, "2027-01-08/r/m83.fits", "abd") == "name_taken"
  expect names("images/2027-01-08") == ["notes.txt", "r"]
  expect bytes_of("images/2027-01-08/notes.txt") == "mine".bytes
  expect bytes_of("images/2027-01-08/r/m83.fits") == "abc".bytes
}

test "an image that's still arriving, or has failed its check, has made no folder" {
  label = label_of("2027-01-09/m83.fits", contents)
  var run = start(label, thousand_blocks)
  run_until_stored(edit run, 400)
  run.receiver.save()
  expect names() == ["7.map", "7.part"]

  run = start(label, thousand_blocks)
  expect outcomes(edit run) == "delivered" and run.receiver.stats().blocks_stored == 600
  expect bytes_of("images/2027-01-09/m83.fits") == contents

  run.sender.add(8, 3, label_of("2027-01-10/x.fits", "other contents"))
  expect outcomes(edit run) == "checksum_mismatch" and names("images") == ["2027-01-09"]
}

// ## Images that are moved away

test "a labeled image stays delivered after it's moved away, whatever takes its place" {
  var run = start(m83)
  expect outcomes(edit run) == "delivered"
  folder().rename("images/m83.fits", "archived")
  if each(false, true) { Squatter.file.move_in() }

  if each(true, false) { run = start(m83) } else { run.sender.add(7, size, m83) }
  stored = run.receiver.stats().blocks_stored
  expect outcomes(edit run) == "delivered" and run.receiver.stats().blocks_stored == stored
}

test "a night that's moved away stays delivered, and only a new image makes its folder again" {
  var run = connect(new_store())
  deliver_biases(edit run)
  folder().rename("images/2027-01-07", "archived")
  if each(false, true) { restart_receiver(edit run) }

  stored = run.receiver.stats().blocks_stored
  expect send_named(edit run, 0, "2027-01-07/bias_001.fits", "abc") == "delivered"
  expect send_named(edit run, 0, "2027-01-06/bias_001.fits", "abc") == "id_in_use"
  expect run.receiver.stats().blocks_stored == stored
  expect names("images") == ["2027-01-08", "bias_001.fits"]

  expect send_named(edit run, 3, "2027-01-07/bias_002.fits", "abf") == "delivered"
  expect names("images/2027-01-07") == ["bias_002.fits"]
}

// ## Names that are taken

test "a handover replaces nothing" {
  var store = ready_store(m83)
  image = image_of(m83)
  expect not store.is_name_taken(image, m83)
  squatter = each(Squatter.all)
  squatter.move_in()
  expect store.is_name_taken(image, m83) and store.finish_as(image, m83) == :name_taken

  squatter.move_out()
  expect store.finish_as(image, m83) == :handed_over
  Disk.restart(each(0..5))
  expect has_image(m83) and names() == ["7.map", "images"]
}

test "a name that's taken on the way is refused, and freeing it costs no block" {
  var run = start(m83, thousand_blocks)
  run_until_stored(edit run, 500)
  squatter = each(Squatter.all)
  squatter.move_in()
  expect outcomes(edit run) == "name_taken"

  squatter.move_out()
  if each(false, true) { restart_receiver(edit run) }
  stored = run.receiver.stats().blocks_stored
  run.sender.add(7, size, m83)
  expect outcomes(edit run) == "delivered" and has_image(m83)
  expect run.receiver.stats().blocks_stored == stored and run.sender.stats.blocks_resent == 0
}

test "a name can't be both a file and a folder, in either store" {
  (first, second) = each(("a", "a/a"), ("a/a", "a"), ("n/a", "n/a/b/c"), ("n/a/b/c", "n/a"))
  var run = connect(new_store()), in_memory = connect(MemoryStore.new())
  expect send_named(edit run, 1, first, "abc") == "delivered"
  expect send_named(edit run, 2, second, "abd") == "name_taken"
  expect bytes_of("images/{first}") == "abc".bytes

  expect send_named(edit in_memory, 1, first, "abc") == "delivered"
  expect send_named(edit in_memory, 2, second, "abd") == "name_taken"
}

// Few enough parts that names often meet. One of them begins with another.
type Part = a | ab | b
data ShortName { outer: Part?, inner: Part?, file: Part }

test "both stores take the same names, and keep each image's own bytes" (sent: List<ShortName>) {
  var run = connect(new_store()), in_memory = connect(MemoryStore.new())
  for id, short in sent.first_items(8) {
    name = [short.outer, short.inner, short.file].filter_map(part => part?.name).join("/")
    expect send_named(edit run, u64(id), name, "{id}")
      == send_named(edit in_memory, u64(id), name, "{id}")
  }

  for name, bytes in in_memory.receiver.store.inner.images {
    expect bytes_of("images/{name}") == bytes
  }
}

// What may be where a folder should. The links lead to `elsewhere`, `images/other`, /tmp or
// nowhere.
type Obstacle = file | link_out_of_images | link_in_images | link_out_of_store | dangling_link

// Returns where it is, which is at either of `nested`'s folders.
fn Obstacle.put(self) -> Path {
  is_deep = each(false, true)
  for name in ["elsewhere", "images/other", if is_deep { "images/night" } else { "images" }] {
    folder().make_folders(name)
  }

  at: Path = if is_deep { "images/night/r" } else { "images/night" }
  match self {
    :file => io.save(at, "mine")
    :link_out_of_images =>
      file_details.make_symlink(if is_deep { "../../elsewhere" } else { "../elsewhere" }, at)
    :link_in_images => file_details.make_symlink(if is_deep { "../other" } else { "other" }, at)
    :link_out_of_store => file_details.make_symlink("/tmp", at)
    :dangling_link => file_details.make_symlink("nowhere", at)
  }

  io.sync_parent(at)
  at
}

fn every_entry() -> List<Text> { folder().readable.walk(_ => true).map(entry => entry.name) }

test "a handover neither replaces nor follows what's in a folder's place" {
  var store = ready_store(nested)
  image = image_of(nested)
  at = each(Obstacle.all).put()
  earlier = every_entry()
  expect store.is_name_taken(image, nested) and store.finish_as(image, nested) == :name_taken
  expect every_entry() == earlier

  io.remove(at)
  expect not store.is_name_taken(image, nested) and store.finish_as(image, nested) == :handed_over
  expect has_image(nested)
}

test "an image is refused while a folder's place is taken, and freeing it costs no block" {
  var run = start(nested)
  run_until(edit run, 50ms)
  at = each(Obstacle.all).put()
  expect outcomes(edit run) == "name_taken"

  if each(false, true) { restart_receiver(edit run) }
  stored = run.receiver.stats().blocks_stored
  run.sender.add(7, size, nested)
  expect outcomes(edit run) == "name_taken"

  io.remove(at)
  run.sender.add(7, size, nested)
  expect outcomes(edit run) == "delivered" and run.receiver.stats().blocks_stored == stored
  expect has_image(nested)
}

test "a file that's only reached through a link isn't taken for one that was handed over" {
  var store = ready_store(nested)
  for name in ["elsewhere/r", "images"] { folder().make_folders(name) }
  folder().rename("7.part", "elsewhere/r/m83.fits")
  file_details.make_symlink("../elsewhere", "images/night")
  expect store.finish_as(image_of(nested), nested) == :lost
}
