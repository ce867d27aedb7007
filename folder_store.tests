// An image's working files. The tests of handovers, names, checks, power cuts and older versions'
// folders are in folder_store/, with the rig that they all share.
import system { FakeDisk }
import ./folder_store/rig {
  bytes_of, connect, contents, exists, finish, folder, half_done, has_image, image_of, m83, names,
  new_store, put, read_contents, ready_store, run_until, size, start, zeros,
}
import ./longhaul { Receiver, ReceiverSettings }

with Fs, Disk, FileInfo, FileControl = FakeDisk.new()

test "an image gets its name only when it's complete" {
  var run = half_done()
  expect run_until(edit run, 1s) and has_image(none)
  expect names() == ["7.image", "7.map"] and Disk.open_count() == 0
}

test "images that overlap each get their own file" {
  var run = start(none)
  for id in 8..=9 { run.sender.add(u64(id), size - id) }
  run.forward.settings.loss = 0.3
  run.receiver =
    Receiver.new(take run.receiver.store, ReceiverSettings { max_open_images: each(1, 3) })

  // Each image starts at another place in the contents.
  while run.next_event(
    1m,
    (id, offset, edit into) => read_contents(id, offset + Int(id) - 7, edit into),
  ) is not none {}

  expect has_image(none) and Disk.open_count() == 0
  for id in 8..=9 { expect bytes_of("{id}.image") == contents[id - 7..size - 7] }
}

test "a discarded image leaves only its new map" {
  image = image_of(m83)
  var store = ready_store(m83), read = [u8(0); 2]
  store.read(image, 1, edit read)
  expect read == [2, 3]

  store.discard(image, [9])
  expect names() == ["7.map"] and Disk.open_count() == 0
  store.recreate(image)
  store.read(image, 1, edit read)
  expect read == [0, 0] and store.load_map(7) == [9]
}

// ## Files that are disturbed while an image arrives

test "a map isn't believed if its file is gone or cut short" {
  _ = half_done()
  if each(true, false) { folder().remove("7.part") } else { put("7.part", contents[..100]) }

  var run = start(none)
  expect run_until(edit run, 1s) and has_image(none)
  expect run.receiver.stats().blocks_stored == 10
}

test "an image starts again if its file is moved or cut short while it's open" {
  var run = half_done()
  if each(true, false) {
    folder().with_open("7.part", file => file.resize(100))
  } else {
    folder().rename("7.part", "moved")
  }

  expect run_until(edit run, 1s) fails io.Error { path: "7.part", reason: :changed, .. }
  expect run_until(edit run, 1s) and has_image(none)
}

// What another program might do to an image's `.part` file.
type Mishap = remove | move | cut_short | replace

fn Mishap.happen(self) {
  if not exists("7.part") { return }
  match self {
    :remove => folder().remove("7.part")
    :move => folder().rename("7.part", "moved")
    :cut_short => folder().with_open("7.part", file => file.resize(100))
    :replace => put("7.part", zeros)
  }
}

test "only the file that was checked is handed over" {
  var store = ready_store(m83)
  each(Mishap.all).happen()
  if each(false, true) { put("images/m83.fits", zeros) }

  expect store.finish_as(image_of(m83), m83) == :lost
}

// A FolderStore that has a mishap just before one of its calls.
unique type Unlucky { inner: FolderStore, mishap: Mishap, calls_left: Int }

fn Unlucky.call<T: Owned>(edit self, call: fn(edit FolderStore) -> T fails io.Error) -> T {
  if @calls_left == 0 { @mishap.happen() }
  @calls_left -= 1
  call(edit @inner)
}

Unlucky is Store {
  fn load_map(edit self, id: u64) -> List<u8>? fails io.Error {
    @call((edit store) => store.load_map(id))
  }

  fn resume(edit self, image: Image) -> Bool fails io.Error {
    @call((edit store) => store.resume(image))
  }

  fn write(edit self, image: Image, offset: Size, bytes: [u8]) -> Written fails io.Error {
    @call((edit store) => store.write(image, offset, bytes))
  }

  fn save_map(edit self, image: Image, map: [u8]) fails io.Error {
    @call((edit store) => store.save_map(image, map))
  }

  fn create(edit self, image: Image) fails io.Error { @call((edit store) => store.create(image)) }
  fn sync(edit self, image: Image) fails io.Error { @call((edit store) => store.sync(image)) }
  fn finish(edit self, image: Image) fails io.Error { @call((edit store) => store.finish(image)) }
  fn close(edit self, image: Image) { @inner.close(image) }

  fn read(edit self, image: Image, offset: Size, edit into: [u8]) fails io.Error {
    @call((edit store) => store.read(image, offset, edit into))
  }

  fn is_name_taken(edit self, image: Image, label: Label) -> Bool fails io.Error {
    @call((edit store) => store.is_name_taken(image, label))
  }

  fn finish_as(edit self, image: Image, label: Label) -> Handover fails io.Error {
    @call((edit store) => store.finish_as(image, label))
  }

  fn discard(edit self, image: Image, map: [u8]) fails io.Error {
    @call((edit store) => store.discard(image, map))
  }

  fn recreate(edit self, image: Image) fails io.Error {
    @call((edit store) => store.recreate(image))
  }
}

test "an unlabeled image that's delivered is right, whatever befell its file and whenever" {
  most_calls = 24  // An undisturbed transfer makes 18.
  mishap = each(Mishap.all)
  if each(false, true) { put("7.image", zeros) }

  var run = connect(Unlucky { inner: new_store(), mishap, calls_left: each(0..most_calls) })
  run.sender.add(7, size)

  // Block 1 may be lost, so that the image's last block isn't the last to be written.
  _ = run_until(edit run, 5ms) catch _ { false }
  run.forward.settings.loss = each(0.0, 1.0)
  _ = run_until(edit run, 15ms) catch _ { false }
  run.forward.settings.loss = 0.0

  // A new receiver has no way to tell the file from another of the same size.
  if mishap != :replace and each(false, true) {
    _ = run_until(edit run, each(60ms, 89ms)) catch _ { false }
    run.receiver.store.inner.inner = new_store()
    run.receiver = Receiver.new(take run.receiver.store)
  }

  // The mishap may cost one failure.
  _ = run_until(edit run, 1s) catch _ { false }
  expect run_until(edit run, 1s) and has_image(none)
}

test "a labeled image that's delivered is right, whatever befell its file and whenever" {
  most_calls = 24  // An undisturbed transfer makes 22.
  mishap = each(Mishap.all)
  var run = connect(Unlucky { inner: new_store(), mishap, calls_left: each(0..most_calls) })
  run.sender.add(7, size, m83)
  run.receiver = Receiver.new(take run.receiver.store, ReceiverSettings { check_bytes: 10_000 })

  // The mishap may cost one failure.
  _ = run_until(edit run, 1s) catch _ { false }
  expect run_until(edit run, 2s) and has_image(m83)
}
