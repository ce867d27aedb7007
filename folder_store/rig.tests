// What the tests of a FolderStore share: one image, whose id is 7, and a simulated link that sends
// it into the fake disk's folder. Wherever a label is none, the image is sent unlabeled.
import file_details
import grants
import system { FakeDisk, FileTime }
import ../core/block_map { History, WholeMap }
import ../core/samples { label_of }
import ../folder_store { FolderStore }
import ../longhaul { Image, Label, Receiver, ReceiverSettings, Sender, SenderSettings, Store }
import ../simulation { LineSettings, Simulation, SlowDisk }

with Fs, Disk, FileInfo, FileControl = FakeDisk.new()

// ## The image

pub const size = 29_000
pub const contents = List.filled_by(size, i => u8(1 + i % 251))
pub const zeros = List.filled(size, u8(0))

pub const m83 = label_of("m83.fits", contents)
pub const nested = label_of("night/r/m83.fits", contents)
pub const wrong = label_of("m83.fits", "other contents")

// Runs the test with no label, with a plain name, and with a name that has folders.
pub fn each_label_or_none() -> Label? { each(none, m83, nested) }

pub fn image_of(label: Label?) -> Image {
  Image { id: 7, size, block_size: paced.block_size, tag: label?.tag() else 0 }
}

// ## Sending it

// There are ten blocks, which straddle the disk's own, of 4,096 bytes. One leaves every 10 ms.
pub const paced = SenderSettings { rate: 2_434_400, block_size: 3000, round_trip: 10ms, burst: 0s }

// The same contents in 1,000 blocks, of which one leaves every millisecond.
pub const thousand_blocks = SenderSettings { ..paced, rate: 576_000, block_size: 29 }

// A map is saved after the fourth block and the eighth, and a check takes three calls.
pub const receiver_settings = ReceiverSettings {
  save_interval: 35ms,
  reorder_wait: 0s,
  check_bytes: 10_000,
}

// A transfer makes fewer changes to the disk than this.
pub fn most_changes(label: Label?) -> Size {
  if label is none { 70 } else if label == m83 { 80 } else { 90 }
}

pub type Run = Simulation<FolderStore>

pub fn new_store() -> FolderStore { FolderStore.new(folder()) }

// Connects a new sender, which has nothing to send yet, to a new receiver on this store.
pub fn connect<S: Store>(take store: S, settings: SenderSettings = paced) -> Simulation<S> {
  receiver = Receiver.new(SlowDisk.new(store, 1_000_000_000), receiver_settings)
  Simulation.new(Sender.new(settings, 1), receiver, LineSettings { delay: 1ms })
}

// Begins to send the image to a new receiver, on whatever is in the folder.
pub fn start(label: Label?, settings: SenderSettings = paced) -> Run {
  var run = connect(new_store(), settings)
  run.sender.add(7, size, label)
  run
}

pub fn read_contents(_id: u64, offset: Size, edit into: [u8]) -> Int {
  into.copy_from(contents[offset..offset + into.size])
  into.size
}

// Returns whether the sender is done by then.
pub fn run_until<S: Store>(edit run: Simulation<S>, until: Duration) -> ignorable Bool {
  while run.next_event(until, read_contents) is not none {}
  run.sender.is_idle()
}

// Runs until the receiver has stored just this many blocks, and expects no handover before then.
pub fn run_until_stored(edit run: Run, blocks: Size) {
  while run.receiver.stats().blocks_stored < blocks {
    expect not exists("images") and run.next_event(run.elapsed + 500us, read_contents) is none
  }

  expect run.receiver.stats().blocks_stored == blocks
}

// Cuts the power, and gives the same sender a new receiver.
pub fn restart_receiver(edit run: Run) {
  Disk.restart(0)
  run.receiver = Receiver.new(SlowDisk.new(new_store(), 1_000_000_000))
}

// Runs until the sender is idle, and says how each image ended.
pub fn outcomes<S: Store>(edit run: Simulation<S>, source: [u8] = contents) -> Text {
  var ended = List<Text>()
  while run.next_event(run.elapsed + 5s, (_, offset, edit into) => {
    into.copy_from(source[offset..offset + into.size])
    into.size
  }) is some(event) {
    if event is :ended(outcome) {
      ended.push(if outcome is :refused(_, reason) { reason.name } else { "delivered" })
    }
  }

  ended.join(" ")
}

// How a run ended, and what it cost its receiver.
pub data Ending { outcome: Text = "delivered", blocks_stored: Size = 0, failed_checks: Size = 0 }

pub fn finish(edit run: Run) -> Ending {
  outcome = outcomes(edit run)
  stats = run.receiver.stats()
  Ending { outcome, blocks_stored: stats.blocks_stored, failed_checks: stats.failed_checks }
}

// Starts a run and finishes it.
pub fn send(label: Label?, settings: SenderSettings = paced) -> Ending {
  var run = start(label, settings)
  finish(edit run)
}

// Sends the image unlabeled, until four blocks are saved and two more are only written.
pub fn half_done() -> Run {
  var run = start(none)
  run_until(edit run, 60ms)
  expect run.receiver.stats().blocks_stored == 6 and names() == ["7.map", "7.part"]
  run
}

// A store that has all of the image, and is about to hand it over.
pub fn ready_store(label: Label) -> FolderStore {
  var store = new_store()
  image = image_of(label)
  store.create(image)
  expect store.write(image, 0, contents) == :stored
  store.sync(image)
  store.save_map(image, WholeMap { image, history: History { label } }.encode())
  store
}

// ## The folder

pub fn folder() -> grants.Writable { grants.fake_folder() }

pub fn names(inside: Str = ".") -> List<Text> { folder().readable.list_names(inside).sorted() }

// Every file in the folder or below it, but for the hidden ones that a save leaves.
pub fn files() -> Map<Text, List<u8>> {
  var found = Map<Text, List<u8>>()
  for entry in folder().readable.walk(_ => true) {
    if entry.stat.kind == :file and not entry.name.starts_with(".") {
      found[entry.name] = bytes_of(entry.name)
    }
  }

  found
}

pub fn exists(name: Str) -> Bool { folder().readable.stat(name) is not none }
pub fn bytes_of(name: Str) -> List<u8> { folder().readable.read(name) }

// Where the image belongs once it's delivered.
pub fn place_of(label: Label?) -> Text {
  if label is some(known) { "images/{known.name}" } else { "7.image" }
}

// Whether the image is in its place, with every byte right.
pub fn has_image(label: Label?) -> Bool {
  exists(place_of(label)) and bytes_of(place_of(label)) == contents
}

// ## What another program might do to it

// Makes a new file, as a copy from a backup would.
pub fn put(name: Str, bytes: [u8]) {
  make_folders_for(name)
  folder().save(name, bytes)
}

// Gives the `.part` file the image's name, as a handover would.
pub fn rename_part(label: Label?) {
  make_folders_for(place_of(label))
  folder().rename("7.part", place_of(label))
}

fn make_folders_for(name: Str) {
  if name.cut_last('/') is (above, some(_)) { folder().make_folders(above) }
}

pub fn change_a_byte() { folder().with_open("7.part", file => file.write_at(5, [0])) }

// What may have taken `m83`'s name.
pub type Squatter = file | folder | dangling_link

pub fn Squatter.move_in(self) {
  folder().make_folders("images")
  match self {
    :file => put("images/m83.fits", "mine")
    :folder => folder().make_folders("images/m83.fits")
    :dangling_link => file_details.make_symlink("nowhere", "images/m83.fits")
  }
}

pub fn Squatter.move_out(self) {
  expect names("images") == ["m83.fits"]
  if self == :file { expect bytes_of("images/m83.fits") == "mine".bytes }

  folder().remove("images/m83.fits")
}

// Has other bytes take over a file's inode and size, as a new file may once that one is removed. It
// may get the same time too, if the disk's clock is coarse.
fn reuse_inode(name: Str, seconds_later: Int) {
  earlier = folder().readable.stat(name) else return
  folder().with_open(name, file => file.write_at(0, List.filled(size, u8(9))))
  time = FileTime { ..earlier.modified, seconds: earlier.modified.seconds + seconds_later }
  folder().set_times(name, time, time)
}

// Gives the inode of an interrupted handover's file to other bytes, under either of its names, and
// expects that only the real image is delivered.
pub fn expect_no_impostor_passes(label: Label?) {
  if exists("7.part") and each(true, false) { rename_part(label) }
  place = place_of(label)
  is_named = exists(place)

  // An unlabeled image has no checksum, so only the time can tell.
  seconds_later = if label is none { 1 } else { each(0, 1) }
  reuse_inode(if is_named { place } else { "7.part" }, seconds_later)

  if label is not none and is_named {
    impostor = bytes_of(place)
    refusal = send(label)
    expect refusal.outcome == "name_taken" and refusal.failed_checks == 0
    expect bytes_of(place) == impostor
    folder().remove(place)
  }

  expect send(label).outcome == "delivered" and has_image(label)
}
