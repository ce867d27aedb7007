// Stops a transfer into a folder at every step, and disturbs its files. An image may only be called
// delivered if the folder really got it.
import grants
import io
import system { At, FakeDisk, FileTime, FolderAccess }
import tasks
import ./core/bits { Bits }
import ./core/block_map { BlockMap, History, Stamp }
import ./core/samples { label_of, poll_datagram }
import ./core/wire { Header, Poll }
import ./folder_store { FolderStore }
import ./longhaul { Image, Label, Receiver, ReceiverSettings, Sender, SenderSettings }
import ./simulation { LineSettings, Simulation, SlowDisk }

with Fs, Disk, FileInfo, FileControl = FakeDisk.new()

// There are four blocks, and one leaves every 10 ms. A map is saved after the second.
const size = 11_000
const contents = List.filled_by(size, i => u8(1 + i % 251))
const paced = SenderSettings { rate: 2_434_400, block_size: 3000, round_trip: 10ms, burst: 0s }
const settings = ReceiverSettings { save_interval: 15ms, reorder_wait: 0s, check_bytes: 4000 }
const bias = label_of("x/bias.fits", contents)

// A transfer makes fewer changes to the disk than this.
const most_changes = 70

table Kind  | place: Str {
  unlabeled | "7.image"
  labeled   | "images/x/bias.fits"
}

fn Kind.label(self) -> Label? {
  if self == :labeled { bias } else { none }
}

data Ending { outcome: Text = "delivered", blocks_stored: Size = 0, failed_checks: Size = 0 }

fn start(kind: Kind) -> Simulation<FolderStore> {
  var sender = Sender.new(paced, 1)
  sender.add(7, size, kind.label())
  disk = SlowDisk.new(FolderStore.new(grants.fake_folder()), 1_000_000_000)
  Simulation.new(sender, Receiver.new(disk, settings), LineSettings { delay: 1ms })
}

fn finish(edit run: Simulation<FolderStore>) -> Ending {
  var outcome = "unfinished"
  while run.next_event(run.elapsed + 5s, (_, offset, edit into) => {
    into.copy_from(contents[offset..offset + into.size])
    into.size
  }) is some(event) {
    if event is :ended(ended) {
      outcome = if ended is :refused(_, reason) { reason.name } else { "delivered" }
    }
  }

  stats = run.receiver.stats()
  Ending { outcome, blocks_stored: stats.blocks_stored, failed_checks: stats.failed_checks }
}

// Sends the image to a new receiver, on whatever is in the folder.
fn send(kind: Kind) -> Ending {
  var run = start(kind)
  finish(edit run)
}

// Kills the receiver before each of its changes to the disk in turn, or lets it finish.
fn send_and_kill(kind: Kind) -> FakeDisk {
  Disk.snapshot_at = each(0..most_changes)
  expect send(kind) == Ending { blocks_stored: 4 } and Disk.changes_tried < most_changes
  Disk.at_snapshot()
}

// Every file in the folder or below it, but for the hidden ones that a save leaves.
fn files() -> Map<Text, List<u8>> {
  folder = grants.fake_folder().readable
  var found = Map<Text, List<u8>>()
  for entry in folder.walk(_ => true) {
    if entry.stat.kind == :file and not entry.name.starts_with(".") {
      found[entry.name] = folder.read(entry.name)
    }
  }

  found
}

// Makes a new file, as a copy from a backup would.
fn put(name: Str, bytes: [u8]) {
  if name.starts_with("images/") { grants.fake_folder().make_folders("images/x") }
  grants.fake_folder().save(name, bytes)
}

type Tidying = leave | copy_all | move_away

test "a delivered image stays so, untouched, whatever earlier files lie beside its receipt" {
  kind = each(Kind.all)
  with Fs, Disk, FileInfo, FileControl = send_and_kill(kind) {
    backup = files()
    expect send(kind).outcome == "delivered"
    for name, bytes in backup {
      if not files().has(name) and each(true, false) { put(name, bytes) }
    }

    folder = grants.fake_folder()
    match each(Tidying.all) {
      :leave => {}
      :copy_all => for name, bytes in files() { put(name, bytes) }
      :move_away => folder.rename(if kind == :labeled { "images" } else { kind.place }, "moved")
    }

    (earlier, names) = (files(), folder.readable.list_names("."))
    expect send(kind) == Ending {}
    expect files() == earlier and folder.readable.list_names(".") == names
  }
}

fn has_image(kind: Kind) -> Bool { files().get(kind.place) == contents }

test "wherever a transfer stops and whichever files are removed, what's delivered got there" {
  kind = each(Kind.all)
  with Fs, Disk, FileInfo, FileControl = send_and_kill(kind) {
    was_handed_over = has_image(kind)
    for name, _ in files() {
      if each(false, true) { grants.fake_folder().remove(name) }
    }

    // Without its map, nothing says that a labeled image's file is its own.
    is_disowned = kind == :labeled and has_image(kind) and not files().has("7.map")
    expect send(kind).outcome == if is_disowned { "name_taken" } else { "delivered" }
    expect has_image(kind) or was_handed_over
  }
}

// Has other bytes take over a file's inode and size, as a new file may once that one is removed. It
// may get the same time too, if the disk's clock is coarse.
fn reuse_inode(name: Str, seconds_later: Int) {
  folder = grants.fake_folder()
  earlier = folder.readable.stat(name) else return
  folder.with_open(name, file => file.write_at(0, List.filled(size, u8(9))))
  time = FileTime { ..earlier.modified, seconds: earlier.modified.seconds + seconds_later }
  folder.set_times(name, time, time)
}

fn stamp() -> Stamp? { block_map.stamp_of(try files().get("7.map")) }

test "wherever a handover stops, no file passes for the image by having its inode" {
  kind = each(Kind.all)
  with Fs, Disk, FileInfo, FileControl = send_and_kill(kind) {
    if stamp() is some(:begun(_)) { expect_no_impostor_passes(kind) }
  }
}

fn expect_no_impostor_passes(kind: Kind) {
  if files().has("7.part") and each(true, false) { rename_part(kind) }
  is_named = files().has(kind.place)

  // An unlabeled image has no checksum, so only the time can tell.
  seconds_later = if kind == :labeled { each(0, 1) } else { 1 }
  reuse_inode(if is_named { kind.place } else { "7.part" }, seconds_later)

  if kind == :labeled and is_named {
    impostor = files().get(kind.place)
    refusal = send(kind)
    expect refusal.outcome == "name_taken" and refusal.failed_checks == 0
    expect files().get(kind.place) == impostor
    grants.fake_folder().remove(kind.place)
  }

  expect send(kind).outcome == "delivered" and has_image(kind)
}

test "a file that has its name and no receipt is read back, within check_bytes at a time" {
  with Fs, Disk, FileInfo, FileControl = send_and_kill(:labeled) {
    if not has_image(:labeled) or stamp() == :handed_over { return }
    var receiver = Receiver.new(FolderStore.new(grants.fake_folder()), settings)
    image = Image { id: 7, size, block_size: 3000, tag: bias.tag() }
    poll = poll_datagram(Header { session: 1, sequence: 0, image }, Poll { pass: 0, from: 0 }, bias)
    now = Clock.monotonic()
    expect receiver.receive(poll, now) is none
    expect receiver.check(now) is none and receiver.check(now) is none
    expect receiver.check(now) == (image, bias) and Disk.open_count() == 0
  }
}

// Moves the file `zeros` over the `.part` file, just before a name is looked at or a folder is
// made.
type Swapper { calls_left: Int, was_in_rename: Bool = false }

// Returns whether it made the swap.
fn Swapper.count_call(edit self) -> ignorable Bool {
  @calls_left -= 1
  @calls_left == -1
    and Fs.stat_path(:path("7.part")) is :ok(_)
    and Fs.rename(:path("zeros"), :path("7.part")) == :done
}

Swapper is Fs {
  forward begin, read, write, list, list_with_stat, prefetch, mkdir_above, rename, remove

  fn stat_path(edit self, at: At) -> Fs.stat_path {
    // Only the rename's own look at its file goes through an open folder.
    if @count_call() { @was_in_rename = at is :in_parent(_, _) }
    Fs.stat_path(at)
  }

  fn mkdir(edit self, at: At, access: FolderAccess) -> Fs.mkdir {
    @count_call()
    Fs.mkdir(at, access)
  }
}

test "however late a file is swapped in, it's never delivered" {
  most_calls = 20  // An undisturbed transfer makes fewer.
  kind = each(Kind.all)
  zeros = List.filled(size, u8(0))
  put("zeros", zeros)

  when = each(0..=most_calls)
  var swapper = Swapper { calls_left: when }, run = start(kind)
  ending = with Fs = edit swapper {
    finish(edit run) catch io.Error { reason: :changed, .. } { finish(edit run) }
  }

  was_swapped = not files().has("zeros")
  expect when < most_calls or not was_swapped
  if kind == :labeled and swapper.was_in_rename {
    // That's too late to keep it from the name.
    expect ending.outcome == "name_taken" and send(kind).outcome == "name_taken"
    expect files().get(kind.place) == zeros
    grants.fake_folder().remove(kind.place)
    expect send(kind).outcome == "delivered"
  } else {
    expect ending.outcome == "delivered" and (ending.blocks_stored > 4) == was_swapped
  }

  expect has_image(kind)
}

fn send_beside_another(kind: Kind) -> Text {
  outcome = send(kind).outcome catch _ { "failed" }
  expect outcome != "delivered" or has_image(kind)
  outcome
}

test "two jobs that lock the folder both deliver the image, and so does a third" {
  kind = each(Kind.all)
  outcomes = simulate(only: [], () => tasks.map([1, 2], _ => {
    _lock = io.lock(".")
    send_beside_another(kind)
  }))

  expect outcomes == ["delivered", "delivered"] and send(kind) == Ending {}
}

test "even without the lock, neither of two jobs reports a labeled image that isn't there" {
  _ = simulate(only: [], () => tasks.map([1, 2], _ => send_beside_another(:labeled)))
}

// ## Folders from before maps had stamps

// Saves a map of the first `stored` blocks, as that version did.
fn put_older_map(kind: Kind, stored: Size = 4, block_size: Size = 3000) {
  image = Image { id: 7, size, block_size, tag: kind.label()?.tag() else 0 }
  var bits = Bits.filled(image.block_count(), false)
  bits.fill(0, stored, true)
  put("7.map", block_map.encode(image, BlockMap.of(bits), History { label: kind.label() }, true))
}

fn stop_older_before_rename(kind: Kind) {
  put("7.part", contents)
  part = grants.fake_folder().readable.stat("7.part") else panic("it was just made")
  put("7.finish", u64(part.inode).le_bytes())
  put_older_map(kind)
}

fn rename_part(kind: Kind) {
  if kind == :labeled { grants.fake_folder().make_folders("images/x") }
  grants.fake_folder().rename("7.part", kind.place)
}

const half_filled = contents[..6000] + List.filled(size - 6000, u8(0))

test "an older receipt counts if it's alone" {
  kind = each(Kind.all)
  put_older_map(kind)
  expect send(kind) == Ending {} and files().keys() == ["7.map"]
}

test "an older receipt doesn't count beside a working file" {
  kind = each(Kind.all)
  put_older_map(kind)
  name = each("7.part", "7.sync", "7.finish")
  put(name, if name == "7.part" { half_filled[..each(size, 100)] } else { [] })

  ending = send(kind)
  expect ending.outcome == "delivered" and ending.blocks_stored == 4 and has_image(kind)
  expect files().size == 2
}

test "a leftover beside an older receipt never replaces its image, even for a moment" {
  stop_older_before_rename(:unlabeled)
  grants.fake_folder().with_open("7.part", file => file.write_at(0, half_filled))
  if each(true, false) { grants.fake_folder().remove("7.finish") }
  put("7.image", contents)

  earlier = Disk.changes_tried
  Disk.snapshot_at = each(0..most_changes)
  expect send(:unlabeled) == Ending { blocks_stored: 4 }
  expect Disk.changes_tried - earlier < most_changes
  with Fs, Disk, FileInfo, FileControl = Disk.at_snapshot() { expect has_image(:unlabeled) }
}

test "an older handover is finished, and costs no block" {
  kind = each(Kind.all)
  stop_older_before_rename(kind)
  if each(false, true) { rename_part(kind) }
  expect send(kind) == Ending {} and has_image(kind) and files().size == 2
}

test "no file passes for an older handover's by having its inode" {
  kind = each(Kind.all)
  stop_older_before_rename(kind)
  expect_no_impostor_passes(kind)
}

test "an older transfer with 400 of its 1,000 blocks needs the other 600" {
  kind = each(Kind.all)
  put("7.part", contents[..4400] + List.filled(6600, u8(0)))
  put_older_map(kind, stored: 400, block_size: 11)

  var run = start(kind)
  run.sender = Sender.new(SenderSettings { ..paced, block_size: 11 }, 1)
  run.sender.add(7, size, kind.label())
  expect finish(edit run) == Ending { blocks_stored: 600 } and has_image(kind)
}
