// An image may only be called delivered if the folder really got it, wherever its handover stops
// and whatever happens to its files. Once it has its receipt, it stays delivered.
import file_details
import io
import system { At, FakeDisk, FolderAccess }
import tasks
import ../core/block_map { Stamp }
import ../core/samples { poll_datagram }
import ../core/wire { Header, Poll }
import ../longhaul { Label, Receiver }
import ./rig {
  Ending, bytes_of, contents, each_label_or_none, exists, expect_no_impostor_passes, files, finish,
  folder, has_image, image_of, m83, most_changes, names, nested, new_store, outcomes, place_of, put,
  read_contents, ready_store, receiver_settings, run_until, send, size, start, zeros,
}

with Fs, Disk, FileInfo, FileControl = FakeDisk.new()

// Kills the receiver before each of its changes to the disk in turn, or lets it finish.
fn send_and_kill(label: Label?) -> FakeDisk {
  Disk.snapshot_at = each(0..most_changes(label))
  expect send(label) == Ending { blocks_stored: 10 } and Disk.changes_tried < most_changes(label)
  Disk.at_snapshot()
}

// ## Receipts

test "a complete image isn't fetched again, even after it's moved away" {
  var run = start(none)
  expect run_until(edit run, 1s)
  folder().rename("7.image", "archived")

  run = start(none)
  expect run_until(edit run, 1s) and run.receiver.stats().blocks_stored == 0
}

test "an image whose receipt is removed is fetched again, with or without a restart" {
  var run = start(none)
  expect run_until(edit run, 1s)
  for name in names() { folder().remove(name) }

  if each(true, false) { run = start(none) } else { run.sender.add(7, size) }
  expect run_until(edit run, 1s) and names() == ["7.image", "7.map"] and has_image(none)
}

test "a folder that's emptied as soon as its image is complete stays empty" {
  var run = start(none)
  expect run.next_event(1s, read_contents) is some(:completed(_))
  for name in names() { folder().remove(name) }

  // The sender polls once more before it hears.
  run.back.settings.delay = 15ms
  expect run_until(edit run, 1s) and run.sender.stats.polls_sent == 2 and names().is_empty()
}

type Tidying = leave | copy_all | move_away

test "a delivered image stays so, untouched, whatever earlier files lie beside its receipt" {
  label = each_label_or_none()
  with Fs, Disk, FileInfo, FileControl = send_and_kill(label) {
    backup = files()
    expect send(label).outcome == "delivered"
    for name, bytes in backup {
      if not exists(name) and each(true, false) { put(name, bytes) }
    }

    match each(Tidying.all) {
      :leave => {}
      :copy_all => for name, bytes in files() { put(name, bytes) }
      :move_away =>
        folder().rename(if label is not none { "images" } else { place_of(label) }, "moved")
    }

    (earlier, names) = (files(), folder().readable.list_names("."))
    expect send(label) == Ending {}
    expect files() == earlier and folder().readable.list_names(".") == names
  }
}

// ## Handovers that are interrupted

// Every block is saved, but the file still has its old name.
fn stop_before_rename() {
  folder().make_folders("7.image")
  var run = start(none)
  expect run_until(edit run, 1s) fails io.Error { .. }
  folder().remove("7.image")
  expect names() == ["7.map", "7.part"]
}

test "an image that only lacks its name isn't fetched again" {
  stop_before_rename()
  if each(false, true) { folder().rename("7.part", "7.image") }

  var run = start(none)
  expect run_until(edit run, 1s) and has_image(none)
  expect run.receiver.stats().blocks_stored == 0 and names() == ["7.image", "7.map"]
}

test "a map with every block isn't believed if its file was lost before the rename" {
  stop_before_rename()
  if each(true, false) { folder().remove("7.part") } else { put("7.part", contents[..100]) }

  var run = start(none)
  expect run_until(edit run, 1s) and has_image(none)
  expect run.receiver.stats().blocks_stored == 10 and names() == ["7.image", "7.map"]
}

test "an older file with the image's name isn't taken for one that was lost before the rename" {
  stop_before_rename()
  put("7.image", zeros)
  folder().remove("7.part")

  var run = start(none)
  expect run_until(edit run, 1s) and has_image(none)
}

test "a handover that left both names is finished, and isn't in its own way" {
  var store = ready_store(m83)
  image = image_of(m83)
  folder().make_folders("images")
  file_details.make_hard_link("7.part", "images/m83.fits")
  expect not store.is_name_taken(image, m83) and store.finish_as(image, m83) == :handed_over
  expect has_image(m83) and names() == ["7.map", "images"]
}

test "wherever a transfer stops and whichever files are removed, what's delivered got there" {
  label = each_label_or_none()
  with Fs, Disk, FileInfo, FileControl = send_and_kill(label) {
    was_handed_over = has_image(label)
    for name, _ in files() {
      if each(false, true) { folder().remove(name) }
    }

    // Without its map, nothing says that a labeled image's file is its own.
    is_disowned = label is not none and has_image(label) and not exists("7.map")
    expect send(label).outcome == if is_disowned { "name_taken" } else { "delivered" }
    expect has_image(label) or was_handed_over
  }
}

fn stamp() -> Stamp? { block_map.decode_whole(try files().get("7.map"))?.stamp }

test "wherever a handover stops, no file passes for the image by having its inode" {
  label = each_label_or_none()
  with Fs, Disk, FileInfo, FileControl = send_and_kill(label) {
    if stamp() is some(:begun(_)) { expect_no_impostor_passes(label) }
  }
}

test "a file that has its name and no receipt is read back, within check_bytes at a time" {
  label = each(m83, nested)
  with Fs, Disk, FileInfo, FileControl = send_and_kill(label) {
    if not has_image(label) or stamp() == :handed_over { return }
    var receiver = Receiver.new(new_store(), receiver_settings)
    image = image_of(label)
    poll =
      poll_datagram(Header { session: 1, sequence: 0, image }, Poll { pass: 0, from: 0 }, label)
    now = Clock.monotonic()
    expect receiver.receive(poll, now) is none
    expect receiver.check(now) is none and receiver.check(now) is none
    expect receiver.check(now) == (image, label) and Disk.open_count() == 0
  }
}

// ## Other programs that act at the same time

// Moves the file `zeros` over the `.part` file, just before a name is looked at or a folder is
// made.
type Swapper { calls_left: Int, was_in_rename: Bool = false }

// Returns whether it made the swap.
fn Swapper.count_call(edit self) -> ignorable Bool {
  @calls_left -= 1
  @calls_left == -1
    and Fs.stat_path(:path("7.part")) is :ok(_)
    and Fs.rename(:path("zeros"), :path("7.part")) == :done
}

Swapper is Fs {
  forward begin, read, write, list, list_with_stat, prefetch, mkdir_above, rename, remove

  fn stat_path(edit self, at: At) -> Fs.stat_path {
    // Only the rename's own look at its file goes through an open folder.
    if @count_call() { @was_in_rename = at is :in_parent(_, _) }
    Fs.stat_path(at)
  }

  fn mkdir(edit self, at: At, access: FolderAccess) -> Fs.mkdir {
    @count_call()
    Fs.mkdir(at, access)
  }
}

test "however late a file is swapped in, it's never delivered" {
  most_calls = 20  // An undisturbed transfer makes fewer.
  label = each_label_or_none()
  put("zeros", zeros)

  when = each(0..=most_calls)
  var swapper = Swapper { calls_left: when }, run = start(label)
  ending = with Fs = edit swapper {
    finish(edit run) catch io.Error { reason: :changed, .. } { finish(edit run) }
  }

  was_swapped = not exists("zeros")
  expect when < most_calls or not was_swapped
  if label is not none and swapper.was_in_rename {
    // That's too late to keep it from the name.
    expect ending.outcome == "name_taken" and send(label).outcome == "name_taken"
    expect bytes_of(place_of(label)) == zeros
    folder().remove(place_of(label))
    expect send(label).outcome == "delivered"
  } else {
    expect ending.outcome == "delivered" and (ending.blocks_stored > 10) == was_swapped
  }

  expect has_image(label)
}

fn send_beside_another(label: Label?) -> Text {
  outcome = send(label).outcome catch _ { "failed" }
  expect outcome != "delivered" or has_image(label)
  outcome
}

test "two jobs that lock the folder both deliver the image, and so does a third" {
  label = each_label_or_none()
  outcomes = simulate(only: [], () => tasks.map([1, 2], _ => {
    _lock = io.lock(".")
    send_beside_another(label)
  }))

  expect outcomes == ["delivered", "delivered"] and send(label) == Ending {}
}

test "even without the lock, neither of two jobs reports a labeled image that isn't there" {
  label = each(m83, nested)
  _ = simulate(only: [], () => tasks.map([1, 2], _ => send_beside_another(label)))
}
