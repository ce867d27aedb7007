// Stops a transfer into a folder at every step, and disturbs its files. An image may only be called
// delivered if the folder really got it.
import io
import system { At, FakeDisk, FolderAccess }
import tasks
import ../core/bits { Bits }
import ../core/block_map { BlockMap, History, Stamp }
import ../core/samples { poll_datagram }
import ../core/wire { Header, Poll }
import ../longhaul { Image, Label, Receiver }
import ./rig {
  Ending, bytes_of, contents, each_label_or_none, exists, expect_no_impostor_passes, files, finish,
  folder, has_image, image_of, m83, most_changes, nested, new_store, paced, place_of, put,
  receiver_settings, rename_part, send, size, start, thousand_blocks, zeros,
}

with Fs, Disk, FileInfo, FileControl = FakeDisk.new()

// Kills the receiver before each of its changes to the disk in turn, or lets it finish.
fn send_and_kill(label: Label?) -> FakeDisk {
  Disk.snapshot_at = each(0..most_changes(label))
  expect send(label) == Ending { blocks_stored: 10 } and Disk.changes_tried < most_changes(label)
  Disk.at_snapshot()
}

type Tidying = leave | copy_all | move_away

test "a delivered image stays so, untouched, whatever earlier files lie beside its receipt" {
  label = each_label_or_none()
  with Fs, Disk, FileInfo, FileControl = send_and_kill(label) {
    backup = files()
    expect send(label).outcome == "delivered"
    for name, bytes in backup {
      if not exists(name) and each(true, false) { put(name, bytes) }
    }

    match each(Tidying.all) {
      :leave => {}
      :copy_all => for name, bytes in files() { put(name, bytes) }
      :move_away =>
        folder().rename(if label is not none { "images" } else { place_of(label) }, "moved")
    }

    (earlier, names) = (files(), folder().readable.list_names("."))
    expect send(label) == Ending {}
    expect files() == earlier and folder().readable.list_names(".") == names
  }
}

test "wherever a transfer stops and whichever files are removed, what's delivered got there" {
  label = each_label_or_none()
  with Fs, Disk, FileInfo, FileControl = send_and_kill(label) {
    was_handed_over = has_image(label)
    for name, _ in files() {
      if each(false, true) { folder().remove(name) }
    }

    // Without its map, nothing says that a labeled image's file is its own.
    is_disowned = label is not none and has_image(label) and not exists("7.map")
    expect send(label).outcome == if is_disowned { "name_taken" } else { "delivered" }
    expect has_image(label) or was_handed_over
  }
}

fn stamp() -> Stamp? { block_map.stamp_of(try files().get("7.map")) }

test "wherever a handover stops, no file passes for the image by having its inode" {
  label = each_label_or_none()
  with Fs, Disk, FileInfo, FileControl = send_and_kill(label) {
    if stamp() is some(:begun(_)) { expect_no_impostor_passes(label) }
  }
}

test "a file that has its name and no receipt is read back, within check_bytes at a time" {
  label = each(m83, nested)
  with Fs, Disk, FileInfo, FileControl = send_and_kill(label) {
    if not has_image(label) or stamp() == :handed_over { return }
    var receiver = Receiver.new(new_store(), receiver_settings)
    image = image_of(label)
    poll =
      poll_datagram(Header { session: 1, sequence: 0, image }, Poll { pass: 0, from: 0 }, label)
    now = Clock.monotonic()
    expect receiver.receive(poll, now) is none
    expect receiver.check(now) is none and receiver.check(now) is none
    expect receiver.check(now) == (image, label) and Disk.open_count() == 0
  }
}

// Moves the file `zeros` over the `.part` file, just before a name is looked at or a folder is
// made.
type Swapper { calls_left: Int, was_in_rename: Bool = false }

// Returns whether it made the swap.
fn Swapper.count_call(edit self) -> ignorable Bool {
  @calls_left -= 1
  @calls_left == -1
    and Fs.stat_path(:path("7.part")) is :ok(_)
    and Fs.rename(:path("zeros"), :path("7.part")) == :done
}

Swapper is Fs {
  forward begin, read, write, list, list_with_stat, prefetch, mkdir_above, rename, remove

  fn stat_path(edit self, at: At) -> Fs.stat_path {
    // Only the rename's own look at its file goes through an open folder.
    if @count_call() { @was_in_rename = at is :in_parent(_, _) }
    Fs.stat_path(at)
  }

  fn mkdir(edit self, at: At, access: FolderAccess) -> Fs.mkdir {
    @count_call()
    Fs.mkdir(at, access)
  }
}

test "however late a file is swapped in, it's never delivered" {
  most_calls = 20  // An undisturbed transfer makes fewer.
  label = each_label_or_none()
  put("zeros", zeros)

  when = each(0..=most_calls)
  var swapper = Swapper { calls_left: when }, run = start(label)
  ending = with Fs = edit swapper {
    finish(edit run) catch io.Error { reason: :changed, .. } { finish(edit run) }
  }

  was_swapped = not exists("zeros")
  expect when < most_calls or not was_swapped
  if label is not none and swapper.was_in_rename {
    // That's too late to keep it from the name.
    expect ending.outcome == "name_taken" and send(label).outcome == "name_taken"
    expect bytes_of(place_of(label)) == zeros
    folder().remove(place_of(label))
    expect send(label).outcome == "delivered"
  } else {
    expect ending.outcome == "delivered" and (ending.blocks_stored > 10) == was_swapped
  }

  expect has_image(label)
}

fn send_beside_another(label: Label?) -> Text {
  outcome = send(label).outcome catch _ { "failed" }
  expect outcome != "delivered" or has_image(label)
  outcome
}

test "two jobs that lock the folder both deliver the image, and so does a third" {
  label = each_label_or_none()
  outcomes = simulate(only: [], () => tasks.map([1, 2], _ => {
    _lock = io.lock(".")
    send_beside_another(label)
  }))

  expect outcomes == ["delivered", "delivered"] and send(label) == Ending {}
}

test "even without the lock, neither of two jobs reports a labeled image that isn't there" {
  label = each(m83, nested)
  _ = simulate(only: [], () => tasks.map([1, 2], _ => send_beside_another(label)))
}

// ## Folders from before maps had stamps

// Saves a map of the first `stored` blocks, as that version did.
fn put_older_map(label: Label?, stored: Size = 10, block_size: Size = paced.block_size) {
  image = Image { ..image_of(label), block_size }
  var bits = Bits.filled(image.block_count(), false)
  bits.fill(0, stored, true)
  put("7.map", block_map.encode(image, BlockMap.of(bits), History { label }, true))
}

fn stop_older_before_rename(label: Label?) {
  put("7.part", contents)
  part = folder().readable.stat("7.part") else panic("it was just made")
  put("7.finish", u64(part.inode).le_bytes())
  put_older_map(label)
}

const half_filled = contents[..6000] + zeros[6000..]

test "an older receipt counts if it's alone" {
  label = each_label_or_none()
  put_older_map(label)
  expect send(label) == Ending {} and files().keys() == ["7.map"]
}

test "an older receipt doesn't count beside a working file" {
  label = each_label_or_none()
  put_older_map(label)
  name = each("7.part", "7.sync", "7.finish")
  put(name, if name == "7.part" { half_filled[..each(size, 100)] } else { [] })

  ending = send(label)
  expect ending.outcome == "delivered" and ending.blocks_stored == 10 and has_image(label)
  expect files().size == 2
}

test "a leftover beside an older receipt never replaces its image, even for a moment" {
  stop_older_before_rename(none)
  folder().with_open("7.part", file => file.write_at(0, half_filled))
  if each(true, false) { folder().remove("7.finish") }
  put("7.image", contents)

  earlier = Disk.changes_tried
  Disk.snapshot_at = each(0..most_changes(none))
  expect send(none) == Ending { blocks_stored: 10 }
  expect Disk.changes_tried - earlier < most_changes(none)
  with Fs, Disk, FileInfo, FileControl = Disk.at_snapshot() { expect has_image(none) }
}

test "an older handover is finished, and costs no block" {
  label = each_label_or_none()
  stop_older_before_rename(label)
  if each(false, true) { rename_part(label) }
  expect send(label) == Ending {} and has_image(label) and files().size == 2
}

test "no file passes for an older handover's by having its inode" {
  label = each_label_or_none()
  stop_older_before_rename(label)
  expect_no_impostor_passes(label)
}

test "an older transfer with 400 of its 1,000 blocks needs the other 600" {
  label = each_label_or_none()
  put("7.part", contents[..11_600] + zeros[11_600..])
  put_older_map(label, stored: 400, block_size: thousand_blocks.block_size)
  expect send(label, thousand_blocks) == Ending { blocks_stored: 600 } and has_image(label)
}
