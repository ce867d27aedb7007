// Sends an image into the folders that an older version left, from before maps had stamps.
import system { FakeDisk }
import ../core/bits { Bits }
import ../core/block_map { BlockMap, History, WholeMap }
import ./rig {
  Ending, contents, each_label_or_none, expect_no_impostor_passes, files, folder, has_image,
  image_of, most_changes, paced, put, rename_part, send, size, thousand_blocks, zeros,
}

with Fs, Disk, FileInfo, FileControl = FakeDisk.new()

// That version saved a blank map before the rename, and left it as the receipt.
fn put_older_map(label: Label?) {
  put("7.map", WholeMap { image: image_of(label), history: History { label } }.encode())
}

fn stop_older_before_rename(label: Label?) {
  put("7.part", contents)
  part = folder().readable.stat("7.part") else panic("it was just made")
  put("7.finish", u64(part.inode).le_bytes())
  put_older_map(label)
}

const half_filled = contents[..6000] + zeros[6000..]

test "an older receipt counts if it's alone" {
  label = each_label_or_none()
  put_older_map(label)
  expect send(label) == Ending {} and files().keys() == ["7.map"]
}

test "an older receipt doesn't count beside a working file" {
  label = each_label_or_none()
  put_older_map(label)
  name = each("7.part", "7.sync", "7.finish")
  put(name, if name == "7.part" { half_filled[..each(size, 100)] } else { [] })

  ending = send(label)
  expect ending.outcome == "delivered" and ending.blocks_stored == 10 and has_image(label)
  expect files().size == 2
}

test "a leftover beside an older receipt never replaces its image, even for a moment" {
  stop_older_before_rename(none)
  folder().with_open("7.part", file => file.write_at(0, half_filled))
  if each(true, false) { folder().remove("7.finish") }
  put("7.image", contents)

  earlier = Disk.changes_tried
  Disk.snapshot_at = each(0..most_changes(none))
  expect send(none) == Ending { blocks_stored: 10 }
  expect Disk.changes_tried - earlier < most_changes(none)
  with Fs, Disk, FileInfo, FileControl = Disk.at_snapshot() { expect has_image(none) }
}

test "an older handover is finished, and costs no block" {
  label = each_label_or_none()
  stop_older_before_rename(label)
  if each(false, true) { rename_part(label) }
  expect send(label) == Ending {} and has_image(label) and files().size == 2
}

test "no file passes for an older handover's by having its inode" {
  label = each_label_or_none()
  stop_older_before_rename(label)
  expect_no_impostor_passes(label)
}

test "an older transfer with 400 of its 1,000 blocks needs the other 600" {
  label = each_label_or_none()
  put("7.part", contents[..11_600] + zeros[11_600..])
  image = Image { ..image_of(label), block_size: thousand_blocks.block_size }
  var stored = Bits.filled(1000, false)
  stored.fill(0, 400, true)
  put("7.map", block_map.encode(image, BlockMap.of(stored), History { label }))
  expect send(label, thousand_blocks) == Ending { blocks_stored: 600 } and has_image(label)
}
