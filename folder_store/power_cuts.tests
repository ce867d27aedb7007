// Cuts the power and fails the disk during a transfer into a folder. That may cost no saved block,
// and no image that was called delivered.
import io
import sim
import system { FakeDisk }
import ../core/block_map
import ../longhaul { Receiver, ReceiverSettings }
import ./rig {
  Ending, bytes_of, contents, each_label_or_none, exists, finish, folder, half_done, has_image,
  image_of, m83, most_changes, names, nested, new_store, outcomes, place_of, ready_store,
  receiver_settings, run_until, size, start, wrong,
}

with Fs, Disk, FileInfo, FileControl = FakeDisk.new()

test "after a power cut, only the blocks that weren't saved are sent again" {
  _ = half_done()
  Disk.restart(each(0..9))

  var run = start(none)
  expect run_until(edit run, 1s) and has_image(none)
  expect run.receiver.stats().blocks_stored == 6
}

fn saved_block_count() -> Int {
  if not exists("7.map") { return 0 }
  :partial(map) = block_map.decode(bytes_of("7.map")).body else return 10
  List.filled_by(10, block => map.stored.has(block)).count(is_stored => is_stored)
}

test "wherever the power fails, an image is delivered, and no block in its map is fetched again" {
  label = each_label_or_none()
  Disk.supports_new_renames = each(true, false)
  Disk.power_loss_after = each(0..most_changes(label))
  var run = start(label)
  was_delivered = run_until(edit run, 1s) catch _ { false }
  expect Disk.changes_tried < most_changes(label)
  Disk.restart(each(0..9))
  expect if exists(place_of(label)) { has_image(label) } else { not was_delivered }

  saved = saved_block_count()
  run = start(label)
  expect finish(edit run) == Ending { blocks_stored: 10 - saved } and run.elapsed <= 1s
  Disk.restart(0)
  expect has_image(label) and not exists("7.part") and exists("7.image") == (label is none)
}

test "an old map never vouches for a new file, wherever the power fails" {
  _ = half_done()
  folder().remove("7.part")

  // An earlier run may have been killed as it removed the map.
  if each(false, true) { folder().remove("7.map", durable: false) }

  // This run ends before it has saved a map of its own.
  Disk.power_loss_after = each(0..12)
  var run = start(none)
  _ = run_until(edit run, 20ms) catch _ { false }
  Disk.restart(each(0..9))

  run = start(none)
  expect run_until(edit run, 1s) and has_image(none)
  expect run.receiver.stats().blocks_stored == 10
}

test "wherever the power fails, a wrong image is checked no more often than it has to be" {
  Disk.power_loss_after = each(0..130)
  var run = start(wrong)
  _ = outcomes(edit run) catch _ { "" }
  expect Disk.changes_tried < 130
  Disk.restart(each(0..5))

  // A check counts once it's recorded, and the last one may have been recorded but not counted.
  earlier = run.receiver.stats().failed_checks
  run = start(wrong)
  expect outcomes(edit run) == "checksum_mismatch"
  expect 1 <= earlier + run.receiver.stats().failed_checks <= 2
  expect not exists("7.part") and not exists("images")
}

test "folders that someone made and never synced don't lose an image in a power cut" {
  var store = ready_store(nested)
  folder().make_folders("images")
  folder().make_folders(each("images/night", "images/night/r"), durable: false)
  expect store.finish_as(image_of(nested), nested) == :handed_over
  Disk.restart(each(0..9))
  expect has_image(nested)
}

// ## A disk that fails

test "a failed sync loses no saved block, and spoils no later write" {
  var run = half_done()

  // The folder is synced first, for the marker.
  Disk.syncs_before_failure = 1
  expect run_until(edit run, 1s) fails io.Error { path: "7.part", .. }
  Disk.syncs_before_failure = none

  if each(false, true) { Disk.restart(0) }
  run = start(none)
  expect run_until(edit run, 1s) and run.receiver.stats().blocks_stored == 6
  expect names() == ["7.image", "7.map"]

  Disk.restart(each(0..3))
  expect has_image(none)
}

test "whatever the disk does, an image that's called complete survives a power cut" {
  was_delivered = simulate(() => sim.with_crashes(() => {
    var run = start(none)
    run_until(edit run, 1s) catch _ { false }
  }))

  if not was_delivered {
    if Sim.below(2) == 0 { Disk.restart(Sim.below(9)) }
    var run = start(none)
    expect run_until(edit run, 1s)
  }

  Disk.restart(Sim.below(9))
  expect has_image(none)
}

test "whatever the disk does, a labeled image is delivered, and survives a power cut" {
  ending = simulate(() => sim.with_crashes(() => {
    var run = start(m83)

    // A check that takes one read leaves time to try more of the other faults.
    settings = ReceiverSettings { ..receiver_settings, check_bytes: size }
    run.receiver = Receiver.new(take run.receiver.store, settings)
    outcomes(edit run) catch _ { "" }
  }))

  if ending != "delivered" {
    expect ending == ""
    if Sim.below(2) == 0 { Disk.restart(Sim.below(9)) }
    var run = start(m83)
    expect outcomes(edit run) == "delivered"
  }

  Disk.restart(Sim.below(9))
  expect has_image(m83)
}

fn hand_over_nested() -> Bool {
  var store = new_store()
  var handover = store.finish_as(image_of(nested), nested)
  if handover == :in_doubt {
    var read = List.filled(size, u8(0))
    store.read(image_of(nested), 0, edit read)
    expect read == contents
    handover = store.finish_as(image_of(nested), nested)
  }

  expect handover == :handed_over
  true
}

test "whatever the disk does, a handover into new folders survives a power cut" {
  _ = ready_store(nested)
  was_handed_over = simulate(() => sim.with_crashes(() => hand_over_nested() catch _ { false }))
  if not was_handed_over {
    if Sim.below(2) == 0 { Disk.restart(Sim.below(9)) }
    expect hand_over_nested()
  }

  Disk.restart(Sim.below(9))
  expect has_image(nested)
}
