// A labeled image in a folder is delivered only once it has been read back, and matches its label.
import system { FakeDisk }
import ../core/samples { block_datagram }
import ../core/wire { Header }
import ./rig {
  Squatter, change_a_byte, contents, folder, has_image, image_of, m83, names, outcomes,
  read_contents, ready_store, restart_receiver, run_until, run_until_stored, size, start,
  thousand_blocks, wrong,
}

with Fs, Disk, FileInfo, FileControl = FakeDisk.new()

test "blocks without their label never make an unlabeled image" {
  var run = start(m83)
  run.forward.settings.loss = 1.0

  // The line loses everything, so the blocks come by hand.
  image = image_of(m83)
  for block in 0..10 {
    bytes = contents[image.offset_of(block)..][..image.size_of(block)]
    header = Header { session: 1, sequence: block, image }
    expect run.receiver.receive(block_datagram(header, block, bytes), MonotonicTime.distant_past())
      is none
  }

  run_until(edit run, 2s)
  restart_receiver(edit run)
  expect not run_until(edit run, 5s) and names() == ["7.map", "7.part"]

  run.forward.settings.loss = 0.0
  expect outcomes(edit run) == "delivered" and run.receiver.stats().blocks_stored == 0
  expect has_image(m83) and names() == ["7.map", "images"]
}

test "a byte that's changed between two runs is found, and the image is fetched again" {
  var run = start(m83, thousand_blocks)
  run_until_stored(edit run, 400)
  run.receiver.save()
  change_a_byte()

  run = start(m83, thousand_blocks)
  run_until_stored(edit run, 599)
  expect run.receiver.stats().failed_checks == 0
  run_until_stored(edit run, 1599)
  expect run.next_event(1m, read_contents) is some(:checked(_, _))
  expect run.next_event(1m, read_contents) is some(:ended(:delivered(_))) and has_image(m83)
  expect run.receiver.stats().failed_checks == 1 and run.receiver.stats().blocks_stored == 1600
}

test "an image that changed while its name was taken isn't delivered as it is" {
  var run = start(m83)
  run_until(edit run, 50ms)
  Squatter.file.move_in()
  expect outcomes(edit run) == "name_taken"

  change_a_byte()
  Squatter.file.move_out()
  run.sender.add(7, size, m83)
  expect outcomes(edit run) == "delivered" and has_image(m83)
  expect run.receiver.stats().failed_checks == 1
}

test "an image that changed between its match and its rename isn't delivered as it is" {
  _ = ready_store(m83)
  change_a_byte()
  var run = start(m83)
  expect outcomes(edit run) == "delivered" and has_image(m83)
}

test "a wrong checksum costs two tries, and is refused until the map is removed" {
  var run = start(wrong), stored = 0
  if each(false, true) {
    while run.receiver.stats().failed_checks == 0 { run_until(edit run, run.elapsed + 100us) }
    stored = run.receiver.stats().blocks_stored
    restart_receiver(edit run)
  }

  expect outcomes(edit run) == "checksum_mismatch" and names() == ["7.map"]
  expect stored + run.receiver.stats().blocks_stored == 20 and Disk.open_count() == 0

  Disk.restart(each(0..3))
  run = start(wrong)
  expect outcomes(edit run) == "checksum_mismatch" and names() == ["7.map"]
  run.sender.add(7, size, m83)
  expect outcomes(edit run) == "id_in_use" and run.receiver.stats().blocks_stored == 0

  folder().remove("7.map")
  run.sender.add(7, size, m83)
  expect outcomes(edit run) == "delivered" and has_image(m83)
}

test "a mismatch is remembered when the file is lost" {
  var run = start(wrong)
  run_until(edit run, 150ms)
  expect run.receiver.stats().failed_checks == 1
  folder().remove("7.part")

  run = start(wrong)
  expect outcomes(edit run) == "checksum_mismatch" and run.receiver.stats().blocks_stored == 10
}
