// Times a whole night: two mosaics of 6.4 GB among 200 frames of 32 MB, all queued at the start,
// over a 10 Gbit/s link with a round trip of 200 ms and 1% loss. The receiver restarts halfway.
//
// Standard output has only what the simulation decides, so it's the same for every build.
import cli
import folder_store { FolderStore }
import grants
import io
import longhaul { BlockSize, Rate, Receiver, Sender, SenderSettings, Store }
import simulation { LineSettings, Simulation, SlowDisk }
import ./made_up { CheckingStore, read_stamp, read_whole }

// Sends a night's images across a simulated link, and says how long it took.
data Options {
  run: Run,
  whole: Bool = false,  // write and check every byte of a made-up block, and not only its stamp
  folder: cli.File?,    // for files, sends FOLDER/0.fits to 59.fits into FOLDER/archive
}

Options is cli.Cli { run as "RUN" }

type Run = fast_store | slow_disk | files

const rate = 10_000_000_000
const frame_size = 32_000_000
const mosaic_size = 6_400_000_000

fn main() -> u8 {
  options = cli.read<Options>("night") catch e { return cli.report(e) }

  start = Clock.monotonic()
  match options.run {
    :fast_store => send_made_up(1400, 2 * rate, options.whole)
    :slow_disk => send_made_up(8192, 3_000_000_000, options.whole)
    :files => send_files(options.folder?.path() else ".")
  }

  Log.line("real time: {(Clock.monotonic() - start).ms()} ms")
  0
}

fn send_made_up(block_size: BlockSize, disk_rate: Rate, is_whole: Bool) {
  sizes = List.filled_by(202, i => Size(if i is 67 | 134 { mosaic_size } else { frame_size }))
  send(sizes, block_size, CheckingStore.new(is_whole), disk_rate, (id, offset, edit into) => {
    if is_whole { read_whole(id, offset, edit into) } else { read_stamp(id, offset, edit into) }
  })
}

fn send_files(folder: Path) {
  files = List.filled_by(60, i => io.open("{folder}/{i}.fits"))
  io.make_folders("{folder}/archive")
  store = FolderStore.new(grants.writable("{folder}/archive", new_files: :default))
  send(files.map(file => file.size()), 1400, store, 2 * rate, (id, offset, edit into) => {
    files[Int(id)].read_at(offset, edit into)
  })
}

fn send<S: Store, E>(
  sizes: [Size],
  block_size: BlockSize,
  take store: S,
  disk_rate: Rate,
  read: fn(u64, Size, edit [u8]) -> Int fails E,
) {
  var sender = Sender.new(SenderSettings { rate, block_size }, 1)
  for id, size in sizes { sender.add(u64(id), size) }
  receiver = Receiver.new(SlowDisk.new(store, disk_rate))
  var run = Simulation.new(sender, receiver, LineSettings { loss: 0.01 })

  halfway = 100ms + Duration.from_ms(sizes.sum() * 4000 / min(rate, disk_rate))
  while run.next_event(halfway, read) is not none {}
  Console.print("{run.elapsed}: {run.receiver.stats()}")

  run.receiver = Receiver.new(take run.receiver.store)
  while run.next_event(forever, read) is not none {}
  Console.print("{run.elapsed}: {run.receiver.stats()}")
  Console.print(
    "{run.sender.stats}, {run.forward.bytes_sent} bytes out, {run.back.bytes_sent} back"
  )
}
