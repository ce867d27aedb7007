// Times the check of one labeled image in a real folder.
import cli
import folder_store { FolderStore }
import grants
import io
import longhaul { Label, Receiver, Sender, SenderSettings }
import sha256 { Sha256 }

// Stores a file in a new folder, and says how long its check took.
data Options { file: cli.File, folder: cli.File }

Options is cli.Cli { file as "FILE", folder as "FOLDER" }

fn main() -> u8 {
  options = cli.read<Options>("check") catch e { return cli.report(e) }

  file = io.open(options.file.path())
  var hash = Sha256.new()
  file.read_with(f: chunk => hash.add(chunk))
  var sender = Sender.new(SenderSettings { rate: 10_000_000_000, block_size: 8192 }, 1)
  sender.add(1, file.size(), Label.new("image", hash.digest()))

  io.make_folders(options.folder.path())
  var receiver = Receiver.new(FolderStore.new(grants.writable(options.folder.path())))
  var datagram = List<u8>()
  while sender.stats.blocks_sent < file.size().ceil_div(8192) {
    now = Clock.monotonic()
    if sender.next_datagram(now, edit datagram, (_, at, edit into) => file.read_at(at, edit into)) {
      _ = receiver.receive(datagram, now)
    }
  }

  var times = List<Duration>()
  for _ in 0..file.size().ceil_div(1 << 20) {
    start = Clock.monotonic()
    is_complete = receiver.check(start) is not none
    times.push(Clock.monotonic() - start)
    if is_complete {
      Console.print(summary(times, file.size()))
      return 0
    }
  }

  Log.line("the image wasn't completed")
  1
}

fn summary(times: [Duration], size: Size) -> Text {
  seconds = times.sum(time => time.float_seconds())
  gigabits = F64(size) * 8e-9
  parts = [
    "{times.size} calls in {seconds.to_fixed(2)} s",
    "{(gigabits / seconds).to_fixed(1)} Gbit/s",
    "middle call {times.sorted()[times.size / 2]}",
    "last call {times[times.size - 1]}",
  ]

  parts.join(", ")
}
