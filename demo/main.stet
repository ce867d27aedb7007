// A program that uses the package. It sends real files across a simulated link into a real folder.
import cli
import crc
import folder_store { FolderStore }
import grants
import io
import longhaul { Receiver, Sender, SenderSettings }
import simulation { Event, LineSettings, Simulation, SlowDisk }

// Sends files across a simulated link with a round trip of 200 ms.
data Options {
  files: List<cli.File>,
  to: cli.File,             // the folder that receives them
  rate: Megabits = 1000,    // the link's speed, in Mbit/s
  disk: Megabits = 10_000,  // the receiving disk's speed, in Mbit/s
  loss: Percent = 1.0,      // the percentage of datagrams that the line loses
  crash_at: Duration?,      // stop dead at this time. The next run resumes
}

Options is cli.Cli { files as "FILE", to as "--to FOLDER" }

type Megabits = Int where 1 <= it <= 1_000_000
type Percent = F64 where 0.0 <= it < 100.0

type Run = Simulation<FolderStore>

fn main() -> u8 {
  options = cli.read<Options>("demo") catch e { return cli.report(e) }

  var sender = Sender.new(
    SenderSettings { rate: options.rate * 1_000_000, block_size: 8192 },
    u32.wrap(Random.below(1 << 32)),
  )
  var sources = Map<u64, io.File>()
  for name in options.files {
    file = io.open(name.path())
    id = id_of(file)
    sender.add(id, file.size())
    sources[id] = file
  }

  io.make_folders(options.to.path())
  store = FolderStore.new(grants.writable(options.to.path(), new_files: :default))
  receiver = Receiver.new(SlowDisk.new(store, options.disk * 1_000_000))
  var run = Simulation.new(sender, receiver, LineSettings { loss: options.loss / 100.0 })

  end = options.crash_at else forever
  var has_refusal = false
  while not run.sender.is_idle() and run.elapsed < end {
    next_second = min(run.elapsed.round_down(1s) + 1s, end)
    event = run.next_event(
      next_second,
      (id, offset, edit into) => source(sources, id).read_at(offset, edit into),
    )
    match event {
      none => report(run, progress(run))
      some(:completed(_) | :checked(_, _)) => {}
      some(:ended(:delivered(image))) => report(
        run,
        "{source(sources, image.id).name} arrived as {folder_store.image_name(image.id)}",
      )
      some(:ended(:refused(image, reason))) => {
        report(run, "{source(sources, image.id).name} was refused: {reason.name}")
        has_refusal = true
      }
    }
  }

  report(run, if run.sender.is_idle() { "done: {progress(run)}" } else { "crashed" })
  if run.sender.is_idle() and not has_refusal { 0 } else { 1 }
}

// A file that has changed needs a new id, or its blocks would be mixed with the old ones.
fn id_of(file: io.File) -> u64 {
  stat = file.stat()
  crc.crc64(0, "{file.name} {stat.inode} {stat.size} {stat.modified}")
}

fn source(sources: Map<u64, io.File>, id: u64) -> read io.File {
  sources.get(id) else panic("the sender only knows the ids that it was given")
}

fn progress(run: Run) -> Text {
  stats = run.receiver.stats()
  parts = [
    "{run.sender.rate() / 1_000_000} Mbit/s",
    "{stats.blocks_stored} blocks stored",
    "{stats.lost_on_line} lost on the line",
    "{stats.dropped_for_disk} dropped for the disk",
  ]

  parts.join(", ")
}

fn report(run: Run, news: Str) {
  Console.print("{run.elapsed.float_seconds().to_fixed(2).pad_start(6)} s  {news}")
}
