// A program that uses the package. It sends real files across a simulated link into a real folder.
import cli
import crc
import folder_store { FolderStore }
import grants
import io
import label { BadName, is_name }
import longhaul { Image, Label, Outcome, Receiver, Refusal, Sender, SenderSettings }
import sha256 { Sha256 }
import simulation { Event, LineSettings, Simulation, SlowDisk }

// Sends files across a simulated link with a round trip of 200 ms.
data Options {
  files: List<cli.File>,
  to: cli.File,             // the folder that receives them
  label: Bool = false,      // deliver each file under its name, checked against its SHA-256
  under: Text?,             // with --label, put this folder in front of each name
  rate: Megabits = 1000,    // the link's speed, in Mbit/s
  disk: Megabits = 10_000,  // the receiving disk's speed, in Mbit/s
  loss: Percent = 1.0,      // the percentage of datagrams that the line loses
  crash_at: Duration?,      // stop dead at this time. The next run resumes
}

Options is cli.Cli {
  files as "FILE", to as "--to FOLDER", under as "--under FOLDER"
}

type Megabits = Int where 1 <= it <= 1_000_000
type Percent = F64 where 0.0 <= it < 100.0

type Source { file: io.File, label: Label? }
type Sources = Map<u64, Source>  // By their images' ids.
type Run = Simulation<FolderStore>

fn main() -> u8 {
  options = cli.read<Options>("demo") catch e { return cli.report(e) }
  if not check_options(options) { return 1 }

  settings = SenderSettings { rate: options.rate * 1_000_000, block_size: 8192 }
  var sender = Sender.new(settings, u32.wrap(Random.below(1 << 32)))
  sources = add_sources(edit sender, options)

  // Jobs that overlap take turns. The lock is held until main ends, or the process is killed.
  io.make_folders(options.to.path())
  _lock = io.lock(options.to.path())

  var run = connect(sender, options)
  if transfer(edit run, sources, options.crash_at else forever) { 0 } else { 1 }
}

// ## The options

// Logs what's wrong with them, and returns whether they can be used.
fn check_options(options: Options) -> Bool {
  if options.under is not none and not options.label {
    Log.line("--under needs --label, since only a labeled image has a name")
    return false
  }

  if not options.label { return true }
  bad_names =
    options.files.map(name => options.name_for(name)).filter(name => not is_name(name.bytes))
  for name in bad_names { Log.line("{BadName { name }}") }
  bad_names.is_empty()
}

fn Options.name_for(self, file: cli.File) -> Text {
  if @under is some(folder) { "{folder}/{last_part(file)}" } else { last_part(file) }
}

fn last_part(name: cli.File) -> Text {
  (before, after) = name.text().cut_last('/')
  after else before
}

// ## The link

fn connect(take sender: Sender, options: Options) -> Run {
  store = FolderStore.new(grants.writable(options.to.path(), new_files: :default))
  receiver = Receiver.new(SlowDisk.new(store, options.disk * 1_000_000))
  Simulation.new(sender, receiver, LineSettings { loss: options.loss / 100.0 })
}

// Runs the link until the sender is done or it's time to crash, and reports on each second and each
// outcome. Returns whether every image was delivered.
fn transfer(edit run: Run, sources: Sources, crash_at: Duration) -> Bool {
  var has_refusal = false
  while not run.sender.is_idle() and run.elapsed < crash_at {
    next_second = min(run.elapsed.round_down(1s) + 1s, crash_at)
    event = run.next_event(
      next_second,
      (id, offset, edit into) => source(sources, id).file.read_at(offset, edit into),
    )
    match event {
      none => report(run, progress(run))
      some(:completed(_) | :checked(_, _)) => {}
      some(:ended(outcome)) => {
        report(run, describe(outcome, sources))
        if outcome is :refused(_, _) { has_refusal = true }
      }
    }
  }

  report(run, if run.sender.is_idle() { "done: {progress(run)}" } else { "crashed" })
  run.sender.is_idle() and not has_refusal
}

// ## The sources

// Opens each file, and gives it to the sender.
fn add_sources(edit sender: Sender, options: Options) -> Sources {
  var sources = Sources()
  for name in options.files {
    opened = open_source(name, options)
    id = if opened.label is some(label) { id_of_label(label) } else { id_of(opened.file) }

    // Labeled files with the same name and contents are one image.
    if options.label and sources.has(id) { continue }
    sender.add(id, opened.file.size(), opened.label)
    sources[id] = opened
  }

  sources
}

fn open_source(name: cli.File, options: Options) -> Source {
  file = io.open(name.path())
  if not options.label { return Source { file, label: none } }
  label = Label.new(options.name_for(name), checksum_of(file))
  Source { file, label }
}

// A file that has changed needs a new id, or its blocks would be mixed with the old ones.
fn id_of(file: io.File) -> u64 {
  stat = file.stat()
  crc.crc64(0, "{file.name} {stat.inode} {stat.size} {stat.modified}")
}

// The same file resumes from wherever it has been copied to.
fn id_of_label(label: Label) -> u64 {
  sha256.sha256(concat([label.checksum, label.name])).load_le64(0)
}

fn checksum_of(file: io.File) -> [u8; 32] {
  var hash = Sha256.new()
  file.read_with(max_bytes: file.size(), f: chunk => hash.add(chunk))
  hash.digest()
}

fn source(sources: Sources, id: u64) -> read Source {
  sources.get(id) else panic("the sender only knows the ids that it was given")
}

// ## What it prints

// Says how a transfer ended.
fn describe(outcome: Outcome, sources: Sources) -> Text {
  match outcome {
    :delivered(image) => {
      sent = source(sources, image.id)
      "{sent.file.name} arrived as {place_of(image, sent.label)}"
    }
    :refused(image, reason) =>
      "{source(sources, image.id).file.name} was refused: {words_for(reason)}"
  }
}

fn place_of(image: Image, label: Label?) -> Text {
  folder_store.labeled_name(label else return folder_store.image_name(image.id))
}

// Scripts may already look for the first two as they are.
table words_for(reason: Refusal) -> Str {
  :too_many_blocks   => "too_many_blocks"
  :id_in_use         => "id_in_use"
  :checksum_mismatch => "checksum mismatch"
  :name_taken        => "name taken"
}

fn progress(run: Run) -> Text {
  stats = run.receiver.stats()
  var parts: List<Text> = [
    "{run.sender.rate() / 1_000_000} Mbit/s",
    "{stats.blocks_stored} blocks stored",
    "{stats.lost_on_line} lost on the line",
    "{stats.dropped_for_disk} dropped for the disk",
  ]

  if stats.failed_checks > 0 {
    parts.push(stats.failed_checks.with_noun("failed check", "failed checks"))
  }

  parts.join(", ")
}

fn report(run: Run, news: Str) {
  Console.print("{run.elapsed.float_seconds().to_fixed(2).pad_start(6)} s  {news}")
}
