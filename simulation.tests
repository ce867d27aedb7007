import ./core/samples { label_of }
import ./longhaul { ReceiverSettings, SenderSettings }
import ./memory_store { MemoryStore }

// A datagram of 200 bytes leaves every millisecond, so 200 are in flight in a round trip.
const block_size = 157
const line_rate = 1_600_000
const paced = SenderSettings { rate: line_rate, block_size }
const fast_disk = 1_000_000_000

type Run = Simulation<MemoryStore>

// No byte is 0, so a block that was never written shows.
fn byte_at(id: u64, offset: Size) -> u8 { u8(1 + (Int(id) * 31 + offset) % 251) }

fn read_image(id: u64, offset: Size, edit into: [u8]) -> Int {
  for i in 0..into.size { into[i] = byte_at(id, offset + i) }
  into.size
}

fn contents_of(id: u64, size: Size) -> List<u8> { List.filled_by(size, i => byte_at(id, i)) }

// Some have no folder, and the others share one and differ only in the next.
fn name_of(id: u64) -> Text {
  if id % 3 == 0 { "{id}.fits" } else { "night/{id}/bias.fits" }
}

// Bit i of `labeled` says whether image i has a label.
fn add_image(edit sender: Sender, id: Size, size: Size, labeled: u8) {
  is_labeled = id < 8 and (labeled >> id) & 1 == 1
  label: Label? = if is_labeled {
    label_of(name_of(u64(id)), contents_of(u64(id), size))
  } else {
    none
  }

  sender.add(u64(id), size, label)
}

fn start(
  sizes: [Size],
  line: LineSettings,
  disk_rate: Rate = fast_disk,
  sending: SenderSettings = paced,
  receiving: ReceiverSettings = ReceiverSettings {},
  seed: Int = 1,
  labeled: u8 = 0,
) -> Run {
  var sender = Sender.new(sending, 1)
  for id, size in sizes { add_image(edit sender, id, size, labeled) }
  Simulation.new(
    sender,
    Receiver.new(SlowDisk.new(MemoryStore.new(), disk_rate), receiving),
    line,
    seed,
  )
}

// Whenever either side says that an image is done, all of it has to be durable and right.
fn run_until(edit run: Run, until: Duration) -> ignorable List<u64> {
  var delivered = List<u64>()
  while run.next_event(until, read_image) is some(event) {
    image = match event {
      :completed(image) | :checked(image, _) | :ended(:delivered(image)) => image
      :ended(:refused(_, _)) => panic("nothing is refused in these tests")
    }

    memory = run.receiver.store.inner
    (by_name, by_id) = (memory.images.get(name_of(image.id)), memory.finished.get(image.id))
    expect (if image.is_labeled() { by_name } else { by_id }) == contents_of(image.id, image.size)
    expect by_name is none or by_id is none
    if event is :ended(_) { delivered.push(image.id) }
  }

  delivered
}

fn restart_receiver(edit run: Run, settings: ReceiverSettings = ReceiverSettings {}) {
  run.receiver.store.inner.cut_power()
  run.receiver = Receiver.new(run.receiver.store, settings)
}

test "a line delays, reorders, repeats, damages and loses as it's told" {
  var line = Line.new(LineSettings { jitter: 5ms, loss: 0.2, repetition: 0.5, damage: 0.25 }, 1)
  for i in 0..1000 {
    line.send([0, u8(i / 256), u8(i % 256), 0, 0, 0, 0, 0], origin)
  }

  expect line.receive(origin + 99ms) is none and 150 < line.datagrams_lost < 250

  var arrived = List<List<u8>>()
  while line.receive(origin + 105ms) is some(datagram) { arrived.push(datagram) }
  expect line.next_arrival() is none and 1100 < arrived.size < 1300 and not arrived.is_sorted()
  expect 130 < arrived.count(datagram => datagram[3..].any(byte => byte != 0)) < 250
}

test "a line uses its memory again" {
  var line = Line.new(LineSettings {}, 1), slots = List<Slot>()
  for _ in 0..1000 {
    line.send([1, 2, 3], origin)
    _ = slots.push_unique(line.land(origin + 1s) else panic("nothing is lost"))
  }

  expect slots.size == 1
}

test "on a clean line, each block goes once and the link is never idle" {
  var run = start([500 * block_size, 0, 1, 500 * block_size], LineSettings {})
  expect run_until(edit run, 1m) == [0, 1, 2, 3]
  expect run.sender.stats.blocks_sent == 1001 and run.receiver.stats().duplicates == 0

  // Before the last block go 999 full datagrams, one of 44 bytes and six polls of 51, less a burst
  // of 1 ms. Then comes one round trip.
  expect run.elapsed == 999ms + (44 + 6 * 51) * 5us - 1ms + 200ms
}

test "labeled images keep the link as busy, and a check costs no block" {
  sizes = List.filled(4, Size(500 * block_size))
  var run = start(sizes, LineSettings { loss: 0.05 }, labeled: 0b1111)
  run_until(edit run, 2s)
  expect run.forward.bytes_sent >= 2 * line_rate / 8

  run_until(edit run, 1m)
  stats = run.receiver.stats()
  expect run.sender.is_idle() and stats.blocks_stored == 2000 and stats.duplicates == 0
}

test "line loss costs just the lost blocks, and doesn't lower the rate" {
  var run = start([2000 * block_size, 2000 * block_size], LineSettings { loss: each(0.02, 0.3) })
  while not run.sender.is_idle() and run.elapsed < 1m {
    run_until(edit run, run.elapsed + 50ms)
    expect run.sender.rate() == line_rate
    expect 8 * run.forward.bytes_sent <= line_rate * (run.elapsed + 1ms).micros() / 1_000_000 + 1600
  }

  stats = run.receiver.stats()
  expect run.sender.is_idle() and stats.blocks_stored == 4000
  expect stats.duplicates == 0 and stats.dropped_for_disk == 0

  // A loss only shows when a later datagram arrives, and the last poll may have been lost.
  run.forward.settings.loss = 0.0
  run.sender.add(2, 0)
  expect run_until(edit run, 2m) == [2]
  expect run.receiver.stats().lost_on_line == run.forward.datagrams_lost
}

test "later passes overlap with the next image, and keep the link busy" {
  sizes = List.filled(8, Size(500 * block_size))
  var run = start(sizes, LineSettings { loss: 0.05 })
  run_until(edit run, 4s)
  expect run.forward.bytes_sent >= 4 * line_rate / 8 and run.sender.stats.blocks_resent > 100

  var alone =
    start(sizes, LineSettings { loss: 0.05 }, sending: SenderSettings { ..paced, max_overlap: 1 })
  run_until(edit alone, 4s)
  expect alone.forward.bytes_sent < run.forward.bytes_sent * 6 / 10
}

test "a slow disk lowers the rate to its own, and the rate returns when the disk does" {
  // The disk takes a block every 2.5 ms, which is 40% of what the line can bring.
  var run = start([9000 * block_size], LineSettings { loss: 0.02 }, disk_rate: 8 * block_size * 400)
  run_until(edit run, 2s)
  early = run.receiver.stats()
  run_until(edit run, 12s)
  late = run.receiver.stats()

  expect 0.33 < F64(run.sender.rate()) / F64(line_rate) < 0.53
  expect late.blocks_stored - early.blocks_stored > 3800
  expect 0 < late.dropped_for_disk - early.dropped_for_disk < 200
  expect 0 <= run.forward.datagrams_lost - late.lost_on_line < 5

  run.receiver.store.rate = fast_disk
  run_until(edit run, 16s)
  expect run.sender.rate() == line_rate and run_until(edit run, 1m) == [0]
}

test "a receiver's restart costs only the blocks that it hadn't saved" {
  var run = start([3000 * block_size], LineSettings {})
  run_until(edit run, 2.5s)
  restart_receiver(edit run)
  expect run_until(edit run, 1m) == [0]

  // The map was saved at about 2.1 s.
  expect 390 <= run.sender.stats.blocks_resent <= 400 and run.receiver.stats().duplicates == 0
}

test "a sender's restart costs one round trip of repeats" {
  var run = start([3000 * block_size], LineSettings {})
  run_until(edit run, 2s)
  run.sender = Sender.new(paced, 2)
  run.sender.add(0, 3000 * block_size)
  expect run_until(edit run, 1m) == [0]
  expect 200 <= run.receiver.stats().duplicates <= 210
}

type ImageSize = Int where 0 <= it <= 400
type ImageSizes = List<ImageSize> where it.size <= 4
type Few = Int where 1 <= it <= 4
type Pause = Int where 0 <= it <= 400
type Trouble = restart_sender | restart_receiver | cut_forward | cut_back | stall_disk | mend
type Troubles = List<(Pause, Trouble)> where it.size <= 8

test "every image arrives intact, whatever goes wrong on the way" (
  sizes: ImageSizes,
  troubles: Troubles,
  block: Few,
  overlap: Few,
  open: Few,
  room: Few,
  seed: u16,
  labeled: u8,
) {
  bad_line = LineSettings { delay: 20ms, jitter: 10ms, loss: 0.15, repetition: 0.1, damage: 0.05 }
  sending = SenderSettings {
    rate: 400_000,
    round_trip: 50ms,
    block_size: block,
    max_overlap: overlap,
  }

  receiving = ReceiverSettings {
    save_interval: 80ms,
    report_room: room,
    max_open_images: open,
    check_bytes: 100,
  }

  var run =
    start(sizes.map(size => Size(size)), bad_line, fast_disk, sending, receiving, seed, labeled)

  var delivered = List<u64>()
  for i, (pause, trouble) in troubles {
    delivered += run_until(edit run, run.elapsed + pause * 1ms)
    match trouble {
      :restart_sender => {
        run.sender = Sender.new(sending, u32(i + 2))
        for id, size in sizes {
          if not delivered.has(u64(id)) { add_image(edit run.sender, id, size, labeled) }
        }
      }
      :restart_receiver => restart_receiver(edit run, receiving)
      :cut_forward => run.forward.settings.loss = 1.0
      :cut_back => run.back.settings.loss = 1.0
      :stall_disk => run.receiver.store.rate = 100
      :mend => (run.forward.settings, run.back.settings, run.receiver.store.rate) =
        (bad_line, bad_line, fast_disk)
    }
  }

  (run.forward.settings, run.back.settings, run.receiver.store.rate) =
    (bad_line, bad_line, fast_disk)
  delivered += run_until(edit run, run.elapsed + 2m)
  expect delivered.sorted() == List.filled_by(sizes.size, id => u64(id))
  expect run.receiver.store.inner.images.size == (labeled % (u8(1) << sizes.size)).count_ones()
}

// The plain line, which keeps each datagram in a list of its own.
type PlainLine { settings: LineSettings, rng: random.Rng, in_flight: List<PlainFlight> = [] }
type PlainFlight { arrives_at: MonotonicTime, datagram: List<u8> }

fn PlainLine.new(settings: LineSettings, seed: Int) -> PlainLine {
  PlainLine { settings, rng: random.new(seed) }
}

fn PlainLine.send(edit self, datagram: [u8], now: MonotonicTime) {
  if @rng.chance(@settings.loss) { return }
  if @rng.chance(@settings.repetition) { @launch(copy datagram, now) }
  @launch(copy datagram, now)
}

fn PlainLine.launch(edit self, take datagram: List<u8>, now: MonotonicTime) {
  if not datagram.is_empty() and @rng.chance(@settings.damage) {
    bit = @rng.below(8 * datagram.size)
    datagram[bit / 8] ^= u8(1) << (bit % 8)
  }

  arrives_at = now + @settings.delay + @rng.below(@settings.jitter.micros() + 1) * 1us
  at = @in_flight.partition_point(flight => flight.arrives_at <= arrives_at)
  @in_flight.insert(at, PlainFlight { arrives_at, datagram })
}

fn PlainLine.next_arrival(self) -> MonotonicTime? { @in_flight.first()?.arrives_at }

fn PlainLine.receive(edit self, now: MonotonicTime) -> List<u8>? {
  if now < try @next_arrival() { return none }
  @in_flight.remove(0).datagram
}

// The plain simulation, which asks both sides for everything at every step, through their public
// methods. It takes its sides and its time from `run`, and leaves that one's lines unused.
unique type PlainRun<S: Store> { run: Simulation<S>, forward: PlainLine, back: PlainLine }

fn PlainRun.of(take run: Simulation<S>, seed: Int) -> PlainRun<S> {
  line = run.forward.settings
  PlainRun { run, forward: PlainLine.new(line, seed), back: PlainLine.new(line, ~seed) }
}

fn PlainRun.next_event(edit self, until: Duration) -> Event? {
  var out = List<u8>()
  while not @run.sender.is_idle() and @run.elapsed < until {
    now = origin + @run.elapsed
    @run.receiver.store.now = now

    while @forward.receive(now) is some(datagram) {
      if @run.receiver.receive(datagram, now) is some(image) { return :completed(image) }
    }

    if @run.receiver.check(now) is some((image, label)) { return :checked(image, label) }
    while @run.receiver.next_datagram(now, edit out) { @back.send(out, now) }

    while @back.receive(now) is some(datagram) {
      if @run.sender.receive(datagram, now) is some(outcome) { return :ended(outcome) }
    }

    while @run.sender.next_datagram(now, edit out, read_image) { @forward.send(out, now) }

    wakes = [
      @run.sender.wake_at(),
      @run.receiver.wake_at(),
      @forward.next_arrival(),
      @back.next_arrival(),
    ]

    wake = wakes.filter_map(time => time).min() else origin + until
    @run.elapsed = max(@run.elapsed, min(wake - origin, until))
  }

  none
}

// Every event has to come at the same time in both, with the same counts.
fn expect_same_until<S: Store>(edit run: Simulation<S>, edit plain: PlainRun<S>, until: Duration) {
  loop {
    event = run.next_event(until, read_image)
    expect event == plain.next_event(until) and run.elapsed == plain.run.elapsed
    expect run.sender.stats == plain.run.sender.stats
    expect run.receiver.stats() == plain.run.receiver.stats()
    if event is none { return }
  }
}

type Weather = clean | lossy | rough | instant

table line_in(weather: Weather) -> LineSettings {
  :clean   => LineSettings { delay: 20ms }
  :lossy   => LineSettings { delay: 30ms, loss: 0.05 }
  :rough   => LineSettings { delay: 5ms, jitter: 4ms, loss: 0.1, repetition: 0.1, damage: 0.1 }
  :instant => LineSettings { delay: 0s, loss: 0.05 }
}

type DatagramSize = Int where 0 <= it <= 5000
type LineStep = send(DatagramSize) | wait(Few) | change(Weather)
type LineSteps = List<LineStep> where it.size <= 100

test "a line agrees with the plain one" (weather: Weather, steps: LineSteps, seed: u16) {
  var line = Line.new(line_in(weather), seed), plain = PlainLine.new(line_in(weather), seed)
  var now = origin
  for i, step in steps + [:wait(4), :wait(4), :wait(4)] {
    match step {
      :send(size) => {
        datagram = List.filled(size, u8(i))
        line.send(datagram, now)
        plain.send(datagram, now)
      }
      :wait(time) => {
        now += time * 3ms
        while plain.receive(now) is some(datagram) { expect line.receive(now) == datagram }
        expect line.receive(now) is none
      }
      :change(next) => (line.settings, plain.settings) = (line_in(next), line_in(next))
    }

    expect line.next_arrival() == plain.next_arrival()
  }
}

type Change = restart | weather(Weather) | slow_disk | take_datagram
type Changes = List<(Pause, Change)> where it.size <= 4

data Broken {}

// A store that takes several blocks in one write, and can be made to fail one.
type Batching { inner: MemoryStore = MemoryStore.new(), writes: Size = 0, failing: Size? = none }

Batching is Store {
  longest_write = 40

  fn write(edit self, image: Image, offset: Size, bytes: [u8]) -> Written fails Broken {
    expect bytes.size <= max(40, image.block_size)
    @writes += 1
    if @failing == @writes { fail Broken {} }
    @inner.write(image, offset, bytes)
  }

  fn load_map(edit self, id: u64) -> List<u8>? { @inner.load_map(id) }
  fn create(edit self, image: Image) { @inner.create(image) }
  fn resume(edit self, image: Image) -> Bool { @inner.resume(image) }
  fn sync(edit self, image: Image) { @inner.sync(image) }
  fn save_map(edit self, image: Image, map: [u8]) { @inner.save_map(image, map) }
  fn finish(edit self, image: Image) { @inner.finish(image) }
  fn close(edit self, image: Image) { @inner.close(image) }

  fn read(edit self, image: Image, offset: Size, edit into: [u8]) {
    @inner.read(image, offset, edit into)
  }

  fn is_name_taken(edit self, image: Image, label: Label) -> Bool {
    @inner.is_name_taken(image, label)
  }

  fn finish_as(edit self, image: Image, label: Label) -> Handover { @inner.finish_as(image, label) }

  fn discard(edit self, image: Image, map: [u8]) { @inner.discard(image, map) }
  fn recreate(edit self, image: Image) { @inner.recreate(image) }
}

type Night {
  sizes: ImageSizes,
  weather: Weather,
  block: Few,
  overlap: Few,
  open: Few,
  seed: u16,
  labeled: u8 = 0,
}

fn Night.receiving(self) -> ReceiverSettings {
  ReceiverSettings { save_interval: 30ms, max_open_images: @open, check_bytes: 100 }
}

fn Night.start<S: Store>(self, take store: S) -> Simulation<S> {
  settings = SenderSettings {
    rate: 800_000,
    round_trip: 50ms,
    block_size: 2 * @block,
    max_overlap: @overlap,
  }

  var sender = Sender.new(settings, 1)
  for id, size in @sizes { add_image(edit sender, id, size, @labeled) }
  receiver = Receiver.new(SlowDisk.new(store, fast_disk), @receiving())
  Simulation.new(sender, receiver, line_in(@weather), @seed)
}

// `memory_of` returns the MemoryStore that holds a store's images.
fn expect_same_night<S: Store + Copy>(
  night: Night,
  changes: Changes,
  store: S,
  memory_of: fn(S) -> MemoryStore,
  cut_power: fn(edit S),
) {
  var run = night.start(store), plain = PlainRun.of(night.start(store), night.seed)
  for (pause, change) in changes {
    expect_same_until(edit run, edit plain, run.elapsed + pause * 100us)
    expect memory_of(run.receiver.store.inner) == memory_of(plain.run.receiver.store.inner)
    match change {
      :restart => {
        cut_power(edit run.receiver.store.inner)
        cut_power(edit plain.run.receiver.store.inner)
        run.receiver = Receiver.new(run.receiver.store, night.receiving())
        plain.run.receiver = Receiver.new(plain.run.receiver.store, night.receiving())
      }
      :weather(next) =>
        (run.forward.settings, plain.forward.settings) = (line_in(next), line_in(next))
      :slow_disk => (run.receiver.store.rate, plain.run.receiver.store.rate) = (20_000, 20_000)
      :take_datagram =>
        expect run.forward.receive(origin + 1h) == plain.forward.receive(origin + 1h)
    }
  }

  expect_same_until(edit run, edit plain, 1m)
  expect run.sender.is_idle()
  expect memory_of(run.receiver.store.inner) == memory_of(plain.run.receiver.store.inner)
}

test "a simulation agrees with the plain one" (night: Night, changes: Changes) {
  expect_same_night(
    night,
    changes,
    MemoryStore.new(),
    store => store,
    (edit store) => store.cut_power(),
  )
}

test "a simulation agrees with the plain one when blocks share writes" (
  night: Night,
  changes: Changes,
) {
  expect_same_night(
    night,
    changes,
    Batching {},
    store => store.inner,
    (edit store) => store.inner.cut_power(),
  )
}

// 100 blocks of 4 bytes, which leave about every 0.5 ms and take 20 ms.
const calm_night = Night { sizes: [400], weather: :clean, block: 2, overlap: 1, open: 1, seed: 0 }

fn expect_calm_end(edit run: Simulation<Batching>) {
  while run.next_event(1m, read_image) is not none {}
  expect run.sender.is_idle() and run.receiver.stats().blocks_stored == 100
  expect run.receiver.store.inner.inner.finished.get(0) == List.filled_by(400, i => byte_at(0, i))
}

test "consecutive blocks share writes" {
  var run = calm_night.start(Batching {})
  expect_calm_end(edit run)
  expect run.receiver.store.inner.writes < 20
}

test "a refused image's blocks don't join a write" {
  var store = Batching {}

  // An unlabeled image goes first, so that the receiver's timers are running.
  store.inner.images[name_of(1)] = []
  var run = Night { ..calm_night, sizes: [8, 400], overlap: 2, open: 2, labeled: 0b10 }.start(store)
  while run.next_event(1m, read_image) is not none {}
  expect run.sender.is_idle() and run.receiver.stats().blocks_stored == 2
}

test "the blocks of a write that failed are asked for again" {
  var run = calm_night.start(Batching { failing: each(1..12) })
  expect run.next_event(1m, read_image) fails Broken {}
  expect_calm_end(edit run)
  expect 1 <= run.sender.stats.blocks_resent <= 11
}

test "when a read fails, every block that has arrived has been written" {
  var run = calm_night.start(Batching {}), plain = PlainRun.of(calm_night.start(Batching {}), 0)
  last = each(60..70)
  expect run.next_event(1m, (id, offset, edit into) => {
    if offset == 4 * last { 0 } else { read_image(id, offset, edit into) }
  }) fails ShortRead { .. }

  expect plain.next_event(run.elapsed + 1us) is none
  expect run.receiver.store.inner.inner == plain.run.receiver.store.inner.inner
  expect run.receiver.stats() == plain.run.receiver.stats()
  expect_calm_end(edit run)
}
