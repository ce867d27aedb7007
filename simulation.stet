// A sender and a receiver, joined by a simulated link and writing to a disk of a given speed. Time
// is simulated too, and a seed repeats a run exactly.

pub module

import random
import ./core/batch { Batch }
import ./core/pacer { Pacer }
import ./core/receiver { can_join_batch, receive_batch }
import ./core/sender { next_due, send }
import ./core/spool { Slot, Spool }
import ./core/wire
import ./image { Image }
import ./label { Label }
import ./longhaul { Outcome, Rate, Receiver, Sender, ShortRead }
import ./store { Handover, Store, Written }

pub type Chance = F64 where 0.0 <= it <= 1.0

// One direction of a link. It carries whatever rate it's given.
pub data LineSettings {
  delay: Duration = 100ms,

  // Each datagram is delayed by up to this much more, so some overtake others.
  jitter: Duration = 0s,

  // The chances that a datagram is lost, arrives twice or has a bit flipped.
  loss: Chance = 0.0,
  repetition: Chance = 0.0,
  damage: Chance = 0.0,
} where delay >= 0s, jitter >= 0s

pub type Line {
  pub settings: LineSettings,
  rng: random.Rng,
  in_flight: Deque<Flight> = Deque(),  // In order of arrival.
  spool: Spool = Spool.new(),
  pub readonly bytes_sent: Size = 0,
  pub readonly datagrams_lost: Size = 0,
}

type Flight { arrives_at: MonotonicTime, slot: Slot }

// How many datagrams ahead of the one that arrives are being fetched into the cache.
const lookahead = 2

pub fn Line.new(settings: LineSettings, seed: Int) -> Line {
  Line { settings, rng: random.new(seed) }
}

pub fn Line.send(edit self, datagram: [u8], now: MonotonicTime) {
  @spool.write_draft(datagram.size, (edit into) => into.copy_from(datagram))
  @send_draft(datagram.size, now)
}

inline fn Line.send_draft(edit self, size: Size, now: MonotonicTime) {
  @bytes_sent += size
  if @rng.chance(@settings.loss) {
    @datagrams_lost += 1
    return
  }

  if @rng.chance(@settings.repetition) { @launch_copy(size, now) }
  @launch(size, now)
}

fn Line.launch_copy(edit self, size: Size, now: MonotonicTime) {
  datagram = copy @spool.draft()
  @launch(size, now)
  @spool.write_draft(size, (edit into) => into.copy_from(datagram))
}

inline fn Line.launch(edit self, size: Size, now: MonotonicTime) {
  if size > 0 and @rng.chance(@settings.damage) {
    bit = @rng.below(8 * size)
    @spool.draft()[bit / 8] ^= u8(1) << (bit % 8)
  }

  arrives_at = now + @settings.delay + @rng.below(@settings.jitter.micros() + 1) * 1us
  flight = Flight { arrives_at, slot: @spool.keep() }
  if @in_flight.last() is some(last) and last.arrives_at > arrives_at {
    @overtake(flight)
  } else {
    @in_flight.push_back(flight)
  }
}

fn Line.overtake(edit self, flight: Flight) {
  var at = @in_flight.size
  while at > 0 and @in_flight[at - 1].arrives_at > flight.arrives_at { at -= 1 }
  @in_flight.insert(at, flight)
}

pub fn Line.next_arrival(self) -> MonotonicTime? { @in_flight.first()?.arrives_at }

// Returns a datagram that has arrived by `now`, if there is one.
pub fn Line.receive(edit self, now: MonotonicTime) -> List<u8>? {
  slot = try @land(now)
  copy @spool.datagram(slot)
}

// The datagram can be read until the next one is sent.
inline fn Line.land(edit self, now: MonotonicTime) -> Slot? {
  if now < try @next_arrival() { return none }
  flight = try @in_flight.pop_front()
  if @in_flight.get(lookahead) is some(soon) { @spool.expect_soon(soon.slot, like: flight.slot) }
  @spool.remove(flight.slot)
  flight.slot
}

// Makes a store as slow as `rate`, in bits a second. It's busy when it's more than `queue` behind.
// Syncs and reads take no time.
pub type SlowDisk<S: Store> {
  pub inner: S,
  pub rate: Rate,
  queue: Duration,
  now: MonotonicTime = MonotonicTime.distant_past(),
  pacer: Pacer = Pacer.new(),

  // Whether the next write is of a batch, whose blocks each took their time as they arrived.
  is_paid_for: Bool = false,
}

pub fn SlowDisk.new(take inner: S, rate: Rate, queue: Duration = 50ms) -> SlowDisk<S> {
  SlowDisk { inner, rate, queue }
}

// Takes the time for a block, unless the disk is busy.
inline fn SlowDisk.take_time(edit self, size: Size) -> Bool {
  if @pacer.due > @now + @queue { return false }
  @pacer.spend(size, @rate, 0s, @now)
  true
}

pub SlowDisk<S: Store> is Store {
  fn write(edit self, image: Image, offset: Size, bytes: [u8]) -> Written fails S.Failure {
    if not replace(edit @is_paid_for, false) and not @take_time(bytes.size) { return :busy }
    @inner.write(image, offset, bytes)
  }

  fn load_map(edit self, id: u64) -> List<u8>? fails S.Failure { @inner.load_map(id) }
  fn create(edit self, image: Image) fails S.Failure { @inner.create(image) }
  fn resume(edit self, image: Image) -> Bool fails S.Failure { @inner.resume(image) }
  fn sync(edit self, image: Image) fails S.Failure { @inner.sync(image) }
  fn save_map(edit self, image: Image, map: [u8]) fails S.Failure { @inner.save_map(image, map) }
  fn finish(edit self, image: Image) fails S.Failure { @inner.finish(image) }
  fn close(edit self, image: Image) { @inner.close(image) }

  fn read(edit self, image: Image, offset: Size, edit into: [u8]) fails S.Failure {
    @inner.read(image, offset, edit into)
  }

  fn is_name_taken(edit self, image: Image, label: Label) -> Bool fails S.Failure {
    @inner.is_name_taken(image, label)
  }

  fn finish_as(edit self, image: Image, label: Label) -> Handover fails S.Failure {
    @inner.finish_as(image, label)
  }

  fn discard(edit self, image: Image, map: [u8]) fails S.Failure { @inner.discard(image, map) }
  fn recreate(edit self, image: Image) fails S.Failure { @inner.recreate(image) }
}

// The receiver has completed an unlabeled image or a labeled one, or the sender has heard how an
// image ended.
pub type Event = completed(Image) | checked(Image, Label) | ended(Outcome)

// Between runs, replace a side to restart it, or change a line's settings or the disk's rate.
pub unique type Simulation<S: Store> {
  pub sender: Sender,
  pub receiver: Receiver<SlowDisk<S>>,
  pub forward: Line,
  pub back: Line,
  pub readonly elapsed: Duration = 0s,
  buffer: List<u8> = [],

  // For a store that takes long writes, the blocks that have just arrived. They're written before
  // the receiver does anything else and before `next_event` ends, so nobody sees them wait.
  batch: Batch = Batch.new(),
}

const origin = MonotonicTime.distant_past() + 24h

// Its clock starts afresh, so it needs a sender, a receiver and a SlowDisk that no other has run.
pub fn Simulation.new(
  take sender: Sender,
  take receiver: Receiver<SlowDisk<S>>,
  line: LineSettings,
  seed: Int = 0,
) -> Simulation<S> {
  Simulation { sender, receiver, forward: Line.new(line, seed), back: Line.new(line, ~seed) }
}

// Runs until the next event, and returns it. Returns none if `elapsed` reaches `until` first, or
// if the sender is idle. `read` is as for `Sender.next_datagram`.
pub fn Simulation.next_event<S: Store, E>(
  edit self,
  until: Duration,
  read: fn(u64, Size, edit [u8]) -> Int fails E,
) -> Event? fails E | S.Failure | ShortRead {
  while not @sender.is_idle() and @elapsed < until {
    now = origin + @elapsed
    @receiver.store.now = now

    while @forward.land(now) is some(slot) {
      if S.longest_write > 0 and @add_to_batch(slot, now) { continue }
      @write_batch()
      datagram = @forward.spool.datagram(slot)
      if @receiver.receive(datagram, now) is some(image) { return :completed(image) }
    }

    @forward.spool.fetch_share(2)
    if @receiver.wake_at() is some(wake) and wake <= now {
      @write_batch()
      if @receiver.check(now) is some((image, label)) { return :checked(image, label) }
      while @receiver.next_datagram(now, edit @buffer) { @back.send(@buffer, now) }
    }

    // A failed write mustn't cost the caller an Outcome, so it comes first.
    if @back.next_arrival() is some(arrival) and arrival <= now { @write_batch() }
    while @back.land(now) is some(slot) {
      datagram = @back.spool.datagram(slot)
      if @sender.receive(datagram, now) is some(outcome) { return :ended(outcome) }
    }

    while next_due(edit @sender, now) is some(due) {
      @forward.spool.write_draft(
        due.size,
        (edit out) => send(edit @sender, due, now, edit out, read),
      ) catch e {
        @write_batch()
        fail e
      }

      @forward.spool.fetch_share(1)
      @forward.send_draft(due.size, now)
    }

    @elapsed = max(@elapsed, @next_wake(origin + until) - origin)
  }

  @write_batch()
  none
}

// Returns false if the receiver has to be given this datagram by itself.
fn Simulation.add_to_batch(edit self, slot: Slot, now: MonotonicTime) -> Bool fails S.Failure {
  // The datagram's block joins the batch, or starts a new one.
  claim if succeeds and result {
    read = wire.decode_request(@forward.spool.datagram(slot))
    read.body is :block(number, carried)
      and (@batch.is_with(old @batch, read.header.image, number, carried)
        or @batch.is_with(Batch.new(), read.header.image, number, carried))
  }

  request = wire.decode_request(@forward.spool.datagram(slot)) catch _ { return false }
  :block(block, bytes) = request.body else return false

  header = request.header
  if not @batch.is_continued_by(header, block) or @batch.bytes.size + bytes.size > S.longest_write {
    write_batch_to(edit @receiver, edit @batch)
  }

  if not can_join_batch(@receiver, header, block) { return false }
  if not @receiver.store.take_time(bytes.size) { return false }
  @batch.add(header, block, bytes, now)
  true
}

inline fn Simulation.write_batch(edit self) fails S.Failure {
  if S.longest_write > 0 { write_batch_to(edit @receiver, edit @batch) }
}

fn write_batch_to<S: Store>(edit receiver: Receiver<SlowDisk<S>>, edit batch: Batch)
    fails S.Failure {
  claim batch.is_empty()

  if batch.is_empty() { return }
  receiver.store.is_paid_for = true
  receive_batch(edit receiver, batch) catch e {
    batch.clear()
    fail e
  }

  batch.clear()
}

fn Simulation.next_wake(self, limit: MonotonicTime) -> MonotonicTime {
  var wake = limit
  for time in [
    @sender.wake_at(),
    @receiver.wake_at(),
    @forward.next_arrival(),
    @back.next_arrival(),
  ] {
    wake = min(wake, time else limit)
  }

  wake
}
