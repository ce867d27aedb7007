// The passes over one image, on the sending side.
//
// A pass begins with a poll, and sweeps the image once from front to back. The first pass sends
// every block that isn't reported stored, and each later one sends those that are reported missing.
//
// A report only counts if it answers this pass's poll, and only for blocks that the sweep hasn't
// reached. Those were last sent before the poll, so a hole there is a real loss and not a block
// that's still on its way. That's why the sender needs no time or count for each block.
import ./bits { Bits }
import ../image { Image }
import ../label { Label }
import ./report { Report }
import ./wire { Poll }

pub type Outgoing {
  pub readonly image: Image,
  pub readonly label: Label?,

  // The sender's datagrams before this one can only be about an earlier use of the image's id.
  pub readonly first_sequence: Size,
  pub readonly pass: Size = 0,

  // A block's bit is clear while it's waiting to be sent in this pass.
  settled: Bits,

  // The sweep is past the blocks before `swept`. The waiting ones are all in next..horizon, and
  // the first is `next`. The horizon saves searching the part that no report has covered yet.
  swept: Size = 0,
  next: Size = 0,
  horizon: Size,

  // The blocks before `heard` need no more reports in this pass.
  heard: Size = 0,
  has_last_report: Bool = false,
  poll_at: MonotonicTime = MonotonicTime.distant_past(),
}
  claim @settled.size == @image.block_count() and @swept <= @next <= @horizon <= @settled.size

  // No waiting block is passed over, and no other block is sent.
  claim every block in 0..@settled.size { @settled.has(block) or @next <= block < @horizon }
  claim @next == @horizon or not @settled.has(@next)

  // Polling only stops once the last report is in, so that the pass is sure to end.
  claim @heard <= @settled.size and (@heard < @settled.size or @has_last_report or @heard == 0)
  claim @image.is_labeled() == (@label is not none)
  claim every method {
    @image == old @image and @label == old @label and @first_sequence == old @first_sequence
  }

pub type Work = poll(Poll) | block(Size)

// Whether a block is still to be sent in this pass.
pub spec fn Outgoing.is_waiting(self, block: Int) -> Bool {
  0 <= block < @image.block_count() and not @settled.has(block)
}

pub fn Outgoing.new(image: Image, take label: Label?, first_sequence: Size) -> Outgoing {
  require image.is_labeled() == (label is not none)
  claim result.image == image and every block in 0..image.block_count() { result.is_waiting(block) }

  count = image.block_count()
  Outgoing { image, label, first_sequence, settled: Bits.filled(count, false), horizon: count }
}

pub fn Outgoing.has_waiting_block(self) -> Bool { @next < @horizon }

// What to send now, if anything.
pub fn Outgoing.work(self, now: MonotonicTime) -> Work? {
  claim if result is some(:block(block)) { @has_waiting_block() and block < @image.block_count() }
  claim if result is some(:block(block)) { @is_waiting(block) }
  claim if result is some(:poll(poll)) { poll.from <= @image.block_count() }
  claim (result is not none) == (@ready_at() <= now)

  if @poll_at <= now { return :poll(Poll { pass: @pass, from: @heard }) }
  if @has_waiting_block() { :block(@next) } else { none }
}

// The earliest time at which there's work.
pub fn Outgoing.ready_at(self) -> MonotonicTime {
  if @has_waiting_block() { MonotonicTime.distant_past() } else { @poll_at }
}

// If no report has come by `retry_at`, the poll is sent again.
pub fn Outgoing.note_poll_sent(edit self, retry_at: MonotonicTime) { @poll_at = retry_at }

pub fn Outgoing.note_block_sent(edit self) {
  require @has_waiting_block()
  claim every block: Int {
    @is_waiting(block) == ((old self).is_waiting(block) and block != old @next)
  }

  // It never puts off a poll. If polling has stopped, another block or a new pass follows at once.
  claim @poll_at <= old @poll_at
  claim if old @has_last_report { @ready_at() == MonotonicTime.distant_past() }

  @settled.set(@next, true)
  @swept = @next + 1
  @next = @settled.find(false, @swept, @horizon)

  if not @has_waiting_block() and (@has_last_report or @swept == @settled.size) { @begin_pass() }
  @heard = max(@heard, @swept)
}

// Whether this is `earlier`, once it has heard a report. The report decides for the blocks that it
// covers and that the sweep hasn't reached, if it answers this pass, and for no others.
pub spec fn Outgoing.has_heard(self, earlier: Outgoing, pass: Int, report: Report) -> Bool {
  @image == earlier.image and every block in 0..@image.block_count() {
    is_covered = pass == earlier.pass and max(earlier.swept, report.start) <= block < report.end
    @is_waiting(block)
      == if is_covered { report.asks_for(block) } else { earlier.is_waiting(block) }
  }
}

pub fn Outgoing.hear(edit self, pass: Size, report: Report, retry_at: MonotonicTime) {
  require report.end <= @image.block_count()
  claim @has_heard(old self, pass, report)

  // No report leaves the image with neither a block to send nor a poll to repeat.
  claim @ready_at() <= max((old self).ready_at(), retry_at)

  if pass != @pass { return }

  // A report can ask for a block that an earlier pass heard was stored, since a receiver that
  // restarts loses what it hadn't saved.
  report.copy_into(edit @settled, @swept)
  @horizon = max(@horizon, report.end)
  @next = @settled.find(false, min(@next, max(@swept, report.start)), @horizon)

  if report.start <= @heard { @heard = max(@heard, report.end) }
  if report.end == @settled.size { @has_last_report = true }
  @poll_at = if @heard == @settled.size { MonotonicTime.distant_future() } else { retry_at }

  // A pass doesn't wait for a report that was lost in the middle. The next one finds those holes.
  if not @has_waiting_block() and @has_last_report { @begin_pass() }
}

fn Outgoing.begin_pass(edit self) {
  require not @has_waiting_block()

  @pass += 1
  (@swept, @next, @horizon, @heard) = (0, 0, 0, 0)
  @has_last_report = false
  @poll_at = MonotonicTime.distant_past()
}
