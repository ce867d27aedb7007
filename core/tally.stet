// Tells line loss from a slow disk, on the receiving side.
//
// A gap in the sequence numbers is the line's doing. A block that got here and wasn't written is
// the disk's. Only that second count goes back to the sender, so only that can slow it down.
import ./wire { Reply, Status }

pub type Tally {
  interval: Duration,
  session: u32? = none,
  latest: Size = 0,  // The highest sequence number in this session.
  gaps: Size = 0,
  overflows: Size = 0,
  period: Period? = none,
}

// The counts for the next status.
type Period { status: Status, due: MonotonicTime }

pub fn Tally.new(interval: Duration) -> Tally { Tally { interval } }

// The drops that the next status will report.
pub spec fn Tally.drops(self) -> Int { @period?.status.dropped else 0 }

// Notes a valid datagram of any kind.
pub fn Tally.note_arrival(edit self, session: u32, sequence: Size) {
  claim @drops() <= (old self).drops()

  if @session != session {
    (@session, @latest, @period) = (session, sequence, none)
  } else if sequence > @latest {
    // The numbers come from outside, so this count has to stop at its limit and not overflow.
    @gaps.add_capped(sequence - @latest - 1)
    @latest = sequence
  } else if sequence < @latest and @gaps > 0 {
    @gaps -= 1  // It was overtaken, and not lost.
  }
}

// Notes what became of the block that has just arrived.
pub fn Tally.note_block(edit self, was_dropped: Bool, now: MonotonicTime) {
  claim if was_dropped { @drops() > 0 } else { @drops() == (old self).drops() }

  if was_dropped { @count(0, 1, now) } else { @count(1, 0, now) }
}

// Whether a block of this session would only add to counts that are already being kept.
pub fn Tally.is_counting(self, session: u32) -> Bool { @session == session and @period is not none }

// Notes datagrams that got here but were never read. They leave gaps that aren't the line's doing.
pub fn Tally.note_overflow(edit self, datagrams: Size, now: MonotonicTime) {
  @overflows.add_capped(datagrams)
  if datagrams > 0 and @session is not none { @count(0, datagrams, now) }
}

fn Tally.count(edit self, taken: Size, dropped: Size, now: MonotonicTime) {
  if edit @period is some(period) {
    period.status.taken.add_capped(taken)
    period.status.dropped.add_capped(dropped)
  } else {
    status = Status { first_sequence: @latest, taken, dropped }
    @period = Period { status, due: now + @interval }
  }
}

// An overflow can be noted before its gap shows.
pub fn Tally.lost_on_line(self) -> Size { max(@gaps - @overflows, 0) }

pub fn Tally.due(self) -> MonotonicTime? { @period?.due }

// Returns a status if one is due, and starts counting again.
pub fn Tally.take_status(edit self, now: MonotonicTime) -> Reply? {
  claim if result is some(reply) {
    reply.body is :status(status) and status.dropped == (old self).drops() and @drops() == 0
  }

  if now < try @due() { return none }
  period = try @period.take()
  Reply { session: try @session, body: :status(period.status) }
}
