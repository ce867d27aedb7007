const origin = MonotonicTime.distant_past() + 1h

fn Tally.arrive(edit self, sequences: [Size], was_dropped: Bool = false, session: u32 = 1) {
  for sequence in sequences {
    @note_arrival(session, sequence)
    @note_block(was_dropped, origin)
  }
}

fn status(first_sequence: Size, taken: Size, dropped: Size, session: u32 = 1) -> Reply {
  Reply { session, body: :status(Status { first_sequence, taken, dropped }) }
}

test "gaps are line loss, and the sender hears only of the disk's drops" {
  var tally = Tally.new(50ms)
  tally.arrive([100, 101, 105])
  tally.arrive([106, 108], was_dropped: true)
  expect tally.lost_on_line() == 4

  expect tally.take_status(origin + 49ms) is none
  expect tally.take_status(origin + 50ms) == status(100, 3, 2)
  expect tally.due() is none and tally.take_status(origin + 1s) is none
}

test "a datagram that was overtaken isn't lost" {
  var tally = Tally.new(50ms)
  tally.arrive([0, 3, 3, 1])
  expect tally.lost_on_line() == 1
}

test "an overflow is charged to the disk, and not to the line" {
  var tally = Tally.new(50ms)
  tally.arrive([0])
  tally.note_overflow(7, origin)
  expect tally.lost_on_line() == 0

  tally.arrive([10])
  expect tally.lost_on_line() == 2 and tally.take_status(origin + 1s) == status(0, 2, 7)
}

test "a new session starts its own numbering" {
  var tally = Tally.new(50ms)
  tally.arrive([5], was_dropped: true)
  tally.arrive([900, 901], session: 2)
  expect tally.lost_on_line() == 0 and tally.take_status(origin + 1s) == status(900, 2, 0, 2)
}

test "wild sequence numbers don't overflow the count" {
  var tally = Tally.new(50ms)
  for session in 0..3 { tally.arrive([0, Size.largest()], session: u32(session)) }
  expect tally.lost_on_line() == Size.largest()
}
