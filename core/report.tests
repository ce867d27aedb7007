import ./samples { Runs, bits_of, flags_of, list_of }

type SmallRoom = Int where 1 <= it <= 24

test "a few long holes are ranges" {
  var stored = Bits.filled(1_000_000, true)
  stored.fill(10, 20, false)
  stored.fill(900_000, 1_000_000, false)

  report = describe(stored, 0, 100)
  expect report.end == 1_000_000
  expect report.holes == :ranges([Hole { from: 10, to: 20 }, Hole { from: 900_000, to: 1_000_000 }])
}

test "many short holes are a bitmap" {
  report = describe(bits_of(List.filled_by(800, i => i % 3 != 0)), 5, 10)
  expect report.start == 5 and report.end == 85 and report.holes is :bitmap(_)
}

test "a list that runs out of room ends at the first hole that it leaves out" {
  report = describe(bits_of(List.filled_by(1000, i => i % 100 != 50)), 0, 4)
  expect report.end == 250
  expect report.holes == :ranges([Hole { from: 50, to: 51 }, Hole { from: 150, to: 151 }])
}

test "each report tells the truth, and a series tells all of it" (runs: Runs, room: SmallRoom) {
  flags = flags_of(runs)
  stored = bits_of(flags)
  var learned = bits_of(flags.map(flag => not flag)), start: Size = 0
  while start < flags.size {
    report = describe(stored, start, room)
    report.copy_into(edit learned, 0)
    start = report.end
    expect list_of(learned) == flags[..start] + flags[start..].map(flag => not flag)
  }
}

test "blocks before the first that's asked about are left alone" (runs: Runs, first: u8) {
  flags = flags_of(runs)
  var learned = Bits.filled(flags.size, true)
  describe(bits_of(flags), 0, 65_535).copy_into(edit learned, first)
  expect list_of(learned) == List.filled_by(flags.size, i => i < first or flags[i])
}

test "a report without holes is the one that a full map gets" {
  size = each(0, 1, 9, 100)
  start = each(0..=size)
  expect without_holes(start, size) == describe(Bits.filled(size, true), start, each(1, 1400))
}
