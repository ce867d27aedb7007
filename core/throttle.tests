fn status(first_sequence: Size, taken: Size, dropped: Size) -> Status {
  Status { first_sequence, taken, dropped }
}

test "drops bring the rate to just under what the disk took, once for each round trip" {
  var throttle = Throttle.new(1_600_000)
  throttle.hear(status(0, 75, 25), 500)
  expect throttle.rate == 1_125_000

  throttle.hear(status(499, 75, 25), 600)
  expect throttle.rate == 1_125_000

  throttle.hear(status(500, 0, 100), 700)
  expect throttle.rate == 562_500
}

test "the rate rises gently, once for each round trip" {
  var throttle = Throttle.new(1_280_000)
  throttle.hear(status(0, 0, 1), 10)
  throttle.hear(status(9, 5, 0), 15)
  expect throttle.rate == 640_000

  throttle.hear(status(10, 5, 0), 20)
  throttle.hear(status(19, 5, 0), 25)
  expect throttle.rate == 650_000
}

test "after a long stall, the full rate is back within 33 round trips" {
  var throttle = Throttle.new(10_000_000_000)
  for round in 0..100 { throttle.hear(status(round, 0, 9), round + 1) }
  expect throttle.rate == 39_062_500

  for round in 100..133 { throttle.hear(status(round, 9, 0), round + 1) }
  expect throttle.rate == 10_000_000_000
}

test "no status takes the rate past its limit" (limit: Rate, statuses: List<Status>) {
  var throttle = Throttle.new(limit)
  for each in statuses {
    throttle.hear(each, 0)
    expect 1 <= throttle.rate <= limit
  }
}
