type Pause = Int where 0 <= it <= 3000
type DatagramSize = Int where 40 <= it <= 9000
type Megabits = Int where 1 <= it <= 400
type Calls = List<(Pause, DatagramSize)> where it.size <= 12

const origin = MonotonicTime.distant_past() + 1h

test "a rate is kept exactly, though a datagram takes a fraction of a microsecond" {
  var pacer = Pacer.new(), sent = 0
  while pacer.due < origin + 10ms {
    pacer.spend(1250, 70_000_000_000, 0us, max(pacer.due, origin))
    sent += 1
  }

  expect sent == 70_000
}

test "a late caller catches up by one burst and no more" {
  var pacer = Pacer.new(), sent = 0
  pacer.spend(1000, 80_000_000, 1ms, origin)
  while pacer.due <= origin + 5s {
    pacer.spend(1000, 80_000_000, 1ms, origin + 5s)
    sent += 1
  }

  expect sent == 11
}

test "no stretch of time has more than its share" (megabits: Megabits, calls: Calls) {
  var pacer = Pacer.new(), micros = 0, log = List<(Int, Int)>()
  for (pause, size) in calls {
    micros += pause
    while pacer.due <= origin + micros * 1us {
      pacer.spend(size, megabits * 1_000_000, 100us, origin + micros * 1us)
      log.push((micros, size))
    }
  }

  // Time is counted in whole microseconds, and a stretch's last datagram is paid for after it.
  for first in 0..log.size {
    var bits = 0
    for (time, size) in log[first..] {
      expect bits <= megabits * (time - log[first].0 + 100 + 1)
      bits += 8 * size
    }
  }
}
