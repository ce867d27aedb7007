// Spaces datagrams out so that they leave at a given rate.

// In bits a second, counting each datagram's own bytes and not the network's headers.
pub type Rate = Size where it >= 1

pub type Pacer {
  // The next datagram may leave at this time.
  pub readonly due: MonotonicTime = MonotonicTime.distant_past(),

  // On a fast link a datagram takes about a microsecond, so the fraction has to be kept. It's in
  // millionths of a bit.
  carry: Size = 0,

  // Every datagram that has left so far.
  pub readonly departures: ProofOnly<List<Departure>> = proof_only([]),
}

pub spec data Departure { at: MonotonicTime, size: Int }

// Whether no stretch of time has more than its share. Time is counted in whole microseconds, and a
// stretch's last datagram is paid for after it. The clock's last instant has no "after".
pub spec fn are_within_rate(departures: [Departure], rate: Int, burst: Duration) -> Bool {
  every last in 0..departures.size {
    every first in 0..last {
      micros = (departures[last].at - departures[first].at).micros() + burst.micros() + 1
      microbits(departures[first..last]) <= rate * micros
        or departures[last].at == MonotonicTime.distant_future()
    }
  }
}

spec fn microbits(departures: [Departure]) -> Int { 8_000_000 * departures.sum(each => each.size) }

// The millionths of a bit that have been paid for, from `since` until the next datagram is due.
spec fn Pacer.allowance(self, since: MonotonicTime, limit: Int, burst: Duration) -> Int {
  limit * ((@due - since).micros() + burst.micros()) + @carry
}

// Whether it has kept to this rate so far, and `due` is late enough to go on doing so.
pub spec fn Pacer.keeps_to(self, limit: Int, burst: Duration) -> Bool {
  opaque
  are_within_rate(@departures, limit, burst)
    and @carry < limit
    and (@due == MonotonicTime.distant_future() or every first in 0..@departures.size {
      microbits(@departures[first..]) <= @allowance(@departures[first].at, limit, burst)
    })
}

pub fn Pacer.new() -> Pacer { Pacer {} }

// Records a datagram that leaves at `now`. A caller who is late may catch up, but only by `burst`,
// so a pause is never followed by a flood.
pub fn Pacer.spend(edit self, size: Size, rate: Rate, burst: Duration, now: MonotonicTime) {
  claim @departures == old @departures + [Departure { at: now, size }]
  claim every limit: Rate {
    if (old self).keeps_to(limit, burst) and rate <= limit and burst >= 0s and old @due <= now {
      @keeps_to(limit, burst)
    }
  }

  // Nor does it wait longer than the datagram takes.
  claim (@due - max(old @due, now - burst)).micros() * rate + @carry
    <= 8_000_000 * size + old @carry

  bytes: Int = u32.of(size) else panic("a datagram is far smaller than 4 GB")
  owed = bytes * 8_000_000 + @carry
  @due = max(@due, now - burst) + (owed / rate) * 1us
  @carry = owed % rate
  @departures = proof_only(@departures + [Departure { at: now, size }])

  // The whole microseconds and the carry pay for the datagram, at its own rate or any higher one.
  prove every limit: Rate {
    if rate <= limit and @due < MonotonicTime.distant_future() {
      limit * (@due - old @due).micros() + @carry >= owed
    }
  }

  prove every limit: Rate {
    every since: MonotonicTime {
      @allowance(since, limit, burst) - (old self).allowance(since, limit, burst)
        == limit * (@due - old @due).micros() + @carry - old @carry
    }
  }

  prove every limit: Rate {
    if rate <= limit and burst >= 0s and @due < MonotonicTime.distant_future() {
      @allowance(now, limit, burst) >= 8_000_000 * size
    }
  }
}
