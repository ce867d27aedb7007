// Spaces datagrams out so that they leave at a given rate.

// In bits a second, counting each datagram's own bytes and not the network's headers.
pub type Rate = Size where it >= 1

pub type Pacer {
  // The next datagram may leave at this time.
  pub readonly due: MonotonicTime = MonotonicTime.distant_past(),

  // On a fast link a datagram takes about a microsecond, so the fraction has to be kept. It's in
  // millionths of a bit.
  carry: Size = 0,
}

pub fn Pacer.new() -> Pacer { Pacer {} }

// Records a datagram that leaves at `now`. A caller who is late may catch up, but only by `burst`,
// so a pause is never followed by a flood.
pub fn Pacer.spend(edit self, size: Size, rate: Rate, burst: Duration, now: MonotonicTime) {
  bytes: Int = u32.of(size) else panic("a datagram is far smaller than 4 GB")
  owed = bytes * 8_000_000 + @carry
  @due = max(@due, now - burst) + (owed / rate) * 1us
  @carry = owed % rate
}
