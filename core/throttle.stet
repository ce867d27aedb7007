// Chooses the sender's rate. It follows the receiver's disk, and takes no notice of line loss.
//
// The link is taken to be reserved for this transfer, so a lost datagram is noise and not a sign of
// congestion. Sending more slowly wouldn't cure it.
import ./pacer { Rate }
import ./wire { Status }

// The rate never falls below the limit divided by this. It takes traffic to learn that the disk has
// recovered, so a rate near zero would stay there.
const floor_divisor = 256

// After a slowdown, the rate rises gently for this many round trips, and then quickly.
const gentle_rounds = 8

pub type Throttle {
  pub readonly limit: Rate,
  pub readonly rate: Rate,

  // The first datagram after the last slowdown, and after the last change of either kind. News of
  // earlier ones is about another rate, and acting on it would count one event many times.
  slowed_at: Size = 0,
  changed_at: Size = 0,
  calm_rounds: Size = 0,
}
  claim floor_of(@limit) <= @rate <= @limit

fn floor_of(limit: Rate) -> Rate { limit.ceil_div(floor_divisor) }

pub fn Throttle.new(limit: Rate) -> Throttle {
  claim result.limit == limit and result.rate == limit

  Throttle { limit, rate: limit }
}

// `next_sequence` is the number of the next datagram that the sender will send.
pub fn Throttle.hear(edit self, status: Status, next_sequence: Size) {
  claim @limit == old @limit
  claim if status.dropped == 0 { @rate >= old @rate }
  claim if status.dropped > 0 and status.first_sequence >= old @slowed_at {
    @rate < old @rate or @rate == floor_of(@limit)
  }

  if status.dropped > 0 {
    if status.first_sequence < @slowed_at { return }
    @rate = max(floor_of(@limit), slower_rate(@rate, status.taken, status.dropped))
    (@slowed_at, @changed_at, @calm_rounds) = (next_sequence, next_sequence, 0)
  } else if status.first_sequence >= @changed_at {
    step = @rate.ceil_div(if @calm_rounds < gentle_rounds { 64 } else { 4 })
    @rate += min(step, @limit - @rate)
    @changed_at = next_sequence
    @calm_rounds += 1
  }
}

// Aims a little under what the disk took, so that its queue can drain. One stall says little about
// a disk's speed, so the rate is at most halved.
fn slower_rate(rate: Rate, taken: Size, dropped: Size) -> Int {
  require dropped > 0
  claim result < rate

  disk_rate = Int(i128(rate) * taken / (taken + dropped))
  max(rate / 2, disk_rate - disk_rate / 16)
}
