// The sending side. It does no input or output: the caller supplies the time, reads the blocks and
// carries the datagrams.
import ../image { BlockSize, Image }
import ./outgoing { Outgoing, Work }
import ./pacer { Departure, Pacer, Rate, are_within_rate }
import ./throttle { Throttle }
import ./wire { Header, Refusal }

pub data SenderSettings {
  // The most that's ever sent, in bits a second.
  rate: Rate,

  // About how long an answer takes. A poll is repeated after one and a half times this.
  round_trip: Duration = 200ms,

  // A datagram is 43 bytes longer than its block. The default fits an Ethernet frame.
  block_size: BlockSize = 1400,

  // How many images may be under way at once. Each takes a bit of memory for each block.
  max_overlap: Size = 32,

  // How much lost time a caller who is late may make up at once.
  burst: Duration = 1ms,
} where round_trip > 0s, max_overlap >= 1, burst >= 0s

pub data SenderStats {
  blocks_sent: Size = 0,

  // The blocks among those that were sent after an image's first pass.
  blocks_resent: Size = 0,
  polls_sent: Size = 0,
  damaged_replies: Size = 0,
}

// The end of an image's transfer. The sender then forgets the image.
pub type Outcome = delivered(Image) | refused(Image, Refusal)

// An image with this id is already waiting or under way.
pub data AlreadyAdded { id: u64 }

AlreadyAdded is Shown {
  fn text(self) -> Text { "image {@id} is already being sent" }
}

// `read` didn't fill its buffer, as when a file is shorter than the size that was given for it.
pub data ShortRead { id: u64, offset: Size }

ShortRead is Shown {
  fn text(self) -> Text { "couldn't read all of image {@id}'s block at byte {@offset}" }
}

pub unique type Sender {
  settings: SenderSettings,
  session: u32,
  sequence: Size = 0,
  pacer: Pacer = Pacer.new(),
  throttle: Throttle,
  waiting: Deque<Image> = Deque(),
  active: List<Outgoing> = [],  // Oldest first.
  ids: Set<u64> = Set(),        // Those in `waiting` and `active`.
  pub readonly stats: SenderStats = SenderStats {},

  // The position of the image that was chosen last. No older one has work before `chosen_until`.
  chosen: Size = 0,
  chosen_until: MonotonicTime = MonotonicTime.distant_past(),
}
  // What has been sent never exceeds the rate that was set.
  claim are_within_rate(@pacer.departures, @settings.rate, @settings.burst)
  claim @pacer.keeps_to(@settings.rate, @settings.burst) and @throttle.limit == @settings.rate
  claim every method { @settings == old @settings and @session == old @session }
  claim every method except [next_datagram] { identical(@pacer, old @pacer) }

// Give each run of a sender a new `session`, such as a random number, so that it isn't misled by
// the answers to an earlier run.
pub fn Sender.new(settings: SenderSettings, session: u32) -> Sender {
  Sender { settings, session, throttle: Throttle.new(settings.rate) }
}

// Queues an image of `size` bytes. Its contents have to stay readable and unchanged until its
// Outcome, and its id must never be used for other contents.
pub fn Sender.add(edit self, id: u64, size: Size) fails AlreadyAdded {
  if not @ids.add(id) { fail AlreadyAdded { id } }
  @waiting.push_back(Image { id, size, block_size: @settings.block_size })
}

// Stops sending an image. The receiver keeps what it has, so adding it again resumes it.
pub fn Sender.cancel(edit self, id: u64) {
  _ = @ids.swap_remove(id)
  if @active.find_where(outgoing => outgoing.image.id == id) is some(at) {
    @active.remove(at)
    @chosen_until = MonotonicTime.distant_past()
  } else {
    @waiting.retain(image => image.id != id)
  }
}

// Whether every image has had its Outcome, or was canceled.
pub fn Sender.is_idle(self) -> Bool { @ids.is_empty() }

// The rate at present. It's below the setting only if the receiver's disk has fallen behind.
pub fn Sender.rate(self) -> Rate { @throttle.rate }

// When to call `next_datagram`, unless a reply comes first. It may be in the past, and is none if
// the sender is idle.
pub fn Sender.wake_at(self) -> MonotonicTime? {
  if @active.get(@chosen)?.has_waiting_block() == true or @can_start_image() { return @pacer.due }
  first = try @active.min_by(outgoing => outgoing.ready_at())
  max(@pacer.due, first.ready_at())
}

// If a datagram is due, replaces `out` with it and returns true. Call this until it returns false.
//
// `read` is given an image's id and an offset. It fills its buffer with the bytes there and returns
// how many it read, as `io.File.read_at` does. After a failure, the same block is tried on the next
// call, unless you cancel the image.
pub fn Sender.next_datagram<E>(
  edit self,
  now: MonotonicTime,
  edit out: List<u8>,
  read: fn(u64, Size, edit [u8]) -> Int fails E,
) -> Bool fails E | ShortRead {
  // Each datagram counts toward the rate, at its full size.
  claim @pacer.departures
    == if succeeds and result {
      old @pacer.departures + [Departure { at: now, size: out.size }]
    } else {
      old @pacer.departures
    }

  due = next_due(edit self, now) else return false

  // A buffer that last held a full block is already the right size, and isn't cleared.
  out.truncate(due.size)
  out.grow_to(due.size, 0)
  send(edit self, due, now, edit out, read)
  true
}

// A datagram that's due, for the image at a position in `active`.
pub type Due { at: Size, work: Work, pub readonly size: Size }

// The two halves of `next_datagram`, which let a simulation choose where a datagram is written.
// They aren't methods, so that the package's users don't see them.
pub inline fn next_due(edit sender: Sender, now: MonotonicTime) -> Due? {
  if now < sender.pacer.due { return none }
  at = try sender.choose_image(now)

  outgoing = sender.active.get(at) else panic("the chosen image is under way")
  work = outgoing.work(now) else panic("the chosen image has work")
  size = match work {
    :poll(_) => wire.poll_size
    :block(block) => wire.block_overhead + outgoing.image.size_of(block)
  }

  Due { at, work, size }
}

pub inline fn send<E>(
  edit sender: Sender,
  due: Due,
  now: MonotonicTime,
  edit out: [u8],
  read: fn(u64, Size, edit [u8]) -> Int fails E,
) fails E | ShortRead {
  require out.size == due.size
  proved require sender.pacer.due <= now
  claim if succeeds {
    sender.pacer.departures == old sender.pacer.departures + [Departure { at: now, size: out.size }]
  }

  edit outgoing = sender.active[due.at]
  image = outgoing.image
  header = Header { session: sender.session, sequence: sender.sequence, image }
  match due.work {
    :poll(poll) => {
      wire.write_poll(header, poll, edit out)
      outgoing.note_poll_sent(retry_time(sender.settings, now))
      sender.stats.polls_sent += 1
    }
    :block(block) => {
      offset = image.offset_of(block)
      wire.write_block(header, block, edit out, (edit into) => {
        if read(image.id, offset, edit into) != into.size {
          fail ShortRead { id: image.id, offset }
        }
      })

      sender.stats.blocks_sent += 1
      if outgoing.pass > 0 { sender.stats.blocks_resent += 1 }
      outgoing.note_block_sent()
    }
  }

  sender.sequence += 1
  sender.pacer.spend(out.size, sender.throttle.rate, sender.settings.burst, now)
}

// Older images go first, so that their holes don't wait behind a new image's first pass. The next
// image starts as soon as the link would otherwise be idle.
inline fn Sender.choose_image(edit self, now: MonotonicTime) -> Size? {
  if now < @chosen_until and @active.get(@chosen)?.has_waiting_block() == true { return @chosen }
  @search_for_image(now)
}

fn Sender.search_for_image(edit self, now: MonotonicTime) -> Size? {
  var until = MonotonicTime.distant_future()
  for at, outgoing in @active {
    if outgoing.ready_at() <= now {
      (@chosen, @chosen_until) = (at, until)
      return at
    }

    until = min(until, outgoing.ready_at())
  }

  if not @can_start_image() { return none }
  @active.push(Outgoing.new(try @waiting.pop_front()))
  (@chosen, @chosen_until) = (@active.size - 1, until)
  @chosen
}

fn Sender.can_start_image(self) -> Bool {
  not @waiting.is_empty() and @active.size < @settings.max_overlap
}

fn retry_time(settings: SenderSettings, now: MonotonicTime) -> MonotonicTime {
  now + settings.round_trip + settings.round_trip / 2
}

// Takes a datagram from the receiver, and returns an Outcome if it ends an image's transfer. A
// damaged one is counted in `stats`, and otherwise treated as lost.
pub fn Sender.receive(edit self, datagram: [u8], now: MonotonicTime) -> Outcome? {
  reply = wire.decode_reply(datagram) catch _ {
    @stats.damaged_replies += 1
    return none
  }

  if reply.session != @session { return none }

  match reply.body {
    :status(status) => @throttle.hear(status, @sequence)
    :report(image, pass, report) => {
      at = try @position_of(image)
      @active[at].hear(pass, report, retry_time(@settings, now))
      @chosen_until = MonotonicTime.distant_past()
    }
    :complete(image) => if @end_transfer(image) { return :delivered(image) }
    :refused(image, reason) => if @end_transfer(image) { return :refused(image, reason) }
  }

  none
}

// Returns false if the image isn't under way, as when a reply is repeated.
fn Sender.end_transfer(edit self, image: Image) -> Bool {
  if @position_of(image) is none { return false }
  @cancel(image.id)
  true
}

fn Sender.position_of(self, image: Image) -> Size? {
  @active.find_where(outgoing => outgoing.image == image)
}
