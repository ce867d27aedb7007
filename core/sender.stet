// The sending side. It does no input or output: the caller supplies the time, reads the blocks and
// carries the datagrams.
import ../image { BlockSize, Image }
import ../label { Label }
import ./outgoing { Outgoing, Work }
import ./pacer { Departure, Pacer, Rate, are_within_rate }
import ./throttle { Throttle }
import ./wire { Header, Refusal, Reply, ReplyBody }

pub data SenderSettings {
  // The most that's ever sent, in bits a second.
  rate: Rate,

  // About how long an answer takes. A poll is repeated after one and a half times this.
  round_trip: Duration = 200ms,

  // A datagram is 43 bytes longer than its block. The default fits an Ethernet frame.
  block_size: BlockSize = 1400,

  // How many images may be under way at once. Each takes a bit of memory for each block.
  max_overlap: Size = 32,

  // How much lost time a caller who is late may make up at once.
  burst: Duration = 1ms,
} where round_trip > 0s, max_overlap >= 1, burst >= 0s

pub data SenderStats {
  blocks_sent: Size = 0,

  // The blocks among those that were sent after an image's first pass.
  blocks_resent: Size = 0,
  polls_sent: Size = 0,
  damaged_replies: Size = 0,
}

// The end of an image's transfer. The sender then forgets the image.
pub type Outcome = delivered(Image) | refused(Image, Refusal)

// An image with this id is already waiting or under way.
pub data AlreadyAdded { id: u64 }

AlreadyAdded is Shown {
  fn text(self) -> Text { "image {@id} is already being sent" }
}

// `read` didn't fill its buffer, as when a file is shorter than the size that was given for it.
pub data ShortRead { id: u64, offset: Size }

ShortRead is Shown {
  fn text(self) -> Text { "couldn't read all of image {@id}'s block at byte {@offset}" }
}

pub unique type Sender {
  settings: SenderSettings,
  session: u32,
  sequence: Size = 0,
  pacer: Pacer = Pacer.new(),
  throttle: Throttle,
  waiting: Deque<Queued> = Deque(),
  active: List<Outgoing> = [],  // Oldest first.
  ids: Set<u64> = Set(),        // Those in `waiting` and `active`.
  pub readonly stats: SenderStats = SenderStats {},

  // The position of the image that was chosen last. No older one has work before `chosen_until`.
  chosen: Size = 0,
  chosen_until: MonotonicTime = MonotonicTime.distant_past(),
}
  // What has been sent never exceeds the rate that was set.
  claim are_within_rate(@pacer.departures, @settings.rate, @settings.burst)
  claim @pacer.keeps_to(@settings.rate, @settings.burst) and @throttle.limit == @settings.rate

  claim every id: u64 {
    @waiting.items().count(each => each.image.id == id) + @active.count(each => each.image.id == id)
      == if @ids.has(id) { 1 } else { 0 }
  }

  claim every at in 0..@active.size {
    every older in 0..at { @active[older].image.id != @active[at].image.id }
  }

  claim every at in 0..min(@chosen, @active.size) { @chosen_until <= @active[at].ready_at() }

  claim every method { @settings == old @settings and @session == old @session }
  claim every method except [next_datagram] { identical(@pacer, old @pacer) }
  claim every method except [receive] { identical(@throttle, old @throttle) }

  // An image is never given up without a word.
  claim every method except [cancel, end_transfer, receive] {
    every id in old @ids { @ids.has(id) }
  }

data Queued { image: Image, label: Label? } where image.is_labeled() == (label is not none)

// Give each run of a sender a new `session`, such as a random number, so that it isn't misled by
// the answers to an earlier run.
pub fn Sender.new(settings: SenderSettings, session: u32) -> Sender {
  Sender { settings, session, throttle: Throttle.new(settings.rate) }
}

// Queues an image of `size` bytes. Its contents have to stay readable and unchanged until its
// Outcome, and its id must never be used for other contents. With a label, it's delivered under
// that name, and only if it matches that checksum.
pub fn Sender.add(edit self, id: u64, size: Size, take label: Label? = none) fails AlreadyAdded {
  claim fails == (old @ids).has(id) and @ids.has(id)

  if not @ids.add(id) { fail AlreadyAdded { id } }
  image = Image { id, size, block_size: @settings.block_size, tag: label?.tag() else 0 }
  @waiting.push_back(Queued { image, label })
}

// Stops sending an image. The receiver keeps what it has, so adding it again resumes it.
pub fn Sender.cancel(edit self, id: u64) {
  claim every other: u64 { @ids.has(other) == (other != id and (old @ids).has(other)) }

  _ = @ids.swap_remove(id)
  if @active.find_where(outgoing => outgoing.image.id == id) is some(at) {
    @active.remove(at)
    @chosen_until = MonotonicTime.distant_past()
  } else {
    @waiting.retain(queued => queued.image.id != id)
  }
}

// Whether every image has had its Outcome, or was canceled.
pub fn Sender.is_idle(self) -> Bool { @ids.is_empty() }

// The rate at present. It's below the setting only if the receiver's disk has fallen behind.
pub fn Sender.rate(self) -> Rate { @throttle.rate }

spec fn Sender.has_datagram_due(self, now: MonotonicTime) -> Bool {
  @pacer.due <= now
    and (@can_start_image() or any outgoing in @active { outgoing.ready_at() <= now })
}

// When to call `next_datagram`, unless a reply comes first. It may be in the past, and is none if
// the sender is idle.
pub fn Sender.wake_at(self) -> MonotonicTime? {
  claim (result is none) == @is_idle()
  claim every now: MonotonicTime {
    @has_datagram_due(now) == (result is some(wake) and wake <= now)
  }

  prove if @active.size > 0 { @ids.has(@active[0].image.id) }
  prove if @waiting.size > 0 { @ids.has(@waiting.items()[0].image.id) }
  if @active.get(@chosen)?.has_waiting_block() == true or @can_start_image() { return @pacer.due }
  first = try @active.min_by(outgoing => outgoing.ready_at())
  max(@pacer.due, first.ready_at())
}

// If a datagram is due, replaces `out` with it and returns true. Call this until it returns false.
//
// `read` is given an image's id and an offset. It fills its buffer with the bytes there and returns
// how many it read, as `io.File.read_at` does. After a failure, the same block is tried on the next
// call, unless you cancel the image.
pub fn Sender.next_datagram<E>(
  edit self,
  now: MonotonicTime,
  edit out: List<u8>,
  read: fn(u64, Size, edit [u8]) -> Int fails E,
) -> Bool fails E | ShortRead {
  claim if succeeds { result == (old self).has_datagram_due(now) }

  // It writes a valid datagram. A block is sent only if it's waiting, and waits until it's sent.
  claim if succeeds and result { wire.decode_request(out).header.session == @session }
  claim @active.size >= old @active.size and every at, earlier in old @active {
    every block in 0..earlier.image.block_count() {
      if succeeds and result and wire.block_in(out, earlier.image, block) is not none {
        earlier.is_waiting(block) and not @active[at].is_waiting(block)
      } else {
        @active[at].is_waiting(block) == earlier.is_waiting(block)
      }
    }
  }

  // Each datagram counts toward the rate, at its full size.
  claim @pacer.departures
    == if succeeds and result {
      old @pacer.departures + [Departure { at: now, size: out.size }]
    } else {
      old @pacer.departures
    }

  due = next_due(edit self, now) else return false

  // A buffer that last held a full block is already the right size, and isn't cleared.
  out.truncate(due.size)
  out.grow_to(due.size, 0)
  send(edit self, due, now, edit out, read)
  true
}

// A datagram that's due, for the image at a position in `active`.
pub type Due { at: Size, work: Work, pub readonly size: Size }

spec fn Sender.is_due(self, due: Due, now: MonotonicTime) -> Bool {
  @pacer.due <= now
    and due.at == @chosen
    and @active.get(due.at) is some(outgoing)
    and outgoing.work(now) == due.work
    and due.size == datagram_size(outgoing, due.work)
}

// The two halves of `next_datagram`, which let a simulation choose where a datagram is written.
// They aren't methods, so that the package's users don't see them.
pub inline fn next_due(edit sender: Sender, now: MonotonicTime) -> Due? {
  claim (result is not none) == (old sender).has_datagram_due(now)
  claim if result is some(due) { sender.is_due(due, now) }
  claim sender.active.size >= old sender.active.size
    and every at, earlier in old sender.active { identical(sender.active[at], earlier) }

  if now < sender.pacer.due { return none }
  at = try sender.choose_image(now)

  outgoing = sender.active.get(at) else panic("the chosen image is under way")
  work = outgoing.work(now) else panic("the chosen image has work")
  Due { at, work, size: datagram_size(outgoing, work) }
}

inline fn datagram_size(outgoing: Outgoing, work: Work) -> Size {
  require if work is :block(block) { block < outgoing.image.block_count() }

  match work {
    :poll(_) => wire.size_of_poll(outgoing.label)
    :block(block) => wire.block_overhead + outgoing.image.size_of(block)
  }
}

pub inline fn send<E>(
  edit sender: Sender,
  due: Due,
  now: MonotonicTime,
  edit out: [u8],
  read: fn(u64, Size, edit [u8]) -> Int fails E,
) fails E | ShortRead {
  require out.size == due.size
  spec is_due = (old sender).is_due(due, now)
  spec chosen = (old sender.active)[due.at].image

  claim if is_due and succeeds {
    request = wire.decode_request(out)
    request.header
        == Header { session: sender.session, sequence: old sender.sequence, image: chosen }
      and match request.body {
        :poll(poll) =>
          due.work == :poll(poll) and request.label == (old sender.active)[due.at].label
        :block(block, _) => due.work == :block(block)
      }
  }

  claim if is_due {
    sender.active.size == old sender.active.size and every at, earlier in old sender.active {
      every block in 0..earlier.image.block_count() {
        is_sent = succeeds and at == due.at and due.work is :block(sent) and sent == block
        sender.active[at].is_waiting(block) == (earlier.is_waiting(block) and not is_sent)
      }
    }
  }

  claim if succeeds {
    sender.pacer.departures == old sender.pacer.departures + [Departure { at: now, size: out.size }]
  }

  if due.at != sender.chosen or now < sender.pacer.due { panic("only what's due is sent") }
  edit outgoing = sender.active[due.at]
  image = outgoing.image
  header = Header { session: sender.session, sequence: sender.sequence, image }
  match due.work {
    :poll(poll) => {
      wire.write_poll(header, poll, outgoing.label, edit out)
      outgoing.note_poll_sent(retry_time(sender.settings, now))
      sender.stats.polls_sent += 1
    }
    :block(block) => {
      offset = image.offset_of(block)
      wire.write_block(header, block, edit out, (edit into) => {
        if read(image.id, offset, edit into) != into.size {
          fail ShortRead { id: image.id, offset }
        }
      })

      sender.stats.blocks_sent += 1
      if outgoing.pass > 0 { sender.stats.blocks_resent += 1 }
      outgoing.note_block_sent()
    }
  }

  sender.sequence += 1
  sender.pacer.spend(out.size, sender.throttle.rate, sender.settings.burst, now)
}

// Older images go first, so that their holes don't wait behind a new image's first pass. The next
// image starts as soon as the link would otherwise be idle.
inline fn Sender.choose_image(edit self, now: MonotonicTime) -> Size? {
  claim result == @active.find_where(outgoing => outgoing.ready_at() <= now)

  if now < @chosen_until and @active.get(@chosen)?.has_waiting_block() == true { return @chosen }
  @search_for_image(now)
}

fn Sender.search_for_image(edit self, now: MonotonicTime) -> Size? {
  var until = MonotonicTime.distant_future()
  for at, outgoing in @active {
    if outgoing.ready_at() <= now {
      (@chosen, @chosen_until) = (at, until)
      return at
    }

    until = min(until, outgoing.ready_at())
  }

  if not @can_start_image() { return none }
  spec id = @waiting.items()[0].image.id
  prove @waiting.items().count(each => each.image.id == id) >= 1
  prove @active.count(each => each.image.id == id) == 0
  prove every outgoing in @active { outgoing.image.id != id }
  Queued { image, label } = try @waiting.pop_front()
  @active.push(Outgoing.new(image, label, @sequence))
  (@chosen, @chosen_until) = (@active.size - 1, until)
  @chosen
}

fn Sender.can_start_image(self) -> Bool {
  not @waiting.is_empty() and @active.size < @settings.max_overlap
}

fn retry_time(settings: SenderSettings, now: MonotonicTime) -> MonotonicTime {
  now + settings.round_trip + settings.round_trip / 2
}

// What a datagram tells this sender. It's none if it's damaged, stale or for another session.
spec fn Sender.news_in(self, datagram: [u8]) -> ReplyBody? {
  reply = wire.decode_reply(datagram) catch _ { return none }
  if reply.session == @session and not @is_stale(reply) { reply.body } else { none }
}

// Takes a datagram from the receiver, and returns an Outcome if it ends an image's transfer. A
// damaged one is counted in `stats`, and otherwise treated as lost.
pub fn Sender.receive(edit self, datagram: [u8], now: MonotonicTime) -> Outcome? {
  spec news = (old self).news_in(datagram)

  // A transfer ends exactly when the receiver says so of an image that's under way.
  claim result == match news {
    some(:complete(image)) if (old self).position_of(image) is not none =>
      some(Outcome.delivered(image))
    some(:refused(image, reason)) if (old self).position_of(image) is not none =>
      some(Outcome.refused(image, reason))
    else => none
  }

  claim every id: u64 {
    has_ended = result is some(:delivered(image) | :refused(image, _)) and image.id == id
    @ids.has(id) == ((old @ids).has(id) and not has_ended)
  }

  // A report goes to its own image, and nothing else changes what's waiting to be sent.
  claim if result is none {
    @active.size == old @active.size and every at, earlier in old @active {
      if news is some(:report(image, pass, report)) and image == earlier.image {
        @active[at].has_heard(earlier, pass, report)
      } else {
        identical(@active[at], earlier)
      }
    }
  }

  // Only blocks that the disk dropped lower the rate. Holes and damage never do.
  claim @rate() >= (old self).rate() or (news is some(:status(status)) and status.dropped > 0)

  reply = wire.decode_reply(datagram) catch _ {
    @stats.damaged_replies += 1
    return none
  }

  if reply.session != @session or @is_stale(reply) { return none }

  match reply.body {
    :status(status) => @throttle.hear(status, @sequence)
    :report(image, pass, report) => {
      at = try @position_of(image)
      @active[at].hear(pass, report, retry_time(@settings, now))
      @chosen_until = MonotonicTime.distant_past()
    }
    :complete(image) => if @end_transfer(image) { return :delivered(image) }
    :refused(image, reason) => if @end_transfer(image) { return :refused(image, reason) }
  }

  none
}

// Whether this is a verdict on an earlier `add` of a labeled image. That one may have had another
// label, or have been refused for a name that has since been freed.
fn Sender.is_stale(self, reply: Reply) -> Bool {
  (:complete(image) | :refused(image, _)) = reply.body else return false
  image.is_labeled()
    and @position_of(image) is some(at)
    and reply.poll_sequence < @active[at].first_sequence
}

// Returns false if the image isn't under way, as when a reply is repeated.
fn Sender.end_transfer(edit self, image: Image) -> Bool {
  if @position_of(image) is none { return false }
  @cancel(image.id)
  true
}

fn Sender.position_of(self, image: Image) -> Size? {
  @active.find_where(outgoing => outgoing.image == image)
}
