// The receiving side. The caller supplies the time, carries the datagrams and provides a Store.

part receiver_terms

import ../image { Image }
import ../label { Label }
import ../store { Store }
import ./batch { Batch }
import ./block_map { SavedMap }
import ./incoming { Finding, Incoming }
import ./pacer { Pacer, Rate }
import ./report { Room }
import ./tally { Tally }
import ./wire { Header, Poll, Refusal, Reply, ReplyBody, Request }

const report_burst = 1ms

// Without this, a store that keeps failing a check would keep its caller awake.
const check_pause = 250ms

pub data ReceiverSettings {
  // How long a block may go without being recorded in a saved map.
  save_interval: Duration = 1s,

  // How often the sender is told whether the disk is keeping up.
  status_interval: Duration = 50ms,

  // How long a poll waits for any blocks that it overtook, before it's answered.
  reorder_wait: Duration = 5ms,

  // The rate for reports, in bits a second, and the most bytes of holes in each. A datagram is 51
  // bytes longer.
  report_rate: Rate = 10_000_000,
  report_room: Room = 1400,

  // An image with more blocks is refused, since each takes a bit of memory.
  max_blocks: Size = 1 << 32,

  // To make room for another, the image that has been quiet the longest is saved and closed. Keep
  // this above the sender's `max_overlap`.
  max_open_images: Size = 64,

  // The most that one call of `check` reads back from the store.
  check_bytes: Size = 1 << 20,
} where max_open_images >= 1, check_bytes >= 1

pub data ReceiverStats {
  blocks_stored: Size = 0,

  // Blocks that were already stored when they arrived.
  duplicates: Size = 0,

  // Datagrams that never arrived intact. One that the line repeats can hide one that it lost.
  lost_on_line: Size = 0,

  // Blocks that met a busy store, and the datagrams given to `note_overflow`.
  dropped_for_disk: Size = 0,
  damaged_datagrams: Size = 0,
  damaged_maps: Size = 0,
  range_reports: Size = 0,
  bitmap_reports: Size = 0,

  // The times that a labeled image was read back, and didn't match its checksum.
  failed_checks: Size = 0,
}

pub unique type Receiver<S: Store> {
  pub store: S,
  settings: ReceiverSettings,

  // The open images, where each id is among them, and where the last one that was used may be.
  images: List<OpenImage> = [],
  positions: Map<u64, Size> = Map(),
  recent: Size = 0,

  tally: Tally,
  counts: ReceiverStats = ReceiverStats {},
  save_at: MonotonicTime? = none,

  // Each `complete` or `refused` that's ready to go, and the polls that are still being answered.
  verdicts: Deque<Reply> = Deque(),
  answers: List<Answer> = [],
  pacer: Pacer = Pacer.new(),

  // The labeled images that are ready for their checks. The first is being checked, and the others
  // may have been closed.
  checks: List<Image> = [],
  checks_resume_at: MonotonicTime = MonotonicTime.distant_past(),

  // The images that `receive` or `check` has returned.
  completed: ProofOnly<List<Image>> = proof_only([]),
}
  claim every at, open in @images { @positions.get(open.incoming.image.id) == at }
  claim every id, at in @positions { @images.get(at)?.incoming.image.id == id }
  claim every open in @images {
    not open.incoming.is_complete() or @completed.has(open.incoming.image)
  }
  claim every verdict in @verdicts {
    verdict.body is :refused(_, _) or (verdict.body is :complete(image) and @completed.has(image))
  }

  claim every method except [receive, take_request, try_complete, check, advance_check] {
    @completed == old @completed
  }

// `last_poll` is the latest that had a labeled image's own label. Its check answers that one.
type OpenImage { incoming: Incoming, used_at: MonotonicTime, last_poll: Header? = none }

// The number is a position in `images`.
type Admission = open(Size) | refused(Refusal)

// `poll.from` moves on with each report that's sent.
type Answer { session: u32, image: Image, poll: Poll, due: MonotonicTime }
  where poll.from <= image.block_count()

// After a restart, make a new Receiver on the same store. It loads each map when it's needed.
pub fn Receiver.new(
  take store: S,
  settings: ReceiverSettings = ReceiverSettings {},
) -> Receiver<S> {
  Receiver { store, settings, tally: Tally.new(settings.status_interval) }
}

pub fn Receiver.stats(self) -> ReceiverStats {
  ReceiverStats { ..@counts, lost_on_line: @tally.lost_on_line() }
}

// Takes a datagram from the sender, and returns an unlabeled image if it's now complete. That can
// happen again for the same image, as after a restart. A labeled one is left for `check`. A damaged
// datagram is counted, and treated as lost.
//
// If the store fails, so does this call. The Receiver is still sound, and asks again for whatever
// may have been lost.
pub fn Receiver.receive(edit self, datagram: [u8], now: MonotonicTime) -> Image? fails S.Failure {
  // An image is complete only when its saved map records every block.
  claim if succeeds and result is some(complete) {
    not complete.is_labeled()
      and is_complete_and_saved(self, complete)
      and @completed == old @completed + [complete]
  } else {
    @completed == old @completed
  }

  claim if wire.decode_request(datagram) returns read {
    has_taken_only(old self, self, read)
      and (fails or has_dealt_with(old self, self, read.header.image))
  }

  claim if wire.decode_request(datagram) returns read { refuses_fairly(old self, self, read.label) }

  // A drop is counted for a block that got here and wasn't stored, and never for a gap.
  claim if wire.decode_request(datagram) returns read and was_turned_away(self, read) {
    fails or @tally.drops() > 0
  } else {
    @tally.drops() <= (old @tally).drops()
  }

  // A damaged datagram never reaches the store.
  claim if wire.decode_request(datagram) fails {
    succeeds
      and result is none
      and identical(@store, old @store)
      and identical(@images, old @images)
      and identical(@verdicts, old @verdicts)
  }

  request = wire.decode_request(datagram) catch _ {
    @counts.damaged_datagrams += 1
    return none
  }

  @take_request(request, now)
}

// Its claims are those of `receive`, which are much quicker to prove without the bytes.
inline fn Receiver.take_request(edit self, request: Request, now: MonotonicTime) -> Image?
    fails S.Failure {
  require match request.body {
    :block(block, bytes) => block < request.header.image.block_count()
      and bytes.size == request.header.image.size_of(block)
    :poll(poll) => poll.from <= request.header.image.block_count()
  }

  require request.label is none or request.body is :poll(_)

  spec named = request.header.image

  claim if succeeds and result is some(complete) {
    complete == named
      and not named.is_labeled()
      and is_complete_and_saved(self, named)
      and @completed == old @completed + [named]
  } else {
    @completed == old @completed
  }

  claim has_taken_only(old self, self, request)
  claim refuses_fairly(old self, self, request.label)
  claim if succeeds { has_dealt_with(old self, self, named) }
  claim if @tally.drops() > (old @tally).drops() { was_turned_away(self, request) }
  claim if succeeds and was_turned_away(self, request) { @tally.drops() > 0 }

  header = request.header
  image = header.image
  @tally.note_arrival(header.session, header.sequence)

  // It's left to the next datagram to start the image again. This one may be the poll that follows
  // every last block, and would then leave an empty place in the store for good.
  if not @is_under_way(image.id) and @forget_if_removed(request) { return none }

  at = match @admit(image, now) {
    :open(position) => position
    :refused(reason) => {
      @refuse(request, reason)
      return none
    }
  }

  if image.is_labeled() and @screen(at, request, now) is some(reason) {
    // The image keeps its blocks, and a refusal lasts only as long as it has a saved map.
    if reason == :name_taken { @save_image(at) }
    @refuse(request, reason)
    return none
  }

  if request.body is :block(block, bytes) { @take_block(at, image, block, bytes, now) }
  has_just_completed = @try_complete(at)

  record = @incoming(at, image)
  is_complete = record.is_complete()
  if image.is_labeled() and record.needs_check() { _ = @checks.push_unique(image) }
  if has_just_completed or (is_complete and request.body is :poll(_)) {
    @verdicts.push_back(answer_to(header, :complete(image)))
  } else if request.body is :poll(poll) {
    @take_poll(header, poll, now)
  }

  if has_just_completed { image } else { none }
}

// A refusal only answers a poll, or there'd be one for each block of the first pass.
inline fn Receiver.refuse(edit self, request: Request, reason: Refusal) {
  if request.body is :poll(_) {
    @verdicts.push_back(answer_to(request.header, :refused(request.header.image, reason)))
  }
}

fn answer_to(header: Header, take body: ReplyBody) -> Reply {
  Reply { session: header.session, body, poll_sequence: header.sequence }
}

// Takes the label from a labeled image's request, if it has one, and says why the image is refused.
fn Receiver.screen(edit self, at: Size, request: Request, now: MonotonicTime) -> Refusal?
    fails S.Failure {
  claim gains_at_most(old self, self, none)
  claim if succeeds {
    record = @images[at].incoming
    match result {
      some(reason) => gives_reason(record, request.label, reason)
      none => record.refusal() is none
        and (request.label is none or record.history.label == request.label)
    }
  }

  edit open = @images.get(at) else not_open()
  if not open.incoming.image.is_labeled() { not_open() }
  label = request.label else return open.incoming.refusal()
  if not open.incoming.hear_label(edit @store, label) { return :id_in_use }
  open.last_poll = request.header
  if open.incoming.has_unsaved() and @save_at is none { @save_at = now + @settings.save_interval }
  open.incoming.refusal()
}

// Whether a block may be left for `receive_batch`. That's so if taking it would do no more than
// store it: it can't complete its image, since the next is missing too, and it starts no timer.
//
// These two aren't methods, so that the package's users don't see them.
pub fn can_join_batch<S: Store>(receiver: Receiver<S>, header: Header, block: Size) -> Bool {
  claim if result { block + 1 < header.image.block_count() }

  open = receiver.images.get(receiver.recent) else return false
  open.incoming.image == header.image
    and open.incoming.lacks(block, block + 2)
    and open.incoming.refusal() is none
    and receiver.tally.is_counting(header.session)
    and receiver.save_at is not none
}

// Does what `receive` would for each of a batch's blocks, with one write. The receiver mustn't have
// been used since the first of them joined. If the write fails, they're all still missing.
pub fn receive_batch<S: Store>(edit receiver: Receiver<S>, batch: Batch) fails S.Failure {
  for sequence in batch.header.sequence..=batch.last_sequence {
    receiver.tally.note_arrival(batch.header.session, sequence)
  }

  edit open = receiver.images.get(receiver.recent) else not_open()
  image = open.incoming.image
  if image != batch.header.image { not_open() }
  open.used_at = batch.last_arrival

  (from, to) = (batch.first, batch.last + 1)
  if not (from < to < image.block_count() and open.incoming.lacks(from, to)) { bad_batch() }
  if batch.bytes.size != image.offset_of(to) - image.offset_of(from) { bad_batch() }
  written = open.incoming.write_all(edit receiver.store, from, to, batch.bytes)

  for _ in from..to {
    receiver.tally.note_block(written == :busy, batch.last_arrival)
    match written {
      :stored => receiver.counts.blocks_stored += 1
      :busy => receiver.counts.dropped_for_disk += 1
    }
  }
}

fn bad_batch() -> never { panic("a batch has only full blocks that are missing") }

// Tells the Receiver of datagrams that reached this machine, but were thrown away because it was
// busy with the disk, as when a socket's buffer overflows. They'd otherwise look like line loss.
pub fn Receiver.note_overflow(edit self, datagrams: Size, now: MonotonicTime) {
  @counts.dropped_for_disk.add_capped(datagrams)
  @tally.note_overflow(datagrams, now)
}

// When to call `check` and `next_datagram`, unless a datagram comes first. It may be in the past,
// and is none if there's nothing to do.
pub fn Receiver.wake_at(self) -> MonotonicTime? {
  if not @verdicts.is_empty() { return MonotonicTime.distant_past() }
  report_at = @answers.first().map(answer => max(answer.due, @pacer.due))
  wake = earlier(earlier(report_at, @tally.due()), @save_at)
  if @checks.is_empty() { wake } else { earlier(wake, @checks_resume_at) }
}

fn earlier(a: MonotonicTime?, b: MonotonicTime?) -> MonotonicTime? {
  min(a else return b, b else return a)
}

// Reads up to `check_bytes` of a labeled image back, and returns the image if it's now complete.
// That can happen again, as with `receive`. Call this once each time that you wake, after you've
// passed on the datagrams that were waiting. If the store fails, the check starts again later.
pub fn Receiver.check(edit self, now: MonotonicTime) -> (Image, Label)? fails S.Failure {
  // An image is complete only if it has matched its own label, in this run or in an earlier one.
  claim if succeeds and result is some((complete, given)) {
    has_passed(self, complete, given) and @completed == old @completed + [complete]
  } else {
    @completed == old @completed
  }

  if @checks.is_empty() or now < @checks_resume_at { return none }
  image = @checks[0]
  finding = @advance_check(image, now) catch e {
    @checks.retain(other => other != image)
    @checks.push(image)
    @checks_resume_at = now + check_pause
    fail e
  }

  if finding != :unfinished { @checks.retain(other => other != image) }
  if finding != :passed { return none }
  at = @positions.get(image.id) else not_open()
  label = @incoming(at, image).history.label else panic("a check waits for the label")
  (image, label)
}

// Returns none if the image no longer needs a check.
fn Receiver.advance_check(edit self, image: Image, now: MonotonicTime) -> Finding? fails S.Failure {
  claim if succeeds and result == :passed {
    record_of(self, image)?.history.label is some(label)
      and has_passed(self, image, label)
      and @completed == old @completed + [image]
  } else {
    @completed == old @completed
  }

  :open(at) = @admit(image, now) else return none
  edit open = @images.get(at) else not_open()
  if not open.incoming.needs_check() { return none }

  last_poll = open.last_poll
  is_last_try = open.incoming.history.mismatches + 1 == block_map.most_mismatches
  finding = open.incoming.check(edit @store, @settings.check_bytes) catch e {
    @forget(at)
    fail e
  }

  if finding == :mismatch { @counts.failed_checks += 1 }
  if finding == :passed { @completed = proof_only(@completed + [image]) }
  if finding is :mismatch | :name_taken | :lost { @forget(at) }

  // Without a verdict, the sender's next poll finds out.
  verdict: ReplyBody? = match finding {
    :passed => :complete(image)
    :name_taken => :refused(image, :name_taken)
    :mismatch if is_last_try => :refused(image, :checksum_mismatch)
    :mismatch | :lost | :unfinished => none
  }

  if last_poll is some(header) and verdict is some(body) {
    @verdicts.push_back(answer_to(header, body))
  }

  finding
}

// If a reply is due, replaces `out` with it and returns true. Call this until it returns false.
// It also saves the maps when that's due, and fails as `receive` does.
pub fn Receiver.next_datagram(edit self, now: MonotonicTime, edit out: List<u8>) -> Bool
    fails S.Failure {
  claim if succeeds and result { is_true(self, wire.decode_reply(out)) }
  claim if succeeds and result and wire.decode_reply(out).body is :status(status) {
    status.dropped == (old @tally).drops()
  }

  claim @tally.drops() <= (old @tally).drops()

  if (@verdicts.pop_front() else @tally.take_status(now)) is some(reply) {
    wire.encode_reply(reply, edit out)
    return true
  }

  if @next_report(now) is some(reply) {
    wire.encode_reply(reply, edit out)
    @pacer.spend(out.size, @settings.report_rate, report_burst, now)
    return true
  }

  if @save_at is some(due) and due <= now { @save() }
  false
}

// Makes every stored block durable, and records it in a saved map.
pub fn Receiver.save(edit self) fails S.Failure {
  claim if succeeds {
    every open in @images { not open.incoming.has_unsaved() }
  }

  for at in 0..@images.size { @save_image(at) }
  @save_at = none
}

// Whether this id was the last to be used, and is under way. That saves most requests a lookup.
inline fn Receiver.is_under_way(self, id: u64) -> Bool {
  open = @images.get(@recent) else return false
  open.incoming.image.id == id and open.incoming.is_under_way()
}

// The store's owner may remove a finished or refused image's map, to have it fetched again. So the
// store is asked before a request gets that verdict from memory.
fn Receiver.forget_if_removed(edit self, request: Request) -> Bool fails S.Failure {
  claim if succeeds and result {
    has_only_closed(old self, self) and has_let_go_of(old self, self, request.header.image.id)
  } else {
    identical(@images, old @images) and identical(@positions, old @positions)
  }

  id = request.header.image.id
  at = @positions.get(id) else return false
  open = @images.get(at) else not_open()
  if open.incoming.is_under_way() { return false }

  // Such an image's blocks get no answer, and a sender that restarts repeats many of them.
  is_refused = open.incoming.refusal() is not none
  if (open.incoming.is_complete() or is_refused) and request.body is :block(_, _) { return false }

  if @store.load_map(id) is not none { return false }
  @forget(at)
  true
}

// Opens the image if need be, or says why it can't be taken.
inline fn Receiver.admit(edit self, image: Image, now: MonotonicTime) -> Admission fails S.Failure {
  claim if succeeds { is_fair(self, image, result) }
  claim has_only_opened(old self, self, image.id)

  if edit @images.get(@recent) is some(open) and open.incoming.image == image {
    open.used_at = now
    return :open(@recent)
  }

  @admit_another(image, now)
}

fn Receiver.admit_another(edit self, image: Image, now: MonotonicTime) -> Admission
    fails S.Failure {
  claim if succeeds { is_fair(self, image, result) }
  claim has_only_opened(old self, self, image.id)

  if not @positions.has(image.id) {
    if image.block_count() > @settings.max_blocks { return :refused(:too_many_blocks) }
    if @images.size >= @settings.max_open_images { @close_quietest() }

    saved = @load_map(image.id)
    opened = incoming.open(edit @store, image, saved)
    @positions[image.id] = @images.size
    @images.push(OpenImage { incoming: opened, used_at: now })
  }

  @recent = @positions.get(image.id) else not_open()
  edit open = @images.get(@recent) else not_open()
  open.used_at = now
  if open.incoming.image == image { :open(@recent) } else { :refused(:id_in_use) }
}

// A damaged map vouches for nothing, so its image starts again.
fn Receiver.load_map(edit self, id: u64) -> SavedMap? fails S.Failure {
  claim if succeeds and result is some(saved) { saved.image.id == id }

  bytes = try @store.load_map(id)
  saved: SavedMap? = block_map.decode(bytes) catch _ { none }
  if saved?.image.id == id { return saved }
  @counts.damaged_maps += 1
  none
}

fn Receiver.close_quietest(edit self) fails S.Failure {
  claim has_only_closed(old self, self)

  // A check would start again each time that its image was closed, and might never end.
  at = @images.find_min_by(
    open => (@checks.first() == open.incoming.image, open.used_at, open.incoming.image.id)
  ) else return
  if @checks.first() == @images[at].incoming.image { return }

  @save_image(at)
  @forget(at)
}

inline fn Receiver.take_block(
  edit self,
  at: Size,
  image: Image,
  block: Size,
  bytes: [u8],
  now: MonotonicTime,
) fails S.Failure {
  require block < image.block_count(), bytes.size == image.size_of(block)
  claim gains_at_most(old self, self, (at, block))
  claim if succeeds and not @images[at].incoming.has(block) {
    @tally.drops() > 0
  } else {
    @tally.drops() == (old @tally).drops()
  }

  edit open = @images.get(at) else not_open()
  if open.incoming.image != image { not_open() }
  arrival = open.incoming.write(edit @store, block, bytes)
  @tally.note_block(arrival == :dropped, now)
  match arrival {
    :stored => {
      @counts.blocks_stored += 1
      if @save_at is none { @save_at = now + @settings.save_interval }
    }
    :duplicate => @counts.duplicates += 1
    :dropped => @counts.dropped_for_disk += 1
  }
}

fn Receiver.take_poll(edit self, header: Header, poll: Poll, now: MonotonicTime) {
  require poll.from <= header.image.block_count()
  claim identical(@images, old @images) and identical(@positions, old @positions)

  answer = Answer {
    session: header.session,
    image: header.image,
    poll,
    due: now + @settings.reorder_wait,
  }

  if @answers.find_where(other => other.image.id == header.image.id) is some(at) {
    // A poll that's repeated, or was overtaken, mustn't set back an answer that's under way.
    if @answers[at].session == header.session and @answers[at].poll.pass >= poll.pass { return }
    @answers.remove(at)
  }

  @answers.push(answer)
}

// Each report is made as it leaves, so it's up to date and none is kept in memory.
fn Receiver.next_report(edit self, now: MonotonicTime) -> Reply? fails S.Failure {
  claim if succeeds and result is some(reply) { reply.is_within_image() and is_true(self, reply) }

  while @answers.first() is some(first) and max(first.due, @pacer.due) <= now {
    var answer = @answers.remove(0)

    // Since the poll, the image may have been closed or refused, or have got its last block.
    :open(at) = @admit(answer.image, now) else continue
    if @incoming(at, answer.image).refusal() is not none { continue }
    report =
      @incoming(at, answer.image).report(answer.poll.from, @settings.report_room) else continue

    if report.holes is :ranges(_) {
      @counts.range_reports += 1
    } else {
      @counts.bitmap_reports += 1
    }

    if report.end < answer.image.block_count() {
      answer.poll.from = report.end
      @answers.insert(0, answer)
    }

    return Reply { session: answer.session, body: :report(answer.image, answer.poll.pass, report) }
  }

  none
}

// After a failure here or in `try_complete`, the map in memory can't be trusted, so the image is
// picked up again from its saved one.
fn Receiver.save_image(edit self, at: Size) fails S.Failure {
  claim if fails {
    has_closed(old self, self, at)
  } else {
    gains_at_most(old self, self, none) and @images.get(at)?.incoming.has_unsaved() == false
  }

  edit open = @images.get(at) else not_open()
  if not open.incoming.has_unsaved() { return }
  open.incoming.save(edit @store) catch e {
    @forget(at)
    fail e
  }
}

inline fn Receiver.try_complete(edit self, at: Size) -> Bool fails S.Failure {
  claim if succeeds {
    gains_at_most(old self, self, none)
  } else {
    has_closed(old self, self, at) and (old @images)[at].incoming.has_every_block()
  }

  claim if succeeds {
    @images.get(at) is some(tried)
      and tried.incoming.refusal() == (old @images)[at].incoming.refusal()
      and if tried.incoming.image.is_labeled() {
        not result
      } else {
        tried.incoming.is_complete() == tried.incoming.has_every_block()
      }
  }

  claim if succeeds and result {
    @images.get(at) is some(tried)
      and tried.incoming.is_complete()
      and @completed == old @completed + [tried.incoming.image]
  } else {
    @completed == old @completed
  }

  edit open = @images.get(at) else not_open()
  has_completed = open.incoming.try_complete(edit @store) catch e {
    @forget(at)
    fail e
  }

  if has_completed {
    @completed = proof_only(@completed + [@images[at].incoming.image])
  }

  has_completed
}

fn Receiver.forget(edit self, at: Size) {
  claim has_closed(old self, self, at)

  if at >= @images.size { not_open() }
  open = @images.swap_remove(at)
  _ = @positions.swap_remove(open.incoming.image.id)
  if @images.get(at) is some(moved) { @positions[moved.incoming.image.id] = at }
  @store.close(open.incoming.image)
}

fn Receiver.incoming(self, at: Size, image: Image) -> read Incoming {
  open = @images.get(at) else not_open()
  if open.incoming.image != image { not_open() }
  open.incoming
}

fn not_open() -> never { panic("an image is opened before it's used") }
