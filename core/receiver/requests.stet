// Takes each block and poll that arrives, and gives the verdicts that need no check.

part of receiver

// Takes a datagram from the sender, and returns an unlabeled image if it's now complete. That can
// happen again for the same image, as after a restart. A labeled one is left for `check`. A damaged
// datagram is counted, and treated as lost.
//
// If the store fails, so does this call. The Receiver is still sound, and asks again for whatever
// may have been lost.
pub fn Receiver.receive(edit self, datagram: [u8], now: MonotonicTime) -> Image? fails S.Failure {
  // An image is complete only when its saved map records every block.
  claim if succeeds and result is some(complete) {
    not complete.is_labeled()
      and is_complete_and_saved(self, complete)
      and @completed == old @completed + [complete]
  } else {
    @completed == old @completed
  }

  claim if wire.decode_request(datagram) returns read {
    has_taken_only(old self, self, read)
      and (fails or has_dealt_with(old self, self, read.header.image))
  }

  claim if wire.decode_request(datagram) returns read { refuses_fairly(old self, self, read.label) }

  claim if succeeds and wire.decode_request(datagram) returns read {
    keeps_what_was_opened(old self, self, read.header.image.id)
  }

  // A drop is counted for a block that got here and wasn't stored, and never for a gap.
  claim if wire.decode_request(datagram) returns read and was_turned_away(self, read) {
    fails or @tally.drops() > 0
  } else {
    @tally.drops() <= (old @tally).drops()
  }

  // A damaged datagram never reaches the store.
  claim if wire.decode_request(datagram) fails {
    succeeds
      and result is none
      and identical(@store, old @store)
      and identical(@images, old @images)
      and identical(@verdicts, old @verdicts)
  }

  request = wire.decode_request(datagram) catch _ {
    @counts.damaged_datagrams += 1
    return none
  }

  @take_request(request, now)
}

// Its claims are those of `receive`, which are much quicker to prove without the bytes.
inline fn Receiver.take_request(edit self, request: Request, now: MonotonicTime) -> Image?
    fails S.Failure {
  require match request.body {
    :block(block, bytes) => block < request.header.image.block_count()
      and bytes.size == request.header.image.size_of(block)
    :poll(poll) => poll.from <= request.header.image.block_count()
  }

  require request.label is none or request.body is :poll(_)

  spec named = request.header.image

  claim if succeeds and result is some(complete) {
    complete == named
      and not named.is_labeled()
      and is_complete_and_saved(self, named)
      and @completed == old @completed + [named]
  } else {
    @completed == old @completed
  }

  claim has_taken_only(old self, self, request)
  claim if succeeds { keeps_what_was_opened(old self, self, named.id) }
  claim refuses_fairly(old self, self, request.label)
  claim if succeeds { has_dealt_with(old self, self, named) }
  claim if @tally.drops() > (old @tally).drops() { was_turned_away(self, request) }
  claim if succeeds and was_turned_away(self, request) { @tally.drops() > 0 }

  header = request.header
  image = header.image
  @tally.note_arrival(header.session, header.sequence)

  // It's left to the next datagram to start the image again. This one may be the poll that follows
  // every last block, and would then leave an empty place in the store for good.
  if not @is_recent_and_under_way(image.id) and @forget_if_removed(request) { return none }

  at = match @admit_request(request, now) {
    :open(position) => position
    :refused(reason) => {
      @refuse(request, reason)
      return none
    }
  }

  if request.body is :block(block, bytes) { @take_block(at, image, block, bytes, now) }
  has_just_completed = @try_complete(at)

  record = @incoming(at, image)
  is_complete = record.is_complete()
  if record.needs_check() { @queue_check(image) }
  if has_just_completed or (is_complete and request.body is :poll(_)) {
    @verdicts.push_back(answer_to(header, :complete(image)))
  } else if request.body is :poll(poll) {
    @take_poll(header, poll, now)
  }

  if has_just_completed { image } else { none }
}

// Opens a request's image and records its label, if it carries one. Or says why it's refused.
inline fn Receiver.admit_request(edit self, request: Request, now: MonotonicTime) -> Admission
    fails S.Failure {
  claim if succeeds {
    keeps_what_was_opened(old self, self, request.header.image.id)
  }

  image = request.header.image
  admission = @admit(image, now)
  if image.is_labeled() and admission is :open(at) {
    @admit_labeled(at, request, now)
  } else {
    admission
  }
}

// The rest of `admit_request`, for a labeled image that's now open.
fn Receiver.admit_labeled(edit self, at: Size, request: Request, now: MonotonicTime) -> Admission
    fails S.Failure {
  proved require at < @images.size and @images[at].incoming.image.is_labeled()
  claim gains_at_most(old self, self, none) or (fails and has_closed(old self, self, at))
  claim if succeeds {
    record = @images[at].incoming
    match result {
      :refused(reason) => gives_reason(record, request.label, reason)
      :open(position) => position == at
        and record.refusal() is none
        and (request.label is none or record.history.label == request.label)
    }
  }

  if request.label is some(label) and not @record_label(at, label, request.header, now) {
    return :refused(:id_in_use)
  }

  open = @images.get(at) else not_open()
  reason = open.incoming.refusal() else return :open(at)

  // The image keeps its blocks, and a refusal lasts only as long as it has a saved map.
  if reason == :name_taken { @save_image(at) }
  :refused(reason)
}

// Gives an open image a poll's label, to be saved in time, and has its check answer that poll.
// Returns false instead if the image is known by another label.
fn Receiver.record_label(
  edit self,
  at: Size,
  label: Label,
  poll: Header,
  now: MonotonicTime,
) -> Bool fails S.Failure {
  proved require at < @images.size and @images[at].incoming.image.is_labeled()
  claim gains_at_most(old self, self, none)
  claim if succeeds {
    @images[at].incoming.history.label is some(known) and result == (known == label)
  }

  edit open = @images.get(at) else not_open()
  if not open.incoming.hear_label(edit @store, label) { return false }
  open.last_poll = poll
  if open.incoming.has_unsaved() { @start_save_timer(now) }
  true
}

inline fn Receiver.take_block(
  edit self,
  at: Size,
  image: Image,
  block: Size,
  bytes: [u8],
  now: MonotonicTime,
) fails S.Failure {
  require block < image.block_count(), bytes.size == image.size_of(block)
  claim gains_at_most(old self, self, (at, block))
  claim if succeeds and not @images[at].incoming.has(block) {
    @tally.drops() > 0
  } else {
    @tally.drops() == (old @tally).drops()
  }

  edit open = @images.get(at) else not_open()
  if open.incoming.image != image { not_open() }
  arrival = open.incoming.write(edit @store, block, bytes)
  @tally.note_block(arrival == :dropped, now)
  match arrival {
    :stored => {
      @counts.blocks_stored += 1
      @start_save_timer(now)
    }
    :duplicate => @counts.duplicates += 1
    :dropped => @counts.dropped_for_disk += 1
  }
}

inline fn Receiver.try_complete(edit self, at: Size) -> Bool fails S.Failure {
  claim if succeeds {
    gains_at_most(old self, self, none)
  } else {
    has_closed(old self, self, at) and (old @images)[at].incoming.has_every_block()
  }

  claim if succeeds {
    @images.get(at) is some(tried)
      and tried.incoming.refusal() == (old @images)[at].incoming.refusal()
      and if tried.incoming.image.is_labeled() {
        not result
      } else {
        tried.incoming.is_complete() == tried.incoming.has_every_block()
      }
  }

  claim if succeeds and result {
    @images.get(at) is some(tried)
      and tried.incoming.is_complete()
      and @completed == old @completed + [tried.incoming.image]
  } else {
    @completed == old @completed
  }

  edit open = @images.get(at) else not_open()
  has_completed = open.incoming.try_complete(edit @store) catch e {
    @forget(at)
    fail e
  }

  if has_completed {
    @completed = proof_only(@completed + [@images[at].incoming.image])
  }

  has_completed
}

// A refusal only answers a poll, or there'd be one for each block of the first pass.
inline fn Receiver.refuse(edit self, request: Request, reason: Refusal) {
  if request.body is :poll(_) {
    @verdicts.push_back(answer_to(request.header, :refused(request.header.image, reason)))
  }
}

fn answer_to(header: Header, take body: ReplyBody) -> Reply {
  Reply { session: header.session, body, poll_sequence: header.sequence }
}
