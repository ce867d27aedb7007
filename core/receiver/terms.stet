// The terms that the receiver's claims use.

part of receiver

// Whether an image is open and has a block, and whether its saved map records that block too. These
// aren't methods, so that the package's users don't see them.
pub spec fn has<S: Store>(receiver: Receiver<S>, image: Image, block: Int) -> Bool {
  record_of(receiver, image) is some(record) and record.has(block)
}

pub spec fn has_saved<S: Store>(receiver: Receiver<S>, image: Image, block: Int) -> Bool {
  record_of(receiver, image) is some(record) and record.is_saved(block)
}

pub spec fn record_of<S: Store>(receiver: Receiver<S>, image: Image) -> Incoming? {
  open = try receiver.images.get(try receiver.positions.get(image.id))
  if open.incoming.image == image { open.incoming } else { none }
}

spec fn record_with_id<S: Store>(receiver: Receiver<S>, id: u64) -> Incoming? {
  receiver.images.get(try receiver.positions.get(id))?.incoming
}

// The record of whichever image is open under a datagram's id.
pub spec fn record_for<S: Store>(receiver: Receiver<S>, datagram: [u8]) -> Incoming? {
  if wire.decode_request(datagram) returns request {
    record_with_id(receiver, request.header.image.id)
  } else {
    none
  }
}

pub spec fn last_opened<S: Store>(receiver: Receiver<S>) -> Incoming? { receiver.last_opened }

spec fn is_complete_and_saved<S: Store>(receiver: Receiver<S>, image: Image) -> Bool {
  record_of(receiver, image) is some(record)
    and record.is_complete()
    and every block in 0..image.block_count() { record.is_saved(block) }
}

spec fn has_passed<S: Store>(receiver: Receiver<S>, image: Image, label: Label) -> Bool {
  is_complete_and_saved(receiver, image)
    and record_of(receiver, image) is some(record)
    and record.history.label == label
    and (record.has_matched() or record.was_whole())
}

// Whether each open image has the blocks that it had, or else was opened with, and at most the
// request's own besides.
spec fn has_taken_only<S: Store>(
  earlier: Receiver<S>,
  later: Receiver<S>,
  request: Request,
) -> Bool {
  every image: Image {
    if record_of(later, image) is some(record) {
      every block in 0..image.block_count() {
        had = if record_of(earlier, image) is some(was) {
          was.has(block)
        } else {
          record.was_loaded(block)
        }

        is_carried =
          image == request.header.image and request.body is :block(number, _) and number == block
        record.has(block) == had or (is_carried and not had)
      }
    }
  }
}

// Whether an image's id is open unless it's too large or was finished, and it's complete if it has
// every block and no label.
spec fn has_dealt_with<S: Store>(earlier: Receiver<S>, later: Receiver<S>, image: Image) -> Bool {
  may_be_closed =
    image.block_count() > later.settings.max_blocks or has_let_go_of(earlier, later, image.id)

  (later.positions.has(image.id) or may_be_closed)
    and if record_of(later, image) is some(record) and record.has_every_block() {
      image.is_labeled() or later.completed.has(image)
    }
}

// Whether an id was open, though no longer under way, and is now closed.
spec fn has_let_go_of<S: Store>(earlier: Receiver<S>, later: Receiver<S>, id: u64) -> Bool {
  earlier.positions.get(id) is some(at)
    and earlier.images.get(at) is some(open)
    and not open.incoming.is_under_way()
    and not later.positions.has(id)
}

// Whether each new refusal is of an image that's too large, or whose id is open as another image,
// or whose own record gives the reason. `label` is the request's.
spec fn refuses_fairly<S: Store>(earlier: Receiver<S>, later: Receiver<S>, label: Label?) -> Bool {
  every at, verdict in later.verdicts.items() {
    if at >= earlier.verdicts.size and verdict.body is :refused(image, reason) {
      is_fair(later, image, :refused(reason))
        or (record_of(later, image) is some(record) and gives_reason(record, label, reason))
    }
  }
}

spec fn gives_reason(record: Incoming, label: Label?, reason: Refusal) -> Bool {
  record.refusal() == reason
    or (reason == :id_in_use
      and label is some(given)
      and record.history.label is some(known)
      and known != given)
}

// Whether a request carries a block that its image still lacks, though it's open and isn't refused.
spec fn was_turned_away<S: Store>(receiver: Receiver<S>, request: Request) -> Bool {
  request.body is :block(block, _)
    and record_of(receiver, request.header.image) is some(record)
    and record.refusal() is none
    and not record.has(block)
}

spec fn is_true<S: Store>(receiver: Receiver<S>, reply: Reply) -> Bool {
  match reply.body {
    :complete(image) => receiver.completed.has(image)

    // A report never says that a missing block arrived, and never asks for one that's saved.
    :report(image, _, report) => every block in report.start..report.end {
      report.says_stored(block) == has(receiver, image, block)
        and not (report.asks_for(block) and has_saved(receiver, image, block))
    }
    :refused(_, _) | :status(_) => true
  }
}

// ## For the claims of its helpers

spec fn is_fair<S: Store>(receiver: Receiver<S>, image: Image, admission: Admission) -> Bool {
  match admission {
    :open(at) => receiver.images.get(at)?.incoming.image == image
    :refused(:id_in_use) => receiver.positions.has(image.id) and record_of(receiver, image) is none
    :refused(:too_many_blocks) =>
      not receiver.positions.has(image.id) and image.block_count() > receiver.settings.max_blocks
    :refused(:checksum_mismatch | :name_taken) => false
  }
}

// Whether each image that has stayed open is as it was.
spec fn keeps_records<S: Store>(earlier: Receiver<S>, later: Receiver<S>) -> Bool {
  every image: Image {
    not earlier.positions.has(image.id)
      or record_of(later, image) is none
      or identical(record_of(later, image), record_of(earlier, image))
  }
}

// Whether an image that wasn't open before has this id, and just the blocks that it was opened
// with.
spec fn has_only_opened<S: Store>(earlier: Receiver<S>, later: Receiver<S>, id: u64) -> Bool {
  keeps_records(earlier, later) and every image: Image {
    if not earlier.positions.has(image.id) and record_of(later, image) is some(record) {
      image.id == id
        and every block in 0..image.block_count() { record.has(block) == record.was_loaded(block) }
    }
  }
}

// Whether any image that has been opened since is open under this id, with the map that it loaded.
spec fn keeps_what_was_opened<S: Store>(earlier: Receiver<S>, later: Receiver<S>, id: u64) -> Bool {
  identical(later.last_opened, earlier.last_opened)
    or (later.last_opened is some(opened)
      and record_with_id(later, id) is some(record)
      and identical(record.loaded, opened.loaded))
}

spec fn has_only_closed<S: Store>(earlier: Receiver<S>, later: Receiver<S>) -> Bool {
  keeps_records(earlier, later) and every id, _ in later.positions { earlier.positions.has(id) }
}

spec fn has_closed<S: Store>(earlier: Receiver<S>, later: Receiver<S>, at: Int) -> Bool {
  has_only_closed(earlier, later)
    and earlier.images.get(at) is some(closed)
    and not later.positions.has(closed.incoming.image.id)
}

// Whether the same images are open in the same positions, with the same blocks. `gain` is a
// position and a block that may have been added there.
spec fn gains_at_most<S: Store>(
  earlier: Receiver<S>,
  later: Receiver<S>,
  gain: (Size, Size)?,
) -> Bool {
  identical(later.positions, earlier.positions)
    and later.images.size == earlier.images.size
    and every at, was in earlier.images {
      record = later.images[at].incoming
      record.image == was.incoming.image
        and identical(record.loaded, was.incoming.loaded)
        and every block in 0..record.image.block_count() {
          record.has(block) == was.incoming.has(block)
            or (record.has(block)
              and gain is some((position, added))
              and position == at
              and added == block)
        }
    }
}
