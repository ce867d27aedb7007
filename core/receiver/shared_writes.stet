// Lets a simulation store consecutive blocks with one write.

part of receiver

// Whether a block may be left for `receive_batch`. That's so if taking it would do no more than
// store it: it can't complete its image, since the next is missing too, and it starts no timer.
//
// These two aren't methods, so that the package's users don't see them.
pub fn can_join_batch<S: Store>(receiver: Receiver<S>, header: Header, block: Size) -> Bool {
  claim if result { block + 1 < header.image.block_count() }

  open = receiver.images.get(receiver.recent) else return false
  open.incoming.image == header.image
    and open.incoming.lacks(block, block + 2)
    and open.incoming.refusal() is none
    and receiver.tally.is_counting(header.session)
    and receiver.save_at is not none
}

// Does what `receive` would for each of a batch's blocks, with one write. The receiver mustn't have
// been used since the first of them joined. If the write fails, they're all still missing.
pub fn receive_batch<S: Store>(edit receiver: Receiver<S>, batch: Batch) fails S.Failure {
  for sequence in batch.header.sequence..=batch.last_sequence {
    receiver.tally.note_arrival(batch.header.session, sequence)
  }

  edit open = receiver.images.get(receiver.recent) else not_open()
  image = open.incoming.image
  if image != batch.header.image { not_open() }
  open.used_at = batch.last_arrival

  (from, to) = (batch.first, batch.last + 1)
  if not (from < to < image.block_count() and open.incoming.lacks(from, to)) { bad_batch() }
  if batch.bytes.size != image.offset_of(to) - image.offset_of(from) { bad_batch() }
  written = open.incoming.write_all(edit receiver.store, from, to, batch.bytes)

  for _ in from..to {
    receiver.tally.note_block(written == :busy, batch.last_arrival)
    match written {
      :stored => receiver.counts.blocks_stored += 1
      :busy => receiver.counts.dropped_for_disk += 1
    }
  }
}

fn bad_batch() -> never { panic("a batch has only full blocks that are missing") }
