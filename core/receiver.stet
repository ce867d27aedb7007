// The receiving side. The caller supplies the time, carries the datagrams and provides a Store.
//
// This file has the receiver's state, and what's due when. Each of its jobs is a part in receiver/.
// `receive` is in requests, `check` in checks and `save` in open_images.

part receiver/requests, receiver/shared_writes, receiver/checks, receiver/reports
part receiver/open_images, receiver/terms

import ../image { Image }
import ../label { Label }
import ../store { Store }
import ./batch { Batch }
import ./block_map { SavedMap }
import ./incoming { Finding, Incoming }
import ./pacer { Pacer, Rate }
import ./report { Room }
import ./tally { Tally }
import ./wire { Header, Poll, Refusal, Reply, ReplyBody, Request }

const report_burst = 1ms

pub data ReceiverSettings {
  // How long a block may go without being recorded in a saved map.
  save_interval: Duration = 1s,

  // How often the sender is told whether the disk is keeping up.
  status_interval: Duration = 50ms,

  // How long a poll waits for any blocks that it overtook, before it's answered.
  reorder_wait: Duration = 5ms,

  // The rate for reports, in bits a second, and the most bytes of holes in each. A datagram is 51
  // bytes longer.
  report_rate: Rate = 10_000_000,
  report_room: Room = 1400,

  // An image with more blocks is refused, since each takes a bit of memory.
  max_blocks: Size = 1 << 32,

  // To make room for another, the image that has been quiet the longest is saved and closed. Keep
  // this above the sender's `max_overlap`.
  max_open_images: Size = 64,

  // The most that one call of `check` reads back from the store.
  check_bytes: Size = 1 << 20,
} where max_open_images >= 1, check_bytes >= 1

pub data ReceiverStats {
  blocks_stored: Size = 0,

  // Blocks that were already stored when they arrived.
  duplicates: Size = 0,

  // Datagrams that never arrived intact. One that the line repeats can hide one that it lost.
  lost_on_line: Size = 0,

  // Blocks that met a busy store, and the datagrams given to `note_overflow`.
  dropped_for_disk: Size = 0,
  damaged_datagrams: Size = 0,
  damaged_maps: Size = 0,
  range_reports: Size = 0,
  bitmap_reports: Size = 0,

  // The times that a labeled image was read back, and didn't match its checksum.
  failed_checks: Size = 0,
}

pub unique type Receiver<S: Store> {
  pub store: S,
  settings: ReceiverSettings,

  // The open images, where each id is among them, and where the last one that was used may be.
  images: List<OpenImage> = [],
  positions: Map<u64, Size> = Map(),
  recent: Size = 0,

  tally: Tally,
  counts: ReceiverStats = ReceiverStats {},
  save_at: MonotonicTime? = none,

  // Each `complete` or `refused` that's ready to go, and the polls that are still being answered.
  verdicts: Deque<Reply> = Deque(),
  answers: List<Answer> = [],
  pacer: Pacer = Pacer.new(),

  // The labeled images that are ready for their checks. The first is being checked, and the others
  // may have been closed.
  checks: List<Image> = [],
  checks_resume_at: MonotonicTime = MonotonicTime.distant_past(),

  // The images that `receive` or `check` has returned.
  completed: ProofOnly<List<Image>> = proof_only([]),

  // The latest image to be opened, as it was then. The receiver's claims can't ask about calls that
  // reach a store, so this is how proved.stet follows a saved map into the table.
  last_opened: ProofOnly<Incoming?> = proof_only(none),
}
  claim every at, open in @images { @positions.get(open.incoming.image.id) == at }
  claim every id, at in @positions { @images.get(at)?.incoming.image.id == id }
  claim every open in @images {
    not open.incoming.is_complete() or @completed.has(open.incoming.image)
  }
  claim every verdict in @verdicts {
    verdict.body is :refused(_, _) or (verdict.body is :complete(image) and @completed.has(image))
  }

  claim every method except [receive, take_request, try_complete, check, advance_check] {
    @completed == old @completed
  }

// After a restart, make a new Receiver on the same store. It loads each map when it's needed.
pub fn Receiver.new(
  take store: S,
  settings: ReceiverSettings = ReceiverSettings {},
) -> Receiver<S> {
  Receiver { store, settings, tally: Tally.new(settings.status_interval) }
}

pub fn Receiver.stats(self) -> ReceiverStats {
  ReceiverStats { ..@counts, lost_on_line: @tally.lost_on_line() }
}

// Tells the Receiver of datagrams that reached this machine, but were thrown away because it was
// busy with the disk, as when a socket's buffer overflows. They'd otherwise look like line loss.
pub fn Receiver.note_overflow(edit self, datagrams: Size, now: MonotonicTime) {
  @counts.dropped_for_disk.add_capped(datagrams)
  @tally.note_overflow(datagrams, now)
}

// When to call `check` and `next_datagram`, unless a datagram comes first. It may be in the past,
// and is none if there's nothing to do.
pub fn Receiver.wake_at(self) -> MonotonicTime? {
  if not @verdicts.is_empty() { return MonotonicTime.distant_past() }
  report_at = @answers.first().map(answer => max(answer.due, @pacer.due))
  wake = earlier(earlier(report_at, @tally.due()), @save_at)
  if @checks.is_empty() { wake } else { earlier(wake, @checks_resume_at) }
}

fn earlier(a: MonotonicTime?, b: MonotonicTime?) -> MonotonicTime? {
  min(a else return b, b else return a)
}

// If a reply is due, replaces `out` with it and returns true. Call this until it returns false.
// It also saves the maps when that's due, and fails as `receive` does.
pub fn Receiver.next_datagram(edit self, now: MonotonicTime, edit out: List<u8>) -> Bool
    fails S.Failure {
  claim if succeeds and result { is_true(self, wire.decode_reply(out)) }
  claim if succeeds and result and wire.decode_reply(out).body is :status(status) {
    status.dropped == (old @tally).drops()
  }

  claim @tally.drops() <= (old @tally).drops()

  if (@verdicts.pop_front() else @tally.take_status(now)) is some(reply) {
    wire.encode_reply(reply, edit out)
    return true
  }

  if @next_report(now) is some(reply) {
    wire.encode_reply(reply, edit out)
    @pacer.spend(out.size, @settings.report_rate, report_burst, now)
    return true
  }

  if @save_at is some(due) and due <= now { @save() }
  false
}
