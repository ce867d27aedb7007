// The queue of labeled images that are ready to be read back, one at a time.

part of receiver

// Without this, a store that keeps failing a check would keep its caller awake.
const check_pause = 250ms

// An image that's already waiting keeps its turn.
inline fn Receiver.queue_check(edit self, image: Image) { _ = @checks.push_unique(image) }

// Reads up to `check_bytes` of a labeled image back, and returns the image if it's now complete.
// That can happen again, as with `receive`. Call this once each time that you wake, after you've
// passed on the datagrams that were waiting. If the store fails, the check starts again later.
pub fn Receiver.check(edit self, now: MonotonicTime) -> (Image, Label)? fails S.Failure {
  // An image is complete only if it has matched its own label, in this run or in an earlier one.
  claim if succeeds and result is some((complete, given)) {
    has_passed(self, complete, given) and @completed == old @completed + [complete]
  } else {
    @completed == old @completed
  }

  if @checks.is_empty() or now < @checks_resume_at { return none }
  image = @checks[0]
  finding = @advance_check(image, now) catch e {
    @checks.retain(other => other != image)
    @checks.push(image)
    @checks_resume_at = now + check_pause
    fail e
  }

  if finding != :unfinished { @checks.retain(other => other != image) }
  if finding != :passed { return none }
  at = @positions.get(image.id) else not_open()
  label = @incoming(at, image).history.label else panic("a check waits for the label")
  (image, label)
}

// Returns none if the image no longer needs a check.
fn Receiver.advance_check(edit self, image: Image, now: MonotonicTime) -> Finding? fails S.Failure {
  claim if succeeds and result == :passed {
    record_of(self, image)?.history.label is some(label)
      and has_passed(self, image, label)
      and @completed == old @completed + [image]
  } else {
    @completed == old @completed
  }

  :open(at) = @admit(image, now) else return none
  edit open = @images.get(at) else not_open()
  if not open.incoming.needs_check() { return none }

  last_poll = open.last_poll
  is_last_try = open.incoming.history.mismatches + 1 == block_map.most_mismatches
  finding = open.incoming.check(edit @store, @settings.check_bytes) catch e {
    @forget(at)
    fail e
  }

  if finding == :mismatch { @counts.failed_checks += 1 }
  if finding == :passed { @completed = proof_only(@completed + [image]) }
  if finding is :mismatch | :name_taken | :lost { @forget(at) }

  // Without a verdict, the sender's next poll finds out.
  verdict: ReplyBody? = match finding {
    :passed => :complete(image)
    :name_taken => :refused(image, :name_taken)
    :mismatch if is_last_try => :refused(image, :checksum_mismatch)
    :mismatch | :lost | :unfinished => none
  }

  if last_poll is some(header) and verdict is some(body) {
    @verdicts.push_back(answer_to(header, body))
  }

  finding
}
