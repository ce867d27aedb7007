// Answers each poll with a series of reports.

part of receiver

// `poll.from` moves on with each report that's sent.
type Answer { session: u32, image: Image, poll: Poll, due: MonotonicTime }
  where poll.from <= image.block_count()

fn Receiver.take_poll(edit self, header: Header, poll: Poll, now: MonotonicTime) {
  require poll.from <= header.image.block_count()
  claim identical(@images, old @images) and identical(@positions, old @positions)

  answer = Answer {
    session: header.session,
    image: header.image,
    poll,
    due: now + @settings.reorder_wait,
  }

  if @answers.find_where(other => other.image.id == header.image.id) is some(at) {
    // A poll that's repeated, or was overtaken, mustn't set back an answer that's under way.
    if @answers[at].session == header.session and @answers[at].poll.pass >= poll.pass { return }
    @answers.remove(at)
  }

  @answers.push(answer)
}

// Each report is made as it leaves, so it's up to date and none is kept in memory.
fn Receiver.next_report(edit self, now: MonotonicTime) -> Reply? fails S.Failure {
  claim if succeeds and result is some(reply) { reply.is_within_image() and is_true(self, reply) }

  while @answers.first() is some(first) and max(first.due, @pacer.due) <= now {
    var answer = @answers.remove(0)

    // Since the poll, the image may have been closed or refused, or have got its last block.
    :open(at) = @admit(answer.image, now) else continue
    if @incoming(at, answer.image).refusal() is not none { continue }
    report =
      @incoming(at, answer.image).report(answer.poll.from, @settings.report_room) else continue

    if report.holes is :ranges(_) {
      @counts.range_reports += 1
    } else {
      @counts.bitmap_reports += 1
    }

    if report.end < answer.image.block_count() {
      answer.poll.from = report.end
      @answers.insert(0, answer)
    }

    return Reply { session: answer.session, body: :report(answer.image, answer.poll.pass, report) }
  }

  none
}
