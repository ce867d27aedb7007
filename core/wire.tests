import ./bits { Bits }
import ./report { describe }
import ./samples { Runs, bits_of, block_datagram, flags_of, label_of, list_of, poll_datagram }

type SmallRoom = Int where 1 <= it <= 24

const sample = Image { id: 7, size: 10, block_size: 4 }
const sample_header = Header { session: 9, sequence: 5, image: sample }

fn encoded(body: ReplyBody) -> List<u8> {
  var out = List<u8>()
  encode_reply(Reply { session: 9, body }, edit out)
  out
}

fn last_block() -> List<u8> { block_datagram(sample_header, 2, [0xaa, 0xbb]) }

const labeled_header = Header { ..sample_header, image: Image { ..sample, tag: 5 } }

fn labeled_poll() -> List<u8> {
  poll_datagram(labeled_header, Poll { pass: 1, from: 3 }, label_of("ab.x", "abc"))
}

fn resealed(datagram: [u8], change: fn(edit List<u8>)) -> List<u8> {
  var out = copy datagram[..datagram.size - 4]
  change(edit out)
  seal(edit out)
  out
}

fn report_on(flags: [Bool], start: Size, room: SmallRoom) -> List<u8> {
  image = Image { id: 7, size: flags.size, block_size: 1 }
  encoded(:report(image, 1, describe(bits_of(flags), start, room)))
}

test "a block, worked by hand" {
  datagram = last_block()
  expect datagram[..13] == [1, 9, 0, 0, 0, 5, 0, 0, 0, 0, 0, 0, 0]
  expect datagram[13..31] == [7, 0, 0, 0, 0, 0, 0, 0, 10, 0, 0, 0, 0, 0, 0, 0, 4, 0]
  expect datagram[31..41] == [2, 0, 0, 0, 0, 0, 0, 0, 0xaa, 0xbb]
  expect datagram.size == 2 + block_overhead

  request = decode_request(datagram)
  expect request.header == sample_header
  expect request.body is :block(2, bytes) and bytes == [0xaa, 0xbb]
}

test "holes, worked by hand" {
  ranges = report_on(List.filled_by(400, i => not (3 <= i < 5 or i >= 205)), 0, 9)
  expect ranges[0] == 3 and ranges[47..ranges.size - 4] == [3, 2, 0xc8, 1]

  bitmap = report_on(List.filled_by(11, i => i % 2 == 0), 0, 9)
  expect bitmap[0] == 4 and bitmap[47..bitmap.size - 4] == [0b0101_0101, 0b101]
}

test "a poll reads back" (session: u32, sequence: Size, image: Image, pass: Size) {
  header = Header { session, sequence, image }
  poll = Poll { pass, from: image.block_count() / 2 }
  label: Label? = if image.is_labeled() { label_of("a".repeat(1 + pass % 200), "") } else { none }
  out = poll_datagram(header, poll, label)
  request = decode_request(out)
  expect request.header == header and request.body is :poll(read) and read == poll
  expect request.label == label
}

test "a labeled image's datagrams, worked by hand" {
  block = block_datagram(labeled_header, 2, [0xaa, 0xbb])
  expect block.size == last_block().size and block[21..29] == [10, 0, 0, 0, 0, 0, 0, 5 << 1]
  expect decode_request(block).header == labeled_header

  poll = labeled_poll()
  expect poll[47..50] == [0xba, 0x78, 0x16] and poll[79..poll.size - 4] == "ab.x".bytes

  var out = List<u8>()
  reply = Reply { session: 9, body: :refused(labeled_header.image, :name_taken), poll_sequence: 6 }
  encode_reply(reply, edit out)
  expect out[23..out.size - 4] == [3, 6, 0, 0, 0, 0, 0, 0, 0] and decode_reply(out) == reply
}

test "a poll with a bad name is refused, though its checksum is right" {
  name =
    each("../x", "", "..", ".hidden", "a//b", "a/", "a/../../x", "a b", "ñ.fits", "a".repeat(201))
  expect decode_request(resealed(labeled_poll(), (edit out) => {
    out.truncate(79)
    out.extend(name)
  })) fails Damaged {}
}

test "a poll has a label exactly if its image is labeled" {
  poll = Poll { pass: 1, from: 3 }
  expect decode_request(poll_datagram(labeled_header, poll)) fails Damaged {}
  expect decode_request(poll_datagram(sample_header, poll, label_of("a", ""))) fails Damaged {}
}

test "the short replies read back" (image: Image, reason: Refusal, status: Status) {
  for body in [ReplyBody.complete(image), :refused(image, reason), :status(status)] {
    expect decode_reply(encoded(body)) == Reply { session: 9, body }
  }
}

// The size of a list of ranges, worked out a block at a time. Each change between stored and
// missing takes a varint of the distance from the one before.
fn plain_ranges_size(flags: [Bool]) -> Int {
  var size = 0, run = 0, previous = true
  for flag in flags {
    if flag != previous {
      size += if run < 128 { 1 } else if run < 16_384 { 2 } else { 3 }
      (run, previous) = (0, flag)
    }

    run += 1
  }

  size
}

test "a report fits its room, takes the shorter form and reads back" (runs: Runs, room: SmallRoom) {
  flags = flags_of(runs)
  var start: Size = 0
  while start < flags.size {
    datagram = report_on(flags, start, room)
    :report(_, _, read) = decode_reply(datagram).body else panic("a report was written")
    span = flags[start..read.end]

    size = datagram.size - report_overhead
    expect size <= room and size == min(plain_ranges_size(span), span.size.ceil_div(8))

    // It only stops early if neither form has room for another block.
    if read.end < flags.size {
      longer = flags[start..read.end + 1]
      expect min(plain_ranges_size(longer), longer.size.ceil_div(8)) > room
    }

    var learned = Bits.filled(flags.size, false)
    read.copy_into(edit learned, 0)
    expect list_of(learned) == List.filled_by(flags.size, i => start <= i < read.end and flags[i])
    start = read.end
  }
}

test "a datagram that's cut short or has a flipped bit is refused" {
  block = last_block()
  for size in 0..block.size { expect decode_request(block[..size]) fails Damaged {} }

  ranges = report_on(List.filled_by(400, i => i % 100 != 0), 0, 20)
  for size in 0..ranges.size { expect decode_reply(ranges[..size]) fails Damaged {} }

  for bit in 0..8 * block.size {
    var flipped = copy block
    flipped[bit / 8] ^= u8(1) << (bit % 8)
    expect decode_request(flipped) fails Damaged {}
  }
}

test "a request that makes no sense is refused, though its checksum is right" {
  block = last_block()
  expect decode_request(resealed(block, (edit out) => out.push(0))) fails Damaged {}
  expect decode_request(resealed(block, (edit out) => { out[31] = 3 })) fails Damaged {}
  expect decode_request(resealed(block, (edit out) => { out[29] = 0 })) fails Damaged {}
  expect decode_request(resealed(block, (edit out) => { out[12] = 0xff })) fails Damaged {}
  expect decode_reply(block) fails Damaged {}

  var poll = poll_datagram(sample_header, Poll { pass: 0, from: 4 })
  expect decode_request(poll) fails Damaged {}

  poll = poll_datagram(sample_header, Poll { pass: 0, from: 3 })
  expect decode_request(resealed(poll, (edit out) => out.push(0))) fails Damaged {}
  expect decode_request(resealed(poll, (edit out) => { out[0] = 0 })) fails Damaged {}
}

test "a reply that makes no sense is refused, though its checksum is right" {
  ranges = report_on(List.filled_by(100, i => i != 50), 0, 20)
  expect decode_reply(resealed(ranges, (edit out) => { out[39] = 101 })) fails Damaged {}
  expect decode_reply(resealed(ranges, (edit out) => { out[48] = 51 })) fails Damaged {}
  expect decode_reply(resealed(ranges, (edit out) => { out[48] = 0 })) fails Damaged {}

  bitmap = report_on(List.filled_by(100, i => i % 2 == 0), 0, 20)
  expect decode_reply(resealed(bitmap, (edit out) => { _ = out.pop() })) fails Damaged {}

  refused = encoded(:refused(sample, :id_in_use))
  expect decode_reply(resealed(refused, (edit out) => { out[23] = 4 })) fails Damaged {}
  expect decode_reply(resealed(refused, (edit out) => out.push(0))) fails Damaged {}
}

test "the checksum is the CRC-32C, at any length" {
  bytes = List.filled_by(each(0..40) + each(0, 1400), i => u8(i % 251))
  expect checksum(bytes) == crc.crc32c(0, bytes)
}

// The plain reader, which takes a field at a time.
fn plain_read_request(edit input: Cursor) -> Request {
  kind = read_kind(edit input)
  session = input.le32()
  sequence = read_size(edit input)
  image = read_image(edit input)
  header = Header { session, sequence, image }

  if kind == :block {
    block = read_size(edit input)
    if block >= image.block_count() or input.rest.size != image.size_of(block) { fail Damaged {} }
    return Request { header, body: :block(block, input.rest) }
  }

  pass = read_size(edit input)
  from = read_size(edit input)
  if kind != :poll or from > image.block_count() { fail Damaged {} }
  label: Label? = if image.tag > 0 { plain_read_label(edit input) } else { none }
  if not input.is_at_end() { fail Damaged {} }
  Request { header, body: :poll(Poll { pass, from }), label }
}

fn plain_read_label(edit input: Cursor) -> Label {
  var checksum = [u8(0); 32]
  for i in 0..32 { checksum[i] = input.u8() }
  Label.new(input.bytes(input.remaining()).utf8() else fail Damaged {}, checksum)
}

fn expect_plain_reading(contents: [u8]) {
  var input = cursor.new(contents)
  expected: Request? = plain_read_request(edit input) catch _ { none }
  var datagram = copy contents
  seal(edit datagram)
  read: Request? = decode_request(datagram) catch _ { none }
  expect read == expected
}

test "a request is read as the plain reader reads it, whatever is changed in it" {
  poll = poll_datagram(sample_header, Poll { pass: 1, from: 3 })
  for datagram in [last_block(), poll, labeled_poll()] {
    for size in 0..=datagram.size { expect_plain_reading(datagram[..size]) }

    for at in 0..datagram.size - checksum_size {
      for byte in [u8(0), 1, 2, 3, 4, 9, 0xff] {
        var changed = copy unseal(datagram)
        changed[at] = byte
        expect_plain_reading(changed)
      }
    }
  }
}
