// The datagrams. Numbers are little-endian, and each datagram is
//
//   1 byte    its kind
//   4 bytes   the sender's session
//   the rest  as below
//   4 bytes   the CRC-32C of all that came before
//
// An image is its id (8), its size with its tag in the top 7 bits (8), and its block size (2). A
// label is its checksum (32) and then its name. What's in brackets is there for a labeled image.
//
// From the sender:
//
//   1 block     sequence (8), image, block (8), the block's bytes
//   2 poll      sequence (8), image, pass (8), first block to report on (8), [label]
//
// From the receiver:
//
//   3 ranges    image, pass (8), start (8), end (8), varints as report.stet describes
//   4 bitmap    image, pass (8), start (8), end (8), a bit for each block, lowest first
//   5 complete  image, [the poll's sequence (8)]
//   6 refused   image, reason (1), [the poll's sequence (8)]
//   7 status    first sequence (8), blocks taken (8), blocks dropped (8)
//
// Every datagram about an image describes it in full, but for its label, so none depends on another
// having arrived.
import crc
import cursor { Cursor }
import ../image { BlockSize, Image }
import ../label { Label }
import ./report { Report, from_bitmap, from_ranges }

table Kind | code: u8 {
  block    | 1
  poll     | 2
  ranges   | 3
  bitmap   | 4
  complete | 5
  refused  | 6
  status   | 7
}

const checksum_size = 4
const header_size = 39
const digest_size = 32
const tag_unit = 1 << 57

// What a datagram takes, besides a block's bytes, a poll's label or a report's holes.
pub const block_overhead = header_size + checksum_size
pub const poll_size = header_size + 8 + checksum_size
pub const report_overhead = 47 + checksum_size

// A session tells one run of the sender from another. Its datagrams are numbered from 0.
pub data Header { session: u32, sequence: Size, image: Image }

// A labeled image's polls have its label, and no other request has one.
pub data Request { header: Header, body: RequestBody, label: Label? = none }

pub type RequestBody = block(Size, [u8]) | poll(Poll)

// Asks for reports on the blocks from `from` to the end of the image.
pub data Poll { pass: Size, from: Size }

// A labeled image's `complete` or `refused` says which poll it answers, and so which label it's
// about. No other reply carries `poll_sequence`.
pub data Reply { session: u32, body: ReplyBody, poll_sequence: Size = 0 }

pub fn ReplyBody.names_its_poll(self) -> Bool {
  self is :complete(image) | :refused(image, _) and image.is_labeled()
}

pub type ReplyBody =
  | report(Image, Size, Report)  // The number is the pass whose poll this answers.
  | complete(Image)
  | refused(Image, Refusal)
  | status(Status)

// Why a receiver won't take an image.
// - `too_many_blocks`: it has more blocks than the receiver's `max_blocks`.
// - `id_in_use`: the receiver knows its id, but with another size, block size or label.
// - `checksum_mismatch`: it was fetched twice, and didn't match its label either time.
// - `name_taken`: something else has its label's name, or is where one of its folders should be.
pub type Refusal = too_many_blocks | id_in_use | checksum_mismatch | name_taken

// What became of the blocks that reached the receiver, from `first_sequence` on. The dropped ones
// are those that its disk had no time for. Blocks that the line lost are in neither count.
pub data Status { first_sequence: Size, taken: Size, dropped: Size }

// A datagram was cut short, fails its checksum or makes no sense.
pub data Damaged {}

// Whether the last four bytes are the CRC-32C of the others.
pub spec fn is_intact(sealed: [u8]) -> Bool {
  end = sealed.size - 4
  end >= 0 and sealed.load_le32(end) == crc.crc32c_of(0, sealed[..end])
}

// Fills `out` with a block's datagram. `fill` puts the block's bytes straight into it.
pub inline fn write_block<E>(
  header: Header,
  block: Size,
  edit out: [u8],
  fill: fn(edit [u8]) fails E,
) fails E {
  require out.size >= block_overhead
  claim if succeeds
      and block < header.image.block_count()
      and out.size == block_overhead + header.image.size_of(block) {
    request = decode_request(out)
    request.header == header
      and request.body is :block(number, bytes)
      and number == block
      and bytes == out[header_size..out.size - checksum_size]
  }

  write_header(:block, header, block, edit out)
  fill(edit out[header_size..out.size - checksum_size])
  seal_in_place(edit out)
}

pub fn size_of_poll(label: Label?) -> Size {
  if label is some(known) { poll_size + digest_size + known.name.size } else { poll_size }
}

pub fn write_poll(header: Header, poll: Poll, label: Label?, edit out: [u8]) {
  require out.size == size_of_poll(label)
  claim if poll.from <= header.image.block_count()
      and header.image.is_labeled() == (label is not none) {
    decode_request(out) == Request { header, body: :poll(poll), label }
  }

  write_header(:poll, header, poll.pass, edit out)
  out.store_le64(header_size, u64(poll.from))
  if label is some(known) {
    out[header_size + 8..out.size - checksum_size].copy_from(encode_label(known))
  }

  seal_in_place(edit out)
}

spec fn has_header(bytes: [u8], header: Header, number: Int) -> Bool {
  bytes.size >= header_size
    and bytes.load_le32(1) == header.session
    and bytes.load_le64(5) == header.sequence
    and starts_with_image(bytes[13..], header.image)
    and bytes.load_le64(31) == number
}

// `number` is the block, or a poll's pass.
inline fn write_header(kind: Kind, header: Header, number: Size, edit out: [u8]) {
  require out.size >= header_size
  claim has_header(out, header, number)
  claim out[0] == kind.code

  out[0] = kind.code
  out.store_le32(1, header.session)
  out.store_le64(5, u64(header.sequence))
  out.store_le64(13, header.image.id)
  out.store_le64(21, size_and_tag(header.image))
  out.store_le16(29, u16(header.image.block_size))
  out.store_le64(31, u64(number))
}

pub inline fn decode_request(datagram: [u8]) -> Request fails Damaged {
  claim never panics
  claim if succeeds { is_intact(datagram) }

  // A block that's accepted exactly fills its own place in the image.
  claim if succeeds and result.body is :block(block, bytes) {
    block < result.header.image.block_count() and bytes.size == result.header.image.size_of(block)
  }

  claim if succeeds and result.body is :block(_, bytes) {
    bytes == datagram[header_size..datagram.size - checksum_size]
  }

  claim if succeeds and result.body is :poll(poll) {
    poll.from <= result.header.image.block_count()
  }

  claim if succeeds {
    (result.label is not none) == (result.body is :poll(_) and result.header.image.is_labeled())
  }

  contents = unseal(datagram)
  if contents.size < header_size { fail Damaged {} }
  image = image_of(contents.load_le64(13), contents.load_le64(21), contents.load_le16(29))
  header = Header { session: contents.load_le32(1), sequence: size_at(contents, 5), image }
  number = size_at(contents, 31)
  rest = contents[header_size..]

  if contents[0] == Kind.block.code {
    if number >= image.block_count() or rest.size != image.size_of(number) { fail Damaged {} }
    return Request { header, body: :block(number, rest) }
  }

  if contents[0] != Kind.poll.code or rest.size < 8 { fail Damaged {} }
  from = size_at(rest, 0)
  if from > image.block_count() { fail Damaged {} }
  if not image.is_labeled() and rest.size != 8 { fail Damaged {} }
  label: Label? = if image.is_labeled() { decode_label(rest[8..]) } else { none }
  Request { header, body: :poll(Poll { pass: number, from }), label }
}

pub fn encode_label(label: Label) -> List<u8> {
  claim result.size == digest_size + label.name.size and decode_label(result) == label

  var out = copy label.checksum[..]
  out.extend(label.name)
  out
}

pub fn decode_label(bytes: [u8]) -> Label fails Damaged {
  if bytes.size < digest_size { fail Damaged {} }
  var checksum = [u8(0); digest_size]
  checksum.copy_from(bytes[..digest_size])
  name = bytes[digest_size..].utf8() else fail Damaged {}
  Label.new(name, checksum) catch _ { fail Damaged {} }
}

// The bytes that a datagram carries, if it's intact and is this block of this image.
pub spec fn block_in(datagram: [u8], image: Image, block: Int) -> [u8]? {
  request = decode_request(datagram) catch _ { return none }
  :block(number, bytes) = request.body else return none
  if request.header.image == image and number == block { bytes } else { none }
}

inline fn size_at(bytes: [u8], at: Size) -> Size {
  require at + 8 <= bytes.size

  Size.of(bytes.load_le64(at)) else fail Damaged {}
}

pub spec fn Reply.says_the_same_as(self, other: Reply) -> Bool {
  @session == other.session and match (@body, other.body) {
    (:report(image, pass, report), :report(other_image, other_pass, other_report)) =>
      image == other_image and pass == other_pass and report.says_the_same_as(other_report)
    else =>
      @body == other.body and (@poll_sequence == other.poll_sequence or not @body.names_its_poll())
  }
}

pub spec fn Reply.is_within_image(self) -> Bool {
  if @body is :report(image, _, report) { report.end <= image.block_count() } else { true }
}

pub fn encode_reply(reply: Reply, edit out: List<u8>) {
  claim if reply.is_within_image() { decode_reply(out).says_the_same_as(reply) }

  write_reply(reply, edit out)
  seal(edit out)
}

// Whether these bytes are the reply, without its checksum.
spec fn Reply.is_spelled_by(self, bytes: [u8]) -> Bool {
  bytes.size >= 5 and bytes.load_le32(1) == @session and match @body {
    :report(image, pass, report) => bytes[0] == (if report.holes is :ranges(_) { 3 } else { 4 })
      and spells_report(bytes[5..], image, pass, report)
    :complete(image) =>
      bytes[0] == 5 and @is_ended_by(bytes, 23) and starts_with_image(bytes[5..], image)
    :refused(image, reason) => bytes[0] == 6
      and @is_ended_by(bytes, 24)
      and starts_with_image(bytes[5..], image)
      and bytes[23] == Int(reason)
    :status(status) => bytes[0] == 7
      and bytes.size == 29
      and starts_with_sizes(bytes[5..], status.first_sequence, status.taken, status.dropped)
  }
}

spec fn Reply.is_ended_by(self, bytes: [u8], at: Size) -> Bool {
  if @body.names_its_poll() {
    bytes.size == at + 8 and bytes.load_le64(at) == @poll_sequence
  } else {
    bytes.size == at
  }
}

spec fn spells_report(bytes: [u8], image: Image, pass: Int, report: Report) -> Bool {
  starts_with_image(bytes, image)
    and starts_with_sizes(bytes[18..], pass, report.start, report.end)
    and report.is_spelled_by(bytes[42..])
}

pub spec fn starts_with_image(bytes: [u8], image: Image) -> Bool {
  bytes.size >= 18
    and bytes.load_le64(0) == image.id
    and bytes.load_le64(8) == image.size + image.tag * tag_unit
    and bytes.load_le16(16) == image.block_size
}

spec fn starts_with_sizes(bytes: [u8], first: Int, second: Int, third: Int) -> Bool {
  bytes.size >= 24
    and bytes.load_le64(0) == first
    and bytes.load_le64(8) == second
    and bytes.load_le64(16) == third
}

fn write_reply(reply: Reply, edit out: List<u8>) {
  claim reply.is_spelled_by(out)

  match reply.body {
    :report(image, pass, report) => {
      kind: Kind = if report.holes is :ranges(_) { :ranges } else { :bitmap }
      begin(edit out, kind, reply.session)
      put_image(edit out, image)
      put_sizes(edit out, [pass, report.start, report.end])
      report.put_holes(edit out)
    }
    :complete(image) => {
      begin(edit out, :complete, reply.session)
      put_image(edit out, image)
    }
    :refused(image, reason) => {
      begin(edit out, :refused, reply.session)
      put_image(edit out, image)
      out.push(u8(Int(reason)))
    }
    :status(status) => {
      begin(edit out, :status, reply.session)
      put_sizes(edit out, [status.first_sequence, status.taken, status.dropped])
    }
  }

  if reply.body.names_its_poll() { out.put_le64(u64(reply.poll_sequence)) }
}

pub fn decode_reply(datagram: [u8]) -> Reply fails Damaged {
  claim never panics
  claim terminates
  claim if succeeds { is_intact(datagram) }
  claim if succeeds and result.body is :report(image, _, report) {
    report.end <= image.block_count()
  }

  var input = cursor.new(unseal(datagram))
  read_reply(edit input) catch _ { fail Damaged {} }
}

fn read_reply(edit input: Cursor) -> Reply {
  claim every sent: Reply {
    if sent.is_within_image() and sent.is_spelled_by(old input.rest) {
      succeeds and result.says_the_same_as(sent)
    }
  }

  kind = read_kind(edit input)
  session = input.le32()
  body: ReplyBody = match kind {
    :ranges | :bitmap => read_report(edit input, kind)
    :complete => :complete(read_image(edit input))
    :refused => :refused(read_image(edit input), read_refusal(edit input))
    :status => :status(read_status(edit input))
    :block | :poll => fail Damaged {}
  }

  poll_sequence: Size = if body.names_its_poll() { read_size(edit input) } else { 0 }
  if not input.is_at_end() { fail Damaged {} }
  Reply { session, body, poll_sequence }
}

fn read_report(edit input: Cursor, kind: Kind) -> ReplyBody {
  image = read_image(edit input)
  pass = read_size(edit input)
  start = read_size(edit input)
  end = read_size(edit input)
  if not start <= end <= image.block_count() { fail Damaged {} }

  holes = input.bytes(input.remaining())
  read = if kind == :ranges {
    from_ranges(start, end, holes)
  } else {
    from_bitmap(start, end, holes)
  }

  :report(image, pass, read else fail Damaged {})
}

fn read_kind(edit input: Cursor) -> Kind {
  code = input.u8()
  Kind.all.first_where(kind => kind.code == code) else fail Damaged {}
}

fn read_refusal(edit input: Cursor) -> Refusal { Refusal.all.get(input.u8()) else fail Damaged {} }

fn read_status(edit input: Cursor) -> Status {
  first_sequence = read_size(edit input)
  taken = read_size(edit input)
  Status { first_sequence, taken, dropped: read_size(edit input) }
}

pub fn put_image(edit out: List<u8>, image: Image) {
  claim out.size == old out.size + 18 and out.starts_with(old out)
  claim starts_with_image(out[old out.size..], image)

  out.put_le64(image.id)
  out.put_le64(size_and_tag(image))
  out.put_le16(u16(image.block_size))
}

pub fn read_image(edit input: Cursor) -> Image {
  id = input.le64()
  packed = input.le64()
  image_of(id, packed, input.le16())
}

inline fn size_and_tag(image: Image) -> u64 { u64(image.size) + u64(image.tag) * tag_unit }

inline fn image_of(id: u64, packed: u64, block_size: u16) -> Image {
  Image {
    id,
    size: Size.of(packed % tag_unit) else fail Damaged {},
    block_size: BlockSize.of(block_size) else fail Damaged {},
    tag: Int(packed / tag_unit),
  }
}

fn put_sizes(edit out: List<u8>, sizes: [Size; 3]) {
  claim out.size == old out.size + 24 and out.starts_with(old out)
  claim starts_with_sizes(out[old out.size..], sizes[0], sizes[1], sizes[2])

  for size in sizes { out.put_le64(u64(size)) }
}

fn read_size(edit input: Cursor) -> Size { Size.of(input.le64()) else fail Damaged {} }

fn begin(edit out: List<u8>, kind: Kind, session: u32) {
  out.clear()
  out.push(kind.code)
  out.put_le32(session)
}

// Appends the checksum.
pub fn seal(edit out: List<u8>) {
  claim unseal(out) == old out

  out.put_le32(checksum(out))
}

// Puts the checksum in the room that was left for it.
inline fn seal_in_place(edit datagram: [u8]) {
  require datagram.size >= checksum_size
  claim is_intact(datagram)
    and datagram.starts_with((old datagram)[..datagram.size - checksum_size])

  end = datagram.size - checksum_size
  datagram.store_le32(end, checksum(datagram[..end]))
}

// Returns what comes before the checksum, if that matches.
pub inline fn unseal(sealed: [u8]) -> [u8] fails Damaged {
  end = sealed.size - checksum_size
  if end < 0 or sealed.load_le32(end) != checksum(sealed[..end]) { fail Damaged {} }
  sealed[..end]
}

// std takes long data 16 bytes at a time, and is slow over what's left, so the odd bytes go first.
inline fn checksum(bytes: [u8]) -> u32 {
  claim result == crc.crc32c_of(0, bytes)

  odd = bytes.size % 16
  crc.crc32c(crc.crc32c(0, bytes[..odd]), bytes[odd..])
}
