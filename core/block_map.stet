// Which blocks of an image are stored, in memory and as it's saved. A saved map is
//
//   8 bytes   "longhaul"
//   1 byte    1 unless the image is whole. Then it's its Stamp: 2 blank, 3 handed over, 4 begun
//   18 bytes  the image, as on the wire
//   then      if its handover has begun, its file's identity
//   then      unless it's whole, a bit for each block, lowest first, and set if it's stored
//   then      if it's labeled, its mismatches (1), and its label as on the wire once that's known
//   4 bytes   the CRC-32C of all that came before
//
// An image is whole if it has every block and, if it's labeled, has matched its checksum.
import cursor
import ./bits { Bits }
import ../image { Image }
import ../label { Label }
import ./wire { Damaged }

const magic = "longhaul"
const partial_code: u8 = 1
const whole_code: u8 = 2
const handed_over_code: u8 = 3
const begun_code: u8 = 4
const bits_offset = 27

pub type BlockMap { pub readonly stored: Bits, first_missing: Size }
  claim @first_missing <= @stored.size and not @stored.has(@first_missing)
  claim every block in 0..@first_missing { @stored.has(block) }

pub fn BlockMap.of(take stored: Bits) -> BlockMap {
  claim identical(result.stored, old stored)

  first_missing = stored.find(false, 0, stored.size)
  BlockMap { stored, first_missing }
}

pub fn BlockMap.lacks(self, block: Size) -> Bool { block < @stored.size and not @stored.has(block) }

pub fn BlockMap.add(edit self, block: Size) {
  require block < @stored.size
  claim @stored.size == old @stored.size
  claim every other in 0..@stored.size {
    @stored.has(other) == (other == block or (old @stored).has(other))
  }

  @stored.set(block, true)
  if block == @first_missing { @first_missing = @stored.find(false, block, @stored.size) }
}

pub fn BlockMap.add_all(edit self, from: Size, to: Size) {
  require from <= to <= @stored.size
  claim @stored.size == old @stored.size
  claim every other in 0..@stored.size {
    @stored.has(other) == (from <= other < to or (old @stored).has(other))
  }

  @stored.fill(from, to, true)
  @first_missing = @stored.find(false, @first_missing, @stored.size)
}

pub fn BlockMap.is_full(self) -> Bool {
  claim result == every block in 0..@stored.size { @stored.has(block) }

  @first_missing == @stored.size
}

// An image is refused after this many.
pub const most_mismatches = 2

pub type Mismatches = Int where 0 <= it <= most_mismatches

// What's remembered of a labeled image, even when its blocks are discarded.
pub data History { label: Label? = none, mismatches: Mismatches = 0 }

// `partial` is none if the image is whole.
pub data SavedMap { image: Image, partial: BlockMap?, history: History = History {} }
  where partial?.stored.size == image.block_count() or partial is none

pub spec fn SavedMap.records(self, block: Int) -> Bool {
  if @partial is some(map) { map.stored.has(block) } else { 0 <= block < @image.block_count() }
}

pub fn encode(
  image: Image,
  map: BlockMap,
  history: History = History {},
  has_matched: Bool = false,
) -> List<u8> {
  // It reads back as the same image, with the same blocks.
  spec is_its_map =
    map.stored.size == image.block_count() and (history.label is not none or not has_matched)

  claim if is_its_map { decode(result).image == image }
  claim if is_its_map {
    every block: Int { decode(result).records(block) == map.stored.has(block) }
  }

  claim if is_its_map and image.is_labeled() {
    decode(result).history == history and (has_matched or decode(result).partial is not none)
  }

  is_whole = map.is_full() and (has_matched or not image.is_labeled())
  var out = write_map(image, map.stored, is_whole, encode_history(image, history))
  wire.seal(edit out)
  out
}

// Whether these bytes are a saved map without its checksum. `ending` is its history's bytes.
spec fn spells_map(bytes: [u8], image: Image, stored: Bits, is_whole: Bool, ending: [u8]) -> Bool {
  end = bits_offset + if is_whole { 0 } else { (stored.size + 7) / 8 }
  bytes.size >= end
    and bytes.starts_with(magic)
    and bytes[8] == (if is_whole { whole_code } else { partial_code })
    and wire.starts_with_image(bytes[9..], image)
    and (is_whole or stored.are_spelled_by(bytes[bits_offset..end]))
    and bytes[end..] == ending
}

fn write_map(image: Image, stored: Bits, is_whole: Bool, ending: [u8]) -> List<u8> {
  claim spells_map(result, image, stored, is_whole, ending)

  var out = copy magic.bytes
  out.push(if is_whole { whole_code } else { partial_code })
  wire.put_image(edit out, image)
  if not is_whole { stored.put_bytes(edit out) }
  out.extend(ending)
  out
}

fn encode_history(image: Image, history: History) -> List<u8> {
  claim read_history(image, result) == if image.is_labeled() { history } else { History {} }

  if not image.is_labeled() { return [] }
  var out = [u8(history.mismatches)].list()
  if history.label is some(label) { out.extend(wire.encode_label(label)) }
  out
}

// Returns the image if these bytes are the saved map of one that's whole.
pub fn whole_image(bytes: [u8]) -> Image? {
  claim if decode(bytes) returns saved {
    result == if saved.partial is none { saved.image } else { none }
  }

  if bytes.get(magic.size) == partial_code { return none }
  saved = decode(bytes) catch _ { return none }
  saved.image
}

const identity_size = 20

// What a store knows a file by, whatever its name.
pub type Identity = [u8; identity_size]

// What a store has noted in a whole map about its image's handover. `encode` leaves it blank.
pub type Stamp = blank | begun(Identity) | handed_over

table code_of(stamp: Stamp) -> u8 {
  :blank       => whole_code
  :begun(_)    => begun_code
  :handed_over => handed_over_code
}

// Returns none unless these bytes are the saved map of an image that's whole.
pub fn stamp_of(bytes: [u8]) -> Stamp? {
  _ = try whole_image(bytes)
  code = try bytes.get(magic.size)
  if code == whole_code { return :blank }
  if code == handed_over_code { return :handed_over }

  var identity: Identity = [0; identity_size]
  identity.copy_from(try bytes.slice(bits_offset, bits_offset + identity_size))
  :begun(identity)
}

// Returns a whole image's saved map with this stamp, in place of the one that it has.
pub fn stamped(bytes: [u8], stamp: Stamp) -> List<u8> {
  claim if whole_image(bytes) is not none {
    identical(decode(result), decode(bytes)) and stamp_of(result) == stamp
  }

  saved = decode(bytes) catch _ { panic("only a whole map is stamped") }
  var out = copy magic.bytes
  out.push(code_of(stamp))
  wire.put_image(edit out, saved.image)
  if stamp is :begun(identity) { out.extend(identity) }
  out.extend(encode_history(saved.image, saved.history))
  wire.seal(edit out)
  out
}

pub fn decode(bytes: [u8]) -> SavedMap fails Damaged {
  claim never panics
  claim if succeeds { wire.is_intact(bytes) }
  claim if succeeds and result.partial is some(map) {
    map.stored.are_spelled_by(wire.unseal(bytes)[bits_offset..][..(map.stored.size + 7) / 8])
  }

  var input = cursor.new(wire.unseal(bytes).strip_prefix(magic) else fail Damaged {})
  code = input.u8() catch _ { fail Damaged {} }
  image = wire.read_image(edit input) catch _ { fail Damaged {} }

  if code == whole_code or code == handed_over_code or code == begun_code {
    if code == begun_code {
      _ = input.bytes(identity_size) catch _ { fail Damaged {} }
    }

    history = read_history(image, input.rest)
    if image.is_labeled() and history.label is none { fail Damaged {} }
    return SavedMap { image, partial: none, history }
  }

  if code != partial_code { fail Damaged {} }
  packed = input.bytes(image.block_count().ceil_div(8)) catch _ { fail Damaged {} }
  stored = Bits.from_bytes(image.block_count(), packed) else fail Damaged {}
  SavedMap { image, partial: BlockMap.of(stored), history: read_history(image, input.rest) }
}

fn read_history(image: Image, bytes: [u8]) -> History fails Damaged {
  if bytes.is_empty() == image.is_labeled() { fail Damaged {} }
  count = bytes.first() else return History {}
  mismatches = Mismatches.of(count) else fail Damaged {}
  if bytes.size == 1 { return History { mismatches } }
  History { label: wire.decode_label(bytes[1..]), mismatches }
}
