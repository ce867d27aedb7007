// Which blocks of an image are stored, in memory and as it's saved. A saved map is
//
//   8 bytes   "longhaul"
//   1 byte    1 if some blocks are missing, or 2 if none is
//   18 bytes  the image, as on the wire
//   the rest  if some are missing, a bit for each block, lowest first, and set if it's stored
//   4 bytes   the CRC-32C of all that came before
import cursor
import ./bits { Bits }
import ../image { Image }
import ./wire { Damaged }

const magic = "longhaul"
const partial_code: u8 = 1
const whole_code: u8 = 2
const bits_offset = 27

pub type BlockMap { pub readonly stored: Bits, first_missing: Size }
  claim @first_missing <= @stored.size and not @stored.has(@first_missing)
  claim every block in 0..@first_missing { @stored.has(block) }

pub fn BlockMap.of(take stored: Bits) -> BlockMap {
  claim identical(result.stored, old stored)

  first_missing = stored.find(false, 0, stored.size)
  BlockMap { stored, first_missing }
}

pub fn BlockMap.lacks(self, block: Size) -> Bool { block < @stored.size and not @stored.has(block) }

pub fn BlockMap.add(edit self, block: Size) {
  require block < @stored.size
  claim @stored.size == old @stored.size
  claim every other in 0..@stored.size {
    @stored.has(other) == (other == block or (old @stored).has(other))
  }

  @stored.set(block, true)
  if block == @first_missing { @first_missing = @stored.find(false, block, @stored.size) }
}

pub fn BlockMap.add_all(edit self, from: Size, to: Size) {
  require from <= to <= @stored.size
  claim @stored.size == old @stored.size
  claim every other in 0..@stored.size {
    @stored.has(other) == (from <= other < to or (old @stored).has(other))
  }

  @stored.fill(from, to, true)
  @first_missing = @stored.find(false, @first_missing, @stored.size)
}

pub fn BlockMap.is_full(self) -> Bool {
  claim result == every block in 0..@stored.size { @stored.has(block) }

  @first_missing == @stored.size
}

// `partial` is none if the image has all of its blocks.
pub data SavedMap { image: Image, partial: BlockMap? }
  where partial?.stored.size == image.block_count() or partial is none

pub spec fn SavedMap.records(self, block: Int) -> Bool {
  if @partial is some(map) { map.stored.has(block) } else { 0 <= block < @image.block_count() }
}

pub fn encode(image: Image, map: BlockMap) -> List<u8> {
  // It reads back as the same image, with the same blocks.
  spec is_its_map = map.stored.size == image.block_count()

  claim if is_its_map { decode(result).image == image }
  claim if is_its_map {
    every block: Int { decode(result).records(block) == map.stored.has(block) }
  }

  var out = copy magic.bytes
  out.push(if map.is_full() { whole_code } else { partial_code })
  wire.put_image(edit out, image)
  if not map.is_full() { map.stored.put_bytes(edit out) }
  wire.seal(edit out)
  out
}

// Returns the image if these bytes are a saved map that has all of its blocks.
pub fn whole_image(bytes: [u8]) -> Image? {
  claim if decode(bytes) returns saved {
    result == if saved.partial is none { saved.image } else { none }
  }

  if bytes.get(magic.size) != whole_code { return none }
  saved = decode(bytes) catch _ { return none }
  saved.image
}

pub fn decode(bytes: [u8]) -> SavedMap fails Damaged {
  claim never panics
  claim if succeeds { wire.is_intact(bytes) }
  claim if succeeds and result.partial is some(map) {
    map.stored.are_spelled_by(wire.unseal(bytes)[bits_offset..])
  }

  var input = cursor.new(wire.unseal(bytes).strip_prefix(magic) else fail Damaged {})
  code = input.u8() catch _ { fail Damaged {} }
  image = wire.read_image(edit input) catch _ { fail Damaged {} }

  if code == whole_code and input.is_at_end() { return SavedMap { image, partial: none } }
  if code != partial_code { fail Damaged {} }
  stored = Bits.from_bytes(image.block_count(), input.rest) else fail Damaged {}
  SavedMap { image, partial: BlockMap.of(stored) }
}
