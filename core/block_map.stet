// Which blocks of an image are stored, in memory and as it's saved. A saved map is
//
//   8 bytes   "longhaul"
//   1 byte    its Kind
//   18 bytes  the image, as on the wire
//   then      its body, which depends on its kind
//   then      if it's labeled, its mismatches (1), and its label as on the wire once that's known
//   4 bytes   the CRC-32C of all that came before
//
// An image is whole if it has every block and, if it's labeled, has matched its checksum.
import cursor { Cursor }
import ./bits { Bits }
import ../image { Image }
import ../label { Label }
import ./wire { Damaged }

pub type BlockMap { pub readonly stored: Bits, first_missing: Size }
  claim @first_missing <= @stored.size and not @stored.has(@first_missing)
  claim every block in 0..@first_missing { @stored.has(block) }

pub fn BlockMap.of(take stored: Bits) -> BlockMap {
  claim identical(result.stored, old stored)

  first_missing = stored.find(false, 0, stored.size)
  BlockMap { stored, first_missing }
}

pub fn BlockMap.lacks(self, block: Size) -> Bool { block < @stored.size and not @stored.has(block) }

pub fn BlockMap.add(edit self, block: Size) {
  require block < @stored.size
  claim @stored.size == old @stored.size
  claim every other in 0..@stored.size {
    @stored.has(other) == (other == block or (old @stored).has(other))
  }

  @stored.set(block, true)
  if block == @first_missing { @first_missing = @stored.find(false, block, @stored.size) }
}

pub fn BlockMap.add_all(edit self, from: Size, to: Size) {
  require from <= to <= @stored.size
  claim @stored.size == old @stored.size
  claim every other in 0..@stored.size {
    @stored.has(other) == (from <= other < to or (old @stored).has(other))
  }

  @stored.fill(from, to, true)
  @first_missing = @stored.find(false, @first_missing, @stored.size)
}

pub fn BlockMap.is_full(self) -> Bool {
  claim result == every block in 0..@stored.size { @stored.has(block) }

  @first_missing == @stored.size
}

// ## Saved maps

const magic = "longhaul"
const body_offset = 27
const identity_size = 20

// A `partial` map's body has a bit for each block, lowest first, which is set if it's stored. The
// other kinds are a whole image's stamps. Only `begun` has a body, which is its file's identity.
table Kind    | code: u8 {
  partial     | 1
  blank       | 2
  handed_over | 3
  begun       | 4
}

// An image is refused after this many.
pub const most_mismatches = 2

pub type Mismatches = Int where 0 <= it <= most_mismatches

// What's remembered of a labeled image, even when its blocks are discarded.
pub data History { label: Label? = none, mismatches: Mismatches = 0 }

// What a store knows a file by, whatever its name.
pub type Identity = [u8; identity_size]

// What a store has noted in a whole map about its image's handover. The receiver leaves it blank.
pub type Stamp = blank | begun(Identity) | handed_over

// `Blocks` is a BlockMap. The writer only borrows it, since it can be many megabytes.
pub type Body<Blocks> = partial(Blocks) | whole(Stamp)

pub data SavedMap { image: Image, body: Body<BlockMap>, history: History = History {} }
  where match body {
    :partial(map) => map.stored.size == image.block_count()
    :whole(_) => history.label is not none or not image.is_labeled()
  }

pub fn SavedMap.is_whole(self) -> Bool { @body is :whole(_) }

pub spec fn SavedMap.records(self, block: Int) -> Bool {
  match @body {
    :partial(map) => map.stored.has(block)
    :whole(_) => 0 <= block < @image.block_count()
  }
}

// A saved map that's known to be whole.
pub data WholeMap { image: Image, history: History = History {}, stamp: Stamp = :blank }

// ## Writing

// An unlabeled image with every block is saved as whole. A labeled one has to match first.
pub fn encode(image: Image, map: BlockMap, history: History = History {}) -> List<u8> {
  // It reads back as the same image, with the same blocks.
  spec is_its_map = map.stored.size == image.block_count()

  claim if is_its_map { decode(result).image == image }
  claim if is_its_map {
    every block: Int { decode(result).records(block) == map.stored.has(block) }
  }

  claim if is_its_map and image.is_labeled() {
    decode(result).history == history and not decode(result).is_whole()
  }

  if map.is_full() and not image.is_labeled() { return WholeMap { image }.encode() }
  var out = write_map(image, :partial(map), encode_history(image, history))
  wire.seal(edit out)
  out
}

pub fn WholeMap.encode(self) -> List<u8> {
  // It reads back as it is, though only a labeled image has a history.
  claim if @history.label is not none or not @image.is_labeled() {
    saved = decode(result)
    saved.image == @image
      and saved.body is :whole(stamp)
      and stamp == @stamp
      and saved.history == if @image.is_labeled() { @history } else { History {} }
  }

  var out = write_map(@image, :whole(@stamp), encode_history(@image, @history))
  wire.seal(edit out)
  out
}

fn write_map(image: Image, body: Body<read BlockMap>, ending: [u8]) -> List<u8> {
  claim spells_map(result, image, body, ending)

  var out = copy magic.bytes
  out.push(kind_of(body).code)
  wire.put_image(edit out, image)
  match body {
    :partial(map) => map.stored.put_bytes(edit out)
    :whole(:begun(identity)) => out.extend(identity)
    :whole(:blank | :handed_over) => {}
  }

  out.extend(ending)
  out
}

table kind_of(body: Body<read BlockMap>) -> Kind {
  :partial(_)          => :partial
  :whole(:blank)       => :blank
  :whole(:handed_over) => :handed_over
  :whole(:begun(_))    => :begun
}

fn encode_history(image: Image, history: History) -> List<u8> {
  claim read_history(image, result) == if image.is_labeled() { history } else { History {} }

  if not image.is_labeled() { return [] }
  var out = [u8(history.mismatches)].list()
  if history.label is some(label) { out.extend(wire.encode_label(label)) }
  out
}

// Whether these bytes are a saved map without its checksum. `ending` is its history's bytes.
spec fn spells_map(bytes: [u8], image: Image, body: Body<read BlockMap>, ending: [u8]) -> Bool {
  (kind, body_size) = match body {
    :partial(map) => (Kind.partial, (map.stored.size + 7) / 8)
    :whole(:blank) => (Kind.blank, 0)
    :whole(:handed_over) => (Kind.handed_over, 0)
    :whole(:begun(_)) => (Kind.begun, identity_size)
  }

  end = body_offset + body_size
  bytes.size >= end
    and bytes.starts_with(magic)
    and bytes[8] == kind.code
    and wire.starts_with_image(bytes[9..], image)
    and (if body is :partial(map) { map.stored.are_spelled_by(bytes[body_offset..end]) })
    and (if body is :whole(:begun(identity)) { bytes[body_offset..end] == identity[..] })
    and bytes[end..] == ending
}

// ## Reading

pub fn decode(bytes: [u8]) -> SavedMap fails Damaged {
  claim never panics
  claim if succeeds { wire.is_intact(bytes) }
  claim if succeeds and result.body is :partial(map) {
    map.stored.are_spelled_by(wire.unseal(bytes)[body_offset..][..(map.stored.size + 7) / 8])
  }

  (kind, rest) = read_kind(wire.unseal(bytes)) else fail Damaged {}
  var input = cursor.new(rest)
  image = wire.read_image(edit input) catch _ { fail Damaged {} }
  body = read_body(edit input, kind, image) catch _ { fail Damaged {} }
  history = read_history(image, input.rest)
  if body is :whole(_) and image.is_labeled() and history.label is none { fail Damaged {} }
  SavedMap { image, body, history }
}

// Returns none unless these bytes are the saved map of an image that's whole.
pub fn decode_whole(bytes: [u8]) -> WholeMap? {
  claim result
    == if decode(bytes) returns saved and saved.body is :whole(stamp) {
      WholeMap { image: saved.image, history: saved.history, stamp }
    } else {
      none
    }

  // A store asks this of every map that it saves, and a partial one is too large to read for that.
  if read_kind(bytes) is some((:partial, _)) { return none }
  saved = decode(bytes) catch _ { return none }
  :whole(stamp) = saved.body else return none
  WholeMap { image: saved.image, history: saved.history, stamp }
}

// Returns a map's kind, and the bytes that follow it.
fn read_kind(bytes: [u8]) -> (Kind, [u8])? {
  rest = try bytes.strip_prefix(magic)
  code = try rest.first()
  kind = try Kind.all.first_where(each => each.code == code)
  (kind, rest[1..])
}

fn read_body(edit input: Cursor, kind: Kind, image: Image) -> Body<BlockMap> {
  match kind {
    :partial => {
      packed = input.bytes(image.block_count().ceil_div(8))
      :partial(BlockMap.of(Bits.from_bytes(image.block_count(), packed) else fail Damaged {}))
    }
    :blank => :whole(:blank)
    :handed_over => :whole(:handed_over)
    :begun => {
      var identity: Identity = [0; identity_size]
      identity.copy_from(input.bytes(identity_size))
      :whole(:begun(identity))
    }
  }
}

fn read_history(image: Image, bytes: [u8]) -> History fails Damaged {
  if bytes.is_empty() == image.is_labeled() { fail Damaged {} }
  count = bytes.first() else return History {}
  mismatches = Mismatches.of(count) else fail Damaged {}
  if bytes.size == 1 { return History { mismatches } }
  History { label: wire.decode_label(bytes[1..]), mismatches }
}
