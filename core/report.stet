// Describes which blocks of an image are missing, as ranges or as a bitmap.
//
// A report names the span of blocks that it covers, and says nothing about any other. So one that
// runs out of room just ends sooner.
import leb128
import ./bits { Bits }

// The blocks from..to are missing.
pub data Hole { from: Size, to: Size } where from < to

// Bit i of a bitmap is set if the span's block i is stored.
pub type Holes = ranges(List<Hole>) | bitmap(Bits)

// The most bytes that a report's holes may take. A datagram's length has 16 bits.
pub type Room = Int where 1 <= it <= 65_535

pub type Report { pub readonly start: Size, pub readonly end: Size, pub readonly holes: Holes }
  where start <= end
  claim if @holes is :ranges(holes) { are_in_order(holes, @start, @end) }
  claim if @holes is :bitmap(bits) { bits.size == @end - @start }

// Whether each hole is inside start..end, and after the one before it.
spec fn are_in_order(holes: [Hole], start: Int, end: Int) -> Bool {
  every i in 0..holes.size {
    (if i == 0 { start } else { holes[i - 1].to }) <= holes[i].from and holes[i].to <= end
  }
}

pub spec fn Report.says_stored(self, block: Int) -> Bool {
  @start <= block < @end and match @holes {
    :ranges(holes) => not is_in_a_hole(holes, block)
    :bitmap(bits) => bits.has(block - @start)
  }
}

pub spec fn Report.asks_for(self, block: Int) -> Bool {
  @start <= block < @end and not @says_stored(block)
}

// A bitmap's padding isn't sent, so two reports can say the same without being equal.
pub spec fn Report.says_the_same_as(self, other: Report) -> Bool {
  @start == other.start
    and @end == other.end
    and every block in @start..@end { @says_stored(block) == other.says_stored(block) }
}

spec fn is_in_a_hole(holes: [Hole], block: Int) -> Bool {
  any hole in holes { hole.from <= block < hole.to }
}

// Describes as many blocks from `start` on as `room` allows, in whichever form is shorter.
pub fn describe(stored: Bits, start: Size, room: Room) -> Report {
  require start <= stored.size

  // A missing block is never said to have arrived, wherever the report stops.
  claim every block: Int {
    if result.says_stored(block) { stored.has(block) }
  }

  // Nor is a stored one asked for.
  claim every block in result.start..result.end {
    if stored.has(block) { result.says_stored(block) }
  }

  // It reaches at least as far as a bitmap would, so a series of reports gets to the end.
  claim result.start == start and min(stored.size, start + 8 * room) <= result.end <= stored.size

  (holes, end, size) = list_holes(stored, start, room)
  bitmap_end = min(stored.size, start + 8 * room)
  if end >= bitmap_end and size <= (end - start).ceil_div(8) {
    return Report { start, end, holes: :ranges(holes) }
  }

  Report { start, end: bitmap_end, holes: :bitmap(stored.slice(start, bitmap_end)) }
}

// What `describe` gives if the blocks start..end are all stored, and are the last.
pub fn without_holes(start: Size, end: Size) -> Report {
  require start <= end

  Report { start, end, holes: :ranges([]) }
}

// Returns the holes that fit, the block at which the list stops being complete, and its size.
//
// Each hole takes two varints: the stored blocks before it, and its own length. The length of a
// hole that runs to the end of the span is left out.
fn list_holes(stored: Bits, start: Size, room: Room) -> (List<Hole>, Size, Size) {
  require start <= stored.size
  claim start <= result.1 <= stored.size and are_in_order(result.0, start, result.1)
  claim every block in start..result.1 { stored.has(block) != is_in_a_hole(result.0, block) }

  var holes = List<Hole>(), at = start, size: Size = 0
  loop {
    invariant start <= at <= stored.size and are_in_order(holes, start, at)

    // The list is complete up to `at`, so it can be cut short there.
    invariant every block in start..at { stored.has(block) != is_in_a_hole(holes, block) }

    from = stored.find(false, at, stored.size)
    if from == stored.size or size + varint_size(from - at) > room { return (holes, from, size) }
    size += varint_size(from - at)

    to = stored.find(true, from, stored.size)
    holes.push(Hole { from, to })
    if to == stored.size or size + varint_size(to - from) > room { return (holes, to, size) }
    size += varint_size(to - from)
    at = to
  }
}

fn varint_size(n: Size) -> Size { max(1, u64(n).bit_width().ceil_div(7)) }

// Makes `stored` agree with this report, for the blocks of its span from `first` on.
pub fn Report.copy_into(self, edit stored: Bits, first: Size) {
  require @end <= stored.size
  claim stored.size == old stored.size
  claim every block in 0..stored.size {
    is_covered = max(first, @start) <= block < @end
    stored.has(block) == if is_covered { @says_stored(block) } else { (old stored).has(block) }
  }

  from = max(first, @start)
  if from >= @end { return }

  match @holes {
    :ranges(holes) => {
      stored.fill(from, @end, true)
      for hole in holes {
        if hole.to > from { stored.fill(max(hole.from, from), hole.to, false) }
      }
    }
    :bitmap(bits) => for block in from..@end { stored.set(block, bits.has(block - @start)) }
  }
}

// Whether these bytes are the report's holes, as they go on the wire.
pub spec fn Report.is_spelled_by(self, bytes: [u8]) -> Bool {
  match @holes {
    :ranges(holes) => bytes == ranges_bytes(holes, @start, @end)
    :bitmap(bits) => bits.are_spelled_by(bytes)
  }
}

spec fn ranges_bytes(holes: [Hole], start: Int, end: Int) -> [u8] {
  hole = holes.first() else return []
  length: [u8] = if hole.to < end { leb128.encoding(hole.to - hole.from) } else { [] }
  leb128.encoding(max(hole.from - start, 0)) + length + ranges_bytes(holes[1..], hole.to, end)
}

// Appends the holes as they go on the wire. The span and the form are the caller's to write.
pub fn Report.put_holes(self, edit out: List<u8>) {
  claim out.starts_with(old out) and @is_spelled_by(out[old out.size..])

  match @holes {
    :ranges(holes) => {
      var at = @start
      for hole in holes {
        leb128.put(edit out, u64(hole.from - at))
        if hole.to < @end { leb128.put(edit out, u64(hole.to - hole.from)) }
        at = hole.to
      }
    }
    :bitmap(bits) => bits.put_bytes(edit out)
  }
}

// Returns none unless `bytes` is a list of holes inside start..end.
pub fn from_ranges(start: Size, end: Size, bytes: [u8]) -> Report? {
  require start <= end
  claim if result is some(report) { report.start == start and report.end == end }
  claim every sent: Report {
    if sent.start == start
        and sent.end == end
        and sent.holes is :ranges(_)
        and sent.is_spelled_by(bytes) {
      result == sent
    }
  }

  var holes = List<Hole>(), at = start, offset = 0
  while offset < bytes.size {
    invariant are_in_order(holes, start, at) and start <= at <= end
    invariant 0 <= offset <= bytes.size
    invariant at == if holes.is_empty() { start } else { holes[holes.size - 1].to }

    // What's been read is the start of the list that was sent, and the bytes left spell the rest.
    invariant every sent: List<Hole> {
      if are_in_order(sent, start, end) and bytes == ranges_bytes(sent, start, end) {
        holes.is_prefix_of(sent) and bytes[offset..] == ranges_bytes(sent[holes.size..], at, end)
      }
    }

    from = at + try read_length(bytes, edit offset)
    to = if offset == bytes.size { end } else { from + try read_length(bytes, edit offset) }
    if not from < to <= end { return none }
    holes.push(Hole { from, to })
    at = to
  }

  Report { start, end, holes: :ranges(holes) }
}

fn read_length(bytes: [u8], edit offset: Int) -> Size? {
  claim every length: Size {
    if 0 <= old offset <= bytes.size and bytes[old offset..].starts_with(leb128.encoding(length)) {
      result == length and offset == old offset + leb128.encoding(length).size
    }
  }

  Size.of(try leb128.read(bytes, edit offset))
}

// Returns none unless `bytes` has just enough bits for start..end.
pub fn from_bitmap(start: Size, end: Size, bytes: [u8]) -> Report? {
  require start <= end
  claim if result is some(report) { report.start == start and report.end == end }
  claim every sent: Report {
    if sent.start == start
        and sent.end == end
        and sent.holes is :bitmap(_)
        and sent.is_spelled_by(bytes) {
      result is some(report) and report.says_the_same_as(sent)
    }
  }

  Report { start, end, holes: :bitmap(try Bits.from_bytes(end - start, bytes)) }
}
