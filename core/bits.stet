// A fixed number of bits, one for each block of an image. Searches go a word at a time.

pub type Bits { pub readonly size: Size, words: List<u64> } where words.size == (size + 63) / 64

pub fn Bits.filled(size: Size, value: Bool) -> Bits {
  claim result.size == size
  claim every i in 0..size { result.has(i) == value }

  Bits { size, words: List.filled((size + 63) / 64, word_of(value)) }
}

pub fn Bits.has(self, i: Int) -> Bool { 0 <= i < @size and (@words[i / 64] >> (i % 64)) & 1 == 1 }

pub fn Bits.set(edit self, i: Size, value: Bool) {
  require i < @size
  claim @size == old @size
  claim every j in 0..@size {
    @has(j) == if j == i { value } else { (old self).has(j) }
  }

  @words[i / 64] = with_span(@words[i / 64], i % 64, i % 64 + 1, value)
}

// Gives `value` to the bits in from..to.
pub fn Bits.fill(edit self, from: Size, to: Size, value: Bool) {
  require from <= to <= @size
  claim @size == old @size
  claim every j in 0..@size {
    @has(j) == if from <= j < to { value } else { (old self).has(j) }
  }

  var at = from
  while at < to {
    invariant from <= at <= to and @size == old @size

    // The bits in from..at are done, and the others are untouched.
    invariant every j in 0..@size {
      @has(j) == if from <= j < at { value } else { (old self).has(j) }
    }

    word = at / 64
    stop = min(to, word * 64 + 64)
    @words[word] = with_span(@words[word], at % 64, stop - word * 64, value)
    at = stop
  }
}

// Returns the first position in from..to whose bit is `value`, or `to` if there is none.
pub fn Bits.find(self, value: Bool, from: Size, to: Size) -> Size {
  require from <= to <= @size
  claim from <= result <= to
  claim result == to or @has(result) == value
  claim every j in from..result { @has(j) != value }

  var at = from
  while at < to {
    word = at / 64
    found = find_in_word(@words[word], value, at % 64)
    if found < 64 { return min(word * 64 + found, to) }
    at = min(to, word * 64 + 64)
  }

  to
}

// Returns a copy of the bits in from..to.
pub fn Bits.slice(self, from: Size, to: Size) -> Bits {
  require from <= to <= @size
  claim result.size == to - from
  claim every j in from..to { result.has(j - from) == @has(j) }

  size = to - from
  Bits { size, words: List.filled_by((size + 63) / 64, i => @word_from(from + 64 * i)) }
}

// Bit i of some bytes, eight to a byte and lowest first.
pub spec fn bit_in(bytes: [u8], i: Int) -> Bool {
  0 <= i < 8 * bytes.size and has_bit(bytes[i / 8], i % 8)
}

pub spec fn Bits.are_spelled_by(self, bytes: [u8]) -> Bool {
  bytes.size == (@size + 7) / 8 and every i in 0..@size { bit_in(bytes, i) == @has(i) }
}

// Appends the bits, eight to a byte and lowest first, with zeros for padding.
pub fn Bits.put_bytes(self, edit out: List<u8>) {
  claim out.starts_with(old out) and @are_spelled_by(out[old out.size..])

  out.put_le64s(@words[..@size / 64], word => word)

  spare = @size % 64
  if spare > 0 {
    last = with_span(@words[@size / 64], spare, 64, false).le_bytes()
    out.extend(last[..spare.ceil_div(8)])
  }
}

// Reads what `put_bytes` wrote. Returns none if there are too many bytes or too few.
pub fn Bits.from_bytes(size: Size, bytes: [u8]) -> Bits? {
  claim (result is not none) == (bytes.size == (size + 7) / 8)
  claim if result is some(bits) { bits.size == size }
  claim if result is some(bits) { bits.are_spelled_by(bytes) }

  if bytes.size != size.ceil_div(8) { return none }
  Bits { size, words: List.filled_by((size + 63) / 64, i => padded_word(bytes[8 * i..])) }
}

fn padded_word(bytes: [u8]) -> u64 {
  claim every k in 0..64 { has_bit(result, k) == bit_in(bytes, k) }

  if bytes.size >= 8 { return bytes.load_le64(0) }
  var padded = [u8(0); 8]
  padded[..bytes.size].copy_from(bytes)
  padded.load_le64(0)
}

// Returns the 64 bits that begin at any position.
fn Bits.word_from(self, at: Size) -> u64 {
  require at < @size
  claim every k in 0..64 {
    if at + k < @size { has_bit(result, k) == @has(at + k) }
  }

  word = at / 64
  next = if word + 1 < @words.size { @words[word + 1] } else { 0 }
  straddle(@words[word], next, at % 64)
}

inline fn straddle(low: u64, high: u64, shift: Int) -> u64 {
  require 0 <= shift < 64
  claim every k in 0..64 {
    has_bit(result, k) == (has_bit(low, k + shift) or has_bit(high, k + shift - 64))
  }

  if shift == 0 { low } else { (low >> shift) | (high <<% (64 - shift)) }
}

fn word_of(value: Bool) -> u64 {
  if value { u64.max_value() } else { 0 }
}

inline fn with_span(word: u64, from: Int, to: Int, value: Bool) -> u64 {
  require 0 <= from < to <= 64
  claim every k in 0..64 {
    has_bit(result, k) == if from <= k < to { value } else { has_bit(word, k) }
  }

  mask = (u64.max_value() <<% from) & (u64.max_value() >> (64 - to))
  if value { word | mask } else { word & ~mask }
}

// Returns 64 if no bit from `from` on is `value`.
inline fn find_in_word(word: u64, value: Bool, from: Int) -> Int {
  require 0 <= from < 64
  claim from <= result <= 64
  claim result == 64 or has_bit(word, result) == value
  claim every k in 0..64 {
    if from <= k < result { has_bit(word, k) != value }
  }

  ((word ^ word_of(not value)) & (u64.max_value() <<% from)).trailing_zeros()
}
