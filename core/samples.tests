// Block maps and datagrams for the tests of several modules.
import sha256
import ./bits { Bits }
import ../label { Label }
import ./wire { Header, Poll }

// Long runs need a varint of two bytes, and short ones favor a bitmap.
pub type Run = short(ShortRun) | long(LongRun)
pub type ShortRun = Int where 0 <= it <= 4
pub type LongRun = Int where 0 <= it <= 300
pub type Runs = List<Run> where it.size <= 30

// The runs are stored and missing by turns.
pub fn flags_of(runs: [Run]) -> List<Bool> {
  var flags = List<Bool>()
  for i, run in runs {
    length: Size = match run {
      :short(n) => n
      :long(n) => n
    }

    flags.grow_by(length, i % 2 == 0)
  }

  flags
}

pub fn bits_of(flags: [Bool]) -> Bits {
  var bits = Bits.filled(flags.size, false)
  for i, flag in flags { bits.set(i, flag) }
  bits
}

pub fn list_of(bits: Bits) -> List<Bool> { List.filled_by(bits.size, i => bits.has(i)) }

pub fn label_of(name: Str, contents: [u8]) -> Label {
  Label.new(name, sha256.sha256(contents)) catch _ { panic("the name is allowed") }
}

pub fn block_datagram(header: Header, block: Size, bytes: [u8]) -> List<u8> {
  var out = List.filled(wire.block_overhead + bytes.size, u8(0xee))
  wire.write_block(header, block, edit out, (edit into) => into.copy_from(bytes))
  out
}

pub fn poll_datagram(header: Header, poll: Poll, label: Label? = none) -> List<u8> {
  var out = List.filled(wire.size_of_poll(label), u8(0xee))
  wire.write_poll(header, poll, label, edit out)
  out
}
