import ./samples { Runs, bits_of, flags_of, label_of, list_of }

const sample = Image { id: 7, size: 10, block_size: 4 }

test "a map is full only after its last block, however often the others repeat" {
  var map = BlockMap.of(Bits.filled(130, false))
  for i in 0..260 {
    if i % 130 != 64 { map.add((i * 129) % 130) }
  }

  expect not map.is_full()
  map.add(66)
  expect map.is_full()
}

test "a saved map, worked by hand" {
  bytes = encode(sample, BlockMap.of(bits_of([true, false, true])))
  expect bytes[..8] == "longhaul".bytes
  expect bytes[8..28] == [1, 7, 0, 0, 0, 0, 0, 0, 0, 10, 0, 0, 0, 0, 0, 0, 0, 4, 0, 0b101]
  expect bytes.size == 32

  whole = encode(sample, BlockMap.of(Bits.filled(3, true)))
  expect whole[8] == 2 and whole.size == 31
}

test "a saved map reads back" (runs: Runs) {
  flags = flags_of(runs)
  image = Image { id: 7, size: flags.size, block_size: 1 }
  saved = decode(encode(image, BlockMap.of(bits_of(flags))))

  expect saved.image == image
  match saved.body {
    :partial(map) => expect list_of(map.stored) == flags and flags.has(false)
    :whole(stamp) => expect stamp == :blank and not flags.has(false)
  }
}

test "a saved map that's cut short or has a flipped bit is refused" {
  bytes = encode(sample, BlockMap.of(bits_of([true, false, true])))
  for size in 0..bytes.size { expect decode(bytes[..size]) fails Damaged {} }

  for bit in 0..8 * bytes.size {
    var flipped = copy bytes
    flipped[bit / 8] ^= u8(1) << (bit % 8)
    expect decode(flipped) fails Damaged {}
  }
}

test "a saved map of the wrong shape is refused, though its checksum is right" {
  bytes = encode(sample, BlockMap.of(bits_of([true, false, true])))
  for (at, value) in [(0, u8('x')), (8, 0), (8, 2), (17, 200)] {
    var changed = copy bytes[..bytes.size - 4]
    changed[at] = value
    wire.seal(edit changed)
    expect decode(changed) fails Damaged {}
  }

  for size in 0..bytes.size - 4 {
    var short = copy bytes[..size]
    wire.seal(edit short)
    expect decode(short) fails Damaged {}
  }
}

const labeled = Image { ..sample, tag: 5 }

test "a labeled image's map keeps its history, and is whole only after a match" {
  history = History { label: each(none, label_of("m83.fits", "abc")), mismatches: each(0, 1, 2) }
  flags = [true, each(false, true), true]
  map = BlockMap.of(bits_of(flags))

  saved = decode(encode(labeled, map, history))
  expect saved.image == labeled and saved.history == history
  expect saved.body is :partial(read) and list_of(read.stored) == flags

  if map.is_full() and history.label is not none {
    matched = WholeMap { image: labeled, history }.encode()
    expect decode_whole(matched)?.image == labeled and decode(matched).history == history
  }
}

test "a history that makes no sense is refused, though its checksum is right" {
  map = BlockMap.of(Bits.filled(3, true))
  expect decode(WholeMap { image: labeled }.encode()) fails Damaged {}

  // These change the tag, the mismatches and the name.
  bytes = encode(labeled, map, History { label: label_of("a", "") })
  for (at, value) in [(24, u8(0)), (28, 3), (61, '/')] {
    var changed = copy bytes[..bytes.size - 4]
    changed[at] = value
    wire.seal(edit changed)
    expect decode(changed) fails Damaged {}
  }
}

test "a stamp reads back, and changes nothing else in a whole map" {
  image = each(sample, labeled)
  history = History { label: label_of("a", ""), mismatches: 1 }
  blank = WholeMap { image, history }.encode()
  whole = decode_whole(blank) else panic("it's whole")
  expect whole.image == image and whole.stamp == :blank
  expect decode_whole(encode(image, BlockMap.of(Bits.filled(3, false)), history)) is none

  stamp = each(Stamp.blank, :begun([9; identity_size]), :handed_over)
  bytes = WholeMap { ..whole, stamp }.encode()
  stamped = decode_whole(bytes) else panic("it's still whole")
  expect stamped == WholeMap { ..whole, stamp }
  expect WholeMap { ..stamped, stamp: :blank }.encode() == blank
  for size in 0..bytes.size { expect decode_whole(bytes[..size]) is none }
}
