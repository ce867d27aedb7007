import ../memory_store { MemoryStore }
import ./samples { label_of }

test "any limit gives the checksum of the whole image" {
  size = each(0, 1, longest_piece, 2 * longest_piece + 1)
  limit = each(100_000, longest_piece + 1, 1 << 56)
  image = Image { id: 7, size, block_size: 1000, tag: 1 }
  contents = List.filled_by(size, i => u8(i % 251))
  var store = MemoryStore.new()
  store.create(image)
  expect store.write(image, 0, contents) == :stored

  var readback = Readback.new()
  for call in 1..=size.ceil_div(limit) {
    expect not readback.matches(label_of("a", contents))
    readback.advance(edit store, image, limit)
    expect readback.size == min(call * limit, size)
  }

  expect readback.matches(label_of("a", contents))
}
