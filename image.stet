// An image, and how it's divided into blocks.

pub module

// The wire gives a block's size 16 bits.
pub type BlockSize = Int where 1 <= it <= 65_535

// 0 for an unlabeled image, and otherwise a hash of its label. A block's datagram has no room for
// more, so two labels can share a tag.
pub type Tag = Int where 0 <= it <= 127

// The id is the caller's name for the contents, so two different images must never share one.
pub data Image { id: u64, size: Size, block_size: BlockSize, tag: Tag = 0 }

pub fn Image.is_labeled(self) -> Bool { @tag != 0 }

pub fn Image.block_count(self) -> Size {
  claim (result - 1) * @block_size < @size <= result * @block_size

  @size.ceil_div(@block_size)
}

// Where a block goes in the image.
pub fn Image.offset_of(self, block: Size) -> Size {
  require block < @block_count()
  claim result == block * @block_size and result < @size

  block * @block_size
}

// Every block is full, except perhaps the last.
pub fn Image.size_of(self, block: Size) -> BlockSize {
  require block < @block_count()

  // Each block ends where the next begins, and the last ends where the image does.
  claim @offset_of(block) + result
    == if block + 1 == @block_count() { @size } else { @offset_of(block + 1) }

  min(@block_size, @size - @offset_of(block))
}
