// Consecutive blocks of one image that came in consecutive datagrams, and can share one write.
import ../image { Image }
import ./wire { Header }

// The other fields mean nothing while `bytes` is empty.
pub type Batch {
  pub readonly bytes: List<u8> = [],

  // The first block and its header, and the last block and its datagram.
  pub readonly first: Size = 0,
  pub readonly header: Header = no_header,
  pub readonly last: Size = 0,
  pub readonly last_sequence: Size = 0,
  pub readonly last_arrival: MonotonicTime = MonotonicTime.distant_past(),
}
  claim @bytes.is_empty() or @bytes.size == (@last + 1 - @first) * @header.image.block_size

const no_header = Header { session: 0, sequence: 0, image: Image { id: 0, size: 0, block_size: 1 } }

pub fn Batch.new() -> Batch { Batch {} }

pub fn Batch.is_empty(self) -> Bool { @bytes.is_empty() }

// The byte that the batch's write puts at an offset of its image, if any.
pub spec fn Batch.byte_at(self, offset: Int) -> u8? {
  at = offset - @first * @header.image.block_size
  if 0 <= at < @bytes.size { @bytes[at] } else { none }
}

pub fn Batch.is_continued_by(self, header: Header, block: Size) -> Bool {
  header.session == @header.session
    and header.image == @header.image
    and header.sequence == @last_sequence + 1
    and block == @last + 1
}

// Whether this is `earlier` with one more block, whose bytes will go to that block's own place.
pub spec fn Batch.is_with(self, earlier: Batch, image: Image, block: Int, bytes: [u8]) -> Bool {
  start = block * image.block_size
  @header.image == image
    and (earlier.is_empty() or earlier.header.image == image)
    and every offset: Int {
      @byte_at(offset)
        == if start <= offset < start + bytes.size {
          some(bytes[offset - start])
        } else {
          earlier.byte_at(offset)
        }
    }
}

pub fn Batch.add(edit self, header: Header, block: Size, bytes: [u8], now: MonotonicTime) {
  require @is_empty() or @is_continued_by(header, block)
  require bytes.size == header.image.block_size
  claim @is_with(old self, header.image, block, bytes)

  if @is_empty() { (@first, @header) = (block, header) }
  (@last, @last_sequence, @last_arrival) = (block, header.sequence, now)
  @bytes.extend(bytes)
}

pub fn Batch.clear(edit self) { @bytes.clear() }
