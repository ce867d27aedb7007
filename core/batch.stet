// Consecutive blocks of one image that came in consecutive datagrams, and can share one write.
import ../image { Image }
import ./wire { Header }

// The other fields mean nothing while `bytes` is empty.
pub type Batch {
  pub readonly bytes: List<u8> = [],

  // The first block and its header, and the last block and its datagram.
  pub readonly first: Size = 0,
  pub readonly header: Header = no_header,
  pub readonly last: Size = 0,
  pub readonly last_sequence: Size = 0,
  pub readonly last_arrival: MonotonicTime = MonotonicTime.distant_past(),
}

const no_header = Header { session: 0, sequence: 0, image: Image { id: 0, size: 0, block_size: 1 } }

pub fn Batch.new() -> Batch { Batch {} }

pub fn Batch.is_empty(self) -> Bool { @bytes.is_empty() }

pub fn Batch.is_continued_by(self, header: Header, block: Size) -> Bool {
  header.session == @header.session
    and header.image == @header.image
    and header.sequence == @last_sequence + 1
    and block == @last + 1
}

pub fn Batch.add(edit self, header: Header, block: Size, bytes: [u8], now: MonotonicTime) {
  require @is_empty() or @is_continued_by(header, block)

  if @is_empty() { (@first, @header) = (block, header) }
  (@last, @last_sequence, @last_arrival) = (block, header.sequence, now)
  @bytes.extend(bytes)
}

pub fn Batch.clear(edit self) { @bytes.clear() }
