// Consecutive blocks of one image that came in consecutive datagrams, and can share one write.
import ../image { Image }
import ./wire { Header }

pub type Batch {
  // These are of the first block, and mean nothing while `count` is 0.
  pub readonly header: Header = no_header,
  pub readonly first: Size = 0,
  pub readonly count: Size = 0,
  pub readonly bytes: List<u8> = [],
  pub readonly last_arrival: MonotonicTime = MonotonicTime.distant_past(),
}

const no_header = Header { session: 0, sequence: 0, image: Image { id: 0, size: 0, block_size: 1 } }

pub fn Batch.new() -> Batch { Batch {} }

pub fn Batch.is_continued_by(self, header: Header, block: Size) -> Bool {
  header.session == @header.session
    and header.image == @header.image
    and header.sequence - @header.sequence == @count
    and block - @first == @count
}

pub fn Batch.add(edit self, header: Header, block: Size, bytes: [u8], now: MonotonicTime) {
  require @count == 0 or @is_continued_by(header, block)

  if @count == 0 { (@header, @first) = (header, block) }
  @count += 1
  @bytes.extend(bytes)
  @last_arrival = now
}

pub fn Batch.clear(edit self) {
  @count = 0
  @bytes.clear()
}
