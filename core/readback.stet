// Reads a stored image back from front to back, a little at a time, to find its checksum.
import sha256 { Sha256 }
import ../image { Image }
import ../label { Label }
import ../store { Store }

// A piece is still in the cache when it's hashed.
const longest_piece = 1 << 18

pub type Readback {
  pub readonly size: Size = 0,
  hash: Sha256 = Sha256.new(),

  // All that the store has given back, in order.
  pub readonly bytes: ProofOnly<List<u8>> = proof_only([]),
}
  claim @bytes.size == @size and @hash.has_input(@bytes)

pub fn Readback.new() -> Readback { Readback {} }

// Reads `limit` more bytes, or as many as are left.
pub fn Readback.advance<S: Store>(edit self, edit store: S, image: Image, limit: Size)
    fails S.Failure {
  require @size <= image.size
  claim @size <= min(old @size + limit, image.size)
  claim if succeeds { @size == min(old @size + limit, image.size) }

  end = @size + min(limit, image.size - @size)
  var buffer = List.filled(min(longest_piece, end - @size), u8(0))
  while @size < end {
    buffer.truncate(end - @size)
    store.read(image, @size, edit buffer)
    @add(buffer)
  }
}

fn Readback.add(edit self, piece: [u8]) {
  require @size + piece.size <= 1 << 56
  claim @bytes == old @bytes + piece

  @size += piece.size
  @hash.add(piece)
  @bytes = proof_only(@bytes + piece)
}

pub fn Readback.matches(self, label: Label) -> Bool {
  claim result == (sha256.sha256_of(@bytes) == label.checksum[..])

  @hash.digest() == label.checksum
}
