// This file is only here for its proofs, and the package's users can't import it.
//
// A claim can't ask about the calls of a trait's member, so these functions pair the receiver's
// real code with a FolderStore, and ask about the file operations that result.
import grants
import io
import ./core/incoming { Incoming }
import ./folder_store { FolderStore }

pub fn write_to_folder(edit incoming: Incoming, edit store: FolderStore, block: Size, bytes: [u8]) {
  require block < incoming.image.block_count(), bytes.size == incoming.image.size_of(block)

  // A block goes straight to its final place, and never over one that's stored.
  claim before io.File.write_at(_, at, written) {
    at == block * (old incoming).image.block_size
      and written == bytes
      and not (old incoming).has(block)
  }

  // It's counted as stored exactly when it has been written.
  claim incoming.has(block) == ((old incoming).has(block) or io.File.write_at returned _)

  _ = incoming.write(edit store, block, bytes)
}

pub fn write_all_to_folder(
  edit incoming: Incoming,
  edit store: FolderStore,
  from: Size,
  to: Size,
  bytes: [u8],
) {
  require from < to < incoming.image.block_count(), incoming.lacks(from, to)
  require bytes.size == incoming.image.offset_of(to) - incoming.image.offset_of(from)

  // Blocks that share a write cover just their own final places, and none of them is stored yet.
  claim before io.File.write_at(_, at, written) {
    at == from * (old incoming).image.block_size
      and at + written.size == to * (old incoming).image.block_size
      and written == bytes
      and every block in from..to { not (old incoming).has(block) }
  }

  // They're counted as stored exactly when they have been written.
  claim every block in from..to { incoming.has(block) == (io.File.write_at returned _) }

  _ = incoming.write_all(edit store, from, to, bytes)
}

pub fn save_to_folder(edit incoming: Incoming, edit store: FolderStore) {
  // A map is never saved ahead of the blocks that it records.
  claim before grants.Writable.save(_, _, _) { io.File.sync returned _ }

  incoming.save(edit store)
}

pub fn complete_in_folder(edit incoming: Incoming, edit store: FolderStore) -> Bool {
  // An image gets its final name only if it has every block, and they were synced now or before.
  claim before grants.Writable.rename(_, _, _, _) {
    (old incoming).has_every_block() and ((old incoming).is_all_saved() or io.File.sync returned _)
  }

  incoming.try_complete(edit store)
}
