// This file is only here for its proofs, and the package's users can't import it.
//
// A claim can't ask about the calls of a trait's member, so these functions pair the receiver's
// real code with a FolderStore, and ask about the file operations that result. In the same way, the
// last one pairs the sender with a `read`.
import grants
import io
import ./core/batch { Batch }
import ./core/block_map { SavedMap, Stamp }
import ./core/incoming { Finding, Incoming, open }
import ./core/readback { Readback }
import ./core/receiver { Receiver, ReceiverSettings, has, last_opened, receive_batch, record_for }
import ./core/sender { Sender }
import ./core/wire
import ./folder_store {
  FolderStore, folder_name, identity_of, image_name, labeled_name, map_name, part_name,
}
import ./image { Image }
import ./label { Label }
import ./store { Handover }

pub fn open_in_folder(edit store: FolderStore, offered: Image, saved: SavedMap) -> Incoming {
  // An image keeps every block that its saved map records, unless its file is gone. A labeled one
  // that's whole may have been handed over, and one that's refused has no file.
  spec is_labeled = saved.image.is_labeled()
  spec is_whole = is_labeled and saved.is_whole()

  claim if succeeds and not is_refused(saved) {
    every block: Int {
      result.has(block)
        == (saved.records(block) and (is_whole or not FolderStore.resume returned false))
    }
  }

  // A labeled image keeps its label and its mismatches, even without its file.
  claim if succeeds and is_labeled {
    result.image == saved.image and result.history == saved.history
  }

  claim if is_labeled { FolderStore.create never called }

  claim before FolderStore.create(_, _) { FolderStore.resume(image: saved.image) returned false }

  open(edit store, offered, saved)
}

// The map of an image that has had its last mismatch. The receiver saves no block in one.
spec fn is_refused(map: SavedMap) -> Bool {
  map.image.is_labeled() and map.history.mismatches == block_map.most_mismatches
}

pub fn write_to_folder(edit incoming: Incoming, edit store: FolderStore, block: Size, bytes: [u8]) {
  require block < incoming.image.block_count(), bytes.size == incoming.image.size_of(block)

  // A block goes straight to its final place, and never over one that's stored.
  claim before io.File.write_at(_, at, written) {
    at == block * (old incoming).image.block_size
      and written == bytes
      and not (old incoming).has(block)
  }

  // It's counted as stored exactly when it has been written.
  claim incoming.has(block) == ((old incoming).has(block) or io.File.write_at returned _)

  _ = incoming.write(edit store, block, bytes)
}

pub fn write_all_to_folder(
  edit incoming: Incoming,
  edit store: FolderStore,
  from: Size,
  to: Size,
  bytes: [u8],
) {
  require from < to < incoming.image.block_count(), incoming.lacks(from, to)
  require bytes.size == incoming.image.offset_of(to) - incoming.image.offset_of(from)

  // Blocks that share a write cover just their own final places, and none of them is stored yet.
  claim before io.File.write_at(_, at, written) {
    at == from * (old incoming).image.block_size
      and at + written.size == to * (old incoming).image.block_size
      and written == bytes
      and every block in from..to { not (old incoming).has(block) }
  }

  // They're counted as stored exactly when they have been written.
  claim every block in from..to { incoming.has(block) == (io.File.write_at returned _) }

  _ = incoming.write_all(edit store, from, to, bytes)
}

pub fn save_to_folder(edit incoming: Incoming, edit store: FolderStore) {
  // A map is never saved ahead of the blocks that it records.
  claim before grants.Writable.save(_, _, _) { io.File.sync returned _ }

  // What's saved reads back as just the blocks that the image has.
  claim before grants.Writable.save(_, name, bytes) {
    saved = block_map.decode(bytes)
    name == map_name(saved.image.id)
      and saved.image == (old incoming).image
      and every block: Int { saved.records(block) == (old incoming).has(block) }
  }

  // It never says that a labeled image has matched, and keeps its label and mismatches.
  claim before grants.Writable.save(_, _, bytes) {
    saved = block_map.decode(bytes)
    if saved.image.is_labeled() {
      not saved.is_whole() and saved.history == (old incoming).history
    }
  }

  claim identical(incoming.saved, old incoming.saved) or grants.Writable.save returned _

  incoming.save(edit store)
}

pub fn complete_in_folder(edit incoming: Incoming, edit store: FolderStore) -> Bool {
  // A labeled image never completes as an unlabeled one.
  claim if (old incoming).image.is_labeled() { grants.Writable.rename never called }

  // An image gets its final name only if it has every block, and they were synced now or before.
  claim before grants.Writable.rename(_, _, _, _) {
    (old incoming).has_every_block()
      and ((old incoming).is_handing_over() or io.File.sync returned _)
  }

  claim before grants.Writable.rename(_, from, to, durable) {
    from == part_name((old incoming).image.id)
      and to == image_name((old incoming).image.id)
      and durable
  }

  claim if succeeds and result {
    grants.Writable.rename returned _ or grants.Writable.sync_parent returned _
  }

  incoming.try_complete(edit store)
}

pub fn check_in_folder(edit incoming: Incoming, edit store: FolderStore, limit: Size) -> Finding {
  require incoming.needs_check()

  // An image gets its name, or a map that says it has matched, only after a match.
  claim before FolderStore.finish_as(_, image, label) {
    image == (old incoming).image
      and label == (old incoming).history.label
      and ((old incoming).is_handing_over() or Readback.matches(label: label) returned true)
  }

  // A file that the store has doubts about has to match in this run.
  claim before FolderStore.finish_as(_, _, _) {
    FolderStore.finish_as never called or Readback.matches returned true
  }

  claim before FolderStore.save_map(_, _, _) { Readback.matches returned true }

  // Its blocks are discarded only after a mismatch, or if its file is lost.
  claim before FolderStore.discard(_, _, _) {
    Readback.matches returned false or FolderStore.finish_as returned :lost
  }

  claim if succeeds and result == :passed { FolderStore.finish_as returned :handed_over }

  incoming.check(edit store, limit)
}

pub fn finish_in_folder(edit store: FolderStore, image: Image) {
  claim before grants.Writable.save(_, _, _) { was_seen_as(image_name(image.id), image) }
  claim if succeeds { has_receipt(image) }
  claim before FolderStore.is_receipt(_, id, stamp) { was_read_with(id, stamp) }
  claim leaves_delivered_alone()

  store.finish(image)
}

pub fn hand_over_in_folder(edit store: FolderStore, image: Image, label: Label) -> Handover {
  claim before grants.Writable.save(_, _, _) { was_seen_as(labeled_name(label), image) }
  claim if succeeds { (result == :handed_over) == has_receipt(image) }
  claim before FolderStore.is_receipt(_, id, stamp) { was_read_with(id, stamp) }
  claim leaves_delivered_alone()

  // The only rename is a durable one that can't replace anything, to its name inside `images`.
  claim before grants.Writable.rename_new(_, from, to, durable) {
    from == part_name(image.id) and to == labeled_name(label) and durable
  }

  claim grants.Writable.rename never called

  // Nothing is made, and the file isn't moved, through anything but real folders.
  claim before grants.Writable.make_folders(_, _, _) { found_no_obstacle(label) }
  claim before grants.Writable.rename_new(_, _, _, _) { found_no_obstacle(label) }

  // Each of its folders is durable before the file moves in.
  claim before grants.Writable.rename_new(_, _, _, _) {
    every name in label.folders() {
      grants.Writable.make_folders(name: folder_name(name), durable: true) returned _
    }
  }

  store.finish_as(image, label)
}

// Whether the latest look at a name found the file that the image's map vouches for.
spec fn was_seen_as(name: Str, image: Image) -> Bool {
  last FolderStore.expected_identity returned some(identity)
    and last grants.Readable.stat(name: name) returned some(found)
    and found.size == image.size
    and identity_of(found) == identity
}

// Whether the map that was last read for this id is whole, and has this stamp.
spec fn was_read_with(id: u64, stamp: Stamp) -> Bool {
  last grants.Readable.read(name: map_name(id)) returned map
    and block_map.decode_whole(map)?.stamp == stamp
}

// Whether a receipt was found, or has been saved.
spec fn has_receipt(image: Image) -> Bool {
  FolderStore.is_receipt(id: image.id) returned true
    or any grants.Writable.save(_, name, map) returned _ {
      name == map_name(image.id) and block_map.decode_whole(map)?.stamp == :handed_over
    }
}

// Whether no file was renamed, removed or saved, if a receipt was found.
spec fn leaves_delivered_alone() -> Bool {
  not FolderStore.is_receipt returned true
    or (grants.Writable.rename never called
      and grants.Writable.rename_new never called
      and grants.Writable.remove never called
      and grants.Writable.save never called
      and grants.Writable.make_folders never called)
}

// Whether each of a label's folders was looked at, and was either missing or a folder.
spec fn found_no_obstacle(label: Label) -> Bool {
  every name in label.folders() {
    any grants.Readable.stat(name: asked) returned found {
      asked == folder_name(name) and (found is none or found?.kind == :folder)
    }
  }
}

pub fn receive_into_folder(
  edit receiver: Receiver<FolderStore>,
  datagram: [u8],
  now: MonotonicTime,
) -> Image? {
  // All that's written is the datagram's own block, at its place in its own image, if it's missing.
  claim before FolderStore.write(_, image, offset, bytes) {
    wire.decode_request(datagram) returns request
      and request.header.image == image
      and request.body is :block(block, carried)
      and offset == block * image.block_size
      and bytes == carried
      and not has(old receiver, image, block)
  }

  // An image is always opened with the map that the store has for it.
  claim before open<FolderStore>(_, offered, saved) { was_just_loaded(offered.id, saved) }
  claim before FolderStore.save_map(_, image, _) { FolderStore.sync(image: image) returned _ }

  // Only `check` reads an image back, or gives it a label's name.
  claim FolderStore.read never called
  claim FolderStore.finish_as never called

  receiver.receive(datagram, now)
}

pub fn restart_in_folder(
  take store: FolderStore,
  settings: ReceiverSettings,
  datagram: [u8],
  now: MonotonicTime,
) -> Receiver<FolderStore> {
  // After a restart, an image has every block that its saved map records, unless its file is gone.
  claim if succeeds and not FolderStore.resume returned false {
    every FolderStore.load_map(_, id) returned loaded {
      if loaded is some(bytes) and block_map.decode(bytes) returns map and map.image.id == id {
        is_refused(map)
          or every block: Int { not map.records(block) or has(result, map.image, block) }
      }
    }
  }

  var receiver = Receiver.new(store, settings)
  _ = receiver.receive(datagram, now)

  // The receiver keeps what `open` gave it, which keeps its map, which is the one that was loaded.
  spec kept = record_for(receiver, datagram)
  prove if kept is some(record) and record.loaded is some(map) {
    every block: Int { not map.records(block) or has(receiver, map.image, block) }
  }

  spec latest = last_opened(receiver)
  prove if latest is some(opened) {
    kept is some(record) and identical(record.loaded, opened.loaded)
  }

  prove every open<FolderStore>(_, _, _) returned opened { identical(latest, opened) }

  prove every open<FolderStore>(_, _, _) returned opened {
    kept is some(record) and identical(record.loaded, opened.loaded)
  }

  prove every open<FolderStore>(_, _, saved) returned opened {
    if saved is some(map) {
      FolderStore.resume returned false
        or is_refused(map)
        or (opened.image == map.image and identical(opened.loaded, map))
    }
  }

  prove every FolderStore.load_map(_, id) returned loaded {
    if loaded is some(bytes) and block_map.decode(bytes) returns map and map.image.id == id {
      any open<FolderStore>(_, offered, saved) returned _ {
        offered.id == id and identical(saved, map)
      }
    }
  }

  prove every FolderStore.load_map(_, id) returned loaded {
    if loaded is some(bytes) and block_map.decode(bytes) returns map and map.image.id == id {
      FolderStore.resume returned false
        or is_refused(map)
        or (kept is some(record) and identical(record.loaded, map))
    }
  }

  receiver
}

pub fn receive_batch_into_folder(edit receiver: Receiver<FolderStore>, batch: Batch) {
  // A shared write puts each byte where the batch says, and only its own blocks are counted.
  claim before FolderStore.write(_, image, offset, bytes) {
    image == batch.header.image and every i, byte in bytes { batch.byte_at(offset + i) == byte }
  }

  claim every image: Image {
    every block: Int {
      is_in_batch = image == batch.header.image and batch.first <= block <= batch.last
      has(receiver, image, block)
        == (has(old receiver, image, block) or (is_in_batch and io.File.write_at returned _))
    }
  }

  receive_batch(edit receiver, batch)
}

pub fn reply_from_folder(
  edit receiver: Receiver<FolderStore>,
  now: MonotonicTime,
  edit out: List<u8>,
) -> Bool {
  claim before open<FolderStore>(_, offered, saved) { was_just_loaded(offered.id, saved) }
  claim before FolderStore.save_map(_, image, _) { FolderStore.sync(image: image) returned _ }
  claim FolderStore.write never called
  claim FolderStore.read never called
  claim FolderStore.finish_as never called

  receiver.next_datagram(now, edit out)
}

// Whether this is the map that the store has just given for this id. It's none if that's no use.
spec fn was_just_loaded(id: u64, saved: SavedMap?) -> Bool {
  last FolderStore.load_map(id: id) returned loaded
    and if loaded is some(bytes) and block_map.decode(bytes) returns map and map.image.id == id {
      identical(saved, map)
    } else {
      saved is none
    }
}

// `sources` has each image's contents, by id. They may be missing, or shorter than was promised.
pub fn send_from(
  edit sender: Sender,
  sources: Map<u64, List<u8>>,
  now: MonotonicTime,
  edit out: List<u8>,
) -> Bool {
  // A block's datagram has just the bytes at that block's place in its own image.
  claim if succeeds and result {
    request = wire.decode_request(out)
    image = request.header.image
    if request.body is :block(block, bytes) {
      sources.get(image.id) is some(source) and appears_at(source, bytes, block * image.block_size)
    }
  }

  sender.next_datagram(
    now,
    edit out,
    (id, offset, edit into) => read(sources, id, offset, edit into),
  )
}

fn read(sources: Map<u64, List<u8>>, id: u64, offset: Size, edit into: [u8]) -> Int {
  claim if result == into.size and result > 0 {
    sources.get(id) is some(whole) and appears_at(whole, into, offset)
  }

  source = sources.get(id) else return 0
  found = source[min(offset, source.size)..].first_items(into.size)
  into[..found.size].copy_from(found)
  found.size
}
