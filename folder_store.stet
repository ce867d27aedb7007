// A Store that keeps images as files in a folder. Only one receiver may use the folder at a time.
//
//   ID.part      an image that's still arriving, with each block at its final offset
//   ID.image     the same file, renamed at its handover. Once it's complete, move it or remove it
//   images/NAME  what it's renamed to instead, if it's labeled. NAME may have folders
//   ID.map       the saved map. It stays as a small receipt, so that the image isn't fetched again
//   ID.sync      an empty file that's there from the start of a sync until that sync succeeds
//   ID.finish    the file's inode, which older versions kept during a handover
//
// A handover has three durable steps. The whole map is stamped with its file's identity, the file
// is renamed, and if that same file then has the name, the map is stamped as a receipt. A receipt
// outranks any file that lies beside it.

pub module

import grants
import io
import ./core/block_map { Identity, Stamp, WholeMap }
import ./image { Image }
import ./label { Label, stays_inside }
import ./store { Handover, Store, Written }

pub unique type FolderStore { folder: grants.Writable, files: Map<u64, io.File> = Map() }

// The folder has to exist. A package can't call `io.lock`, so hold that on the folder for as long
// as you use the store, to keep other receivers out.
pub fn FolderStore.new(take folder: grants.Writable) -> FolderStore { FolderStore { folder } }

// The name of a complete image in the folder, unless it's labeled.
pub fn image_name(id: u64) -> Text { "{id}.image" }

pub fn labeled_name(label: Label) -> Text {
  // It's the whole name below `images`, and no part of it leads back up.
  claim result.bytes == "images/".bytes + label.name.bytes and stays_inside(label.name.bytes)

  "images/{label.name}"
}

internal fn folder_name(folder: Str) -> Text {
  claim result.bytes == "images/".bytes + folder.bytes

  "images/{folder}"
}

internal fn part_name(id: u64) -> Text { "{id}.part" }
internal fn map_name(id: u64) -> Text { "{id}.map" }
fn sync_marker_name(id: u64) -> Text { "{id}.sync" }
fn finish_marker_name(id: u64) -> Text { "{id}.finish" }

pub FolderStore is Store {
  longest_write = 1 << 18

  fn load_map(edit self, id: u64) -> List<u8>? fails io.Error uses files.read {
    // A map that can't be read just now is a failure, and no reason to start again.
    claim if succeeds {
      match result {
        some(found) => grants.Readable.read(name: map_name(id)) returned found
        none => grants.Readable.read failed io.Error { reason: :missing, .. }
          or FolderStore.was_lost_before_rename returned true
      }
    }

    map = try @read_map(id)

    // An image with every block is finished without being resumed, so its file is checked here.
    // A labeled one's is left to `finish_as`, since its map has to outlast its file.
    if block_map.decode_whole(map) is some(whole)
        and not whole.image.is_labeled()
        and not @is_receipt(id, whole.stamp)
        and @was_lost_before_rename(whole.image, whole.stamp) {
      return none
    }

    map
  }

  fn create(edit self, image: Image) fails io.Error uses files {
    // The map goes first, and durably, so that it never describes another file.
    claim before grants.Writable.open(_, opened, _, _) {
      opened == part_name(image.id)
        and grants.Writable.remove(name: map_name(image.id), durable: true) returned _
    }

    claim if succeeds { @has_just_opened(image.id) }

    @folder.remove(map_name(image.id))
    @recreate(image)
  }

  fn recreate(edit self, image: Image) fails io.Error uses files {
    claim if succeeds { @has_just_opened(image.id) }

    name = part_name(image.id)
    @folder.remove(name)
    @folder.remove(sync_marker_name(image.id), durable: false)

    file = @folder.open(name, :create_new, none)
    file.resize(image.size)
    @folder.sync_parent(name)
    @files[image.id] = file
  }

  fn resume(edit self, image: Image) -> Bool fails io.Error uses files {
    // It gives up on an image only if its file is missing, has the wrong size or is a leftover.
    claim if succeeds {
      any grants.Readable.stat(name: asked) returned found {
        asked == part_name(image.id)
          and result == (found?.size == image.size and not FolderStore.is_receipt returned true)
      }
    }

    claim if succeeds and result { @has_just_opened(image.id) }

    @close(image)
    name = part_name(image.id)
    if @folder.readable.stat(name)?.size != image.size { return false }
    if @read_whole_map(image.id) is some(map) and @is_receipt(image.id, map.stamp) { return false }

    // After a failed sync, some file systems lose later writes to the same place without a word.
    // So unless the last sync is known to have worked, the blocks move to a new file.
    if @folder.readable.exists(sync_marker_name(image.id)) {
      @folder.save_with(name, add => @folder.readable.read_with(name, add))
      @folder.remove(sync_marker_name(image.id), durable: false)
    }

    @files[image.id] = @folder.open(name, :write, none)
    true
  }

  fn write(edit self, image: Image, offset: Size, bytes: [u8]) -> Written fails io.Error
      uses files {
    claim before io.File.write_at(file, _, _) { identical((old @files).get(image.id), file) }

    // This write would give a file that was cut short its full size again, and hide the loss.
    if offset + bytes.size == image.size { _ = @discard_if_disturbed(image) }

    @file(image.id).write_at(offset, bytes)
    :stored
  }

  // The marker is made beforehand, since a disk that has just failed may not take one afterward.
  fn sync(edit self, image: Image) fails io.Error uses files {
    claim before io.File.sync(file) { identical((old @files).get(image.id), file) }

    if @discard_if_disturbed(image) { fail disturbed(image) }

    marker = sync_marker_name(image.id)
    @folder.with_open(marker, _ => {})
    @file(image.id).sync()
    @folder.remove(marker, durable: false)
  }

  fn save_map(edit self, image: Image, map: [u8]) fails io.Error uses files {
    // No map that's saved before the rename can pass for a receipt, whichever files are removed.
    claim before grants.Writable.save(_, _, saved) {
      block_map.decode_whole(saved)?.stamp is none | some(:begun(_))
    }

    whole = block_map.decode_whole(map) else return @folder.save(map_name(image.id), map)
    identity = identity_of(@file(image.id).stat())
    @folder.save(map_name(image.id), WholeMap { ..whole, stamp: :begun(identity) }.encode())
  }

  fn finish(edit self, image: Image) fails io.Error uses files {
    // While the file is open, no other can get its inode.
    _kept_open = @files.swap_remove(image.id)
    map = @read_whole_map(image.id) else fail disturbed(image)
    if @is_receipt(image.id, map.stamp) { return @keep_receipt(image) }

    (from, to) = (part_name(image.id), image_name(image.id))
    identity = @identity_in(map.stamp, image.id, to) else fail disturbed(image)
    if @has_file(from, image, identity) {
      @folder.rename(from, to)
    } else {
      // An earlier run may have renamed it, and been killed before that was durable.
      @folder.sync_parent(to)
    }

    if not @has_file(to, image, identity) { fail disturbed(image) }
    @write_receipt(image, map)
  }

  fn close(edit self, image: Image) { _ = @files.swap_remove(image.id) }

  fn read(edit self, image: Image, offset: Size, edit into: [u8]) fails io.Error uses files.read {
    claim before io.File.read_at(file, at, _) {
      identical((old @files).get(image.id), file) and at == offset
    }

    if @file(image.id).read_at(offset, edit into) != into.size { fail disturbed(image) }
  }

  // After a handover that was interrupted, the image's own file may have the name.
  fn is_name_taken(edit self, image: Image, label: Label) -> Bool fails io.Error uses files.read {
    if @has_obstacle(label) { return true }
    named = @folder.readable.stat(labeled_name(label)) else return false
    own = @files.get(image.id) else return true
    not own.stat().is_same_file(named)
  }

  fn finish_as(edit self, image: Image, label: Label) -> Handover fails io.Error uses files {
    checked = @files.swap_remove(image.id)
    map = @read_whole_map(image.id) else return :lost
    if @is_receipt(image.id, map.stamp) {
      @keep_receipt(image)
      return :handed_over
    }

    (from, to) = (part_name(image.id), labeled_name(label))
    is_blocked = @has_obstacle(label)
    identity =
      @identity_in(map.stamp, image.id, if is_blocked { from } else { to }) else return :lost
    if not is_blocked and @has_file(to, image, identity) {
      // Once a file is closed and removed, another image's can come by its identity.
      if checked is none {
        @files[image.id] = @folder.open(to, :read, none)
        return :in_doubt
      }

      // An earlier run renamed it, but may have been killed before that was durable.
      @folder.sync_parent(to)
      @folder.remove(from)
    } else {
      if not @has_file(from, image, identity) { return :lost }
      if is_blocked { return :name_taken }
      @make_folders(label)

      // A rename moves whatever has the name, so the file is looked for just before and just after.
      if not @has_file(from, image, identity) { return :lost }
      @folder.rename_new(from, to) catch io.Error { reason: :exists, .. } { return :name_taken }
      if not @has_file(to, image, identity) { return :lost }
    }

    @write_receipt(image, map)
    :handed_over
  }

  fn discard(edit self, image: Image, map: [u8]) fails io.Error uses files {
    // The map goes first, so that it never describes another file.
    claim before grants.Writable.remove(_, _, _) {
      grants.Writable.save(name: map_name(image.id)) returned _
    }

    @folder.save(map_name(image.id), map)
    @close(image)
    @folder.remove(sync_marker_name(image.id), durable: false)
    @folder.remove(finish_marker_name(image.id), durable: false)
    @folder.remove(part_name(image.id))
  }
}

// If an open image's file has been moved, replaced or resized, removes whatever has its name, so
// that no map is believed of that, and returns true.
fn FolderStore.discard_if_disturbed(self, image: Image) -> Bool {
  name = part_name(image.id)
  if @folder.readable.stat(name) is some(part)
      and part.size == image.size
      and part.is_same_file(@file(image.id).stat()) {
    return false
  }

  @folder.remove(name)
  true
}

fn FolderStore.read_map(self, id: u64) -> List<u8>? {
  @folder.readable.read(map_name(id)) catch io.Error { reason: :missing, .. } { return none }
}

fn FolderStore.read_whole_map(self, id: u64) -> WholeMap? {
  block_map.decode_whole(try @read_map(id))
}

// Whether a saved map says that its image was handed over. Older versions saved a blank one before
// the rename and left it so. That only counts if it's all that's left of the transfer.
fn FolderStore.is_receipt(self, id: u64, stamp: Stamp) -> Bool {
  claim if succeeds {
    result == match stamp {
      :handed_over => true
      :blank => was_missing(part_name(id))
        and was_missing(sync_marker_name(id))
        and was_missing(finish_marker_name(id))
      :begun(_) => false
    }
  }

  if stamp != :blank { return stamp == :handed_over }
  for name in [part_name(id), sync_marker_name(id), finish_marker_name(id)] {
    if @folder.readable.stat(name) is not none { return false }
  }

  true
}

fn FolderStore.write_receipt(self, image: Image, map: WholeMap) {
  @folder.save(map_name(image.id), WholeMap { ..map, stamp: :handed_over }.encode())
  @folder.remove(finish_marker_name(image.id), durable: false)
}

// The run that wrote it may have been killed before it was durable.
fn FolderStore.keep_receipt(self, image: Image) { @folder.sync_parent(map_name(image.id)) }

fn FolderStore.was_lost_before_rename(self, image: Image, stamp: Stamp) -> Bool {
  (from, to) = (part_name(image.id), image_name(image.id))
  identity = @identity_in(stamp, image.id, to) else return true
  not @has_file(from, image, identity) and not @has_file(to, image, identity)
}

// Which file a saved map vouches for, if its handover to the name `to` has begun.
fn FolderStore.identity_in(self, stamp: Stamp, id: u64, to: Str) -> Identity? {
  match stamp {
    :begun(identity) => identity
    :blank => @identity_in_marker(id, to)
    :handed_over => none
  }
}

// An older version's marker has only an inode, which a leftover may have come by since. That's too
// little for a `.part` file to replace one that already has the name.
fn FolderStore.identity_in_marker(self, id: u64, to: Str) -> Identity? {
  name = finish_marker_name(id)
  marker = try @folder.readable.stat(name)
  found = try (@folder.readable.stat(to) else @folder.readable.stat(part_name(id)))
  if @folder.readable.read(name) != u64.wrap(found.inode).le_bytes() { return none }
  if found.modified <= marker.modified { identity_of(found) } else { none }
}

// Whether something else is where one of a label's folders should be. That includes a link to a
// folder, which could lead out of `images`.
fn FolderStore.has_obstacle(self, label: Label) -> Bool {
  for name in label.folders() {
    if @folder.readable.stat(folder_name(name)) is some(found) and found.kind != :folder {
      return true
    }
  }

  false
}

fn FolderStore.make_folders(self, label: Label) {
  claim if succeeds {
    every name in label.folders() {
      grants.Writable.make_folders(name: folder_name(name), durable: true) returned _
    }
  }

  @folder.make_folders("images")

  // Of the folders that an interrupted run left, one call would only make the deepest durable.
  for name in label.folders() { @folder.make_folders(folder_name(name)) }
}

// Whether a name leads to the file that an image's map vouches for.
fn FolderStore.has_file(self, name: Str, image: Image, identity: Identity) -> Bool {
  found = @folder.readable.stat(name) else return false
  found.size == image.size and identity == identity_of(found)
}

// A removed file's inode is soon used again, so the time of its last write counts too. The device
// is left out, since its number can change when the machine restarts.
internal fn identity_of(file: io.Stat) -> Identity {
  var identity: Identity = [0; 20]
  identity.store_le64(0, u64.wrap(file.inode))
  identity.store_le64(8, u64.wrap(file.modified.seconds))
  identity.store_le32(16, u32.wrap(file.modified.subsecond_nanos))
  identity
}

fn disturbed(image: Image) -> io.Error { io.Error { path: part_name(image.id), reason: :changed } }

spec fn was_missing(name: Str) -> Bool { grants.Readable.stat(name: name) returned none }

// Whether the file that's kept for an id is the one that was just opened under that id's name.
spec fn FolderStore.has_just_opened(self, id: u64) -> Bool {
  any grants.Writable.open(_, name, _, _) returned file {
    name == part_name(id) and identical(@files.get(id), file)
  }
}

fn FolderStore.file(self, id: u64) -> read io.File {
  @files.get(id) else panic("a receiver only uses an image that it has opened")
}
