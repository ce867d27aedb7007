// A Store that keeps images as files in a folder. Only one receiver may use the folder at a time.
//
//   ID.part      an image that's still arriving, with each block at its final offset
//   ID.image     the same file, renamed at its handover. Once it's complete, move it or remove it
//   images/NAME  what it's renamed to instead, if it's labeled. NAME may have folders
//   ID.map       the saved map. It stays as a small receipt, so that the image isn't fetched again
//   ID.sync      an empty file that's there from the start of a sync until that sync succeeds
//
// folder_store/handover.stet has the steps from `ID.part` to a receipt, and
// folder_store/older_versions.stet has all that's only needed for an older version's folder.

pub module

part folder_store/handover, folder_store/older_versions

import grants
import io
import ./core/block_map { Identity, Stamp, WholeMap }
import ./image { Image }
import ./label { Label, stays_inside }
import ./store { Handover, Store, Written }

pub unique type FolderStore { folder: grants.Writable, files: Map<u64, io.File> = Map() }

// The folder has to exist. A package can't call `io.lock`, so hold that on the folder for as long
// as you use the store, to keep other receivers out.
pub fn FolderStore.new(take folder: grants.Writable) -> FolderStore { FolderStore { folder } }

// The name of a complete image in the folder, unless it's labeled.
pub fn image_name(id: u64) -> Text { "{id}.image" }

pub fn labeled_name(label: Label) -> Text {
  // It's the whole name below `images`, and no part of it leads back up.
  claim result.bytes == "images/".bytes + label.name.bytes and stays_inside(label.name.bytes)

  "images/{label.name}"
}

internal fn folder_name(folder: Str) -> Text {
  claim result.bytes == "images/".bytes + folder.bytes

  "images/{folder}"
}

internal fn part_name(id: u64) -> Text { "{id}.part" }
internal fn map_name(id: u64) -> Text { "{id}.map" }
fn sync_marker_name(id: u64) -> Text { "{id}.sync" }

pub FolderStore is Store {
  longest_write = 1 << 18

  fn load_map(edit self, id: u64) -> List<u8>? fails io.Error uses files.read {
    // A map that can't be read just now is a failure, and no reason to start again.
    claim if succeeds {
      match result {
        some(found) => grants.Readable.read(name: map_name(id)) returned found
        none => grants.Readable.read failed io.Error { reason: :missing, .. }
          or FolderStore.progress_of returned :lost
      }
    }

    map = try @read_map(id)

    // An image with every block is finished without being resumed, so its file is checked here.
    // A labeled one's is left to `finish_as`, since its map has to outlast its file.
    if block_map.decode_whole(map) is some(whole)
        and not whole.image.is_labeled()
        and @progress_of(whole.image, none, id, whole.stamp) == :lost {
      return none
    }

    map
  }

  fn create(edit self, image: Image) fails io.Error uses files {
    // The map goes first, and durably, so that it never describes another file.
    claim before grants.Writable.open(_, opened, _, _) {
      opened == part_name(image.id)
        and grants.Writable.remove(name: map_name(image.id), durable: true) returned _
    }

    claim if succeeds { @has_just_opened(image.id) }

    @folder.remove(map_name(image.id))
    @recreate(image)
  }

  fn recreate(edit self, image: Image) fails io.Error uses files {
    claim if succeeds { @has_just_opened(image.id) }

    name = part_name(image.id)
    @folder.remove(name)
    @folder.remove(sync_marker_name(image.id), durable: false)

    file = @folder.open(name, :create_new, none)
    file.resize(image.size)
    @folder.sync_parent(name)
    @files[image.id] = file
  }

  fn resume(edit self, image: Image) -> Bool fails io.Error uses files {
    // It gives up on an image only if its file is missing, has the wrong size or is a leftover.
    claim if succeeds {
      any grants.Readable.stat(name: asked) returned found {
        asked == part_name(image.id)
          and result == (found?.size == image.size and not FolderStore.is_receipt returned true)
      }
    }

    claim if succeeds and result { @has_just_opened(image.id) }

    @close(image)
    name = part_name(image.id)
    if @folder.readable.stat(name)?.size != image.size { return false }
    if @read_whole_map(image.id) is some(map) and @is_receipt(image.id, map.stamp) { return false }

    // After a failed sync, some file systems lose later writes to the same place without a word.
    // So unless the last sync is known to have worked, the blocks move to a new file.
    if @folder.readable.exists(sync_marker_name(image.id)) {
      @folder.save_with(name, add => @folder.readable.read_with(name, add))
      @folder.remove(sync_marker_name(image.id), durable: false)
    }

    @files[image.id] = @folder.open(name, :write, none)
    true
  }

  fn write(edit self, image: Image, offset: Size, bytes: [u8]) -> Written fails io.Error
      uses files {
    claim before io.File.write_at(file, _, _) { identical((old @files).get(image.id), file) }

    // This write would give a file that was cut short its full size again, and hide the loss.
    if offset + bytes.size == image.size { _ = @remove_part_if_disturbed(image) }

    @file(image.id).write_at(offset, bytes)
    :stored
  }

  // The marker is made beforehand, since a disk that has just failed may not take one afterward.
  fn sync(edit self, image: Image) fails io.Error uses files {
    claim before io.File.sync(file) { identical((old @files).get(image.id), file) }

    if @remove_part_if_disturbed(image) { fail disturbed(image) }

    marker = sync_marker_name(image.id)
    @folder.with_open(marker, _ => {})
    @file(image.id).sync()
    @folder.remove(marker, durable: false)
  }

  fn save_map(edit self, image: Image, map: [u8]) fails io.Error uses files {
    // No map that's saved before the rename can pass for a receipt, whichever files are removed.
    claim before grants.Writable.save(_, _, saved) {
      block_map.decode_whole(saved)?.stamp is none | some(:begun(_))
    }

    whole = block_map.decode_whole(map) else return @folder.save(map_name(image.id), map)
    identity = identity_of(@file(image.id).stat())
    @folder.save(map_name(image.id), WholeMap { ..whole, stamp: :begun(identity) }.encode())
  }

  fn finish(edit self, image: Image) fails io.Error uses files { @hand_over_unlabeled(image) }

  fn close(edit self, image: Image) { _ = @files.swap_remove(image.id) }

  fn read(edit self, image: Image, offset: Size, edit into: [u8]) fails io.Error uses files.read {
    claim before io.File.read_at(file, at, _) {
      identical((old @files).get(image.id), file) and at == offset
    }

    if @file(image.id).read_at(offset, edit into) != into.size { fail disturbed(image) }
  }

  // After a handover that was interrupted, the image's own file may have the name.
  fn is_name_taken(edit self, image: Image, label: Label) -> Bool fails io.Error uses files.read {
    if @has_obstacle(label) { return true }
    named = @folder.readable.stat(labeled_name(label)) else return false
    own = @files.get(image.id) else return true
    not own.stat().is_same_file(named)
  }

  fn finish_as(edit self, image: Image, label: Label) -> Handover fails io.Error uses files {
    @hand_over_labeled(image, label)
  }

  fn discard(edit self, image: Image, map: [u8]) fails io.Error uses files {
    // The map goes first, so that it never describes another file.
    claim before grants.Writable.remove(_, _, _) {
      grants.Writable.save(name: map_name(image.id)) returned _
    }

    @folder.save(map_name(image.id), map)
    @close(image)
    @folder.remove(sync_marker_name(image.id), durable: false)
    @remove_older_marker(image.id)
    @folder.remove(part_name(image.id))
  }
}

// If an open image's file has been moved, replaced or resized, removes whatever has its name, so
// that no map is believed of that, and returns true.
fn FolderStore.remove_part_if_disturbed(self, image: Image) -> Bool {
  name = part_name(image.id)
  if @folder.readable.stat(name) is some(part)
      and part.size == image.size
      and part.is_same_file(@file(image.id).stat()) {
    return false
  }

  @folder.remove(name)
  true
}

fn FolderStore.read_map(self, id: u64) -> List<u8>? {
  @folder.readable.read(map_name(id)) catch io.Error { reason: :missing, .. } { return none }
}

fn FolderStore.read_whole_map(self, id: u64) -> WholeMap? {
  block_map.decode_whole(try @read_map(id))
}

fn disturbed(image: Image) -> io.Error { io.Error { path: part_name(image.id), reason: :changed } }

// Whether the file that's kept for an id is the one that was just opened under that id's name.
spec fn FolderStore.has_just_opened(self, id: u64) -> Bool {
  any grants.Writable.open(_, name, _, _) returned file {
    name == part_name(id) and identical(@files.get(id), file)
  }
}

fn FolderStore.file(self, id: u64) -> read io.File {
  @files.get(id) else panic("a receiver only uses an image that it has opened")
}
