// A Store in memory, for tests and simulations. It knows what a power cut would lose.

pub module

import ./image { Image }
import ./label { Label }
import ./store { Handover, Store, Written }

pub type MemoryStore {
  // The unlabeled images that were handed over, by id.
  pub readonly finished: Map<u64, List<u8>> = Map(),

  // The labeled ones, by whole name. Change this as you would a FolderStore's `images`.
  pub images: Map<Text, List<u8>> = Map(),
  pub readonly maps: Map<u64, List<u8>> = Map(),
  parts: Map<u64, Part> = Map(),
}

type Part { written: List<u8>, synced: List<u8>, is_open: Bool = true }

pub fn MemoryStore.new() -> MemoryStore { MemoryStore {} }

// Loses every write that wasn't synced. A receiver can't outlive this, so make a new one.
pub fn MemoryStore.cut_power(edit self) {
  for _, edit part in @parts {
    part.written = part.synced
    part.is_open = false
  }
}

// Has a finished or refused image fetched again.
pub fn MemoryStore.remove_map(edit self, id: u64) { _ = @maps.swap_remove(id) }

pub fn MemoryStore.open_count(self) -> Size { @parts.count((_, part) => part.is_open) }

fn MemoryStore.open_part(self, image: Image) -> edit Part {
  @parts.get(image.id) else panic("a receiver only uses an image that it has opened")
}

pub MemoryStore is Store {
  fn load_map(edit self, id: u64) -> List<u8>? { @maps.get(id) }

  fn create(edit self, image: Image) {
    claim not @maps.has(image.id)

    @remove_map(image.id)
    @recreate(image)
  }

  fn recreate(edit self, image: Image) {
    zeros = List.filled(image.size, u8(0))
    @parts[image.id] = Part { written: zeros, synced: zeros }
  }

  fn resume(edit self, image: Image) -> Bool {
    edit part = @parts.get(image.id) else return false
    part.is_open = true
    true
  }

  fn write(edit self, image: Image, offset: Size, bytes: [u8]) -> Written {
    @open_part(image).written[offset..offset + bytes.size].copy_from(bytes)
    :stored
  }

  fn sync(edit self, image: Image) {
    edit part = @open_part(image)
    part.synced = part.written
  }

  fn save_map(edit self, image: Image, map: [u8]) { @maps[image.id] = copy map }

  // It hands over only what's durable, so a missing sync shows as wrong contents.
  fn finish(edit self, image: Image) {
    if @parts.swap_remove(image.id) is some(part) { @finished[image.id] = part.synced }
  }

  fn close(edit self, image: Image) {
    if edit @parts.get(image.id) is some(part) { part.is_open = false }
  }

  fn read(edit self, image: Image, offset: Size, edit into: [u8]) {
    into.copy_from(@open_part(image).written[offset..offset + into.size])
  }

  fn is_name_taken(edit self, _image: Image, label: Label) -> Bool {
    // As on a disk, a name can't be both a file's and a folder's.
    as_folder = "{label.name}/"
    @images.has(label.name)
      or label.folders().any(folder => @images.has(folder))
      or @images.any((name, _) => name.starts_with(as_folder))
  }

  fn finish_as(edit self, image: Image, label: Label) -> Handover {
    // It never replaces anything.
    claim every name, contents in old @images { @images.get(name) == contents }

    if @parts.has(image.id) and @is_name_taken(image, label) { return :name_taken }
    if @parts.swap_remove(image.id) is some(part) { @images[label.name] = part.synced }
    :handed_over
  }

  fn discard(edit self, image: Image, map: [u8]) {
    @save_map(image, map)
    _ = @parts.swap_remove(image.id)
  }
}
