// A Store in memory, for tests and simulations. It knows what a power cut would lose.

pub module

import ./image { Image }
import ./store { Store, Written }

pub type MemoryStore {
  // The images that were handed over, by id.
  pub readonly finished: Map<u64, List<u8>> = Map(),
  pub readonly maps: Map<u64, List<u8>> = Map(),
  parts: Map<u64, Part> = Map(),
}

type Part { written: List<u8>, synced: List<u8>, is_open: Bool = true }

pub fn MemoryStore.new() -> MemoryStore { MemoryStore {} }

// Loses every write that wasn't synced. A receiver can't outlive this, so make a new one.
pub fn MemoryStore.cut_power(edit self) {
  for _, edit part in @parts {
    part.written = part.synced
    part.is_open = false
  }
}

pub fn MemoryStore.open_count(self) -> Size { @parts.count((_, part) => part.is_open) }

fn MemoryStore.open_part(self, image: Image) -> edit Part {
  @parts.get(image.id) else panic("a receiver only uses an image that it has opened")
}

pub MemoryStore is Store {
  fn load_map(edit self, id: u64) -> List<u8>? { @maps.get(id) }

  fn create(edit self, image: Image) {
    claim not @maps.has(image.id)

    _ = @maps.swap_remove(image.id)
    zeros = List.filled(image.size, u8(0))
    @parts[image.id] = Part { written: zeros, synced: zeros }
  }

  fn resume(edit self, image: Image) -> Bool {
    edit part = @parts.get(image.id) else return false
    part.is_open = true
    true
  }

  fn write(edit self, image: Image, offset: Size, bytes: [u8]) -> Written {
    @open_part(image).written[offset..offset + bytes.size].copy_from(bytes)
    :stored
  }

  fn sync(edit self, image: Image) {
    edit part = @open_part(image)
    part.synced = part.written
  }

  fn save_map(edit self, image: Image, map: [u8]) { @maps[image.id] = copy map }

  // It hands over only what's durable, so a missing sync shows as wrong contents.
  fn finish(edit self, image: Image) {
    if @parts.swap_remove(image.id) is some(part) { @finished[image.id] = part.synced }
  }

  fn close(edit self, image: Image) {
    if edit @parts.get(image.id) is some(part) { part.is_open = false }
  }
}
