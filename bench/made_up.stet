// Images that take no space. Each block is stamped with its place and checked on arrival, and none
// is kept.
import longhaul { Handover, Image, Label, Store, Written }

fn stamp(id: u64, offset: Size) -> u64 { id <<% 56 ^ u64(offset) }

// Writes only the stamp, so that the time is the package's own.
pub fn read_stamp(id: u64, offset: Size, edit into: [u8]) -> Int {
  bytes = stamp(id, offset).le_bytes()
  if into.size >= 8 { into[..8].copy_from(bytes) } else { into.copy_from(bytes[..into.size]) }
  into.size
}

// Writes every byte, as a real source would.
pub fn read_whole(id: u64, offset: Size, edit into: [u8]) -> Int {
  into.copy_from(filler[..into.size])
  read_stamp(id, offset, edit into)
}

const filler = List.filled_by(65_535, i => u8(i % 251))

// If each offset is written once, an image's offsets have a known sum.
pub type CheckingStore {
  is_whole: Bool,
  sums: Map<u64, Sums> = Map(),
  maps: Map<u64, List<u8>> = Map(),
}

type Sums { written: i128 = 0, synced: i128 = 0 }

// With `is_whole`, it reads every byte, and expects what `read_whole` wrote.
pub fn CheckingStore.new(is_whole: Bool = false) -> CheckingStore { CheckingStore { is_whole } }

fn CheckingStore.sums_of(self, image: Image) -> edit Sums {
  @sums.get(image.id) else panic("an image is created first")
}

pub CheckingStore is Store {
  fn write(edit self, image: Image, offset: Size, bytes: [u8]) -> Written {
    expected = stamp(image.id, offset)
    is_in_place = if bytes.size >= 8 {
      bytes.load_le64(0) == expected and (not @is_whole or bytes[8..] == filler[8..bytes.size])
    } else {
      expected.le_bytes().starts_with(bytes)
    }

    if not is_in_place { panic("a block is out of place") }
    @sums_of(image).written += offset + 1
    :stored
  }

  fn finish(edit self, image: Image) {
    count = i128(image.block_count())
    expected = count * (count - 1) / 2 * image.block_size + count
    if @sums_of(image).synced != expected { panic("a block is missing or repeated") }
  }

  // What wasn't synced is lost in a restart.
  fn resume(edit self, image: Image) -> Bool {
    edit sums = @sums_of(image)
    sums.written = sums.synced
    true
  }

  fn sync(edit self, image: Image) {
    edit sums = @sums_of(image)
    sums.synced = sums.written
  }

  fn create(edit self, image: Image) { @sums[image.id] = Sums {} }
  fn load_map(edit self, id: u64) -> List<u8>? { @maps.get(id) }
  fn save_map(edit self, image: Image, map: [u8]) { @maps[image.id] = copy map }
  fn close(edit self, _image: Image) {}

  fn read(edit self, _image: Image, _offset: Size, edit _into: [u8]) { no_labels() }
  fn is_name_taken(edit self, _image: Image, _label: Label) -> Bool { no_labels() }
  fn finish_as(edit self, _image: Image, _label: Label) -> Handover { no_labels() }
  fn discard(edit self, _image: Image, _map: [u8]) { no_labels() }
  fn recreate(edit self, _image: Image) { no_labels() }
}

fn no_labels() -> never { panic("a made-up image has no label") }
