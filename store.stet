// What a receiver needs from a disk.

pub module

import ./image { Image }
import ./label { Label }

// `busy` means that the disk is behind, and that nothing was written. The sender then slows down.
pub type Written = stored | busy

// `lost` means that an image's place is gone, and may not have been handed over first. `in_doubt`
// means that what has the name may be the image, from a handover that was interrupted. The store
// has opened that as the image's place, and is asked again only if it reads back right.
pub type Handover = handed_over | name_taken | lost | in_doubt

// Where a receiver keeps images and their maps.
pub trait Store: Owned {
  type Failure

  // A store whose writes are costly can take several consecutive blocks in one, up to this many
  // bytes. Otherwise each `write` has exactly one block.
  const longest_write: Size = 0

  // Returns the map that was last saved for this id, if any. A finished image is fetched again if
  // its map is gone, so keep that for as long as a sender may ask about the image.
  load_map(edit self, id: u64) -> List<u8>? fails Self.Failure

  // Opens an empty place for an image. It has to discard any saved map first, and durably, or that
  // map could later vouch for blocks that aren't there.
  create(edit self, image: Image) fails Self.Failure

  // Opens the place that `create` made earlier. Returns false if it's gone or was handed over.
  resume(edit self, image: Image) -> Bool fails Self.Failure

  // Puts a block in its final place in an open image, or several if `longest_write` allows. They
  // needn't be durable yet.
  write(edit self, image: Image, offset: Size, bytes: [u8]) -> Written fails Self.Failure
    require offset + bytes.size <= image.size

  // Makes every block that was written to an open image durable. If it fails, the image is closed,
  // and only the blocks in its saved map are relied on afterward.
  sync(edit self, image: Image) fails Self.Failure

  // Replaces an open image's saved map, atomically and durably.
  save_map(edit self, image: Image, map: [u8]) fails Self.Failure

  // Hands over an unlabeled image whose blocks are all durable. It may not be open, and may have
  // been finished before. Its last map is saved first, so that alone doesn't show a handover. If
  // the image is lost, this has to fail, and `load_map` then return none.
  finish(edit self, image: Image) fails Self.Failure

  // Frees what's held for an image, if it's open. What's durable stays.
  close(edit self, image: Image)

  // The rest are only called for labeled images.

  // Fills `into` with what's stored at an offset of an open image.
  read(edit self, image: Image, offset: Size, edit into: [u8]) fails Self.Failure
    require offset + into.size <= image.size

  // Whether anything but this image has the label's whole name, or is in the place of one of its
  // folders and isn't a folder.
  is_name_taken(edit self, image: Image, label: Label) -> Bool fails Self.Failure

  // Like `finish`, but gives the image the label's name, durably, and makes any of its folders that
  // are missing. If the name is taken, it changes nothing. An image that was handed over before
  // still is, wherever it has gone since, and gets no folder.
  finish_as(edit self, image: Image, label: Label) -> Handover fails Self.Failure

  // Replaces an image's saved map as `save_map` does, and only then closes and removes its place,
  // if it has one. The map records no block.
  discard(edit self, image: Image, map: [u8]) fails Self.Failure

  // Opens an empty place for an image that was discarded. Unlike `create`, it keeps the map.
  recreate(edit self, image: Image) fails Self.Failure
}
