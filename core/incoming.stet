// One image on the receiving side: what's stored, what's saved and when it's complete.
import sha256
import ./bits { Bits }
import ./block_map { BlockMap, History, SavedMap, WholeMap, most_mismatches }
import ../image { Image }
import ../label { Label }
import ./readback { Readback }
import ./report { Report, Room, describe }
import ../store { Handover, Store, Written }
import ./wire { Refusal }

pub type Incoming {
  pub readonly image: Image,
  stage: Stage,

  // Whether the map in memory is ahead of the saved one.
  pub readonly has_unsaved: Bool = false,

  // These are only for a labeled image.
  pub readonly history: History = History {},
  name: NameStatus = :unknown,
  pub readonly readback: Readback = Readback.new(),

  // Whether what's being read back already has the image's name, and may be another's.
  is_in_doubt: Bool = false,

  // The saved map that it was opened with, and the latest one.
  pub readonly loaded: ProofOnly<SavedMap?> = proof_only(none),
  pub readonly saved: ProofOnly<SavedMap?> = proof_only(none),
}
  claim if @stage is :receiving(map) { map.stored.size == @image.block_count() }

  // It has every block that the saved map records, and knows if it has more.
  claim every block in 0..@image.block_count() {
    if @is_saved(block) { @has(block) } else { not @has(block) or @has_unsaved }
  }

  claim if @loaded is some(map) { map.image == @image }
  claim every block: Int { not @was_loaded(block) or (@is_saved(block) and @has(block)) }
  claim @stage is :receiving(_) or not @has_unsaved
  claim @image.is_labeled() or @refusal() is none

  // A labeled image skips its check only if its saved map says that it has matched.
  claim if @image.is_labeled() and @stage is :all_saved { @was_whole() }

  // Only a write adds a block, and nothing takes one away.
  claim every method { @image == old @image and identical(@loaded, old @loaded) }
  claim every method except [write, write_all] {
    every block in 0..@image.block_count() { @has(block) == (old self).has(block) }
  }

  claim every method except [save, note_saved, try_complete] { identical(@saved, old @saved) }
  claim every method except [try_complete, check, conclude] {
    @is_complete() == (old self).is_complete()
  }

// An image is `all_saved` once a map with every block is durable, and `complete` once the store has
// also handed it over. A labeled one is `receiving` until its check has passed, unless an earlier
// run had begun to hand it over.
type Stage = receiving(BlockMap) | all_saved | complete

type NameStatus = unknown | free | taken

pub type Arrival = stored | duplicate | dropped

// How far a check has got. After `mismatch`, `name_taken` or `lost`, the Incoming has to be thrown
// away, and the saved map says what's left.
pub type Finding = unfinished | passed | mismatch | name_taken | lost

// Whether the receiver counts a block as stored.
pub spec fn Incoming.has(self, block: Int) -> Bool {
  0 <= block < @image.block_count() and match @stage {
    :receiving(map) => map.stored.has(block)
    :all_saved | :complete => true
  }
}

pub spec fn Incoming.is_saved(self, block: Int) -> Bool {
  @saved is some(map) and map.records(block)
}

pub spec fn Incoming.was_loaded(self, block: Int) -> Bool {
  @loaded is some(map) and map.records(block)
}

pub spec fn Incoming.has_every_block(self) -> Bool {
  every block in 0..@image.block_count() { @has(block) }
}

pub spec fn Incoming.is_all_saved(self) -> Bool { @stage is :all_saved }

// Whether as many bytes as the image has were read back, and their SHA-256 is its label's.
pub spec fn Incoming.has_matched(self) -> Bool {
  @readback.bytes.size == @image.size
    and @history.label is some(label)
    and sha256.sha256_of(@readback.bytes) == label.checksum[..]
}

pub spec fn Incoming.was_whole(self) -> Bool { @loaded is some(map) and map.is_whole() }

// Picks up from the saved map if there is one, and otherwise starts from nothing. A saved map says
// what the id stands for, so the result's image can differ from `offered`.
pub fn open<S: Store>(edit store: S, offered: Image, take saved: SavedMap?) -> Incoming
    fails S.Failure {
  claim if succeeds {
    every block: Int {
      if result.has(block) { old saved is some(found) and found.records(block) }
    }
  }

  // It keeps the whole map or none of it. proved.stet says which.
  claim if succeeds {
    (result.loaded is none or identical(result.loaded, old saved))
      and identical(result.saved, result.loaded)
      and every block in 0..result.image.block_count() {
        result.has(block) == result.was_loaded(block)
      }
  }

  claim if succeeds {
    not result.is_complete() and (result.image == offered or result.image == (old saved)?.image)
  }

  loaded: ProofOnly<SavedMap?> = proof_only(saved)
  if take saved is some(found) {
    if found.image.is_labeled() {
      has_place = store.resume(found.image)
      return open_labeled(edit store, found, has_place)
    }

    SavedMap { image, body, history: _ } = take found
    :partial(map) = take body
      else return Incoming { image, stage: :all_saved, loaded, saved: loaded }
    if store.resume(image) {
      return Incoming { image, stage: :receiving(map), loaded, saved: loaded }
    }
  }

  store.create(offered)
  Incoming { image: offered, stage: :receiving(empty_map(offered)) }
}

fn open_labeled<S: Store>(edit store: S, take saved: SavedMap, has_place: Bool) -> Incoming
    fails S.Failure {
  require saved.image.is_labeled()
  spec is_kept = if has_place {
    old saved.history.mismatches < most_mismatches
  } else {
    (old saved).is_whole()
  }

  claim if succeeds {
    result.image == old saved.image
      and result.history == old saved.history
      and not result.is_complete()
      and identical(result.saved, result.loaded)
      and (if is_kept { identical(result.loaded, old saved) } else { result.loaded is none })
      and every block in 0..result.image.block_count() {
        result.has(block) == result.was_loaded(block)
      }
  }

  loaded: ProofOnly<SavedMap?> = proof_only(saved)
  SavedMap { image, body, history } = take saved

  // One that matched but wasn't handed over is checked again, since it may have changed.
  if has_place {
    map = if take body is :partial(found) { found } else { full_map(image) }
    if history.mismatches < most_mismatches {
      return Incoming { image, stage: :receiving(map), history, loaded, saved: loaded }
    }
  } else if body is :whole(_) {
    return Incoming { image, stage: :all_saved, history, loaded, saved: loaded }
  }

  discard(edit store, image, history)
  if history.mismatches < most_mismatches { store.recreate(image) }
  Incoming { image, stage: :receiving(empty_map(image)), history }
}

fn empty_map(image: Image) -> BlockMap {
  claim result.stored.size == image.block_count()
  claim every block: Int { not result.stored.has(block) }

  BlockMap.of(Bits.filled(image.block_count(), false))
}

fn full_map(image: Image) -> BlockMap { BlockMap.of(Bits.filled(image.block_count(), true)) }

fn discard<S: Store>(edit store: S, image: Image, history: History) fails S.Failure {
  store.discard(image, block_map.encode(image, empty_map(image), history))
}

pub fn Incoming.write<S: Store>(edit self, edit store: S, block: Size, bytes: [u8]) -> Arrival
    fails S.Failure {
  require block < @image.block_count(), bytes.size == @image.size_of(block)
  claim @image == old @image
  claim if succeeds { (result == :duplicate) == (old self).has(block) }

  // No other block is marked, and nor is this one if the write was dropped or failed.
  claim every other in 0..@image.block_count() {
    @has(other) == ((old self).has(other) or (other == block and succeeds and result == :stored))
  }

  if edit @stage is :receiving(map) and map.lacks(block) {
    if store.write(@image, @image.offset_of(block), bytes) == :busy { return :dropped }
    map.add(block)
    @has_unsaved = true
    return :stored
  }

  :duplicate
}

// Whether the blocks from..to exist, and are all missing.
pub fn Incoming.lacks(self, from: Size, to: Int) -> Bool {
  claim if result { from <= to <= @image.block_count() }
  claim if result {
    every block in from..to { not @has(block) }
  }

  :receiving(map) = @stage else return false
  from <= to <= map.stored.size and map.stored.find(true, from, to) == to
}

// Like `write`, for the blocks from..to. They're all missing, and come before the image's last.
pub fn Incoming.write_all<S: Store>(
  edit self,
  edit store: S,
  from: Size,
  to: Size,
  bytes: [u8],
) -> Written fails S.Failure {
  require from < to < @image.block_count(), @lacks(from, to)
  require bytes.size == @image.offset_of(to) - @image.offset_of(from)
  claim @image == old @image
  claim every other in 0..@image.block_count() {
    @has(other)
      == ((old self).has(other) or (from <= other < to and succeeds and result == :stored))
  }

  if edit @stage is :receiving(map) {
    if store.write(@image, @image.offset_of(from), bytes) == :busy { return :busy }
    map.add_all(from, to)
    @has_unsaved = true
    return :stored
  }

  panic("an image that lacks blocks is still being received")
}

// Returns none if no block is missing.
pub fn Incoming.report(self, from: Size, room: Room) -> Report? {
  require from <= @image.block_count()
  claim if result is some(report) {
    report.start == from
      and report.end <= @image.block_count()
      and every block in report.start..report.end { report.says_stored(block) == @has(block) }
  } else {
    @has_every_block()
  }

  :receiving(map) = @stage else return none
  describe(map.stored, from, room)
}

// If this fails, the Incoming has to be thrown away. A failed sync can lose blocks that its map
// records, and a later sync wouldn't say so.
pub fn Incoming.save<S: Store>(edit self, edit store: S) fails S.Failure {
  claim @image == old @image
  claim every block in 0..@image.block_count() { @has(block) == (old self).has(block) }
  claim if succeeds { not @has_unsaved }
  claim if succeeds and old @stage is :receiving(_) {
    @is_all_saved() == (@has_every_block() and not @image.is_labeled())
  }

  :receiving(map) = @stage else return

  // The blocks go first, so that a saved map never records one that a power cut could lose.
  store.sync(@image)
  bytes = block_map.encode(@image, map, @history)
  store.save_map(@image, bytes)
  @note_saved(bytes)
}

// This is apart from `save`, so that a proof about the store's calls needn't look into it.
fn Incoming.note_saved(edit self, bytes: [u8]) {
  proved require block_map.decode(bytes) returns decoded
    and every block: Int { decoded.records(block) == @has(block) }
  claim not @has_unsaved and @history == old @history and @name == old @name
  claim if old @stage is :receiving(_) {
    @is_all_saved() == (@has_every_block() and not @image.is_labeled())
  }

  :receiving(map) = @stage else return
  @saved = proof_only(block_map.decode(bytes))
  @has_unsaved = false
  if map.is_full() and not @image.is_labeled() { @stage = :all_saved }
}

pub fn Incoming.is_receiving(self) -> Bool { @stage is :receiving(_) }
pub fn Incoming.is_complete(self) -> Bool { @stage is :complete }

// Completes the image if it has every block, and returns whether this call did so. A labeled one is
// only saved, and left for `check`. A failure means what it does for `save`.
pub fn Incoming.try_complete<S: Store>(edit self, edit store: S) -> Bool fails S.Failure {
  claim if succeeds {
    @is_complete()
      == if @image.is_labeled() { (old self).is_complete() } else { (old self).has_every_block() }
  }

  claim if succeeds { result == (@is_complete() and not (old self).is_complete()) }

  if @stage is :receiving(map) and map.is_full() and (@has_unsaved or not @image.is_labeled()) {
    @save(edit store)
  }

  if @stage is not :all_saved or @image.is_labeled() { return false }

  store.finish(@image)
  store.close(@image)
  @stage = :complete
  true
}

// ## Labeled images

// Takes the label from a poll, and returns false if the image is known by another. It looks at the
// name the first time, and then for as long as that's taken.
pub fn Incoming.hear_label<S: Store>(edit self, edit store: S, label: Label) -> Bool
    fails S.Failure {
  require @image.is_labeled()
  claim if succeeds {
    result == (@history.label == label) and @history.label == ((old @history).label else label)
  }

  if @history.label is none {
    @history.label = label
    @has_unsaved = @is_receiving()
  }

  if @history.label != label { return false }
  if @is_receiving() and @name != :free and @history.mismatches < most_mismatches {
    @name = if store.is_name_taken(@image, label) { :taken } else { :free }

    // The image may wait for days, so what has been read of it can't be relied on afterward.
    if @name == :taken { @readback = Readback.new() }
  }

  true
}

// Why the image takes no blocks and isn't checked, if that's so.
pub fn Incoming.refusal(self) -> Refusal? {
  if @history.mismatches == most_mismatches { return :checksum_mismatch }
  if @name == :taken { :name_taken } else { none }
}

pub fn Incoming.needs_check(self) -> Bool {
  @image.is_labeled() and @history.label is not none and @refusal() is none and match @stage {
    :receiving(map) => map.is_full() and not @has_unsaved
    :all_saved => true
    :complete => false
  }
}

// Reads up to `limit` more bytes back. If they're the last and the checksum matches, it hands the
// image over. A failure means what it does for `save`.
pub fn Incoming.check<S: Store>(edit self, edit store: S, limit: Size) -> Finding fails S.Failure {
  require @needs_check()
  claim @is_complete() == (succeeds and result == :passed)
  claim @history == old @history

  // It passes only after a match, and it finds a mismatch only if there is one.
  claim if @is_complete() { @has_matched() or (old self).is_all_saved() }
  claim if succeeds and result == :mismatch { @readback.size == @image.size and not @has_matched() }
  claim if succeeds and result == :unfinished { @readback.size == old @readback.size + limit }
  claim @readback.size <= old @readback.size + limit

  label = @history.label else panic("a check waits for the label")
  if @stage is :all_saved {
    handover = store.finish_as(@image, label)
    if handover != :in_doubt { return @conclude(edit store, handover) }
    @stage = :receiving(full_map(@image))
    @is_in_doubt = true
  }

  if @stage is :receiving(_) {
    if @readback.size > @image.size { panic("a check stops at the image's end") }
    @readback.advance(edit store, @image, limit)
    if @readback.size < @image.size { return :unfinished }
    if not @readback.matches(label) {
      if @is_in_doubt { return @conclude(edit store, :lost) }
      discard(edit store, @image, History { label, mismatches: @history.mismatches + 1 })
      return :mismatch
    }

    // A name may stay taken for days, so the map only vouches for a match that's about to be used.
    if store.is_name_taken(@image, label) { return :name_taken }
    store.save_map(@image, WholeMap { image: @image, history: @history }.encode())
  }

  handover = store.finish_as(@image, label)
  @conclude(edit store, handover)
}

inline fn Incoming.conclude<S: Store>(edit self, edit store: S, handover: Handover) -> Finding
    fails S.Failure {
  proved require @has_every_block() and not @has_unsaved

  match handover {
    :handed_over => {
      store.close(@image)
      @stage = :complete
      :passed
    }
    :name_taken => :name_taken
    :in_doubt => panic("a store has no doubts about a file that has matched")
    :lost => {
      discard(edit store, @image, @history)
      :lost
    }
  }
}
