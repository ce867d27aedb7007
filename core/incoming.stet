// One image on the receiving side: what's stored, what's saved and when it's complete.
//
// Its Stage says how far it has got, and `refusal` says whether it's held up there.
import sha256
import ./bits { Bits }
import ./block_map { BlockMap, History, SavedMap, WholeMap, most_mismatches }
import ../image { Image }
import ../label { Label }
import ./readback { Readback }
import ./report { Report, Room, describe, without_holes }
import ../store { Handover, Store, Written }
import ./wire { Refusal }

// An unlabeled image goes from `receiving` through `handing_over` to `complete`.
//
// A labeled one goes from `receiving` through `checking` to `complete`. If it's opened with a whole
// map and no place, it starts at `handing_over`, and is only checked if the store has doubts.
type Stage =
  | receiving(Received)  // Some of its blocks, or its label, have yet to arrive or to be saved.
  | checking(Subject)  // Those are all saved, and it's being read back or is waiting its turn.
  | handing_over  // Its saved map is whole, and the store may or may not have handed it over.
  | complete  // The store has said that it's handed over.

// `has_unsaved` says whether the blocks or the label in memory are ahead of the saved map.
type Received { map: BlockMap, has_unsaved: Bool = false }

// What a check reads. A `doubted_file` already has the image's name, and may be another's.
type Subject = own_place | doubted_file

pub type Incoming {
  pub readonly image: Image,
  stage: Stage,

  // These are only for a labeled image.
  pub readonly history: History = History {},
  name: NameStatus = :unknown,
  pub readonly readback: Readback = Readback.new(),

  // The saved map that it was opened with, and the latest one.
  pub readonly loaded: ProofOnly<SavedMap?> = proof_only(none),
  pub readonly saved: ProofOnly<SavedMap?> = proof_only(none),
}
  claim if @stage is :receiving(received) { received.map.stored.size == @image.block_count() }

  // It has every block that the saved map records, and knows if it has more.
  claim every block in 0..@image.block_count() {
    if @is_saved(block) { @has(block) } else { not @has(block) or @has_unsaved() }
  }

  claim if @loaded is some(map) { map.image == @image }
  claim every block: Int { not @was_loaded(block) or (@is_saved(block) and @has(block)) }
  claim @image.is_labeled() or @refusal() is none

  // Only a labeled image is checked, and it's received until its label is known.
  claim if @stage is :checking(_) { @image.is_labeled() }
  claim if @image.is_labeled() and @history.label is none { @stage is :receiving(_) }

  // A labeled image skips its check only if its saved map says that it has matched.
  claim if @image.is_labeled() and @stage is :handing_over { @was_whole() }

  // Only a write adds a block, and nothing takes one away.
  claim every method { @image == old @image and identical(@loaded, old @loaded) }
  claim every method except [write, note_written, write_all] {
    every block in 0..@image.block_count() { @has(block) == (old self).has(block) }
  }

  claim every method except [save, note_saved, try_complete] { identical(@saved, old @saved) }
  claim every method except [try_complete, check, examine, hand_over] {
    @is_complete() == (old self).is_complete()
  }

// What the store last said of a label's name.
type NameStatus = unknown | free | taken

pub type Arrival = stored | duplicate | dropped

// How far a check has got. After `mismatch`, `name_taken` or `lost`, the Incoming has to be thrown
// away, and the saved map says what's left.
pub type Finding = unfinished | passed | mismatch | name_taken | lost

// ## Its state

pub fn Incoming.is_complete(self) -> Bool { @stage is :complete }

pub fn Incoming.has_unsaved(self) -> Bool {
  @stage is :receiving(received) and received.has_unsaved
}

// Why the image takes no blocks and isn't checked, if that's so.
pub fn Incoming.refusal(self) -> Refusal? {
  if @history.mismatches == most_mismatches { return :checksum_mismatch }
  if @name == :taken { :name_taken } else { none }
}

// Whether it's still being received or checked, and isn't refused.
pub fn Incoming.is_under_way(self) -> Bool {
  @stage is :receiving(_) | :checking(_) and @refusal() is none
}

pub fn Incoming.needs_check(self) -> Bool {
  @image.is_labeled() and @refusal() is none and @stage is :checking(_) | :handing_over
}

// Whether the receiver counts a block as stored.
pub spec fn Incoming.has(self, block: Int) -> Bool {
  0 <= block < @image.block_count() and match @stage {
    :receiving(received) => received.map.stored.has(block)
    :checking(_) | :handing_over | :complete => true
  }
}

pub spec fn Incoming.is_saved(self, block: Int) -> Bool {
  @saved is some(map) and map.records(block)
}

pub spec fn Incoming.was_loaded(self, block: Int) -> Bool {
  @loaded is some(map) and map.records(block)
}

pub spec fn Incoming.has_every_block(self) -> Bool {
  every block in 0..@image.block_count() { @has(block) }
}

pub spec fn Incoming.is_handing_over(self) -> Bool { @stage is :handing_over }

// Whether as many bytes as the image has were read back, and their SHA-256 is its label's.
pub spec fn Incoming.has_matched(self) -> Bool {
  @readback.bytes.size == @image.size
    and @history.label is some(label)
    and sha256.sha256_of(@readback.bytes) == label.checksum[..]
}

pub spec fn Incoming.was_whole(self) -> Bool { @loaded is some(map) and map.is_whole() }

// ## Opening it

// Picks up from the saved map if there is one, and otherwise starts from nothing. A saved map says
// what the id stands for, so the result's image can differ from `offered`.
pub fn open<S: Store>(edit store: S, offered: Image, take saved: SavedMap?) -> Incoming
    fails S.Failure {
  claim if succeeds {
    every block: Int {
      if result.has(block) { old saved is some(found) and found.records(block) }
    }
  }

  // It keeps the whole map or none of it. proved.stet says which.
  claim if succeeds {
    (result.loaded is none or identical(result.loaded, old saved))
      and identical(result.saved, result.loaded)
      and every block in 0..result.image.block_count() {
        result.has(block) == result.was_loaded(block)
      }
  }

  claim if succeeds {
    not result.is_complete() and (result.image == offered or result.image == (old saved)?.image)
  }

  loaded: ProofOnly<SavedMap?> = proof_only(saved)
  if take saved is some(found) {
    if found.image.is_labeled() {
      has_place = store.resume(found.image)
      return open_labeled(edit store, found, has_place)
    }

    SavedMap { image, body, history: _ } = take found
    :partial(map) = take body
      else return Incoming { image, stage: :handing_over, loaded, saved: loaded }
    if store.resume(image) {
      return Incoming { image, stage: :receiving(Received { map }), loaded, saved: loaded }
    }
  }

  store.create(offered)
  Incoming { image: offered, stage: :receiving(Received { map: empty_map(offered) }) }
}

fn open_labeled<S: Store>(edit store: S, take saved: SavedMap, has_place: Bool) -> Incoming
    fails S.Failure {
  require saved.image.is_labeled()
  spec is_kept = if has_place {
    old saved.history.mismatches < most_mismatches
  } else {
    (old saved).is_whole()
  }

  claim if succeeds {
    result.image == old saved.image
      and result.history == old saved.history
      and not result.is_complete()
      and identical(result.saved, result.loaded)
      and (if is_kept { identical(result.loaded, old saved) } else { result.loaded is none })
      and every block in 0..result.image.block_count() {
        result.has(block) == result.was_loaded(block)
      }
  }

  loaded: ProofOnly<SavedMap?> = proof_only(saved)
  SavedMap { image, body, history } = take saved

  has_tries_left = history.mismatches < most_mismatches
  stage: Stage = match take body {
    :partial(map) if has_place and has_tries_left => labeled_stage(map, history)
    // One that matched but wasn't handed over is checked again, since it may have changed.
    :whole(_) if has_place and has_tries_left => :checking(:own_place)
    :whole(_) if not has_place => :handing_over
    else => {
      discard(edit store, image, history)
      if has_tries_left { store.recreate(image) }
      return Incoming { image, stage: labeled_stage(empty_map(image), history), history }
    }
  }

  Incoming { image, stage, history, loaded, saved: loaded }
}

// The stage of a labeled image that has yet to match, and has nothing unsaved.
fn labeled_stage(take map: BlockMap, history: History) -> Stage {
  if map.is_full() and history.label is not none { return :checking(:own_place) }
  :receiving(Received { map })
}

fn empty_map(image: Image) -> BlockMap {
  claim result.stored.size == image.block_count()
  claim every block: Int { not result.stored.has(block) }

  BlockMap.of(Bits.filled(image.block_count(), false))
}

fn discard<S: Store>(edit store: S, image: Image, history: History) fails S.Failure {
  store.discard(image, block_map.encode(image, empty_map(image), history))
}

// ## Receiving it

pub fn Incoming.write<S: Store>(edit self, edit store: S, block: Size, bytes: [u8]) -> Arrival
    fails S.Failure {
  require block < @image.block_count(), bytes.size == @image.size_of(block)
  claim if succeeds { (result == :duplicate) == (old self).has(block) }

  // No other block is marked, and nor is this one if the write was dropped or failed.
  claim every other in 0..@image.block_count() {
    @has(other) == ((old self).has(other) or (other == block and succeeds and result == :stored))
  }

  :receiving(received) = @stage else return :duplicate
  if not received.map.lacks(block) { return :duplicate }
  if store.write(@image, @image.offset_of(block), bytes) == :busy { return :dropped }
  @note_written(block)
  :stored
}

// This is apart from `write`, so that a proof about the store's calls needn't look into it.
fn Incoming.note_written(edit self, block: Size) {
  proved require block < @image.block_count()
  claim every other in 0..@image.block_count() {
    @has(other) == ((old self).has(other) or other == block)
  }

  :receiving(received) = edit @stage else return
  received.map.add(block)
  received.has_unsaved = true
}

// Whether the blocks from..to exist, and are all missing.
pub fn Incoming.lacks(self, from: Size, to: Int) -> Bool {
  claim if result { from <= to <= @image.block_count() }
  claim if result {
    every block in from..to { not @has(block) }
  }

  :receiving(received) = @stage else return false
  from <= to <= received.map.stored.size and received.map.stored.find(true, from, to) == to
}

// Like `write`, for the blocks from..to. They're all missing, and come before the image's last.
pub fn Incoming.write_all<S: Store>(
  edit self,
  edit store: S,
  from: Size,
  to: Size,
  bytes: [u8],
) -> Written fails S.Failure {
  require from < to < @image.block_count(), @lacks(from, to)
  require bytes.size == @image.offset_of(to) - @image.offset_of(from)
  claim every other in 0..@image.block_count() {
    @has(other)
      == ((old self).has(other) or (from <= other < to and succeeds and result == :stored))
  }

  if edit @stage is :receiving(received) {
    if store.write(@image, @image.offset_of(from), bytes) == :busy { return :busy }
    received.map.add_all(from, to)
    received.has_unsaved = true
    return :stored
  }

  panic("an image that lacks blocks is still being received")
}

// Returns none once the image is being handed over. One that's being checked reports no holes.
pub fn Incoming.report(self, from: Size, room: Room) -> Report? {
  require from <= @image.block_count()
  claim if result is some(report) {
    report.start == from
      and report.end <= @image.block_count()
      and every block in report.start..report.end { report.says_stored(block) == @has(block) }
  } else {
    @has_every_block()
  }

  match @stage {
    :receiving(received) => describe(received.map.stored, from, room)
    :checking(_) => without_holes(from, @image.block_count())
    :handing_over | :complete => none
  }
}

// If this fails, the Incoming has to be thrown away. A failed sync can lose blocks that its map
// records, and a later sync wouldn't say so.
pub fn Incoming.save<S: Store>(edit self, edit store: S) fails S.Failure {
  claim if succeeds { not @has_unsaved() }
  claim if succeeds and old @stage is :receiving(_) {
    @is_handing_over() == (@has_every_block() and not @image.is_labeled())
  }

  :receiving(received) = @stage else return

  // The blocks go first, so that a saved map never records one that a power cut could lose.
  store.sync(@image)
  bytes = block_map.encode(@image, received.map, @history)
  store.save_map(@image, bytes)
  @note_saved(bytes)
}

// This is apart from `save`, so that a proof about the store's calls needn't look into it.
fn Incoming.note_saved(edit self, bytes: [u8]) {
  proved require block_map.decode(bytes) returns decoded
    and every block: Int { decoded.records(block) == @has(block) }
  claim not @has_unsaved() and @history == old @history and @name == old @name
  claim if old @stage is :receiving(_) {
    @is_handing_over() == (@has_every_block() and not @image.is_labeled())
  }

  :receiving(received) = edit @stage else return
  @saved = proof_only(block_map.decode(bytes))
  received.has_unsaved = false
  if not received.map.is_full() { return }
  if not @image.is_labeled() {
    @stage = :handing_over
  } else if @history.label is not none {
    @stage = :checking(:own_place)
  }
}

// Completes the image if it has every block, and returns whether this call did so. A labeled one is
// only saved, and left for `check`. A failure means what it does for `save`.
pub fn Incoming.try_complete<S: Store>(edit self, edit store: S) -> Bool fails S.Failure {
  claim if succeeds {
    @is_complete()
      == if @image.is_labeled() { (old self).is_complete() } else { (old self).has_every_block() }
  }

  claim if succeeds { result == (@is_complete() and not (old self).is_complete()) }

  if @stage is :receiving(received)
      and received.map.is_full()
      and (received.has_unsaved or not @image.is_labeled()) {
    @save(edit store)
  }

  if @stage is not :handing_over or @image.is_labeled() { return false }

  store.finish(@image)
  store.close(@image)
  @stage = :complete
  true
}

// ## Labeled images

// Takes the label from a poll, and returns false if the image is known by another. It looks at the
// name the first time, and then for as long as that's taken.
pub fn Incoming.hear_label<S: Store>(edit self, edit store: S, label: Label) -> Bool
    fails S.Failure {
  proved require @image.is_labeled()
  claim if succeeds {
    result == (@history.label == label) and @history.label == ((old @history).label else label)
  }

  if @history.label is none {
    @history.label = label
    if edit @stage is :receiving(received) { received.has_unsaved = true }
  }

  if @history.label != label { return false }

  // From here on the image itself may have the name, so only `finish_as` can tell if it's taken.
  if @stage is :handing_over | :complete { return true }
  if @name != :free and @history.mismatches < most_mismatches {
    @name = if store.is_name_taken(@image, label) { :taken } else { :free }

    // The image may wait for days, so what has been read of it can't be relied on afterward.
    if @name == :taken { @readback = Readback.new() }
  }

  true
}

// Reads up to `limit` more bytes back. If they're the last and the checksum matches, it hands the
// image over. A failure means what it does for `save`.
pub fn Incoming.check<S: Store>(edit self, edit store: S, limit: Size) -> Finding fails S.Failure {
  require @needs_check()
  claim @is_complete() == (succeeds and result == :passed)
  claim @history == old @history

  // It passes only after a match, and it finds a mismatch only if there is one.
  claim if @is_complete() { @has_matched() or (old self).is_handing_over() }
  claim if succeeds and result == :mismatch { @readback.size == @image.size and not @has_matched() }
  claim if succeeds and result == :unfinished { @readback.size == old @readback.size + limit }
  claim @readback.size <= old @readback.size + limit

  finding = @examine(edit store, limit)
  if finding is :mismatch | :lost {
    mismatches = @history.mismatches + if finding == :mismatch { 1 } else { 0 }
    discard(edit store, @image, History { ..@history, mismatches })
  }

  finding
}

// Does all of a check but for discarding the blocks.
inline fn Incoming.examine<S: Store>(edit self, edit store: S, limit: Size) -> Finding
    fails S.Failure {
  proved require @needs_check()

  label = @history.label else panic("a check waits for the label")
  if @stage is :handing_over and @hand_over(edit store, label) is some(finding) { return finding }

  if @readback.size > @image.size { panic("a check stops at the image's end") }
  @readback.advance(edit store, @image, limit)
  if @readback.size < @image.size { return :unfinished }
  if not @readback.matches(label) {
    return if @stage is :checking(:doubted_file) { :lost } else { :mismatch }
  }

  // A name may stay taken for days, so the map only vouches for a match that's about to be used.
  if store.is_name_taken(@image, label) { return :name_taken }
  store.save_map(@image, WholeMap { image: @image, history: @history }.encode())
  @hand_over(edit store, label) else panic("a store has no doubts about a file that has matched")
}

// Returns none if the store has doubts about the file that has the name. That's then checked.
inline fn Incoming.hand_over<S: Store>(edit self, edit store: S, label: Label) -> Finding?
    fails S.Failure {
  proved require @needs_check()

  match store.finish_as(@image, label) {
    :handed_over => {
      store.close(@image)
      @stage = :complete
      :passed
    }
    :in_doubt => {
      @stage = :checking(:doubted_file)
      none
    }
    :name_taken => :name_taken
    :lost => :lost
  }
}
