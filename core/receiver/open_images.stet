// The table of the images that are open: finding, opening, saving and closing them.

part of receiver

// `last_poll` is the latest that had a labeled image's own label. Its check answers that one.
type OpenImage { incoming: Incoming, used_at: MonotonicTime, last_poll: Header? = none }

// The number is a position in `images`.
type Admission = open(Size) | refused(Refusal)

// ## Opening

// Opens the image if need be, or says why it can't be taken.
inline fn Receiver.admit(edit self, image: Image, now: MonotonicTime) -> Admission fails S.Failure {
  claim if succeeds { is_fair(self, image, result) }
  claim has_only_opened(old self, self, image.id)
  claim if succeeds { keeps_what_was_opened(old self, self, image.id) }

  if edit @images.get(@recent) is some(open) and open.incoming.image == image {
    open.used_at = now
    return :open(@recent)
  }

  @admit_another(image, now)
}

fn Receiver.admit_another(edit self, image: Image, now: MonotonicTime) -> Admission
    fails S.Failure {
  claim if succeeds { is_fair(self, image, result) }
  claim has_only_opened(old self, self, image.id)
  claim if succeeds { keeps_what_was_opened(old self, self, image.id) }

  if not @positions.has(image.id) {
    if image.block_count() > @settings.max_blocks { return :refused(:too_many_blocks) }
    if @images.size >= @settings.max_open_images { @close_quietest() }

    saved = @load_map(image.id)
    opened = incoming.open(edit @store, image, saved)
    @last_opened = proof_only(opened)
    @positions[image.id] = @images.size
    @images.push(OpenImage { incoming: opened, used_at: now })
  }

  @recent = @positions.get(image.id) else not_open()
  edit open = @images.get(@recent) else not_open()
  open.used_at = now
  if open.incoming.image == image { :open(@recent) } else { :refused(:id_in_use) }
}

// A damaged map vouches for nothing, so its image starts again.
fn Receiver.load_map(edit self, id: u64) -> SavedMap? fails S.Failure {
  claim if succeeds and result is some(saved) { saved.image.id == id }

  bytes = try @store.load_map(id)
  saved: SavedMap? = block_map.decode(bytes) catch _ { none }
  if saved?.image.id == id { return saved }
  @counts.damaged_maps += 1
  none
}

fn Receiver.incoming(self, at: Size, image: Image) -> read Incoming {
  open = @images.get(at) else not_open()
  if open.incoming.image != image { not_open() }
  open.incoming
}

fn not_open() -> never { panic("an image is opened before it's used") }

// ## Saving

// It does nothing if the timer is already running.
inline fn Receiver.start_save_timer(edit self, now: MonotonicTime) {
  if @save_at is none { @save_at = now + @settings.save_interval }
}

// Makes every stored block durable, and records it in a saved map.
pub fn Receiver.save(edit self) fails S.Failure {
  claim if succeeds {
    every open in @images { not open.incoming.has_unsaved() }
  }

  for at in 0..@images.size { @save_image(at) }
  @save_at = none
}

// After a failure here or in `try_complete`, the map in memory can't be trusted, so the image is
// picked up again from its saved one.
fn Receiver.save_image(edit self, at: Size) fails S.Failure {
  claim if fails {
    has_closed(old self, self, at)
  } else {
    gains_at_most(old self, self, none)
      and @images.get(at)?.incoming.has_unsaved() == false
      and @images[at].incoming.refusal() == (old @images)[at].incoming.refusal()
  }

  edit open = @images.get(at) else not_open()
  if not open.incoming.has_unsaved() { return }
  open.incoming.save(edit @store) catch e {
    @forget(at)
    fail e
  }
}

// ## Closing

fn Receiver.close_quietest(edit self) fails S.Failure {
  claim has_only_closed(old self, self)

  // A check would start again each time that its image was closed, and might never end.
  at = @images.find_min_by(
    open => (@checks.first() == open.incoming.image, open.used_at, open.incoming.image.id)
  ) else return
  if @checks.first() == @images[at].incoming.image { return }

  @save_image(at)
  @forget(at)
}

// This spares most requests the lookup in `forget_if_removed`.
inline fn Receiver.is_recent_and_under_way(self, id: u64) -> Bool {
  open = @images.get(@recent) else return false
  open.incoming.image.id == id and open.incoming.is_under_way()
}

// The store's owner may remove a finished or refused image's map, to have it fetched again. So the
// store is asked before a request gets that verdict from memory.
fn Receiver.forget_if_removed(edit self, request: Request) -> Bool fails S.Failure {
  claim if succeeds and result {
    has_only_closed(old self, self) and has_let_go_of(old self, self, request.header.image.id)
  } else {
    identical(@images, old @images) and identical(@positions, old @positions)
  }

  id = request.header.image.id
  at = @positions.get(id) else return false
  open = @images.get(at) else not_open()
  if open.incoming.is_under_way() { return false }

  // Such an image's blocks get no answer, and a sender that restarts repeats many of them.
  is_refused = open.incoming.refusal() is not none
  if (open.incoming.is_complete() or is_refused) and request.body is :block(_, _) { return false }

  if @store.load_map(id) is not none { return false }
  @forget(at)
  true
}

fn Receiver.forget(edit self, at: Size) {
  claim has_closed(old self, self, at)

  if at >= @images.size { not_open() }
  open = @images.swap_remove(at)
  _ = @positions.swap_remove(open.incoming.image.id)
  if @images.get(at) is some(moved) { @positions[moved.incoming.image.id] = at }
  @store.close(open.incoming.image)
}
