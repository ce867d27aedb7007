// Holds the datagrams that are on a simulated line, back to back in pages that are used again.
//
// A fast, long line holds far more than the processor's caches do, so this costs about as much as
// moving the bytes, and nothing is allocated for a datagram. Each has its size and its state in
// front.
//
// Checksums are the only work that touches every byte. So they wait until a page is full or one of
// its datagrams is wanted, and are then made and checked on all cores, in one trip through memory.
import parallel
import ./wire

pub type Spool {
  pages: List<Page> = [Page {}],
  open: u32 = 0,  // The page that's being filled.
  free: List<u32> = [],

  // Where each core's share of the open page starts, from its first unsealed datagram on.
  shares: List<Int> = [],
}

// `held` counts the datagrams in ..used that haven't been removed.
type Page { bytes: List<u8> = [], used: Size = 0, held: Size = 0 }

pub data Slot { page: u32, at: u32 }

// An `unsealed` datagram has room for a checksum, and an `intact` one has one that was found right.
pub table State | code: u8 {
  unsealed      | 0
  sealed        | 1
  intact        | 2
}

const state_offset = 8
const prefix_size = 9
const share_size = 1 << 16

// A line that carries little only needs small pages, so they double up to the largest, which fits
// in a core's own cache. A datagram that's larger still gets a page to itself.
const smallest_page = 1 << 12
const doublings = 8
const largest_page = smallest_page << doublings

// How many datagrams ahead their first bytes are fetched into the cache.
const lookahead = 8

pub fn Spool.new() -> Spool { Spool {} }

// Writes a draft, which is a datagram that the next draft replaces unless `keep` is called.
pub inline fn Spool.write_draft<E>(edit self, size: Size, state: State, fill: fn(edit [u8]) fails E)
    fails E {
  if not @pages[@open].has_room_for(size) { @turn_page(size) }

  edit page = @pages[@open]
  page.prefetch_after(page.used, size)
  page.bytes.store_le64(page.used, u64(size))
  page.bytes[page.used + state_offset] = state.code
  start = page.used + prefix_size
  fill(edit page.bytes[start..start + size])
}

// Lets the draft be copied or changed. It's sealed first, and only checked afterward.
pub fn Spool.edit_draft(edit self, change: fn(edit [u8])) {
  edit page = @pages[@open]
  if page.is_at(page.used, :unsealed) { wire.seal_in_place(edit page.datagram_at(page.used)) }
  page.bytes[page.used + state_offset] = State.sealed.code
  change(edit page.datagram_at(page.used))
}

pub inline fn Spool.keep(edit self) -> Slot {
  edit page = @pages[@open]
  slot = Slot { page: @open, at: u32(page.used) }
  starts_share = match @shares.last() {
    some(start) => page.used - start >= share_size
    none => page.is_at(page.used, :unsealed)
  }

  if starts_share { @shares.push(page.used) }
  page.used += prefix_size + page.size_at(page.used)
  page.held += 1
  slot
}

// Removes a datagram, which is then sealed and can be read until the next draft.
pub inline fn Spool.remove(edit self, slot: Slot) {
  if @pages[slot.page].is_at(slot.at, :unsealed) { @seal_and_check() }

  edit page = @pages[slot.page]
  page.prefetch_after(slot.at, page.size_at(slot.at))
  page.held -= 1
  if page.held > 0 { return }

  page.used = 0
  if slot.page != @open { @free.push(slot.page) }
}

pub inline fn Spool.datagram(self, slot: Slot) -> [u8] { @pages[slot.page].datagram_at(slot.at) }

// Returns what `wire.unseal` would, if the datagram has already been found intact.
pub inline fn Spool.checked_contents(self, slot: Slot) -> [u8]? {
  if not @pages[slot.page].is_at(slot.at, :intact) { return none }
  datagram = @datagram(slot)
  datagram[..datagram.size - wire.checksum_size]
}

fn Spool.seal_and_check(edit self) {
  edit page = @pages[@open]
  if @shares.size > 1 {
    @shares.push(page.used)
    parallel.parts(edit page.bytes, @shares, (_, edit share) => seal_and_check_share(edit share))
  } else if @shares.first() is some(start) {
    seal_and_check_share(edit page.bytes[start..page.used])
  }

  @shares.clear()
}

fn seal_and_check_share(edit share: [u8]) {
  var at: Size = 0, fetched: Size = 0
  while at < share.size {
    start = at + prefix_size
    end = start + Size(share.load_le64(at))

    // Half of the fetching goes before each checksum, to keep the memory busy during both.
    fetch_up_to(share, (at + end) / 2 + fetch_distance, edit fetched)
    if share[at + state_offset] == State.unsealed.code {
      wire.seal_in_place(edit share[start..end])
    }

    fetch_up_to(share, end + fetch_distance, edit fetched)
    state: State = if wire.is_intact(share[start..end]) { :intact } else { :sealed }
    share[at + state_offset] = state.code
    at = end
  }
}

const fetch_distance = 4096

inline fn fetch_up_to(bytes: [u8], end: Int, edit fetched: Size) {
  while fetched < min(end, bytes.size) {
    bytes.prefetch(fetched)
    fetched += 64
  }
}

// The page that was freed last is the likeliest to be in the cache.
fn Spool.turn_page(edit self, size: Size) {
  @seal_and_check()
  if @pages[@open].held > 0 {
    @open = @free.pop() else {
      @pages.push(Page {})
      u32(@pages.size - 1)
    }
  }

  edit page = @pages[@open]
  if not page.has_room_for(size) {
    usual = smallest_page << min(Int(@open), doublings)
    page.bytes = List.filled(max(usual, prefix_size + size), 0)
  }
}

inline fn Page.has_room_for(self, size: Size) -> Bool {
  @used < largest_page and prefix_size + size <= @bytes.size - @used
}

inline fn Page.is_at(self, at: Size, state: State) -> Bool {
  @bytes[at + state_offset] == state.code
}

inline fn Page.size_at(self, at: Size) -> Size { Size(@bytes.load_le64(at)) }

inline fn Page.datagram_at(self, at: Size) -> edit [u8] {
  @bytes[at + prefix_size..at + prefix_size + @size_at(at)]
}

// Guesses that the datagrams after this one are of the same size.
inline fn Page.prefetch_after(self, at: Size, size: Size) {
  ahead = at + lookahead * (prefix_size + size)
  @bytes.prefetch(ahead)
  @bytes.prefetch(ahead + 63)
}
