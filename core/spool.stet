// Holds the datagrams that are on a simulated line, back to back in pages that are used again.
//
// A fast, long line holds far more than the processor's caches do, so this costs about as much as
// moving the bytes, and nothing is allocated for a datagram. Each has its size in front of it.

pub type Spool {
  pages: List<Page> = [Page {}],
  open: u32 = 0,  // The page that's being filled.
  free: List<u32> = [],
}

// `held` counts the datagrams in ..used that haven't been removed.
type Page { bytes: List<u8> = [], used: Size = 0, held: Size = 0 }

pub data Slot { page: u32, at: u32 }

const prefix_size = 8

// A line that carries little only needs small pages, so they double up to the largest, which fits
// in a core's own cache. A datagram that's larger still gets a page to itself.
const smallest_page = 1 << 12
const doublings = 8
const largest_page = smallest_page << doublings

// How many datagrams ahead their first bytes are fetched into the cache.
const lookahead = 8

pub fn Spool.new() -> Spool { Spool {} }

// Writes a draft, which is a datagram that the next draft replaces unless `keep` is called.
pub inline fn Spool.write_draft<E>(edit self, size: Size, fill: fn(edit [u8]) fails E) fails E {
  if not @pages[@open].has_room_for(size) { @turn_page(size) }

  edit page = @pages[@open]
  page.prefetch_after(page.used, size)
  page.bytes.store_le64(page.used, u64(size))
  start = page.used + prefix_size
  fill(edit page.bytes[start..start + size])
}

pub inline fn Spool.draft(self) -> edit [u8] { @pages[@open].datagram_at(@pages[@open].used) }

pub inline fn Spool.keep(edit self) -> Slot {
  edit page = @pages[@open]
  slot = Slot { page: @open, at: u32(page.used) }
  page.used += prefix_size + page.size_at(page.used)
  page.held += 1
  slot
}

// Removes a datagram. Its bytes can be read until the next draft.
pub inline fn Spool.remove(edit self, slot: Slot) {
  edit page = @pages[slot.page]
  page.prefetch_after(slot.at, page.size_at(slot.at))
  page.held -= 1
  if page.held > 0 { return }

  page.used = 0
  if slot.page != @open { @free.push(slot.page) }
}

pub inline fn Spool.datagram(self, slot: Slot) -> [u8] { @pages[slot.page].datagram_at(slot.at) }

// The page that was freed last is the likeliest to be in the cache.
fn Spool.turn_page(edit self, size: Size) {
  if @pages[@open].held > 0 {
    @open = @free.pop() else {
      @pages.push(Page {})
      u32(@pages.size - 1)
    }
  }

  edit page = @pages[@open]
  if not page.has_room_for(size) {
    usual = smallest_page << min(Int(@open), doublings)
    page.bytes = List.filled(max(usual, prefix_size + size), 0)
  }
}

inline fn Page.has_room_for(self, size: Size) -> Bool {
  @used < largest_page and prefix_size + size <= @bytes.size - @used
}

inline fn Page.size_at(self, at: Size) -> Size { Size(@bytes.load_le64(at)) }

inline fn Page.datagram_at(self, at: Size) -> edit [u8] {
  @bytes[at + prefix_size..at + prefix_size + @size_at(at)]
}

// Guesses that the datagrams after this one are of the same size.
inline fn Page.prefetch_after(self, at: Size, size: Size) {
  ahead = at + lookahead * (prefix_size + size)
  @bytes.prefetch(ahead)
  @bytes.prefetch(ahead + 63)
}
