// Holds the datagrams that are on a simulated line, back to back in pages that are used again.
//
// A fast, long line holds far more than a core's caches do, so waiting for memory is most of its
// cost. Each byte is waited for once: a datagram is fetched shortly before it arrives, and new ones
// go where others have just been read.

pub type Spool {
  // The pages are parts of one list, because only a long list gets the system's huge pages. Before
  // each datagram come its size (8) and its page's number (4).
  bytes: List<u8> = [],
  pages: List<Page> = [],
  free: List<Size> = [],

  // The page that's being filled, and the part of `bytes` that's left in it.
  open: Size = 0,
  next: Size = 0,
  end: Size = 0,

  // The part of `bytes` that's still to be fetched into the cache.
  fetched: Size = 0,
  fetch_end: Size = 0,
}

// `held` counts the datagrams that haven't been removed.
type Page { start: Size, end: Size, held: Size = 0 }

pub type Slot { at: Size }

const prefix_size = 12
const cache_line = 64

// A line that carries little only needs small pages, so they grow from the first size to the usual.
const first_page = 1 << 8
const usual_page = 1 << 16

pub fn Spool.new() -> Spool { Spool {} }

// Writes a draft, which is a datagram that the next draft replaces unless `keep` is called.
pub inline fn Spool.write_draft<E>(edit self, size: Size, fill: fn(edit [u8]) fails E) fails E {
  if @next + prefix_size + size > @end { @turn_page(prefix_size + size) }

  edit record = @bytes[@next..@next + prefix_size + size]
  record.store_le64(0, u64(size))
  record.store_le32(8, u32(@open))
  fill(edit record[prefix_size..])
}

pub inline fn Spool.draft(self) -> edit [u8] { @datagram(Slot { at: @next }) }

pub inline fn Spool.keep(edit self) -> Slot {
  slot = Slot { at: @next }
  @pages[@open].held += 1
  @next += prefix_size + @size_of(slot)
  slot
}

// Removes a datagram. Its bytes can be read until the next draft.
pub inline fn Spool.remove(edit self, slot: Slot) {
  number: Size = @bytes.load_le32(slot.at + 8)
  edit page = @pages[number]
  page.held -= 1
  if page.held > 0 { return }
  if number == @open { @next = page.start } else { @free.push(number) }
}

pub inline fn Spool.datagram(self, slot: Slot) -> edit [u8] {
  @bytes[slot.at + prefix_size..slot.at + prefix_size + @size_of(slot)]
}

inline fn Spool.size_of(self, slot: Slot) -> Size { Size(@bytes.load_le64(slot.at)) }

// Starts to fetch a datagram that will soon be read. Its own size isn't in the cache yet, so it's
// taken to be as large as `like`.
pub inline fn Spool.expect_soon(edit self, slot: Slot, like: Slot) {
  @fetch_share(1)
  @fetched = slot.at - slot.at % cache_line
  @fetch_end = slot.at + prefix_size + @size_of(like)
  @fetch_share(3)
}

// A core stalls if it asks for too much at once, so the fetching is spread between other work.
// This asks for one of `shares` equal shares of what's left.
pub inline fn Spool.fetch_share(edit self, shares: Int) {
  require shares >= 1

  end = @fetched + (@fetch_end - @fetched) / shares
  var at = @fetched
  while at < end {
    @bytes.prefetch(at)
    at += cache_line
  }

  @fetched = at
}

fn Spool.turn_page(edit self, needed: Size) {
  if @pages.get(@open)?.held == 0 { @free.push(@open) }

  // The page that was freed last is the likeliest to be in the cache.
  @open = match @free.find_last_where(page => @pages[page].end - @pages[page].start >= needed) {
    some(at) => @free.remove(at)
    none => @add_page(needed)
  }

  (@next, @end) = (@pages[@open].start, @pages[@open].end)
}

// Datagrams of the size that's needed now fill the page exactly. A very large size is rounded up,
// or each one that's a little larger than the last would leave a page behind.
fn Spool.add_page(edit self, needed: Size) -> Size {
  start = @bytes.size
  size = if needed <= usual_page {
    min(start + first_page, usual_page).round_up(needed)
  } else {
    needed.round_up((1 << u64(needed).bit_width()) / 64)
  }

  @bytes.grow_by(size, 0)
  @pages.push(Page { start, end: @bytes.size })
  @pages.size - 1
}
