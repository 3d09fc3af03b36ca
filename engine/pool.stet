// Fixed storage for unsorted *chains* of messages, which are written and read a page at a time.
//
// The pages come in *slabs* that a pool only borrows, so that memory can follow the load from one
// worker to another.
import ./event { Envelope, Stamp }

pub const page_size = 16
const slab_bits = 8
pub const slab_size = 1 << slab_bits
const slab_pages = slab_size / page_size

const no_page: u32 = 0xffff_ffff

pub type Slab<Message: Plain> { slots: Box<[Envelope<Message>; slab_size]> }

pub fn Slab.new(filler: Envelope<Message>) -> Slab<Message> {
  Slab { slots: Box.of([filler; slab_size]) }
}

// A stack of slabs that has a place ready for each, so that moving one allocates nothing.
pub type Shelf<Message: Plain> { places: List<Slab<Message>?>, pub readonly size: Size }

pub fn Shelf.empty(capacity: Size) -> Shelf<Message> {
  Shelf { places: List.filled(capacity, none), size: 0 }
}

pub fn Shelf.full(size: Size, filler: Envelope<Message>) -> Shelf<Message> {
  Shelf { places: List.filled_by(size, _ => some(Slab.new(filler))), size }
}

pub fn Shelf.push(edit self, take slab: Slab<Message>) {
  @places[@size] = slab
  @size += 1
}

pub fn Shelf.pop(edit self) -> Slab<Message>? {
  if @size == 0 { return none }
  @size -= 1
  @places[@size].take()
}

inline fn Shelf.slots(self, slab: Int) -> edit [Envelope<Message>; slab_size] {
  (@places[slab] else panic("a page in use is in a slab")).slots.value
}

// All of a chain's pages are full, apart from the newest. `end` is the slot after its newest
// message.
pub data Chain { end: Int = 0, pages: Int = 0 }

pub inline fn Chain.is_empty(self) -> Bool { @pages == 0 }

pub inline fn Chain.size(self) -> Size { @pages * page_size - (-@end & (page_size - 1)) }

inline fn Chain.newest(self) -> u32 {
  if @is_empty() { no_page } else { u32((@end - 1) / page_size) }
}

inline fn Chain.newest_size(self) -> Int { ((@end - 1) & (page_size - 1)) + 1 }

pub type Pool<Message: Plain> {
  slabs: Shelf<Message>,
  links: List<u32>,  // For each page, the next in its chain or among the vacant ones.
  vacant: u32 = no_page,
}

// Returns a pool that has no room until it's given slabs, of which it can take `max_slabs`.
pub fn Pool.new(max_slabs: Size) -> Pool<Message> {
  Pool { slabs: Shelf.empty(max_slabs), links: List.filled(max_slabs * slab_pages, 0) }
}

// Allocates slabs of its own until it has `count`.
pub fn Pool.grow_to(edit self, count: Size, filler: Envelope<Message>) {
  @slabs.places.grow_to(count, none)
  @links.grow_to(count * slab_pages, 0)
  while @slabs.size < count { @add(Slab.new(filler)) }
}

pub inline fn Pool.slab_count(self) -> Size { @slabs.size }

// Adds a message, and calls `if_first` if the chain was empty. That's only tested once for each
// page.
pub inline fn Pool.append(
  edit self,
  edit chain: Chain,
  envelope: Envelope<Message>,
  if_first: fn(),
) {
  var slot = chain.end
  if slot & (page_size - 1) == 0 {
    if chain.is_empty() { if_first() }
    page = @vacant
    @vacant = replace(edit @links[page], chain.newest())
    chain.pages += 1
    slot = Int(page) * page_size
  }

  @slabs.slots(slot >> slab_bits)[slot & (slab_size - 1)] = envelope
  chain.end = slot + 1
}

// Visits a chain's pages, newest first, with the place in the chain at which each starts. If they
// may not be in the cache, it fetches them ahead.
pub inline fn Pool.each_page(
  self,
  chain: Chain,
  is_cold: Bool,
  visit: fn(Size, [Envelope<Message>]),
) {
  var page = chain.newest(), count = chain.newest_size()
  for number in reverse 0..chain.pages {
    older = @links[page]
    if is_cold { @prefetch(older) }
    visit(number * page_size, @page(page)[..count])
    (page, count) = (older, page_size)
  }
}

// Frees a chain as it visits its messages, oldest first. `visit` may add them to other chains.
pub inline fn Pool.drain(
  edit self,
  chain: Chain,
  visit: fn(edit Pool<Message>, Envelope<Message>),
) {
  var page = no_page, older = chain.newest()
  while older != no_page { (page, older) = (older, replace(edit @links[older], page)) }

  var left = chain.size()
  while page != no_page {
    newer = @links[page]
    @prefetch(newer)
    for at in 0..min(left, page_size) { visit(edit self, copy @page(page)[at]) }
    @vacate(page)
    (page, left) = (newer, max(left - page_size, 0))
  }
}

pub fn Pool.free(edit self, chain: Chain) {
  var page = chain.newest()
  while page != no_page {
    older = @links[page]
    @vacate(page)
    page = older
  }
}

// Fills `samples` with stamps from evenly spaced places in a chain.
pub fn Pool.sample(self, chain: Chain, edit samples: [Stamp]) {
  require 0 < samples.size <= chain.size()

  var page = chain.newest(), start = (chain.pages - 1) * page_size
  for i in reverse 0..samples.size {
    at = i * (chain.size() / samples.size)
    while start > at { (page, start) = (@links[page], start - page_size) }
    samples[i] = @page(page)[at - start].stamp
  }
}

// Removes up to `most` messages whose stamps are unwanted, and returns how many it found. The
// search starts at the newest, since only a recent message can be withdrawn.
pub fn Pool.remove_where(
  edit self,
  edit chain: Chain,
  most: Int,
  is_unwanted: fn(Stamp) -> Bool,
) -> Int {
  var page = chain.newest(), count = chain.newest_size(), removed = 0
  while page != no_page {
    older = @links[page]
    for at in reverse 0..count {
      if removed == most { return removed }
      if is_unwanted(@page(page)[at].stamp) {
        newest = @pop(edit chain)
        @page(page)[at] = newest
        removed += 1
      }
    }

    (page, count) = (older, page_size)
  }

  removed
}

fn Pool.pop(edit self, edit chain: Chain) -> Envelope<Message> {
  (page, last) = (chain.newest(), chain.newest_size() - 1)
  chain.end -= 1
  if last == 0 {
    older = Chain { end: (Int(@links[page]) + 1) * page_size, pages: chain.pages - 1 }
    chain = if older.is_empty() { Chain {} } else { older }
    @vacate(page)
  }

  @page(page)[last]
}

pub fn Pool.add(edit self, take slab: Slab<Message>) {
  first = @slabs.size * slab_pages
  @slabs.push(slab)
  for page in reverse first..first + slab_pages { @vacate(u32(page)) }
}

// Gives all but `keep` slabs to `spare`, after emptying them. `chains` has to be all that it holds.
pub fn Pool.shrink_to(edit self, keep: Size, edit chains: [Chain], edit spare: Shelf<Message>) {
  if keep >= @slabs.size { return }

  limit = keep * slab_pages
  var next = replace(edit @vacant, no_page)
  while next != no_page {
    page = replace(edit next, @links[next])
    if page < limit { @vacate(page) }
  }

  for edit chain in chains {
    if chain.is_empty() { continue }
    var page = @move_below(limit, chain.newest())
    chain.end = Int(page) * page_size + chain.newest_size()
    while page != no_page {
      older = @move_below(limit, @links[page])
      @links[page] = older
      page = older
    }
  }

  while @slabs.size > keep and @slabs.pop() is some(slab) { spare.push(slab) }
}

// Returns the page's number, after moving it if that's needed to make it less than `limit`.
fn Pool.move_below(edit self, limit: Int, page: u32) -> u32 {
  if page < limit or page == no_page { return page }
  home = @vacant
  @vacant = replace(edit @links[home], @links[page])
  for at in 0..page_size { @page(home)[at] = copy @page(page)[at] }
  home
}

inline fn Pool.page(self, page: u32) -> edit [Envelope<Message>] {
  @slabs.slots(page / slab_pages).chunk(page % slab_pages, page_size)
}

inline fn Pool.prefetch(self, page: u32) {
  if page == no_page { return }
  slots = @page(page)
  for at in 0..page_size { slots.prefetch(at) }
}

inline fn Pool.vacate(edit self, page: u32) { @links[page] = replace(edit @vacant, page) }
