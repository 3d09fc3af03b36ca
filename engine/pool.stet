// Fixed storage for unsorted *chains* of messages, which are written and read a page at a time.
//
// The pages come in *slabs* that a pool only borrows, so that memory can follow the load from one
// worker to another.
import ./event { Envelope, Stamp }

pub const page_size = 16
const slab_pages = 16
pub const slab_size = slab_pages * page_size

const no_page: u32 = 0xffff_ffff

pub type Slab<Message: Plain> { pages: Box<[[Envelope<Message>; page_size]; slab_pages]> }

pub fn Slab.new(filler: Envelope<Message>) -> Slab<Message> {
  Slab { pages: Box.of([[filler; page_size]; slab_pages]) }
}

// All of a chain's pages are full, apart from the newest.
pub data Chain { newest: u32 = no_page, size: Size = 0 }

pub type Pool<Message: Plain> {
  slabs: List<Slab<Message>>,
  links: List<u32>,  // For each page, the next in its chain or among the vacant ones.
  vacant: u32 = no_page,
}

// Returns a pool that has no room until it's given slabs. It allocates no more for `max_slabs`.
pub fn Pool.new(max_slabs: Size) -> Pool<Message> {
  var slabs = List<Slab<Message>>()
  slabs.reserve_exact(max_slabs)
  Pool { slabs, links: List.filled(max_slabs * slab_pages, 0) }
}

pub inline fn Pool.slab_count(self) -> Size { @slabs.size }

pub inline fn Pool.append(edit self, edit chain: Chain, envelope: Envelope<Message>) {
  at = chain.size % page_size
  if at == 0 {
    page = @vacant
    @vacant = replace(edit @links[page], chain.newest)
    chain.newest = page
  }

  @page(chain.newest)[at] = envelope
  chain.size += 1
}

// Visits a chain's messages, newest first.
pub inline fn Pool.each(self, chain: Chain, visit: fn(Envelope<Message>)) {
  var page = chain.newest, count = (chain.size + page_size - 1) % page_size + 1
  while page != no_page {
    older = @links[page]
    @prefetch(older)
    for envelope in reverse @page(page)[..count] { visit(envelope) }
    (page, count) = (older, page_size)
  }
}

// Frees a chain as it visits its messages, oldest first. `visit` may add them to other chains.
pub inline fn Pool.drain(
  edit self,
  chain: Chain,
  visit: fn(edit Pool<Message>, Envelope<Message>),
) {
  var page = no_page, older = chain.newest
  while older != no_page { (page, older) = (older, replace(edit @links[older], page)) }

  var left = chain.size
  while page != no_page {
    newer = @links[page]
    @prefetch(newer)
    for at in 0..min(left, page_size) { visit(edit self, copy @page(page)[at]) }
    @vacate(page)
    (page, left) = (newer, max(left - page_size, 0))
  }
}

pub fn Pool.free(edit self, chain: Chain) {
  var page = chain.newest
  while page != no_page {
    older = @links[page]
    @vacate(page)
    page = older
  }
}

// Fills `samples` with stamps from evenly spaced places in a chain.
pub fn Pool.sample(self, chain: Chain, edit samples: [Stamp]) {
  require 0 < samples.size <= chain.size

  var page = chain.newest, start = (chain.size - 1) / page_size * page_size
  for i in reverse 0..samples.size {
    at = i * (chain.size / samples.size)
    while start > at { (page, start) = (@links[page], start - page_size) }
    samples[i] = @page(page)[at - start].stamp
  }
}

// Removes the message that has this stamp, and returns false if there's none. The search starts at
// the newest, since only a recent message can be withdrawn.
pub fn Pool.remove(edit self, edit chain: Chain, stamp: Stamp) -> Bool {
  last = (chain.size + page_size - 1) % page_size
  var page = chain.newest, count = last + 1
  while page != no_page {
    if @page(page)[..count].find_where(each => each.stamp == stamp) is some(at) {
      @page(page)[at] = copy @page(chain.newest)[last]
      chain.size -= 1
      if last == 0 { @vacate(replace(edit chain.newest, @links[chain.newest])) }
      return true
    }

    (page, count) = (@links[page], page_size)
  }

  false
}

pub fn Pool.add(edit self, take slab: Slab<Message>) {
  first = @slabs.size * slab_pages
  @slabs.push(slab)
  @links.grow_to(first + slab_pages, 0)
  for page in reverse first..first + slab_pages { @vacate(u32(page)) }
}

// Gives all but `keep` slabs to `spare`, after emptying them. `chains` has to be all that it holds.
pub fn Pool.shrink_to(
  edit self,
  keep: Size,
  edit chains: [Chain],
  edit spare: List<Slab<Message>>,
) {
  if keep >= @slabs.size { return }

  limit = keep * slab_pages
  var next = replace(edit @vacant, no_page)
  while next != no_page {
    page = replace(edit next, @links[next])
    if page < limit { @vacate(page) }
  }

  for edit chain in chains {
    chain.newest = @move_below(limit, chain.newest)
    var page = chain.newest
    while page != no_page {
      older = @move_below(limit, @links[page])
      @links[page] = older
      page = older
    }
  }

  while @slabs.size > keep and @slabs.pop() is some(slab) { spare.push(slab) }
}

// Returns the page's number, after moving it if that's needed to make it less than `limit`.
fn Pool.move_below(edit self, limit: Int, page: u32) -> u32 {
  if page < limit or page == no_page { return page }
  home = @vacant
  @vacant = replace(edit @links[home], @links[page])
  @page(home) = copy @page(page)
  home
}

inline fn Pool.page(self, page: u32) -> edit [Envelope<Message>; page_size] {
  @slabs[page / slab_pages].pages.value[page % slab_pages]
}

inline fn Pool.prefetch(self, page: u32) {
  if page == no_page { return }
  for at in 0..page_size { @page(page).prefetch(at) }
}

inline fn Pool.vacate(edit self, page: u32) { @links[page] = replace(edit @vacant, page) }
