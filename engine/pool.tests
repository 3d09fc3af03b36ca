import random

fn numbered(serial: Int) -> Envelope<Int> {
  Envelope { stamp: Stamp.new(0, 0, 0, serial), to: 0, message: serial }
}

fn messages(pool: Pool<Int>, chain: Chain) -> List<Int> {
  var found = List<Int>()
  pool.each_page(chain, true, (start, page) => {
    found = page.map(envelope => envelope.message) + found
    expect start + found.size == chain.size()
  })

  found
}

test "chains agree with lists while slabs come and go" (seed: u32) {
  var rng = random.new(seed), pool = Pool<Int>.new(4), spare = Shelf<Int>.full(4, numbered(0))
  var chains = [Chain {}; 3], lists = List.filled(3, List<Int>())
  for step in 0..900 {
    // Each chain may have a page that's partly used, and a drain needs one more.
    slabs = (lists.sum(list => list.size) + 5 * page_size).ceil_div(slab_size)
    pool.shrink_to(slabs, edit chains, edit spare)
    while pool.slab_count() < slabs { pool.add(spare.pop() else panic("four are enough")) }

    (a, b) = (rng.below(3), rng.below(3))
    if lists[a].is_empty() or rng.below(8) < (if step < 500 { 7 } else { 1 }) {
      pool.append(edit chains[a], numbered(step), () => {})
      lists[a].push(step)
    } else if rng.below(10) > 0 {
      stamp = numbered(lists[a].swap_remove(rng.below(lists[a].size))).stamp
      for found in [1, 0] {
        expect pool.remove_where(edit chains[a], 1, each => each == stamp) == found
      }
    } else {
      drained = replace(edit chains[a], Chain {})
      pool.drain(drained, (edit same, envelope) => same.append(edit chains[b], envelope, () => {}))
      moved = lists[a].take()
      lists[b].append(moved)
    }

    expect messages(pool, chains[a]) == lists[a] and messages(pool, chains[b]) == lists[b]
  }
}

test "many messages are removed in one search, newest first" {
  var pool = Pool<Int>.new(1), chain = Chain {}
  pool.add(Slab.new(numbered(0)))
  all = List.filled_by(each(48, 49), serial => serial)
  for serial in all {
    pool.append(edit chain, numbered(serial), () => {})
  }

  (spacing, most) = (each(1, 2, 16), each(0, 20, 99))
  gone = copy all.filter(serial => serial % spacing == 0).last_items(most)
  expect pool.remove_where(edit chain, most, stamp => stamp.serial % spacing == 0) == gone.size
  expect messages(pool, chain).sorted() == all.filter(serial => not gone.has(serial))
}

test "samples are spread over a chain, and a freed chain's pages can be used again" {
  var pool = Pool<Int>.new(1), samples = [Stamp.first(); 3]
  pool.add(Slab.new(numbered(0)))
  for _ in 0..2 {
    var chain = Chain {}
    for serial in 0..250 {
      pool.append(edit chain, numbered(serial), () => {})
    }

    pool.sample(chain, edit samples)
    expect samples.map(stamp => stamp.serial) == [0, 83, 166]
    pool.free(chain)
  }
}
