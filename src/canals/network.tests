type FewLocks = Int where 2 <= it <= 120

test "every lock has a route to every market" (locks: FewLocks, seed: Int) {
  network = Network.new(locks, seed)
  for market, goal in network.markets {
    for start in 0..locks {
      var lock = start, legs = 0
      while network.next_leg(lock, market) is some(leg) {
        lock = leg.to
        legs += 1
        expect leg.seconds > 0 and legs < locks
      }

      expect lock == goal
    }
  }
}

test "each market has its own name" {
  expect market_name(0) == "Ashbury"
  expect Set.of(List.filled_by(max_markets, market_name)).size == max_markets
}

// Dijkstra's algorithm in its plainest form, which settles the locks by distance and then by
// number.
fn Network.plain_ways_to(self, goal: Int) -> List<Heading> {
  var ways = List.filled(@sites.size, Heading.north)
  var best = List.filled(@sites.size, Int.max_value()), open = Heap<(Int, Int)>()
  best[goal] = 0
  open.push((0, goal), (a, b) => a < b)
  while open.pop((a, b) => a < b) is some((seconds, lock)) {
    if seconds > best[lock] { continue }
    for heading in Heading.all {
      length = @sites[lock].seconds[Int(heading)]
      other = @neighbor(lock, heading)
      if length > 0 and seconds + length < best[other] {
        best[other] = seconds + length
        ways[other] = opposite(heading)
        open.push((best[other], other), (a, b) => a < b)
      }
    }
  }

  ways
}

test "the routes are those of the plain algorithm, even where they tie" (
  locks: FewLocks,
  seed: Int,
) {
  var network = Network.new(locks, seed)
  for market, goal in network.markets {
    for lock, way in network.plain_ways_to(goal) {
      if lock != goal {
        expect network.next_leg(lock, market)?.to == network.neighbor(lock, way)
      }
    }
  }

  for edit site in network.sites {
    for edit length in site.seconds { length = length.ceil_div(3600) * 3600 }
  }

  expect network.quickest_ways_to(locks / 2) == network.plain_ways_to(locks / 2)
}
