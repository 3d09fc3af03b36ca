type FewLocks = Int where 2 <= it <= 120

test "every lock has a route to every market" (locks: FewLocks, seed: Int) {
  network = Network.new(locks, seed)
  for market, goal in network.markets {
    for start in 0..locks {
      var lock = start, legs = 0
      while network.next_leg(lock, market) is some(leg) {
        lock = leg.to
        legs += 1
        expect leg.seconds > 0 and legs < locks
      }

      expect lock == goal
    }
  }
}

test "each market has its own name" {
  expect market_name(0) == "Ashbury"
  expect Set.of(List.filled_by(max_markets, market_name)).size == max_markets
}
