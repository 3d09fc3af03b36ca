// A made-up continent. Its locks stand on a grid, numbered row by row, so that the engine gives
// each thread a band of neighbors. Some of them are market towns, where all cargo is bound.
import random

// The upper limit keeps the routes to 64 MB.
pub type LockCount = Int where 2 <= it <= 1_000_000

const max_markets = 64
const locks_per_market = 16
const syllables: List<Text> = ["ash", "bel", "cor", "dun", "el", "fen", "gar", "hol"]
const endings: List<Text> = ["bury", "dam", "ford", "haven", "mouth", "port", "sluis", "wick"]

table Heading | dx: Int | dy: Int {
  north       | 0       | -1
  east        | 1       | 0
  south       | 0       | 1
  west        | -1      | 0
}

table opposite(heading: Heading) -> Heading {
  :north => :south
  :east  => :west
  :south => :north
  :west  => :east
}

// `seconds` has the sailing time for each heading, or 0 where there's no canal.
data Site { height: u16, seconds: [u16; 4] = [0; 4] }

// The canal from one lock to the next.
pub data Leg { to: Int, seconds: Int, is_uphill: Bool }

pub type Network {
  columns: Int,
  sites: List<Site>,
  pub readonly markets: List<Int>,   // The lock that each is at.
  routes: List<List<Heading>> = [],  // For each market, the way to it from each lock.
}

pub fn Network.new(locks: LockCount, seed: Int) -> Network {
  var rng = random.new(seed)
  sites = List.filled_by(locks, _ => Site { height: u16(rng.below(400)) })
  market_count = min(locks.ceil_div(locks_per_market), max_markets)
  markets = rng.sample(List.filled_by(locks, lock => lock), market_count)
  var network = Network { columns: locks.isqrt(), sites, markets }

  // Every lock is joined to an earlier one, so all of them are connected.
  for lock in 1..locks {
    has_west = lock % network.columns > 0
    has_north = lock >= network.columns
    choice = rng.below(4)
    if has_west and (choice != 0 or not has_north) { network.dig(lock, :west, edit rng) }
    if has_north and (choice != 1 or not has_west) { network.dig(lock, :north, edit rng) }
  }

  network.routes = network.markets.map(market => network.quickest_ways_to(market))
  network
}

pub fn Network.lock_count(self) -> Size { @sites.size }

// Returns the next leg of the quickest route to a market, or none at the market itself.
pub fn Network.next_leg(self, lock: Int, market: Int) -> Leg? {
  if lock == @markets[market] { return none }
  heading = @routes[market][lock]
  to = @neighbor(lock, heading)
  is_uphill = @sites[to].height > @sites[lock].height
  Leg { to, seconds: @sites[lock].seconds[Int(heading)], is_uphill }
}

pub fn market_name(market: Int) -> Text {
  name = syllables[market % 8] + endings[(market / 8 + market) % 8]
  name[..1].upper_ascii() + name[1..]
}

fn Network.neighbor(self, lock: Int, heading: Heading) -> Int {
  lock + heading.dx + heading.dy * @columns
}

// Digs a canal that takes up to 2 hours to sail. In a flight of locks, it takes only a minute.
fn Network.dig(edit self, lock: Int, heading: Heading, edit rng: random.Rng) {
  seconds = if rng.below(8) == 0 { u16(60) } else { u16(rng.between(20 * 60, 120 * 60)) }
  other = @neighbor(lock, heading)
  @sites[lock].seconds[Int(heading)] = seconds
  @sites[other].seconds[Int(opposite(heading))] = seconds
}

// This is Dijkstra's algorithm.
fn Network.quickest_ways_to(self, goal: Int) -> List<Heading> {
  var ways = List.filled(@sites.size, Heading.north)
  var best = List.filled(@sites.size, Int.max_value()), open = Heap<(Int, Int)>()
  best[goal] = 0
  open.push((0, goal), (a, b) => a < b)
  while open.pop((a, b) => a < b) is some((seconds, lock)) {
    if seconds > best[lock] { continue }
    for heading in Heading.all {
      length = @sites[lock].seconds[Int(heading)]
      other = @neighbor(lock, heading)
      if length > 0 and seconds + length < best[other] {
        best[other] = seconds + length
        ways[other] = opposite(heading)
        open.push((best[other], other), (a, b) => a < b)
      }
    }
  }

  ways
}
