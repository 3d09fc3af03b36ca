// A made-up continent. Its locks stand on a grid, numbered row by row, so that the engine gives
// each thread a band of neighbors. Some of them are market towns, where all cargo is bound.
import parallel
import random

// The upper limit keeps the sites to 32 MB.
pub type LockCount = Int where 2 <= it <= 1_000_000

const max_markets = 64
const locks_per_market = 16
const syllables: List<Text> = ["ash", "bel", "cor", "dun", "el", "fen", "gar", "hol"]
const endings: List<Text> = ["bury", "dam", "ford", "haven", "mouth", "port", "sluis", "wick"]

table Heading | dx: Int | dy: Int {
  north       | 0       | -1
  east        | 1       | 0
  south       | 0       | 1
  west        | -1      | 0
}

table opposite(heading: Heading) -> Heading {
  :north => :south
  :east  => :west
  :south => :north
  :west  => :east
}

const longest_leg = 120 * 60
pub const shortest_leg = 60
const bucket_count = 128  // They have to cover more than the longest leg.

// All that a barge needs to know at one lock. It's kept small and together, to stay in the cache.
data Site {
  seconds: [u16; 4] = [0; 4],  // The sailing time for each heading, or 0 where there's no canal.
  ways: [u8; max_markets / 4] = [0; max_markets / 4],  // Two bits for the heading to each market.
  uphill: u8 = 0,  // A bit for each heading.
}

// The canal from one lock to the next.
pub data Leg { to: Int, seconds: Int, is_uphill: Bool }

pub type Network {
  steps: [Int; 4],  // What each heading adds to a lock's number.
  sites: List<Site>,
  pub readonly markets: List<Int>,  // The lock that each is at.
}

pub fn Network.new(locks: LockCount, seed: Int) -> Network {
  var rng = random.new(seed), steps = [0; 4]
  heights = List.filled_by(locks, _ => u16(rng.below(400)))
  market_count = min(locks.ceil_div(locks_per_market), max_markets)
  markets = rng.sample(List.filled_by(locks, lock => lock), market_count)
  columns = locks.isqrt()
  for heading in Heading.all { steps[Int(heading)] = heading.dx + heading.dy * columns }
  var network = Network { steps, sites: List.filled(locks, Site {}), markets }

  // Every lock is joined to an earlier one, so all of them are connected.
  for lock in 1..locks {
    has_west = lock % columns > 0
    has_north = lock >= columns
    choice = rng.below(4)
    if has_west and (choice != 0 or not has_north) { network.dig(lock, :west, heights, edit rng) }
    if has_north and (choice != 1 or not has_west) { network.dig(lock, :north, heights, edit rng) }
  }

  // Four markets share each byte of a site's ways.
  groups = parallel.map(network.markets.chunks(4).list(), goals => network.packed_ways_to(goals))
  for lock, edit site in network.sites {
    for group, ways in groups { site.ways[group] = ways[lock] }
  }

  network
}

pub fn Network.lock_count(self) -> Size { @sites.size }

// Returns the next leg of the quickest route to a market, or none at the market itself.
pub inline fn Network.next_leg(self, lock: Int, market: Int) -> Leg? {
  if lock == @markets[market] { return none }
  site = @sites[lock]
  way = Int(site.ways[market >> 2] >> (2 * (market & 3))) & 3
  Leg {
    to: lock + @steps[way],
    seconds: site.seconds[way],
    is_uphill: (site.uphill >> way) & 1 == 1,
  }
}

pub fn market_name(market: Int) -> Text {
  name = syllables[market % 8] + endings[(market / 8 + market) % 8]
  name[..1].upper_ascii() + name[1..]
}

inline fn Network.neighbor(self, lock: Int, heading: Heading) -> Int { lock + @steps[Int(heading)] }

// Digs a canal that takes up to 2 hours to sail. In a flight of locks, it takes only a minute.
fn Network.dig(edit self, lock: Int, heading: Heading, heights: [u16], edit rng: random.Rng) {
  seconds = u16(if rng.below(8) == 0 { shortest_leg } else { rng.between(20 * 60, longest_leg) })
  other = @neighbor(lock, heading)
  for (from, to, way) in [(lock, other, heading), (other, lock, opposite(heading))] {
    @sites[from].seconds[Int(way)] = seconds
    @sites[from].uphill |= u8(heights[to] > heights[from]) << Int(way)
  }
}

// Returns a byte for each lock, with two bits for its heading to each of up to four goals.
fn Network.packed_ways_to(self, goals: [Int]) -> List<u8> {
  var packed = List.filled(@sites.size, u8(0))
  for i, goal in goals {
    for lock, way in @quickest_ways_to(goal) { packed[lock] |= u8(Int(way) << (2 * i)) }
  }

  packed
}

// This is Dijkstra's algorithm, with a ring of buckets for its queue. No leg is shorter than a
// bucket, so the order within one doesn't matter. Of two routes that tie, it takes the one whose
// next lock is nearer the goal, or else has the lower number.
fn Network.quickest_ways_to(self, goal: Int) -> List<Heading> {
  var ways = List.filled(@sites.size, Heading.north)
  var best = List.filled(@sites.size, Int.max_value()), is_done = List.filled(@sites.size, false)
  var buckets = List.filled(bucket_count, List<u32>())
  var due = List<u32>()
  var left = @sites.size
  var at = 0
  best[goal] = 0
  buckets[0].push(u32(goal))
  while left > 0 {
    swap(edit due, edit buckets[at % bucket_count])
    for lock in due {
      if replace(edit is_done[lock], true) { continue }
      left -= 1
      for heading in Heading.all {
        length = @sites[lock].seconds[Int(heading)]
        if length == 0 { continue }
        (other, seconds) = (@neighbor(lock, heading), best[lock] + length)
        if seconds < best[other] {
          best[other] = seconds
          ways[other] = opposite(heading)
          buckets[seconds / shortest_leg % bucket_count].push(u32(other))
        } else if seconds == best[other] {
          rival = @neighbor(other, ways[other])
          if (best[lock], Int(lock)) < (best[rival], rival) { ways[other] = opposite(heading) }
        }
      }
    }

    due.clear()
    at += 1
  }

  ways
}
