// The rollers that carry ink from the keys to the plate. With each sheet, a strip's film gains what
// its key let through a while ago, loses some to the paper and some to the fountain, and trades
// some with its neighbors.
//
// A strip's coverage is the share of it that takes ink, from 0 to 1.
import random
import ./blade { KeyCount, Opening }
import ./refusal { Refusal }

const travel_sheets = 10      // How long ink takes to get from a key to the plate.
const feed_per_step = 0.0003  // The film that a key adds per sheet, for each step that it's open.

// These are shares of a strip's film, per sheet.
const solid_take = 0.18  // What the paper takes, if the whole strip is covered.
const backflow = 0.06    // What goes back to the fountain.
const bleed = 0.05       // What goes to each neighbor.

// Ink that bleeds further than this many strips is too little to show in a reading.
pub const bleed_reach = 6

// This many sheets after a change, every strip is within one reading of where it will end. The
// slowest case is a blank strip that has to drain from fully open, by backflow alone.
pub const settle_sheets = travel_sheets + 140

// This many after it, the ink is at rest: what's left to come is under a ten-thousandth of a
// reading.
pub const rest_sheets = 2 * settle_sheets

// How far, in percent, a key may feed more or less than it should.
pub type Wear = Int where 0 <= it <= 25

pub type Rollers {
  pub readonly film: List<F64>,
  in_transit: Deque<List<F64>>,  // The film that each key fed for recent sheets, oldest first.
  feed_factors: List<F64>,       // Each key's wear, which the controls don't get to see.
}
  claim @feed_factors.size == @film.size

pub spec fn has_same_wear(before: Rollers, after: Rollers) -> Bool {
  identical(after.feed_factors, before.feed_factors)
}

pub spec fn Rollers.is_unworn(self, key: Size) -> Bool {
  key < @feed_factors.size and @feed_factors[key] == 1.0
}

// That key has no wear. The other keys have what they had, and all the ink is where it was.
pub spec fn repairs_one_key(before: Rollers, after: Rollers, key: Size) -> Bool {
  after.is_unworn(key)
    and identical(after, Rollers { ..before, feed_factors: after.feed_factors })
    and every i, factor in before.feed_factors {
      i == key or identical(after.feed_factors[i], factor)
    }
}

// The rollers start clean. The seed picks how each key is worn.
pub fn Rollers.new(key_count: KeyCount, wear: Wear, seed: Int) -> Rollers {
  var rng = random.new(seed), feed_factors = List<F64>(), in_transit = Deque<List<F64>>()
  for _ in 0..key_count {
    feed_factors.push(1.0 + F64(wear) / 100.0 * (2.0 * rng.float() - 1.0))
  }

  for _ in 0..travel_sheets { in_transit.push_back(List.filled(key_count, 0.0)) }

  Rollers { film: List.filled(key_count, 0.0), in_transit, feed_factors }
}

// Takes away a key's wear, and returns true if it had any. The ink that it has fed stays as it is.
pub fn Rollers.service(edit self, key: Size) -> Bool {
  claim succeeds == (key < old @film.size)
  claim if succeeds {
    repairs_one_key(old self, self, key) and result == not (old self).is_unworn(key)
  } else {
    identical(self, old self)
  }

  if key >= @feed_factors.size { fail Refusal.no_such_key }
  replace(edit @feed_factors[key], 1.0) != 1.0
}

// Turns the rollers by one sheet.
pub fn Rollers.turn(edit self, openings: [Opening], coverage: [F64]) {
  require openings.size == @film.size and coverage.size == @film.size
  claim has_same_wear(old self, self)

  // An unworn key feeds just what its opening calls for.
  claim @in_transit.last() is some(latest) and every key, opening in openings {
    if @is_unworn(key) {
      key < latest.size and latest[key] == F64(opening) * feed_per_step
    }
  }

  var fed = @in_transit.pop_front() else panic("there's a list for each sheet of travel")
  last = @film.size - 1
  next = List.filled_by(@film.size, i => {
    // No ink bleeds off the ends of the rollers.
    (left, here, right) = (@film[max(i - 1, 0)], @film[i], @film[min(i + 1, last)])
    here + fed[i] - loss(coverage[i]) * here + bleed * (left + right - 2.0 * here)
  })

  @film = next

  // That ink has arrived, so its list is reused for the ink that leaves the keys now.
  for i, opening in openings { fed[i] = F64(opening) * feed_per_step * @feed_factors[i] }

  @in_transit.push_back(fed)
}

fn loss(coverage: F64) -> F64 { backflow + solid_take * coverage }

// Returns the film that unworn keys would end up giving, if they were left at these openings.
// That's where each strip's gains equal its losses, a tridiagonal system that Thomas's algorithm
// solves.
pub fn steady_film(openings: [Opening], coverage: [F64]) -> List<F64> {
  require openings.size == coverage.size

  // After the first pass, strip i's film is film[i] + shares[i] times the next strip's.
  var film = List<F64>(), shares = List<F64>(), left_film = 0.0, left_share = 0.0
  for i, opening in openings {
    neighbors = min(i, 1) + min(openings.size - 1 - i, 1)
    outflow = loss(coverage[i]) + bleed * (F64(neighbors) - left_share)
    left_film = (F64(opening) * feed_per_step + bleed * left_film) / outflow
    left_share = bleed / outflow
    film.push(left_film)
    shares.push(left_share)
  }

  for i in reverse 1..film.size { film[i - 1] += shares[i - 1] * film[i] }

  film
}
