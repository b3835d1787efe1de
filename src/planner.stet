// Chooses the openings that bring a sheet nearest to its pages' colors.
//
// The film is linear in the openings, and the cost is convex in the film, so the planner only has
// to go downhill. It tries moves of a shrinking size, and keeps each one that lowers the cost. Keys
// only move in whole steps, so if that leaves a strip out, it tries moving them all at once.
//
// But the way down can be too narrow for such moves, and the lowest cost can leave a loose strip
// out. So each strip that's still out gets a rescue, which solves for a move that brings it in.
import ./blade { Blade, fully_open, has_same_locks, keeps_locked_keys, Opening }
import ./density { film_for, to_float }
import ./layout { Layout, Window }
import ./rollers { bleed_reach }
import ./simplex { Limit }

const step_sizes = [256, 128, 64, 32, 16, 8, 4, 2, 1]
const max_sweeps = 200  // This bounds the work for each step size. A few are usually enough.

// When all the keys move at once, each makes one of these moves. That's slow to work out, so it's
// only repeated while it saves this share of the cost, which it won't if a sheet can't be printed.
const joint_steps = [0, 1, -1, 2, -2, 3, -3, 9, -9]
const least_gain = 0.003

// A density may be this far outside a window, and still be read as inside it.
const rounding = 0.005

// Past this share of the way from a strip's aim to its limit, the cost climbs steeply. So a strip
// that has room to spare gives way to a neighbor that has none.
const near_limit = 0.8
const limit_weight = 400.0

// Past the limit, the cost goes on in a straight line. If it kept curving, a strip that can't be
// saved would drag good ones out of tolerance, and their pages would be blamed too.
const slope_past_limit = 2.0 + 2.0 * limit_weight * (1.0 - near_limit)

// The cheapest setting can leave one strip a hair past its limit, to ease others that are near
// theirs. At this slope it won't.
const strict_slope = 1_000_000.0 * slope_past_limit

// This is the width of a window of ± 0.05, with its rounding. A narrower one has its cost scaled
// down, so that it climbs no faster past its limit. If it did, the slightest bleed into that strip
// would outweigh any gain beside it, and its neighbors would be left far out of tolerance.
const ordinary_width = 0.11

// A rescue aims this far inside a strip's limits. Rounding the keys to whole steps can take 0.0075
// of that, and a sample that hasn't quite settled 0.002. It has to stay under the 0.02 to spare
// with which a job is promised to be filled.
const rescue_margin = 0.01

spec fn only_moves_free_keys(before: Blade, after: Blade) -> Bool {
  keeps_locked_keys(before.keys, after.keys)
    and has_same_locks(before.keys, after.keys)
    and after.bend == before.bend
}

// The film that a strip should have, and how much thinner or thicker it may be.
data Goal {
  aim: F64,
  room_below: F64,
  room_above: F64,
  weight: F64,
  safe_low: F64,  // A rescue puts the film between these two.
  safe_high: F64,
}

// If a strip's pages clash, its window is inside out, and the aim is halfway between them.
fn Goal.new(window: Window) -> Goal {
  low = to_float(min(window.lightest, window.darkest)) - rounding
  high = to_float(max(window.lightest, window.darkest)) + rounding
  aim = film_for((low + high) / 2.0)
  margin = min(rescue_margin, (high - low) / 3.0)
  Goal {
    aim,
    room_below: aim - film_for(low),
    room_above: film_for(high) - aim,
    weight: min((high - low) / ordinary_width, 1.0),
    safe_low: film_for(low + margin),
    safe_high: film_for(high - margin),
  }
}

// This is 0 at the aim, and 1 at either limit.
fn Goal.error(self, film: F64) -> F64 {
  if film < @aim { (@aim - film) / @room_below } else { (film - @aim) / @room_above }
}

fn Goal.accepts(self, film: F64) -> Bool { @error(film) < 1.0 }

fn strip_cost(goal: Goal?, film: F64, slope: F64) -> F64 {
  // A blank strip only has a slight wish to save ink.
  wanted = goal else return film * film
  error = wanted.error(film)
  inside = min(error, 1.0)
  excess = max(inside - near_limit, 0.0)
  wanted.weight * (inside * inside + limit_weight * excess * excess + slope * (error - inside))
}

type Search {
  goals: List<Goal?>,
  responses: List<List<F64>>,  // For each key, the film that one step of it adds to each strip.
  film: List<F64>,             // The film that's expected from the keys as they now are.
  slope: F64 = slope_past_limit,
  cost: F64 = 0.0,
}

fn Search.new(layout: Layout, take film: List<F64>) -> Search {
  coverage = layout.coverage()
  goals = List.filled_by(film.size, strip => layout.window(strip).map(window => Goal(window)))
  responses = List.filled_by(film.size, key => {
    rollers.steady_film(List.filled_by(film.size, i => if i == key { 1 } else { 0 }), coverage)
  })

  var search = Search { goals, responses, film }
  search.cost = search.cost_with(List.filled(search.film.size, 0.0))
  search
}

fn Search.cost_with(self, change: [F64]) -> F64 {
  var cost = 0.0
  for strip, goal in @goals {
    cost += strip_cost(goal, @film[strip] + change[strip], @slope)
  }

  cost
}

// Moves a run of keys that starts at `first`, if there's one that lowers the cost. Keys are only
// worth moving together where the blade is too taut between them to move one alone.
fn Search.improve(edit self, edit blade: Blade, first: Size, steps: Int) -> Bool {
  require -256 <= steps <= 256
  claim only_moves_free_keys(old blade, blade)

  var change = List.filled(@film.size, 0.0)
  for last in first..blade.keys.size {
    if last > first and blade.slack_before(last) >= steps.abs() { return false }
    for strip, response in @responses[last] { change[strip] += F64(steps) * response }

    cost = @cost_with(change)
    if cost < @cost and blade.shift(first, last, steps) {
      for strip, extra in change { @film[strip] += extra }

      @cost = cost
      return true
    }
  }

  false
}

fn Search.is_out(self, strip: Size) -> Bool {
  @goals[strip] is some(goal) and not goal.accepts(@film[strip])
}

fn Search.is_within_limits(self) -> Bool {
  every strip in 0..@film.size { not @is_out(strip) }
}

// New openings for the first so many keys, with the change of film and the cost that they'd give.
data Trial { openings: List<Opening>, change: List<F64>, cost: F64 }

// Tries the next key at each nearby opening that the blade allows. Little ink bleeds further than
// two strips, so of the trials that end with the same two openings, only the cheapest is kept.
// Locked keys don't count toward those two, or no move could be weighed against one past a lock.
fn Search.extend(self, trials: [Trial], blade: Blade, key: Size) -> List<Trial> {
  now = blade.keys[key].opening
  if blade.keys[key].is_locked {
    return trials.filter_map(trial => {
      if trial.openings.last() is some(left) and (now - left).abs() > blade.bend { return none }
      Trial { ..trial, openings: trial.openings + [now] }
    })
  }

  last_free = blade.keys[..key].find_last_where(each => not each.is_locked)
  var cheapest = Map<(Opening?, Opening), Trial>()
  for trial in trials {
    (left, earlier) = (trial.openings.last(), last_free.map(i => trial.openings[i]))
    for steps in joint_steps {
      opening = Opening.of(now + steps) else continue
      if left is some(neighbor) and (opening - neighbor).abs() > blade.bend { continue }

      var change = copy trial.change
      for strip, response in @responses[key] { change[strip] += F64(steps) * response }

      cost = @cost_with(change)
      if cheapest.get((earlier, opening)) is some(rival) and rival.cost <= cost { continue }
      cheapest[(earlier, opening)] = Trial { openings: trial.openings + [opening], change, cost }
    }
  }

  cheapest.values()
}

// Moves all the keys at once, each by a few steps of its own, to the cheapest setting nearby.
fn Search.improve_together(edit self, edit blade: Blade) {
  claim only_moves_free_keys(old blade, blade)

  unmoved = Trial { openings: [], change: List.filled(@film.size, 0.0), cost: @cost }
  var trials: List<Trial> = [unmoved]
  for key in 0..blade.keys.size { trials = @extend(trials, blade, key) }

  best = trials.min_by(trial => trial.cost) else panic("the keys can always stay where they are")
  for key, opening in best.openings {
    blade.set(key, opening) catch _ { panic("a trial keeps to the blade and its locks") }
  }

  for strip, extra in best.change { @film[strip] += extra }

  @cost = best.cost
}

// Moves the keys together until every strip is within its limits, or there's little left to gain.
fn Search.fine_tune(edit self, edit blade: Blade, slope: F64) -> Bool {
  claim only_moves_free_keys(old blade, blade)

  @slope = slope
  @cost = @cost_with(List.filled(@film.size, 0.0))
  for _ in 0..max_sweeps {
    if @is_within_limits() { break }
    cost_before = @cost
    @improve_together(edit blade)
    if cost_before - @cost < least_gain * cost_before { break }
  }

  @is_within_limits()
}

// Returns the limits that the keys' travel, their locks and the blade put on a move of each key.
fn limits_on_moves(blade: Blade) -> List<Limit> {
  var limits = List<Limit>()
  for i, key in blade.keys {
    var weights = List.filled(blade.keys.size, 0.0)
    weights[i] = 1.0
    (low, high) = if key.is_locked { (0, 0) } else { (-key.opening, fully_open - key.opening) }
    limits.push(Limit { weights, low: F64(low), high: F64(high) })
    if i == 0 { continue }

    weights[i - 1] = -1.0
    bent = key.opening - blade.keys[i - 1].opening
    limits.push(Limit { weights, low: F64(-blade.bend - bent), high: F64(blade.bend - bent) })
  }

  limits
}

// Returns the nearest setting that puts these strips safely inside their limits, if there is one.
fn Search.nearest_setting(self, blade: Blade, strips: [Size]) -> Blade? {
  claim if result is some(moved) { only_moves_free_keys(blade, moved) }

  limits = limits_on_moves(blade) + strips.map(strip => {
    goal = @goals[strip] else panic("a blank strip is never out")
    weights = @responses.map(response => response[strip])
    Limit { weights, low: goal.safe_low - @film[strip], high: goal.safe_high - @film[strip] }
  })

  // The blade's limits are whole numbers, so rounding keeps to them.
  var moved = copy blade
  for key, steps in try simplex.smallest_within(blade.keys.size, limits) {
    opening = (F64(blade.keys[key].opening) + steps).round().to_int(0, fully_open)
      else panic("a move keeps to the key's travel")
    moved.set(key, opening) catch _ { panic("a move keeps to the blade and its locks") }
  }

  moved
}

fn Search.film_after(self, blade: Blade, moved: Blade) -> List<F64> {
  var film = copy @film
  for key, responses in @responses {
    steps = moved.keys[key].opening - blade.keys[key].opening
    for strip, response in responses { film[strip] += F64(steps) * response }
  }

  film
}

// Brings a strip within its limits, unless that would put a good strip out, or a bad one nearby
// further out. If a move would, it looks for one that holds those strips in too. A bad strip that's
// far away has no say, since its page is lost either way.
fn Search.rescue(edit self, edit blade: Blade, strip: Size) {
  claim only_moves_free_keys(old blade, blade)

  var held: List<Size> = [strip]
  for _ in 0..@film.size {
    moved = @nearest_setting(blade, held) else return
    film = @film_after(blade, moved)
    var harmed = List<Size>()
    for other, goal in @goals {
      wanted = goal else continue
      if wanted.accepts(film[other]) { continue }

      // Rounding can put out a strip that's held, if it's too strict to have the whole margin.
      if held.has(other) { return }
      is_worse = wanted.error(film[other]) > wanted.error(@film[other])
      is_near = (other - strip).abs() <= bleed_reach
      if not @is_out(other) or (is_worse and is_near) { harmed.push(other) }
    }

    if harmed.is_empty() {
      blade = moved
      @film = film
      @cost = @cost_with(List.filled(@film.size, 0.0))
      return
    }

    held += harmed
  }
}

// Moves the keys to suit the layout, given the film that they give where they are. Returns the
// film that's expected once the move has taken effect.
pub fn adjust(edit blade: Blade, layout: Layout, take film: List<F64>) -> List<F64> {
  require blade.keys.size == layout.strip_count and film.size == layout.strip_count
  claim only_moves_free_keys(old blade, blade)

  var search = Search(layout, film)
  for size in step_sizes {
    for _ in 0..max_sweeps {
      var has_moved = false
      for first in 0..layout.strip_count {
        if search.improve(edit blade, first, size) or search.improve(edit blade, first, -size) {
          has_moved = true
        }
      }

      if not has_moved { break }
    }
  }

  if search.fine_tune(edit blade, slope_past_limit) { return search.film }

  // A strict search pushes good strips to their very limits, so it's only used if it saves the
  // sheet.
  var strict = copy search, strained = copy blade
  if strict.fine_tune(edit strained, strict_slope) {
    blade = strained
    return strict.film
  }

  for strip in 0..layout.strip_count {
    if search.is_out(strip) { search.rescue(edit blade, strip) }
  }

  search.film
}

// Sets the keys from the layout alone, as if none were worn. Returns the film that's expected.
pub fn preset(edit blade: Blade, layout: Layout) -> List<F64> {
  claim only_moves_free_keys(old blade, blade)

  film = rollers.steady_film(blade.openings(), layout.coverage())
  adjust(edit blade, layout, film)
}
