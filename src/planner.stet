// Chooses the openings that bring a sheet nearest to its pages' colors.
//
// The film is linear in the openings, and the cost is convex in the film, so the planner only has
// to go downhill. It tries moves of a shrinking size, and keeps each one that lowers the cost.
import ./blade { Blade, has_same_locks, keeps_locked_keys }
import ./ink
import ./layout { Layout, Window }
import ./rollers

const step_sizes = [256, 128, 64, 32, 16, 8, 4, 2, 1]
const max_sweeps = 200  // This bounds the work for each step size. A few are usually enough.

// A density may be this far outside a window, and still be read as inside it.
const rounding = 0.005

// Past this share of the way from a strip's aim to its limit, the cost climbs steeply. So a strip
// that has room to spare gives way to a neighbor that has none.
const near_limit = 0.8
const limit_weight = 400.0

// Past the limit, the cost goes on in a straight line. If it kept curving, a strip that can't be
// saved would drag good ones out of tolerance, and their pages would be blamed too.
const slope_past_limit = 2.0 + 2.0 * limit_weight * (1.0 - near_limit)

spec fn only_moves_free_keys(before: Blade, after: Blade) -> Bool {
  keeps_locked_keys(before.keys, after.keys)
    and has_same_locks(before.keys, after.keys)
    and after.bend == before.bend
}

// The film that a strip should have, and how much thinner or thicker it may be.
data Goal { aim: F64, room_below: F64, room_above: F64 }

// If a strip's pages clash, its window is inside out, and the aim is halfway between them.
fn Goal.new(window: Window) -> Goal {
  low = ink.to_float(min(window.lightest, window.darkest)) - rounding
  high = ink.to_float(max(window.lightest, window.darkest)) + rounding
  aim = ink.film_for((low + high) / 2.0)
  Goal { aim, room_below: aim - ink.film_for(low), room_above: ink.film_for(high) - aim }
}

fn strip_cost(goal: Goal?, film: F64) -> F64 {
  // A blank strip only has a slight wish to save ink.
  Goal { aim, room_below, room_above } = goal else return film * film
  error = if film < aim { (aim - film) / room_below } else { (film - aim) / room_above }
  inside = min(error, 1.0)
  excess = max(inside - near_limit, 0.0)
  inside * inside + limit_weight * excess * excess + slope_past_limit * (error - inside)
}

type Search {
  goals: List<Goal?>,
  responses: List<List<F64>>,  // For each key, the film that one step of it adds to each strip.
  film: List<F64>,             // The film that's expected from the keys as they now are.
  cost: F64 = 0.0,
}

fn Search.new(layout: Layout, take film: List<F64>) -> Search {
  coverage = layout.coverage()
  goals = List.filled_by(film.size, strip => layout.window(strip).map(window => Goal(window)))
  responses = List.filled_by(film.size, key => {
    rollers.steady_film(List.filled_by(film.size, i => if i == key { 1 } else { 0 }), coverage)
  })

  var search = Search { goals, responses, film }
  search.cost = search.cost_with(List.filled(search.film.size, 0.0))
  search
}

fn Search.cost_with(self, change: [F64]) -> F64 {
  var cost = 0.0
  for strip, goal in @goals { cost += strip_cost(goal, @film[strip] + change[strip]) }

  cost
}

// Moves a run of keys that starts at `first`, if there's one that lowers the cost. Keys are only
// worth moving together where the blade is too taut between them to move one alone.
fn Search.improve(edit self, edit blade: Blade, first: Size, steps: Int) -> Bool {
  require -256 <= steps <= 256
  claim only_moves_free_keys(old blade, blade)

  var change = List.filled(@film.size, 0.0)
  for last in first..blade.keys.size {
    if last > first and blade.slack_before(last) >= steps.abs() { return false }
    for strip, response in @responses[last] { change[strip] += F64(steps) * response }

    cost = @cost_with(change)
    if cost < @cost and blade.shift(first, last, steps) {
      for strip, extra in change { @film[strip] += extra }

      @cost = cost
      return true
    }
  }

  false
}

// Moves the keys to suit the layout, given the film that they give where they are. Returns the
// film that's expected once the move has taken effect.
pub fn adjust(edit blade: Blade, layout: Layout, take film: List<F64>) -> List<F64> {
  require blade.keys.size == layout.strip_count and film.size == layout.strip_count
  claim only_moves_free_keys(old blade, blade)

  var search = Search(layout, film)
  for size in step_sizes {
    for _ in 0..max_sweeps {
      var has_moved = false
      for first in 0..layout.strip_count {
        if search.improve(edit blade, first, size) or search.improve(edit blade, first, -size) {
          has_moved = true
        }
      }

      if not has_moved { break }
    }
  }

  search.film
}

// Sets the keys from the layout alone, as if none were worn. Returns the film that's expected.
pub fn preset(edit blade: Blade, layout: Layout) -> List<F64> {
  claim only_moves_free_keys(old blade, blade)

  film = rollers.steady_film(blade.openings(), layout.coverage())
  adjust(edit blade, layout, film)
}
