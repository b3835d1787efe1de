// Says how bad a sheet's film is, for the downhill, joint and strict searches. It's convex in the
// film.
import ./outlook { Goal }

// Past this share of the way from a strip's aim to its limit, the cost climbs steeply. So a strip
// that has room to spare gives way to a neighbor that has none.
const near_limit = 0.8
const limit_weight = 400.0

// Past the limit, the cost goes on in a straight line. If it kept curving, a strip that can't be
// saved would drag good ones out of tolerance, and their pages would be blamed too. This is the
// slope that it has reached there.
pub const usual_slope = 2.0 + 2.0 * limit_weight * (1.0 - near_limit)

// This is the width of a window of ± 0.05, with its rounding. A narrower one has its cost scaled
// down, so that it climbs no faster past its limit. If it did, the slightest bleed into that strip
// would outweigh any gain beside it, and its neighbors would be left far out of tolerance.
const ordinary_width = 0.11

data WeightedGoal { goal: Goal, weight: F64 }

pub type Cost { goals: List<WeightedGoal?>, slope_past_limit: F64 }

pub fn Cost.new(goals: [Goal?], slope_past_limit: F64) -> Cost {
  weighted = goals.map(each => {
    each.map(goal => WeightedGoal { goal, weight: min(goal.width() / ordinary_width, 1.0) })
  })

  Cost { goals: weighted, slope_past_limit }
}

pub fn Cost.of(self, film: [F64]) -> F64 { @total(strip => film[strip]) }

pub fn Cost.after(self, film: [F64], change: [F64]) -> F64 {
  @total(strip => film[strip] + change[strip])
}

fn Cost.total(self, film_in: fn(Size) -> F64) -> F64 {
  var total = 0.0
  for strip, goal in @goals { total += strip_cost(goal, film_in(strip), @slope_past_limit) }

  total
}

fn strip_cost(goal: WeightedGoal?, film: F64, slope: F64) -> F64 {
  // A blank strip only has a slight wish to save ink.
  wanted = goal else return film * film
  error = wanted.goal.error(film)
  inside = min(error, 1.0)
  excess = max(inside - near_limit, 0.0)
  wanted.weight * (inside * inside + limit_weight * excess * excess + slope * (error - inside))
}
