// The first search. It tries moves of a shrinking size, and keeps each one that lowers the cost.
import ../blade { Blade, only_moves_free_keys }
import ./cost { Cost, usual_slope }
import ./outlook { Outlook }

const step_sizes = [256, 128, 64, 32, 16, 8, 4, 2, 1]
const max_sweeps = 200  // This bounds the work for each step size. A few are usually enough.

type Descent {
  cost: Cost,
  lowest: F64,  // The cost of the keys as they now are.
}

pub fn search(edit blade: Blade, edit outlook: Outlook) {
  claim only_moves_free_keys(old blade, blade)

  cost = Cost(outlook.goals, usual_slope)
  var descent = Descent { lowest: cost.of(outlook.film), cost }
  for size in step_sizes {
    for _ in 0..max_sweeps {
      var has_moved = false
      for first in 0..blade.keys.size {
        if descent.improve(edit blade, edit outlook, first, size)
            or descent.improve(edit blade, edit outlook, first, -size) {
          has_moved = true
        }
      }

      if not has_moved { break }
    }
  }
}

// Moves a run of keys that starts at `first`, if there's one that lowers the cost. Keys are only
// worth moving together where the blade is too taut between them to move one alone.
fn Descent.improve(
  edit self,
  edit blade: Blade,
  edit outlook: Outlook,
  first: Size,
  steps: Int,
) -> Bool {
  require -256 <= steps <= 256
  claim only_moves_free_keys(old blade, blade)

  var change = List.filled(outlook.film.size, 0.0)
  for last in first..blade.keys.size {
    if last > first and blade.slack_before(last) >= steps.abs() { return false }
    outlook.add_response(edit change, last, steps)

    cost = @cost.after(outlook.film, change)
    if cost < @lowest and blade.shift(first, last, steps) {
      outlook.apply(change)
      @lowest = cost
      return true
    }
  }

  false
}
