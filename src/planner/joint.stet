// The second search. Keys only move in whole steps, so a strip may need several of them to move at
// once, each by a few steps of its own.
import ../blade { Blade, only_moves_free_keys, Opening }
import ./cost { Cost }
import ./outlook { Outlook }

// In a round, each key makes one of these moves. That's slow to work out, so it's only repeated
// while it saves this share of the cost, which it won't if a sheet can't be printed.
const joint_steps = [0, 1, -1, 2, -2, 3, -3, 9, -9]
const least_gain = 0.003
const max_rounds = 200

// New openings for the first so many keys, with the change of film and the cost that they'd give.
data Trial { openings: List<Opening>, change: List<F64>, cost: F64 }

// Moves the keys together until every strip is within its limits, or there's little left to gain.
pub fn search(edit blade: Blade, edit outlook: Outlook, slope_past_limit: F64) {
  claim only_moves_free_keys(old blade, blade)

  cost = Cost(outlook.goals, slope_past_limit)
  for _ in 0..max_rounds {
    if outlook.is_within_limits() { break }
    before = cost.of(outlook.film)
    move_to_cheapest(edit blade, edit outlook, cost)
    if before - cost.of(outlook.film) < least_gain * before { break }
  }
}

// Moves all the keys at once, to the cheapest setting nearby.
fn move_to_cheapest(edit blade: Blade, edit outlook: Outlook, cost: Cost) {
  claim only_moves_free_keys(old blade, blade)

  no_change = List.filled(outlook.film.size, 0.0)
  var trials: List<Trial> = [Trial { openings: [], change: no_change, cost: cost.of(outlook.film) }]
  for key in 0..blade.keys.size { trials = extend(trials, blade, key, outlook, cost) }

  best = trials.min_by(trial => trial.cost) else panic("the keys can always stay where they are")
  for key, opening in best.openings {
    blade.set(key, opening) catch _ { panic("a trial keeps to the blade and its locks") }
  }

  outlook.apply(best.change)
}

// Tries the next key at each nearby opening that the blade allows. Little ink bleeds further than
// two strips, so of the trials that end with the same two openings, only the cheapest is kept.
// Locked keys don't count toward those two, or no move could be weighed against one past a lock.
fn extend(trials: [Trial], blade: Blade, key: Size, outlook: Outlook, cost: Cost) -> List<Trial> {
  now = blade.keys[key].opening
  if blade.keys[key].is_locked {
    return trials.filter_map(trial => {
      if trial.openings.last() is some(left) and (now - left).abs() > blade.bend { return none }
      Trial { ..trial, openings: trial.openings + [now] }
    })
  }

  last_free = blade.keys[..key].find_last_where(each => not each.is_locked)
  var cheapest = Map<(Opening?, Opening), Trial>()
  for trial in trials {
    (left, earlier) = (trial.openings.last(), last_free.map(i => trial.openings[i]))
    for steps in joint_steps {
      opening = Opening.of(now + steps) else continue
      if left is some(neighbor) and (opening - neighbor).abs() > blade.bend { continue }

      var change = copy trial.change
      outlook.add_response(edit change, key, steps)

      total = cost.after(outlook.film, change)
      if cheapest.get((earlier, opening)) is some(rival) and rival.cost <= total { continue }
      cheapest[(earlier, opening)] = Trial {
        openings: trial.openings + [opening],
        change,
        cost: total,
      }
    }
  }

  cheapest.values()
}
