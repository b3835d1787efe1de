// The last search. The way down can be too narrow for the others' moves, and the lowest cost can
// leave a loose strip out. So for each strip that's still out, this solves for a move that brings
// it in.
import ../blade { Blade, fully_open, only_moves_free_keys }
import ../density { film_for }
import ../rollers { bleed_reach }
import ./outlook { Outlook }
import ./simplex { Limit }

// A rescue aims this far inside a strip's limits. Rounding the keys to whole steps can take 0.0075
// of that, and a sample that hasn't quite settled 0.002. It has to stay under the 0.02 to spare
// with which a job is promised to be filled.
const rescue_margin = 0.01

pub fn search(edit blade: Blade, edit outlook: Outlook) {
  claim only_moves_free_keys(old blade, blade)

  for strip in 0..outlook.film.size {
    if outlook.is_out(strip) { rescue_strip(edit blade, edit outlook, strip) }
  }
}

// Brings a strip within its limits, unless that would put a good strip out, or a bad one nearby
// further out. If a move would, it looks for one that holds those strips in too. A bad strip that's
// far away has no say, since its page is lost either way.
fn rescue_strip(edit blade: Blade, edit outlook: Outlook, strip: Size) {
  claim only_moves_free_keys(old blade, blade)

  var held: List<Size> = [strip]
  for _ in 0..outlook.film.size {
    moved = nearest_setting(blade, outlook, held) else return
    film = film_after(blade, moved, outlook)
    var harmed = List<Size>()
    for other, goal in outlook.goals {
      wanted = goal else continue
      if wanted.accepts(film[other]) { continue }

      // Rounding can put out a strip that's held, if it's too strict to have the whole margin.
      if held.has(other) { return }
      is_worse = wanted.error(film[other]) > wanted.error(outlook.film[other])
      is_near = (other - strip).abs() <= bleed_reach
      if not outlook.is_out(other) or (is_worse and is_near) { harmed.push(other) }
    }

    if harmed.is_empty() {
      blade = moved
      outlook.film = film
      return
    }

    held += harmed
  }
}

// Returns the nearest setting that puts these strips safely inside their limits, if there is one.
fn nearest_setting(blade: Blade, outlook: Outlook, strips: [Size]) -> Blade? {
  claim if result is some(moved) { only_moves_free_keys(blade, moved) }

  limits = limits_on_moves(blade) + strips.map(strip => limit_on_strip(outlook, strip))

  // The blade's limits are whole numbers, so rounding keeps to them.
  var moved = copy blade
  for key, steps in try simplex.smallest_within(blade.keys.size, limits) {
    opening = (F64(blade.keys[key].opening) + steps).round().to_int(0, fully_open)
      else panic("a move keeps to the key's travel")
    moved.set(key, opening) catch _ { panic("a move keeps to the blade and its locks") }
  }

  moved
}

// Returns the limits that the keys' travel, their locks and the blade put on a move of each key.
fn limits_on_moves(blade: Blade) -> List<Limit> {
  var limits = List<Limit>()
  for i, key in blade.keys {
    var weights = List.filled(blade.keys.size, 0.0)
    weights[i] = 1.0
    (low, high) = if key.is_locked { (0, 0) } else { (-key.opening, fully_open - key.opening) }
    limits.push(Limit { weights, low: F64(low), high: F64(high) })
    if i == 0 { continue }

    weights[i - 1] = -1.0
    bent = key.opening - blade.keys[i - 1].opening
    limits.push(Limit { weights, low: F64(-blade.bend - bent), high: F64(blade.bend - bent) })
  }

  limits
}

// Returns the limit that a move has to keep to, to leave that strip safely inside its own.
fn limit_on_strip(outlook: Outlook, strip: Size) -> Limit {
  goal = outlook.goals[strip] else panic("a blank strip is never out")
  margin = min(rescue_margin, goal.width() / 3.0)
  Limit {
    weights: outlook.responses.map(response => response[strip]),
    low: film_for(goal.lightest + margin) - outlook.film[strip],
    high: film_for(goal.darkest - margin) - outlook.film[strip],
  }
}

fn film_after(blade: Blade, moved: Blade, outlook: Outlook) -> List<F64> {
  var film = copy outlook.film
  for i, key in blade.keys {
    outlook.add_response(edit film, i, moved.keys[i].opening - key.opening)
  }

  film
}
