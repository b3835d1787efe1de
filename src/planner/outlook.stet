// What all four searches know: the film that each strip should have, the film that it's expected to
// get, and how a move of a key would change that.
import ../density { film_for, to_float }
import ../layout { Layout, Window }
import ../rollers

// A density may be this far outside a window, and still be read as inside it.
const rounding = 0.005

pub data Goal {
  lightest: F64,  // These two are the densities at the strip's limits, with their rounding.
  darkest: F64,
  aim: F64,  // This is the film that it should have, and how much thinner or thicker that may be.
  room_below: F64,
  room_above: F64,
}

// If a strip's pages clash, its window is inside out, and the aim is halfway between them.
fn Goal.new(window: Window) -> Goal {
  lightest = to_float(min(window.lightest, window.darkest)) - rounding
  darkest = to_float(max(window.lightest, window.darkest)) + rounding
  aim = film_for((lightest + darkest) / 2.0)
  Goal {
    lightest,
    darkest,
    aim,
    room_below: aim - film_for(lightest),
    room_above: film_for(darkest) - aim,
  }
}

pub fn Goal.width(self) -> F64 { @darkest - @lightest }

// This is 0 at the aim, and 1 at either limit.
pub fn Goal.error(self, film: F64) -> F64 {
  if film < @aim { (@aim - film) / @room_below } else { (film - @aim) / @room_above }
}

pub fn Goal.accepts(self, film: F64) -> Bool { @error(film) < 1.0 }

pub data Outlook {
  goals: List<Goal?>,          // A blank strip has none.
  responses: List<List<F64>>,  // For each key, the film that one step of it adds to each strip.
  film: List<F64>,             // The film that's expected from the keys as they now are.
}

pub fn Outlook.new(layout: Layout, take film: List<F64>) -> Outlook {
  coverage = layout.coverage()
  goals = List.filled_by(film.size, strip => layout.window(strip).map(window => Goal(window)))
  responses = List.filled_by(film.size, key => {
    rollers.steady_film(List.filled_by(film.size, i => if i == key { 1 } else { 0 }), coverage)
  })

  Outlook { goals, responses, film }
}

pub fn Outlook.is_out(self, strip: Size) -> Bool {
  @goals[strip] is some(goal) and not goal.accepts(@film[strip])
}

pub fn Outlook.is_within_limits(self) -> Bool {
  every strip in 0..@film.size { not @is_out(strip) }
}

// Adds what that many steps of a key would give each strip. The film is linear in the openings.
pub fn Outlook.add_response(self, edit film: List<F64>, key: Size, steps: Int) {
  for strip, response in @responses[key] { film[strip] += F64(steps) * response }
}

pub fn Outlook.apply(edit self, change: [F64]) {
  for strip, extra in change { @film[strip] += extra }
}
