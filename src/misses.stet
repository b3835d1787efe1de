// Finds the pages that would still be out of tolerance with the keys at their best, and says why.
// Unlike a clash, a miss depends on the press and not just on the layout.
import ./blade { Blade, fully_open }
import ./ink { Density }
import ./layout { Layout }
import ./page { Page }

// Ink that bleeds further than this many strips is too little to show in a reading.
const bleed_reach = 6

// The best setting of the keys that the planner could find, and the color that it should print.
pub data Forecast { blade: Blade, densities: List<Density> }

pub type Cause =
  | locked  // The strip's key is locked.
  | limit   // Its key is fully open, or is the press's only key and has no opening that suits.
  | blade   // The blade can't bend further to let its key move.
  | bleed   // Too much ink passes between it and the strips beside it.

pub data Miss {
  page: Text,
  strip: Size,
  is_light: Bool,
  cause: Cause,
  rivals: List<Text>,  // The pages to either side that are pulling the other way.
}

// This leaves out the strips where pages clash, since no setting could help those.
pub fn find(layout: Layout, forecast: Forecast) -> List<Miss> {
  var found = List<Miss>()
  for strip, density in forecast.densities {
    window = layout.window(strip) else continue
    verdict = window.judge(density)
    if verdict is :ok | :clash { continue }

    is_light = verdict is :light
    cause = cause_at(forecast.blade, strip, is_light)
    pulling = if cause is :blade | :bleed {
      pulling_against(layout, forecast, strip, is_light)
    } else {
      []
    }

    for page in layout.pages {
      if not page.has_ink_in(strip) or page.accepts(density) { continue }
      rivals = pulling.filter(name => name != page.name)
      found.push(Miss { page: page.name, strip, is_light, cause, rivals })
    }
  }

  found
}

fn cause_at(blade: Blade, strip: Size, is_light: Bool) -> Cause {
  key = blade.keys[strip]
  if key.is_locked { return :locked }
  if blade.keys.size == 1 or (is_light and key.opening == fully_open) { return :limit }
  if not is_light and key.opening == 0 { return :bleed }

  var trial = copy blade
  if trial.shift(strip, strip, if is_light { 1 } else { -1 }) { :bleed } else { :blade }
}

// Looks at the nearest inked strip on each side, for pages that are being dragged the other way.
fn pulling_against(layout: Layout, forecast: Forecast, strip: Size, is_light: Bool) -> List<Text> {
  is_inked = List.filled_by(layout.strip_count, i => layout.window(i) is not none)
  left = is_inked[..strip].find_last_where(inked => inked)
  right = is_inked[strip + 1..].find(true).map(offset => strip + 1 + offset)

  var names = List<Text>()
  for side in [left, right] {
    neighbor = side else continue
    if not reaches(forecast.blade, strip, is_light, neighbor) { continue }
    for page in layout.pages {
      if page.has_ink_in(neighbor)
          and is_strained(page, forecast.densities[neighbor], not is_light) {
        names.push_unique(page.name)
      }
    }
  }

  names
}

// Says whether helping a strip would change another's color, by bleed from its own key or from one
// that the blade would drag along.
fn reaches(blade: Blade, strip: Size, is_light: Bool, other: Size) -> Bool {
  any i, key in blade.keys {
    lead = blade.keys[strip].opening - key.opening
    (i - other).abs() <= bleed_reach
      and (if is_light { lead } else { -lead }) == (i - strip).abs() * blade.bend
  }
}

// Says whether a page has used more than half of its tolerance in that direction.
fn is_strained(page: Page, density: Density, toward_light: Bool) -> Bool {
  error = if toward_light { page.target - density } else { density - page.target }
  error * 2 > page.tolerance
}
