// Finds the pages that would still be out of tolerance with the keys at their best, and says why.
// Unlike a clash, a miss depends on the press and not just on the layout.
import ./blade { Blade, fully_open }
import ./density { Density }
import ./forecast { Forecast }
import ./layout { is_within_tolerance, Layout }
import ./page { Page }
import ./rollers { bleed_reach }

pub type Cause =
  | locked  // The strip's key is locked.
  | limit   // Its key is fully open, or is the press's only key and has no opening that suits.
  | blade   // The blade can't bend further to let its key move.
  | bleed   // Too much ink passes between it and the strips beside it.

pub data Miss {
  page: Text,
  strip: Size,
  density: Density,  // What the forecast expects in that strip.
  is_light: Bool,
  cause: Cause,
  rivals: List<Text>,  // The pages to either side that are pulling the other way.
}

// The page has ink in that strip, which is forecast to be out of its tolerance in that direction.
spec fn is_missed(page: Page, forecast: Forecast, strip: Size, is_light: Bool) -> Bool {
  strip < forecast.densities.size
    and page.has_ink_in(strip)
    and offset(page, forecast.densities[strip], is_light) > page.tolerance.units
}

// How many hundredths lighter than its target the page is, or how many darker.
spec fn offset(page: Page, density: Density, is_light: Bool) -> Int {
  if is_light { page.target.units - density.units } else { density.units - page.target.units }
}

// A lock, a limit or the blade keeps the key from taking one step to help. If none does, or the key
// is already shut, the cause is bleed.
spec fn is_cause(cause: Cause, blade: Blade, strip: Size, is_light: Bool) -> Bool {
  if strip >= blade.keys.size { return false }
  if blade.keys[strip].is_locked { return cause is :locked }

  wanted = blade.keys[strip].opening + if is_light { 1 } else { -1 }
  is_held = any i, key in blade.keys {
    (i - strip).abs() == 1 and (wanted - key.opening).abs() > blade.bend
  }

  match cause {
    :locked => false
    :limit => wanted > fully_open or blade.keys.size == 1
    :blade => 0 <= wanted <= fully_open and is_held
    :bleed => blade.keys.size > 1 and (wanted < 0 or (wanted <= fully_open and not is_held))
  }
}

// That page is in the nearest inked strip to one side, and is over halfway to its other limit.
spec fn is_rival(
  name: Str,
  layout: Layout,
  forecast: Forecast,
  strip: Size,
  is_light: Bool,
) -> Bool {
  any page in layout.pages {
    page.name == name and any other, density in forecast.densities {
      is_beside(layout, strip, other)
        and page.has_ink_in(other)
        and 2 * offset(page, density, not is_light) > page.tolerance.units
    }
  }
}

spec fn is_beside(layout: Layout, strip: Size, other: Size) -> Bool {
  other != strip
    and every between in min(strip, other) + 1..max(strip, other) { not layout.is_inked(between) }
}

spec fn is_true(miss: Miss, layout: Layout, forecast: Forecast) -> Bool {
  (any page in layout.pages {
    page.name == miss.page and is_missed(page, forecast, miss.strip, miss.is_light)
  })
    and miss.strip < forecast.densities.size
    and miss.density == forecast.densities[miss.strip]
    and not layout.has_clash_in(miss.strip)
    and is_cause(miss.cause, forecast.blade, miss.strip, miss.is_light)
    and every name in miss.rivals {
      name != miss.page and is_rival(name, layout, forecast, miss.strip, miss.is_light)
    }
}

// This leaves out the strips where pages clash, since no setting could help those.
pub fn find(layout: Layout, forecast: Forecast) -> List<Miss> {
  require forecast.blade.keys.size == forecast.densities.size == layout.strip_count
  claim every miss in result { is_true(miss, layout, forecast) }

  // No page that would be out of tolerance goes unreported.
  claim every strip in 0..forecast.densities.size {
    every page in layout.pages {
      if (is_missed(page, forecast, strip, true) or is_missed(page, forecast, strip, false))
          and not layout.has_clash_in(strip) {
        any miss in result { miss.page == page.name and miss.strip == strip }
      }
    }
  }

  var found = List<Miss>()
  for strip, density in forecast.densities {
    window = layout.window(strip) else continue
    verdict = window.judge(density)
    if verdict is :ok | :clash { continue }

    is_light = verdict is :light
    cause = cause_at(forecast.blade, strip, is_light)
    pulling = if cause is :blade | :bleed {
      pulling_against(layout, forecast, strip, is_light)
    } else {
      []
    }

    for page in layout.pages {
      if not page.has_ink_in(strip) or page.accepts(density) { continue }
      rivals = pulling.filter(name => name != page.name)
      found.push(Miss { page: page.name, strip, density, is_light, cause, rivals })
    }
  }

  found
}

fn cause_at(blade: Blade, strip: Size, is_light: Bool) -> Cause {
  claim is_cause(result, blade, strip, is_light)

  key = blade.keys[strip]
  if key.is_locked { return :locked }
  if blade.keys.size == 1 or (is_light and key.opening == fully_open) { return :limit }
  if not is_light and key.opening == 0 { return :bleed }

  var trial = copy blade
  if trial.shift(strip, strip, if is_light { 1 } else { -1 }) { :bleed } else { :blade }
}

// Looks at the nearest inked strip on each side, for pages that are being dragged the other way.
fn pulling_against(layout: Layout, forecast: Forecast, strip: Size, is_light: Bool) -> List<Text> {
  claim every name in result { is_rival(name, layout, forecast, strip, is_light) }

  is_inked = List.filled_by(layout.strip_count, i => layout.window(i) is not none)
  left = is_inked[..strip].find_last_where(inked => inked)
  right = is_inked[strip + 1..].find(true).map(offset => strip + 1 + offset)

  prove every i, inked in is_inked { inked == layout.is_inked(i) }

  var names = List<Text>()
  for side in [left, right] {
    invariant every name in names { is_rival(name, layout, forecast, strip, is_light) }

    neighbor = side else continue
    if not reaches(forecast.blade, strip, is_light, neighbor) { continue }
    for page in layout.pages {
      if page.has_ink_in(neighbor)
          and is_strained(page, forecast.densities[neighbor], not is_light) {
        names.push_unique(page.name)
      }
    }
  }

  names
}

// Says whether helping a strip would change another's color, by bleed from its own key or from one
// that the blade would drag along.
fn reaches(blade: Blade, strip: Size, is_light: Bool, other: Size) -> Bool {
  any i, key in blade.keys {
    lead = blade.keys[strip].opening - key.opening
    (i - other).abs() <= bleed_reach
      and (if is_light { lead } else { -lead }) == (i - strip).abs() * blade.bend
  }
}

// Says whether a page has used more than half of its tolerance in that direction.
fn is_strained(page: Page, density: Density, toward_light: Bool) -> Bool {
  error = if toward_light { page.target - density } else { density - page.target }
  error * 2 > page.tolerance
}

// Nobody is told of a miss on a sheet that's forecast to be good.
pub proof fn a_miss_spoils_the_sheet(layout: Layout, forecast: Forecast) {
  require forecast.blade.keys.size == forecast.densities.size == layout.strip_count
  claim if not find(layout, forecast).is_empty() {
    not is_within_tolerance(layout.pages, forecast.densities)
  }
}
