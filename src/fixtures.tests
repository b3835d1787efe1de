// Makes pages, layouts and jobs for the other modules' tests.
import random
import ./blade { Bend, Blade, KeyCount, max_keys, Opening }
import ./density { Density, readings }
import ./job { Job }
import ./layout { Layout, RowCount }
import ./page { Name, Page, Percent, Target, Tolerance }
import ./rollers { Rollers }

// The row and the strip count from 0. The tolerance is 0.05.
pub fn page_at(
  name: Name,
  row: Size,
  first_strip: Size,
  target: Target,
  coverage: [Percent],
) -> Page {
  Page { name, row, first_strip, target, tolerance: 0.05, coverage }
}

// Fails if a client's job would be refused one of these pages.
pub fn layout_of(strip_count: KeyCount, row_count: RowCount, pages: [Page]) -> Layout {
  var draft = Job("draft", 1, [Layout(strip_count, row_count)])
  for each in pages { draft.add_page(0, each) }

  draft.layouts[0]
}

// Turns the rollers until the ink has stopped changing.
pub fn settled_film(take rollers: Rollers, openings: [Opening], coverage: [F64]) -> List<F64> {
  for _ in 0..300 { rollers.turn(openings, coverage) }

  copy rollers.film
}

fn shares_of(percents: [Percent]) -> List<F64> { percents.map(percent => F64(percent) / 100.0) }

fn settled_densities(take rollers: Rollers, setting: Blade, percents: [Percent]) -> List<Density> {
  readings(settled_film(rollers, setting.openings(), shares_of(percents)))
}

// A sheet that was printed with random coverage, at a random setting of the keys.
data Print { setting: Blade, percents: List<Percent>, densities: List<Density> }

fn print_at_random(take setting: Blade, take rollers: Rollers, edit rng: random.Rng) -> Print {
  var percents = List<Percent>()
  key_count = setting.keys.size
  for _ in 0..3 * key_count {
    setting.set(rng.below(key_count), 100 + rng.below(500)) catch _ {}  // A lock may refuse it.
  }

  for _ in 0..key_count {
    percents.push(if rng.chance(0.15) { 0 } else { rng.below(101) })
  }

  densities = settled_densities(rollers, setting, percents)
  Print { setting, percents, densities }
}

// Makes a layout that's known to be printable. It sets a copy of the blade at random, prints on
// these rollers, and gives each strip a page whose target is within 0.03 of what came out.
pub fn printable_layout(blade: Blade, seed: Int, take rollers: Rollers) -> Layout {
  var rng = random.new(seed), pages = List<Page>()
  print = print_at_random(blade, rollers, edit rng)
  for strip, density in print.densities {
    // A strip that's darker than any target is given to a page that accepts it all the same.
    wanted = density + Density.units(rng.below(7) - 3)
    page = page_at("p{strip}", 0, strip, wanted.clamp(0, 2.50), [print.percents[strip]])
    pages.push(if wanted > 2.50 { Page { ..page, tolerance: 0.40 } } else { page })
  }

  layout_of(blade.key_count(), 1, pages)
}

pub type RoomyBend = Int where 20 <= it <= 1000

// Makes a layout in which half of the strips accept only one density, and a blade with some of its
// keys locked. Unworn, it can print that layout, with ten steps of its bend to spare.
pub fn exacting_job(key_count: KeyCount, bend: RoomyBend, seed: Int) -> (Blade, Layout) {
  var rng = random.new(seed), blade = Blade(key_count, bend), pages = List<Page>()
  print = print_at_random(Blade(key_count, bend - 10), Rollers(key_count, 0, 1), edit rng)
  for strip, density in print.densities {
    if rng.chance(0.1) {
      blade.set(strip, print.setting.keys[strip].opening)
      blade.set_lock(strip, true)
    }

    for row, (target, tolerance) in colors_that_accept(density, edit rng) {
      page = page_at("p{row}-{strip}", row, strip, target, [print.percents[strip]])
      pages.push(Page { ..page, tolerance })
    }
  }

  (blade, layout_of(key_count, 2, pages))
}

// Picks targets and tolerances for a strip's two pages.
fn colors_that_accept(density: Density, edit rng: random.Rng) -> [(Target, Tolerance); 2] {
  if density < 0.05 { return [(density, 0.00); 2] }
  if density > 2.45 { return [(2.50, 0.40); 2] }
  near = density + Density.units(rng.below(7) - 3)
  match rng.below(4) {
    0 => [(density + 0.05, 0.05), (density - 0.05, 0.05)]
    1 => [(density, 0.00), (near, 0.08)]
    2 => [(near, 0.05); 2]
    else => [(near, 0.30); 2]
  }
}

// Makes a job with no regard to whether it can be printed, and a blade with some keys locked at
// random. Pages vary in width, and may have gutters between them. On some sheets their colors are
// close, and on others they're anywhere.
pub fn careless_job(key_count: KeyCount, bend: Bend, seed: Int) -> (Blade, Layout) {
  var rng = random.new(seed), blade = Blade(key_count, bend)
  for _ in 0..rng.below(3) {
    key = rng.below(key_count)
    blade.set(key, rng.below(1001)) catch _ {}  // An earlier lock may refuse it.
    blade.set_lock(key, true)
  }

  (middle, spread) = (rng.below(251), [0, 3, 10, 40, 250][rng.below(5)])
  row_count: RowCount = 1 + rng.below(3)
  var pages = List<Page>()
  for row in 0..row_count {
    var strip = rng.below(min(key_count, 3))
    while strip < key_count {
      width = 1 + rng.below(min(key_count - strip, 4))
      target = Density.units((middle + rng.below(2 * spread + 1) - spread).clamp(0, 250))
      coverage: List<Percent> =
        List.filled_by(width, _ => [0, 1, 100, 1 + rng.below(100)][min(rng.below(12), 3)])
      page = page_at("p{row}-{strip}", row, strip, target, coverage)
      pages.push(Page { ..page, tolerance: Density.units([0, 1, 5, 5, 10, 40][rng.below(6)]) })
      strip += width + [0, 0, 0, 1, 2, rng.below(key_count)][rng.below(6)]
    }
  }

  (blade, layout_of(key_count, row_count, pages))
}

// Makes a pale layout in which every strip accepts only one density, and a blade with many of its
// keys locked. One step of a key is about a reading here, so few settings will do. Unworn, the
// blade can print that layout, with ten steps of its bend to spare.
pub fn pale_job(key_count: KeyCount, seed: Int) -> (Blade, Layout) {
  var rng = random.new(seed), percents = List<Percent>()
  bend: RoomyBend = [20, 50, 200, 1000][rng.below(4)]
  var setting = Blade(key_count, bend - 10), blade = Blade(key_count, bend)
  for key in 0..key_count {
    setting.set(key, rng.below(101))
    percents.push(1 + rng.below(if rng.chance(0.5) { 15 } else { 100 }))
  }

  var pages = List<Page>()
  coverage = shares_of(percents)
  for strip, density in readings(rollers.steady_film(setting.openings(), coverage)) {
    if rng.chance(0.4) {
      blade.set(strip, setting.keys[strip].opening)
      blade.set_lock(strip, true)
    }

    pages.push(Page {
      ..page_at("p{strip}", 0, strip, density, [percents[strip]]),
      tolerance: 0.00,
    })
  }

  (blade, layout_of(key_count, 1, pages))
}

// Returns a setting with long slopes, along which the blade is bent as far as it goes.
fn taut_setting(key_count: KeyCount, bend: Bend, edit rng: random.Rng) -> Blade {
  var setting = Blade(key_count, bend), opening = rng.below(1001), slope = -bend
  for key in 0..key_count {
    setting.set(key, opening)
    if rng.chance(0.3) {
      slope = [-bend, bend, rng.between(-bend, bend)][rng.below(3)]
    }

    opening = (opening + slope).clamp(0, 1000)
  }

  setting
}

// Makes a layout with loose pages beside strict ones, and a blade whose keys were left anywhere,
// with some of them locked. On these rollers, a taut setting prints every strip with 0.02 to spare,
// and most with no more than that. Only the first `width` strips may have pages or locks.
pub fn taut_job(
  rollers: Rollers,
  bend: Bend,
  seed: Int,
  width: Size = max_keys,
) -> (Blade, Layout) {
  key_count: KeyCount = rollers.film.size
  var rng = random.new(seed), pages = List<Page>()
  setting = taut_setting(key_count, bend, edit rng)
  (blank_share, locked_share) = ([0.0, 0.2, 0.6][rng.below(3)], [0.0, 0.0, 0.2][rng.below(3)])
  var percents: List<Percent> = List.filled_by(key_count, strip => {
    is_blank = strip >= width or (strip > 0 and rng.chance(blank_share))
    if is_blank { 0 } else { 1 + rng.below([15, 100][rng.below(2)]) }
  })

  // A strip that would be too dark for any target is made solid.
  for strip, density in settled_densities(rollers, setting, percents) {
    if percents[strip] > 0 and density > 2.88 { percents[strip] = 100 }
  }

  var blade = taut_setting(key_count, bend, edit rng)
  for strip, density in settled_densities(rollers, setting, percents) {
    if percents[strip] == 0 { continue }
    opening = setting.keys[strip].opening
    if rng.chance(locked_share) {
      blade.set(strip, opening)
      blade.set_lock(strip, true)
    }

    // The pages high on a slope tend to be loose, and would rather be darker still.
    is_loose = rng.chance(F64(opening) / F64(2 * bend))
    hundredths = if is_loose { rng.between(10, 40) } else { rng.between(2, 5) }
    direction = if is_loose { 1 } else { rng.between(-1, 1) }
    tolerance = max(Density.units(hundredths), density - 2.48)
    target = (density + (tolerance - 0.02) * direction).clamp(0, 2.50)
    pages.push(Page { ..page_at("p{strip}", 0, strip, target, [percents[strip]]), tolerance })
  }

  (blade, layout_of(key_count, 1, pages))
}

// Gives a job's last four strips, which have to be blank, the pages and locks of a careless job.
pub fn add_careless_edge(edit blade: Blade, edit layout: Layout, seed: Int) {
  (locks, edge) = careless_job(4, blade.bend, seed)
  start = layout.strip_count - 4
  pages = edge.pages.filter(page => page.row == 0).map(page => {
    strip = start + page.first_strip
    Page { ..page, name: "edge{strip}", first_strip: strip }
  })

  layout = layout_of(layout.strip_count, layout.row_count, layout.pages + pages)
  for i, key in locks.keys {
    if not key.is_locked { continue }
    blade.set(start + i, key.opening) catch _ {}  // An earlier lock may refuse it.
    blade.set_lock(start + i, true)
  }
}
