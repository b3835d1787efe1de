// Pages and layouts for the other modules' tests.
import random
import ./blade { Blade, KeyCount }
import ./ink
import ./layout { Layout, RowCount }
import ./page { Name, Page, Percent, Target }
import ./rollers { Rollers }

// The row and the strip count from 0. The tolerance is 0.05.
pub fn page_at(
  name: Name,
  row: Size,
  first_strip: Size,
  target: Target,
  coverage: [Percent],
) -> Page {
  Page { name, row, first_strip, target, tolerance: 0.05, coverage }
}

pub fn layout_of(strip_count: KeyCount, row_count: RowCount, pages: [Page]) -> Layout {
  var sheet = Layout(strip_count, row_count)
  for each in pages { sheet.add(each) }

  sheet
}

// Makes a layout that's known to be printable. It sets a copy of the blade at random, prints on
// these rollers, and gives each strip a page whose target is within 0.03 of what came out.
pub fn printable_layout(blade: Blade, seed: Int, take rollers: Rollers) -> Layout {
  var rng = random.new(seed), setting = copy blade, percents = List<Percent>()
  key_count = blade.keys.size
  for _ in 0..3 * key_count {
    setting.set(rng.below(key_count), 100 + rng.below(500)) catch _ {}  // A lock may refuse it.
  }

  for _ in 0..key_count {
    percents.push(if rng.chance(0.15) { 0 } else { rng.below(101) })
  }

  coverage = percents.map(percent => F64(percent) / 100.0)
  for _ in 0..300 { rollers.turn(setting.openings(), coverage) }

  var sheet = Layout(key_count, 1)
  for strip, film in rollers.film {
    // A strip that's darker than any target is given to a page that accepts it all the same.
    wanted = ink.reading(film) + ink.Density.units(rng.below(7) - 3)
    page = page_at("p{strip}", 0, strip, wanted.clamp(0, 2.50), [percents[strip]])
    sheet.add(if wanted > 2.50 { Page { ..page, tolerance: 0.40 } } else { page })
  }

  sheet
}
