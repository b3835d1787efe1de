// Finds the pages that spoiled a sheet. Unlike a miss, this is what was printed, and has no cause.
import ./density { Density }
import ./layout { is_within_tolerance, Layout }
import ./page { Page }

pub data Spoiled { page: Text, strip: Size, density: Density, is_light: Bool }

spec fn is_out(page: Page, strip: Size, density: Density) -> Bool {
  page.has_ink_in(strip) and (density.units - page.target.units).abs() > page.tolerance.units
}

// Lists them by strip, and then in the layout's order. A strip whose pages clash is no exception.
pub fn find(layout: Layout, densities: [Density]) -> List<Spoiled> {
  require densities.size == layout.strip_count

  // Each page that's listed was out in that strip, with that density and in that direction.
  claim every each in result {
    each.strip < densities.size
      and each.density == densities[each.strip]
      and any page in layout.pages {
        page.name == each.page
          and is_out(page, each.strip, each.density)
          and each.is_light == (each.density < page.target)
      }
  }

  // None that was out is left off.
  claim every strip, density in densities {
    every page in layout.pages {
      if is_out(page, strip, density) {
        any each in result { each.page == page.name and each.strip == strip }
      }
    }
  }

  // So a wasted sheet always has a page to name.
  claim if result.is_empty() { is_within_tolerance(layout.pages, densities) }

  var found = List<Spoiled>()
  for strip, density in densities {
    for page in layout.pages {
      if not page.has_ink_in(strip) or page.accepts(density) { continue }
      found.push(Spoiled { page: page.name, strip, density, is_light: density < page.target })
    }
  }

  found
}
