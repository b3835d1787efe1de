// Finds the pairs of pages that share a strip, but no color. That depends on the layout alone.
import ./density { Density }
import ./layout { is_within_tolerance, Layout }
import ./page { Page }

// Two pages, by their positions in the layout, that share a strip but no color.
pub data Clash { first: Size, second: Size }

pub spec fn share_a_strip(a: Page, b: Page) -> Bool {
  any i, percent in a.coverage {
    percent > 0
      and 0 <= a.first_strip + i - b.first_strip < b.coverage.size
      and b.coverage[a.first_strip + i - b.first_strip] > 0
  }
}

pub spec fn share_no_color(a: Page, b: Page) -> Bool {
  (a.target.units - b.target.units).abs() > a.tolerance.units + b.tolerance.units
}

fn do_clash(a: Page, b: Page) -> Bool {
  claim result == (share_a_strip(a, b) and share_no_color(a, b))

  if a.lightest() <= b.darkest() and b.lightest() <= a.darkest() { return false }
  for i, percent in a.coverage {
    if percent > 0 and b.has_ink_in(a.first_strip + i) { return true }
  }

  false
}

// Every clash between this page and one of the first `count` is in the list.
spec fn lists_clashes(found: [Clash], pages: [Page], second: Size, count: Size) -> Bool {
  every first in 0..count {
    if first < second < pages.size
        and share_a_strip(pages[first], pages[second])
        and share_no_color(pages[first], pages[second]) {
      found.has(Clash { first, second })
    }
  }
}

pub fn find(layout: Layout) -> List<Clash> {
  // Two pages are listed exactly when they share a strip and no color suits both.
  claim every clash in result {
    clash.first < clash.second < layout.pages.size
      and share_a_strip(layout.pages[clash.first], layout.pages[clash.second])
      and share_no_color(layout.pages[clash.first], layout.pages[clash.second])
  }

  claim every i in 0..layout.pages.size { lists_clashes(result, layout.pages, i, i) }

  var found = List<Clash>()
  for second, b in layout.pages {
    for first in 0..second {
      invariant every i in 0..second { lists_clashes(found, layout.pages, i, i) }
      invariant lists_clashes(found, layout.pages, second, first)

      if do_clash(layout.pages[first], b) { found.push(Clash { first, second }) }
    }
  }

  found
}

// Nobody is told to change pages that could have been printed as they are.
pub proof fn a_clash_spoils_every_sheet(layout: Layout, densities: [Density]) {
  claim if not find(layout).is_empty() { not is_within_tolerance(layout.pages, densities) }
}

// Nobody is left untold either. If there's no clash, each strip has a color that suits all its
// pages.
pub proof fn without_a_clash_a_strip_has_a_color(layout: Layout, strip: Size) {
  claim if find(layout).is_empty() and layout.window(strip) is some(window) {
    window.darkest >= 0 and every page in layout.pages {
      if page.has_ink_in(strip) {
        (window.darkest.units - page.target.units).abs() <= page.tolerance.units
      }
    }
  }
}
