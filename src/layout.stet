// The pages of one sheet that use one ink, and what they ask of each strip.
import ./blade { KeyCount }
import ./density { Density }
import ./page { Name, Page, Target, Tolerance }
import ./refusal { Refusal }

pub type RowCount = Int where 1 <= it <= 16

pub type Layout {
  pub readonly strip_count: KeyCount,
  pub readonly row_count: RowCount,
  pub readonly pages: List<Page> = [],
}
  claim every page in @pages { page.first_strip + page.coverage.size <= @strip_count }
  // A name stands for one page.
  claim every i in 0..@pages.size {
    every j in 0..i { @pages[j].name != @pages[i].name }
  }

pub fn Layout.new(strip_count: KeyCount, row_count: RowCount) -> Layout {
  Layout { strip_count, row_count }
}

// Refuses a page that's off the sheet, or whose name is taken.
pub fn Layout.check_page(self, page: Page) {
  if page.row >= @row_count or page.coverage.size > @strip_count - page.first_strip {
    fail Refusal.off_sheet
  }

  if @pages.any(other => other.name == page.name) { fail Refusal.duplicate }
}

// This refuses nothing, since `Job.add_page` has to check a page against every ink first.
pub fn Layout.add(edit self, take page: Page) {
  proved require page.row < @row_count and page.end_strip() <= @strip_count
  proved require every other in @pages { other.name != page.name and not other.overlaps(page) }

  @pages.push(page)
}

pub spec fn Layout.has_page(self, name: Name) -> Bool {
  any page in @pages { page.name == name }
}

// The page with that name has the new color, and all else is as it was.
pub spec fn is_retargeted(
  before: Layout,
  after: Layout,
  name: Name,
  target: Target,
  tolerance: Tolerance,
) -> Bool {
  after.strip_count == before.strip_count
    and after.row_count == before.row_count
    and after.pages.size == before.pages.size
    and every i, page in before.pages {
      after.pages[i] == if page.name == name { Page { ..page, target, tolerance } } else { page }
    }
}

pub fn Layout.retarget(edit self, name: Name, target: Target, tolerance: Tolerance) {
  claim succeeds == (old self).has_page(name)
  claim is_retargeted(old self, self, name, target, tolerance)

  edit page = @pages.first_where(page => page.name == name) else fail Refusal.no_such_page
  page.target = target
  page.tolerance = tolerance
}

// Returns the share of each strip that takes ink, from 0 to 1.
pub fn Layout.coverage(self) -> List<F64> {
  List.filled_by(
    @strip_count,
    strip => F64(@pages.sum(page => Int(page.coverage_in(strip)))) / F64(100 * @row_count),
  )
}

// The densities that suit all the pages in a strip. If none do, `lightest` is above `darkest`.
pub data Window { lightest: Density, darkest: Density }

pub type Verdict = ok | light | dark | clash

pub fn Window.judge(self, density: Density) -> Verdict {
  if @lightest > @darkest { return :clash }
  if density < @lightest { :light } else if density > @darkest { :dark } else { :ok }
}

pub spec fn Layout.is_inked(self, strip: Size) -> Bool {
  any page in @pages { page.has_ink_in(strip) }
}

// Two of the pages in this strip have no color in common.
pub spec fn Layout.has_clash_in(self, strip: Size) -> Bool {
  any a in @pages {
    any b in @pages {
      a.has_ink_in(strip) and b.has_ink_in(strip) and a.darkest() < b.lightest()
    }
  }
}

// Returns none if the strip is blank.
pub fn Layout.window(self, strip: Size) -> Window? {
  claim (result is none) == not @is_inked(strip)
  claim if result is some(window) {
    (every page in @pages {
      if page.has_ink_in(strip) {
        page.lightest() <= window.lightest and window.darkest <= page.darkest()
      }
    })
      and (any page in @pages {
        page.has_ink_in(strip) and page.lightest() == window.lightest
      })
      and (any page in @pages { page.has_ink_in(strip) and page.darkest() == window.darkest })
  }

  inked = @pages.filter(page => page.has_ink_in(strip))
  Window {
    lightest: try inked.map(page => page.lightest()).max(),
    darkest: try inked.map(page => page.darkest()).min(),
  }
}

// Adds up how far each strip is outside its window.
pub fn Layout.shortfall(self, densities: [Density]) -> Density {
  var total: Density = 0
  for strip, density in densities {
    window = @window(strip) else continue
    total += max(max(window.lightest - density, density - window.darkest), 0)
  }

  total
}

// No pages clash, and no strip is more than one reading outside its window.
pub fn Layout.almost_accepts(self, densities: [Density]) -> Bool {
  every strip, density in densities {
    @window(strip) is not some(Window { lightest, darkest })
      or (lightest <= darkest and lightest - 0.01 <= density <= darkest + 0.01)
  }
}

// Wherever a page has ink, the sheet's density is no further from its target than its tolerance.
pub spec fn is_within_tolerance(pages: [Page], densities: [Density]) -> Bool {
  every page in pages {
    every i, percent in page.coverage {
      percent == 0
        or (page.first_strip + i < densities.size
          and (densities[page.first_strip + i].units - page.target.units).abs()
            <= page.tolerance.units)
    }
  }
}

// Says whether a sheet with these densities, one for each strip, is good.
pub fn Layout.accepts(self, densities: [Density]) -> Bool {
  require densities.size == @strip_count
  claim result == is_within_tolerance(@pages, densities)

  // This runs for every sheet. Most are good, so it's quicker to look at the density first.
  @pages.all(page => {
    every i, density in densities[page.first_strip..page.end_strip()] {
      page.accepts(density) or page.coverage[i] == 0
    }
  })
}
