// An order for copies of one sheet, and the count of what has been printed for it.
import ./density { Density }
import ./layout { is_retargeted, is_within_tolerance, Layout }
import ./page { Name, Page, Target, Tolerance }
import ./refusal { Refusal }

pub type SheetCount = Int where 1 <= it <= 10_000_000

pub type Job {
  pub readonly name: Name,
  pub readonly ordered: SheetCount,
  pub readonly layouts: List<Layout>,  // One for each ink, with the pages that use it.
  pub readonly good: Size = 0,
  pub readonly wasted: Size = 0,
}
  claim @good <= @ordered

  // Only `count` changes the counts.
  claim every method except [count] { @good == old @good and @wasted == old @wasted }

pub spec fn has_same_order(before: Job, after: Job) -> Bool {
  after.name == before.name and after.ordered == before.ordered
}

// Every page is within tolerance in every ink that it uses. There's a list of densities for each.
pub spec fn is_good_sheet(layouts: [Layout], densities: [List<Density>]) -> Bool {
  every ink, layout in layouts {
    ink < densities.size and is_within_tolerance(layout.pages, densities[ink])
  }
}

// That ink's page has the new color, and every other page of every ink is as it was.
pub spec fn retargets_one_ink(
  before: [Layout],
  after: [Layout],
  ink: Size,
  page: Name,
  target: Target,
  tolerance: Tolerance,
) -> Bool {
  after.size == before.size and every i in 0..before.size {
    if i == ink {
      is_retargeted(before[i], after[i], page, target, tolerance)
    } else {
      after[i] == before[i]
    }
  }
}

// Lines of one page lie in the same place, and lines of different pages have no spot in common.
spec fn can_share_a_sheet(a: Page, b: Page) -> Bool {
  if a.name == b.name {
    (a.row, a.first_strip, a.coverage.size) == (b.row, b.first_strip, b.coverage.size)
  } else {
    a.row != b.row
      or a.first_strip + a.coverage.size <= b.first_strip
      or b.first_strip + b.coverage.size <= a.first_strip
  }
}

pub fn Job.new(name: Name, ordered: SheetCount, take layouts: List<Layout>) -> Job {
  Job { name, ordered, layouts }
}

pub fn Job.has_pages(self) -> Bool {
  claim result == any layout in @layouts { layout.pages.size > 0 }

  @layouts.any(layout => not layout.pages.is_empty())
}

// Gives a page one of its inks. A page has the same place in all of them, and has it to itself.
pub fn Job.add_page(edit self, ink: Size, take page: Page) {
  require ink < @layouts.size

  claim if succeeds {
    every layout in old @layouts {
      every other in layout.pages { can_share_a_sheet(page, other) }
    }
  }

  // The line goes after that ink's others, and nothing else changes.
  claim @layouts.size == old @layouts.size and every i, before in old @layouts {
    @layouts[i].pages == if succeeds and i == ink { before.pages + [page] } else { before.pages }
  }

  @layouts[ink].check_page(page)
  if @any_page(other => other.name == page.name and not other.has_same_place(page)) {
    fail Refusal.mismatch
  }

  if @any_page(other => other.name != page.name and other.overlaps(page)) { fail Refusal.overlap }
  @layouts[ink].add(page)
}

fn Job.any_page(self, matches: fn(Page) -> Bool) -> Bool {
  @layouts.any(layout => layout.pages.any(page => matches(page)))
}

pub fn Job.retarget(edit self, ink: Size, name: Name, target: Target, tolerance: Tolerance) {
  @layouts[ink].retarget(name, target, tolerance) catch refusal {
    fail if @any_page(page => page.name == name) { Refusal.no_such_ink } else { refusal }
  }
}

pub fn Job.is_filled(self) -> Bool { @good == @ordered }

// Says whether a sheet with these densities is good in every ink.
pub fn Job.accepts(self, densities: [List<Density>]) -> Bool {
  require densities.size == @layouts.size
  claim result == is_good_sheet(@layouts, densities)

  every ink, layout in @layouts { layout.accepts(densities[ink]) }
}

// Counts a sheet that was printed with these densities.
pub fn Job.count(edit self, densities: [List<Density>]) {
  require @good < @ordered

  // Only a sheet within tolerance counts toward the order, and any other is waste.
  claim if is_good_sheet(@layouts, densities) {
    @good == old @good + 1 and @wasted == old @wasted
  } else {
    @good == old @good and @wasted == old @wasted + 1
  }

  claim @layouts == old @layouts and @ordered == old @ordered

  if @accepts(densities) { @good += 1 } else { @wasted += 1 }
}
