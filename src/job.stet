// An order for copies of one sheet, and the count of what has been printed for it.
import ./ink { Density }
import ./layout { is_within_tolerance, Layout }
import ./page { Name, Page, Target, Tolerance }

pub type SheetCount = Int where 1 <= it <= 10_000_000

pub type Job {
  pub readonly name: Name,
  pub readonly ordered: SheetCount,
  pub readonly layout: Layout,
  pub readonly good: Size = 0,
  pub readonly wasted: Size = 0,
}
  claim @good <= @ordered

  // Only `count` changes the counts.
  claim every method except [count] { @good == old @good and @wasted == old @wasted }

pub spec fn has_same_order(before: Job, after: Job) -> Bool {
  after.name == before.name and after.ordered == before.ordered
}

pub fn Job.new(name: Name, ordered: SheetCount, take layout: Layout) -> Job {
  Job { name, ordered, layout }
}

pub fn Job.add_page(edit self, take page: Page) { @layout.add(page) }

pub fn Job.retarget(edit self, page: Name, target: Target, tolerance: Tolerance) {
  @layout.retarget(page, target, tolerance)
}

pub fn Job.is_filled(self) -> Bool { @good == @ordered }

// Counts a sheet that was printed with these densities.
pub fn Job.count(edit self, densities: [Density]) {
  require @good < @ordered and densities.size == @layout.strip_count

  // Only a sheet within tolerance counts toward the order, and any other is waste.
  claim if is_within_tolerance(@layout.pages, densities) {
    @good == old @good + 1 and @wasted == old @wasted
  } else {
    @good == old @good and @wasted == old @wasted + 1
  }

  claim @layout == old @layout and @ordered == old @ordered

  if @layout.accepts(densities) { @good += 1 } else { @wasted += 1 }
}
