// One page of a sheet, in one ink: where it lies, how much it takes, and what color it asks for.
import ./density { Density }

pub type Name = Text where is_name(it)
pub type Percent = Int where 0 <= it <= 100

// Together, these keep every acceptable density below the ink's darkest.
pub type Target = Density where 0 <= it <= 2.50
pub type Tolerance = Density where 0 <= it <= 0.40

fn is_name(text: Str) -> Bool {
  1 <= text.size <= 64
    and text.bytes.all(c => c.is_letter() or c.is_digit() or c is '-' | '_' | '.')
}

// Pages lie in rows, one below another, and each strip runs down through all the rows.
pub data Page {
  name: Name,
  row: Size,
  first_strip: Size,
  target: Target,
  tolerance: Tolerance,
  coverage: List<Percent>,  // How much of the page is inked, in each strip that it spans.
}

pub fn Page.end_strip(self) -> Int { @first_strip + @coverage.size }

pub fn Page.coverage_in(self, strip: Size) -> Percent {
  if @first_strip <= strip < @end_strip() { @coverage[strip - @first_strip] } else { 0 }
}

// A page asks nothing of a strip where it's blank.
pub fn Page.has_ink_in(self, strip: Size) -> Bool { @coverage_in(strip) > 0 }

pub fn Page.lightest(self) -> Density { @target - @tolerance }
pub fn Page.darkest(self) -> Density { @target + @tolerance }

pub fn Page.accepts(self, density: Density) -> Bool { @lightest() <= density <= @darkest() }

pub fn Page.has_same_place(self, other: Page) -> Bool {
  @row == other.row and @first_strip == other.first_strip and @coverage.size == other.coverage.size
}

pub fn Page.overlaps(self, other: Page) -> Bool {
  @row == other.row and @first_strip < other.end_strip() and other.first_strip < @end_strip()
}

// Returns the strips in which both pages have ink. They have to take the same color there.
pub fn Page.strips_shared_with(self, other: Page) -> List<Size> {
  claim every strip: Size {
    result.has(strip) == (@has_ink_in(strip) and other.has_ink_in(strip))
  }

  var strips = List<Size>()
  for strip in max(@first_strip, other.first_strip)..min(@end_strip(), other.end_strip()) {
    if @has_ink_in(strip) and other.has_ink_in(strip) { strips.push(strip) }
  }

  strips
}
