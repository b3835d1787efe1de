// Pages and layouts for the other modules' tests.
import ./blade { KeyCount }
import ./layout { Layout, RowCount }
import ./page { Name, Page, Percent, Target }

// The row and the strip count from 0. The tolerance is 0.05.
pub fn page_at(
  name: Name,
  row: Size,
  first_strip: Size,
  target: Target,
  coverage: [Percent],
) -> Page {
  Page { name, row, first_strip, target, tolerance: 0.05, coverage }
}

pub fn layout_of(strip_count: KeyCount, row_count: RowCount, pages: [Page]) -> Layout {
  var sheet = Layout(strip_count, row_count)
  for each in pages { sheet.add(each) }

  sheet
}
