import ./fixtures { layout_of, page_at }

fn photo_over_text() -> Layout {
  layout_of(4, 2, [
    page_at("photo", 0, 0, 1.45, [80, 60]),
    page_at("text", 1, 1, 1.40, [20, 10, 0]),
  ])
}

test "a strip's coverage comes from all the pages that lie in it" {
  expect photo_over_text().coverage() == [0.4, 0.4, 0.05, 0.0]
}

test "a strip's window is what all the pages with ink in it accept" {
  layout = photo_over_text()
  expect layout.window(0) == Window { lightest: 1.40, darkest: 1.50 }
  expect layout.window(1) == Window { lightest: 1.40, darkest: 1.45 }
  expect layout.window(3) is none
}

test "a sheet is good only if every page is within tolerance wherever it has ink" {
  layout = photo_over_text()
  expect layout.accepts([1.50, 1.45, 1.35, 0.00])
  expect layout.accepts([1.40, 1.40, 1.45, 2.99])
  expect not layout.accepts([1.51, 1.45, 1.35, 0.00])
  expect not layout.accepts([1.50, 1.46, 1.35, 0.00])
  expect not layout.accepts([1.50, 1.39, 1.35, 0.00])
  expect not layout.accepts([1.50, 1.45, 1.34, 0.00])
}

test "the shortfall counts only what's outside a window" {
  expect photo_over_text().shortfall([1.50, 1.42, 1.35, 2.99]) == 0
  expect photo_over_text().shortfall([1.53, 1.42, 1.30, 2.99]) == 0.08
}

test "a new target changes only the page that it names" {
  var layout = photo_over_text()
  layout.retarget("text", 1.30, 0.20)
  expect layout.retarget("cover", 1.00, 0.00) fails :no_such_page
  expect layout.pages.map(page => (page.target, page.tolerance)) == [(1.45, 0.05), (1.30, 0.20)]
}
