import ./fixtures { layout_of, page_at }

test "an order is filled by good sheets alone" {
  var job = Job("june", 2, [layout_of(1, 1, [page_at("cover", 0, 0, 1.40, [50])])])
  job.count([[1.34]])
  job.count([[1.35]])
  job.count([[1.46]])
  expect (job.good, job.wasted, job.is_filled()) == (1, 2, false)
  job.count([[1.45]])
  expect (job.good, job.wasted, job.is_filled()) == (2, 2, true)
}

test "a page needs its own name and its own place on the sheet" {
  pages = [page_at("photo", 0, 0, 1.45, [80, 60]), page_at("text", 1, 1, 1.40, [20, 10, 0])]
  var job = Job("june", 9, [layout_of(4, 2, pages)])
  expect job.add_page(0, page_at("ad", 2, 0, 1.40, [10])) fails :off_sheet
  expect job.add_page(0, page_at("ad", 0, 3, 1.40, [10, 10])) fails :off_sheet
  expect job.add_page(0, page_at("ad", 0, 1, 1.40, [10, 10])) fails :overlap
  expect job.add_page(0, page_at("ad", 1, 0, 1.40, [10, 10])) fails :overlap
  expect job.add_page(0, page_at("text", 0, 2, 1.40, [10, 10])) fails :duplicate

  job.add_page(0, page_at("ad", 0, 2, 1.40, [10, 10]))
  expect job.layouts[0].pages.size == 3
}

// The gown has the first two inks, the text has the second, and no page has the third.
fn gown_and_text() -> Job {
  var job = Job("june", 9, List.filled(3, Layout(3, 2)))
  job.add_page(1, page_at("text", 0, 2, 1.70, [10]))
  job.add_page(0, page_at("gown", 0, 0, 1.40, [50, 50]))
  job.add_page(1, page_at("gown", 0, 0, 1.10, [20, 0]))
  job
}

test "a sheet counts once, and is good only if it's good in every ink that its pages use" {
  var job = gown_and_text()
  job.count([[1.40, 1.46, 0.00], [1.10, 0.00, 1.70], [0.00, 0.00, 0.00]])
  job.count([[1.40, 1.40, 0.00], [1.10, 0.00, 1.64], [0.00, 0.00, 0.00]])
  job.count([[1.40, 1.46, 0.00], [1.10, 0.00, 1.64], [0.00, 0.00, 0.00]])
  expect (job.good, job.wasted) == (0, 3)
  job.count([[1.40, 1.45, 2.00], [1.10, 2.00, 1.65], [2.00, 2.00, 2.00]])
  expect (job.good, job.wasted) == (1, 3)
}

test "a page has one line for each ink, and one place that no other page shares" {
  var job = gown_and_text()
  expect job.add_page(2, page_at("gown", 0, 2, 1.40, [10, 10])) fails :off_sheet
  expect job.add_page(1, page_at("gown", 0, 0, 1.40, [10, 10])) fails :duplicate
  expect job.add_page(1, page_at("gown", 1, 0, 1.40, [10])) fails :duplicate
  expect job.add_page(2, page_at("gown", 1, 0, 1.40, [10, 10])) fails :mismatch
  expect job.add_page(2, page_at("gown", 0, 1, 1.40, [10, 10])) fails :mismatch
  expect job.add_page(2, page_at("gown", 0, 0, 1.40, [10])) fails :mismatch
  expect job.add_page(0, page_at("text", 0, 1, 1.40, [10, 10])) fails :mismatch
  expect job.add_page(each(0..3), page_at("ad", 0, 2, 1.40, [10])) fails :overlap
  expect job == gown_and_text()

  job.add_page(2, page_at("ad", 1, 2, 1.40, [10]))
  expect job.layouts.map(layout => layout.pages.size) == [1, 2, 1]
}

test "a new target is for one ink, which the page has to have" {
  var job = gown_and_text()
  job.retarget(1, "gown", 1.20, 0.05)
  expect job.retarget(0, "text", 1.00, 0.05) fails :no_such_ink
  expect job.retarget(0, "cover", 1.00, 0.05) fails :no_such_page
  expect job.layouts.flat_map(layout => layout.pages.map(page => page.target)) == [1.40, 1.70, 1.20]
}
