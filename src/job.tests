import ./samples { layout_of, page_at }

test "an order is filled by good sheets alone" {
  var job = Job("june", 2, layout_of(1, 1, [page_at("cover", 0, 0, 1.40, [50])]))
  job.count([1.34])
  job.count([1.35])
  job.count([1.46])
  expect (job.good, job.wasted, job.is_filled()) == (1, 2, false)
  job.count([1.45])
  expect (job.good, job.wasted, job.is_filled()) == (2, 2, true)
}
