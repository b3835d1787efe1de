// Prints these sheets, and returns each sample's number with that of the sheet it came back at.
fn Sampler.watch(edit self, first: Size, last: Size) -> List<(Int, Int)> {
  var results = List<(Int, Int)>()
  for number in first..=last {
    if @observe(Sheet { number, densities: [] }) is some(sample) {
      results.push((sample.number, number))
    }
  }

  results
}

test "the first sample is the first sheet after the rollers settle, and it comes back late" {
  var sampler = Sampler(30)
  expect sampler.watch(1, 220) == [(151, 181), (181, 211)]
}

test "a sample is thrown away if a key moves while it's being measured" {
  var sampler = Sampler(30)
  expect sampler.watch(1, 210) == [(151, 181)]
  sampler.note_change(210)
  expect sampler.measured is none
  expect sampler.watch(211, 400) == [(361, 391)]
}

test "a second look waits until the ink is at rest, unless something changes first" {
  var sampler = Sampler(30)
  expect sampler.watch(1, 181) == [(151, 181)]
  sampler.resample_at_rest()

  var retargeted = copy sampler, moved = copy sampler
  retargeted.resample()
  moved.note_change(181)
  expect sampler.watch(182, 370) == [(301, 331), (331, 361)]
  expect retargeted.watch(182, 220) == [(182, 212)]
  expect moved.watch(182, 370) == [(332, 362)]
}
