// Prints these sheets, and returns each sample's number with that of the sheet it came back at.
fn Sampler.watch(edit self, first: Size, last: Size) -> List<(Int, Int)> {
  var results = List<(Int, Int)>()
  for number in first..=last {
    if @observe(Sheet { number, densities: [] }) is some(sample) {
      results.push((sample.number, number))
    }
  }

  results
}

test "the first sample is the first sheet after the rollers settle, and it comes back late" {
  var sampler = Sampler(30)
  expect sampler.watch(1, 220) == [(151, 181), (181, 211)]
}

test "a sample is thrown away if a key moves while it's being measured" {
  var sampler = Sampler(30)
  expect sampler.watch(1, 210) == [(151, 181)]
  sampler.note_change(210)
  expect sampler.measured is none
  expect sampler.watch(211, 400) == [(361, 391)]
}
