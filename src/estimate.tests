import ./density { readings }
import ./fixtures { exacting_job, layout_of, page_at }
import ./page { Page }
import ./planner
import ./rollers { Rollers, settle_sheets, Wear }

test "the estimate gives the sample's readings, and is the true film if the keys are unworn" (
  seed: u32,
  wear: Wear,
) {
  (locked, layout) = exacting_job(12, 200, Int(seed))
  var blade = copy locked, press = Rollers(12, wear, Int(seed))
  _ = planner.preset(edit blade, layout)
  for _ in 0..=settle_sheets { press.turn(blade.openings(), layout.coverage()) }

  measured = readings(press.film)
  estimated = film(blade, layout, measured)
  expect readings(estimated) == measured
  for strip, true_film in press.film {
    expect wear > 0 or (estimated[strip] - true_film).abs() < 0.001
  }
}

test "on a worn press, a reading that's next to a strip's one density is taken to be nearer" {
  layout = layout_of(1, 1, [Page { ..page_at("a", 0, 0, 1.45, [50]), tolerance: 0.00 }])
  (hundredths, density) = each((143, 1.43), (144, 1.4425), (145, 1.45), (146, 1.4575), (147, 1.47))
  estimated = film(Blade(1, 200), layout, [Density.units(hundredths)])
  expect (density_of(estimated[0]) - density).abs() < 1e-9
}
