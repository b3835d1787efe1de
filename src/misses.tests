import ./blade { Bend, Opening }
import ./density { density_of, film_for, reading, readings, to_float }
import ./fixtures { careless_job, layout_of, page_at, settled_film }
import ./job { Job }
import ./page { Target }
import ./planner
import ./press { Press }
import ./rollers { Rollers, Wear }

fn misses_after_preset(take blade: Blade, pages: [Page]) -> List<Miss> {
  layout = layout_of(blade.key_count(), 2, pages)
  densities = readings(planner.preset(edit blade, layout))
  find(layout, Forecast { blade, densities, basis: :layout })
}

test "a page misses if the blade can't bend enough between it and the next" {
  pages = [page_at("solid", 0, 0, 1.40, [100]), page_at("text", 0, 1, 1.40, [5])]
  expect misses_after_preset(Blade(2, 400), pages) == []
  expect misses_after_preset(Blade(2, 50), pages) == [
    Miss {
      page: "solid",
      strip: 0,
      density: 1.17,
      is_light: true,
      cause: :blade,
      rivals: ["text"],
    },
  ]
}

test "a rival is found across a blank gutter" {
  pages = [page_at("solid", 0, 0, 1.40, [100]), page_at("text", 0, 2, 1.40, [5])]
  expect misses_after_preset(Blade(3, 20), pages).map(miss => miss.rivals) == [["text"]]
}

// A solid is held back by a lock to its left, and the text is flooded by a lock of its own.
test "a page across a wide gutter isn't a rival, just because it's off the other way" {
  var blade = Blade(24, 200)
  blade.set_lock(0, true)
  blade.set(23, 400)
  blade.set_lock(23, true)
  pages = [page_at("solid", 0, 1, 1.60, [100]), page_at("text", 0, 23, 1.00, [5])]
  expect misses_after_preset(blade, pages) == [
    Miss { page: "solid", strip: 1, density: 1.47, is_light: true, cause: :blade, rivals: [] },
    Miss { page: "text", strip: 23, density: 2.30, is_light: false, cause: :locked, rivals: [] },
  ]
}

test "a rival is found across a wide gutter, if the blade is taut all the way" {
  pages = [page_at("solid", 0, 0, 1.40, [100]), page_at("text", 0, 15, 1.00, [5])]
  expect misses_after_preset(Blade(16, each(1..=10)), pages).map(miss => miss.rivals) == [["text"]]
}

test "a dark page misses if its ink would bleed into a pale one" {
  pages = [page_at("night", 0, 0, 2.00, [50]), page_at("mist", 0, 1, 0.30, [5])]
  expect misses_after_preset(Blade(2, 1000), pages) == [
    Miss {
      page: "night",
      strip: 0,
      density: 0.75,
      is_light: true,
      cause: :bleed,
      rivals: ["mist"],
    },
  ]
}

test "a pale page is too dark if a locked key floods it from the side" {
  var blade = Blade(2, 1000)
  blade.set(0, 900)
  blade.set_lock(0, true)
  expect misses_after_preset(blade, [page_at("mist", 0, 1, 0.30, [5])])
    == [Miss { page: "mist", strip: 1, density: 2.21, is_light: false, cause: :bleed, rivals: [] }]
}

test "a page misses if its key is locked, or can open no further" {
  var locked = Blade(1, 200)
  locked.set_lock(0, true)
  expect misses_after_preset(locked, [page_at("a", 0, 0, 1.40, [50])])
    == [Miss { page: "a", strip: 0, density: 0.00, is_light: true, cause: :locked, rivals: [] }]

  solids = [
    page_at("a", 0, 0, 2.50, [100]),
    Page { ..page_at("b", 1, 0, 2.50, [100]), tolerance: 0.40 },
  ]
  expect misses_after_preset(Blade(1, 200), solids)
    == [Miss { page: "a", strip: 0, density: 2.14, is_light: true, cause: :limit, rivals: [] }]
}

test "a strip that can't be saved doesn't take the pages beside it along" {
  var blade = Blade(3, 1000)
  blade.set_lock(1, true)
  var pages = List.filled_by(3, strip => page_at("p{strip}", 0, strip, 1.40, [50]))
  pages[1].tolerance = Density.units(each(0..=40))
  expect misses_after_preset(blade, pages).map(miss => miss.page) == ["p1"]
}

test "pages that clash aren't also reported as misses" {
  pages = [page_at("photo", 0, 0, 1.60, [80]), page_at("text", 1, 0, 1.20, [10])]
  expect misses_after_preset(Blade(1, 200), pages) == []
}

test "bleed isn't blamed on a press with one key, whose steps skip a pale density" {
  page = Page { ..page_at("mist", 0, 0, 0.02, [1]), tolerance: 0.00 }
  expect misses_after_preset(Blade(1, 200), [page]).map(miss => miss.cause) == [:limit]
}

// ## Trying a report on the rollers

// Sets an unworn press as a forecast says, and prints on it. The checks go by what comes out, and
// by what README.md says of a `miss` line.
type Trial { layout: Layout, blade: Blade, film: List<F64> }

fn Trial.new(take layout: Layout, take blade: Blade) -> Trial {
  film = settled_film(Rollers(blade.key_count(), 0, 1), blade.openings(), layout.coverage())
  Trial { layout, blade, film }
}

// Returns how much darker than its target the page comes out in that strip.
fn Trial.error(self, page: Page, strip: Size) -> F64 {
  density_of(@film[strip]) - to_float(page.target)
}

fn is_out(page: Page, strip: Size, density: Density) -> Bool {
  page.has_ink_in(strip) and (density - page.target).abs() > page.tolerance
}

fn Trial.has_color_for(self, strip: Size, density: Density) -> Bool {
  not @layout.pages.any(page => is_out(page, strip, density))
}

fn Trial.expect_pages(self, found: [Miss], densities: [Density]) {
  var expected = List<(Text, Size, Density, Bool)>()
  for strip, density in densities {
    expect (density_of(@film[strip]) - to_float(density)).abs() < 0.01
    is_clash = every units in 0..300 { not @has_color_for(strip, Density.units(units)) }
    for page in @layout.pages {
      if is_clash or not is_out(page, strip, density) { continue }
      expected.push((page.name, strip, density, density < page.target))
    }
  }

  expect found.map(miss => (miss.page, miss.strip, miss.density, miss.is_light)) == expected
}

fn Trial.expect_cause(self, miss: Miss) {
  (key, step) = (@blade.keys[miss.strip], if miss.is_light { 1 } else { -1 })
  is_held = any i, other in @blade.keys {
    (i - miss.strip).abs() == 1 and (key.opening + step - other.opening).abs() > @blade.bend
  }

  expect key.is_locked == (miss.cause is :locked)
  match miss.cause {
    :locked => {}
    :limit => if @blade.keys.size == 1 {
      for opening in 0..=1000 {
        density = reading(rollers.steady_film([opening], @layout.coverage())[0])
        expect not @has_color_for(0, density)
      }
    } else {
      expect miss.is_light and key.opening == 1000
    }
    :blade => expect is_held
    :bleed => if key.opening + step < 0 {
      expect @blade.keys.any(other => other.opening > 0)
    } else {
      // The key is free to move, but its ink would take another strip further from a target.
      expect not is_held and key.opening + step <= 1000
      expect any strip in 0..@film.size {
        strip != miss.strip and @layout.pages.any(page => {
          page.has_ink_in(strip) and F64(step) * @error(page, strip) > -0.005
        })
      }
    }
  }
}

// Returns the film that each strip would gain, as a share of what this one gains, if its key took
// a step toward the color that it lacks. The blade drags other keys along, locked or not.
fn Trial.side_effects(self, miss: Miss) -> List<F64> {
  step = if miss.is_light { 1 } else { -1 }
  opening = @blade.keys[miss.strip].opening + step
  moves: List<Opening> = List.filled_by(@film.size, i => {
    is_dragged = step * (opening - @blade.keys[i].opening) > (i - miss.strip).abs() * @blade.bend
    if is_dragged { 1 } else { 0 }
  })

  gains = settled_film(Rollers(@film.size, 0, 1), moves, @layout.coverage())
  gains.map(gain => gain / gains[miss.strip])
}

fn Trial.has_no_ink_between(self, a: Size, b: Size) -> Bool {
  every strip in min(a, b) + 1..max(a, b) { not @layout.pages.any(page => page.has_ink_in(strip)) }
}

fn Trial.expect_rivals(self, miss: Miss) {
  if miss.cause is :locked | :limit {
    expect miss.rivals.is_empty()
    return
  }

  (shares, direction) = (@side_effects(miss), if miss.is_light { 1.0 } else { -1.0 })
  for page in @layout.pages {
    var could_pull = false, must_pull = false
    for strip, share in shares {
      if page.name == miss.page or strip == miss.strip or not page.has_ink_in(strip) { continue }
      if not @has_no_ink_between(strip, miss.strip) { continue }

      // A rival is over halfway to its limit, and helping the miss would take it further. The
      // margins are for a reading's rounding, and for a share of the ink that's hard to see.
      strain = direction * @error(page, strip) - to_float(page.tolerance) / 2.0
      if share > 0.0003 and strain > -0.005 { could_pull = true }
      if share > 0.003 and strain > 0.01 { must_pull = true }
    }

    expect if miss.rivals.has(page.name) { could_pull } else { not must_pull }
  }
}

fn expect_true_report(press: Press) {
  (layout, forecast) = (press.job_named("june").layouts[0], press.forecast("june", 0))
  (trial, found) = (Trial(layout, forecast.blade), find(layout, forecast))
  trial.expect_pages(found, forecast.densities)
  for miss in found {
    trial.expect_cause(miss)
    trial.expect_rivals(miss)
  }
}

// Checks the report from the layout alone, and then the one from a sample.
fn expect_true_reports(key_count: SomeKeys, bend: Bend, seed: Int) {
  (blade, layout) = careless_job(key_count, bend, seed)
  var press = Press([blade], [Rollers(key_count, 0, 1)], 30)
  press.preset(Job("june", 1000, [layout]))
  expect_true_report(press)
  _ = press.print(181)
  expect_true_report(press)
}

type SomeKeys = Int where 1 <= it <= 24

test "on any job, the misses are the pages that come out wrong, with true causes and rivals" (
  key_count: SomeKeys,
  bend: Bend,
  seed: u32,
) {
  expect_true_reports(key_count, bend, Int(seed))
}

// A sample shows what worn keys give where they are, but not what they'd give elsewhere.
fn expect_worn_forecast(key_count: SomeKeys, bend: Bend, wear: Wear, seed: Int, target: Target) {
  (blade, layout) = careless_job(key_count, bend, seed)
  worn = Rollers(key_count, wear, seed + 1)
  var press = Press([blade], [worn], 1)
  press.preset(Job("june", 1000, [layout]))
  _ = press.print(152)
  sample = copy press.sampler.measured else return  // That sample led to a correction.
  for page in layout.pages { press.retarget("june", 0, page.name, target, 0.05) }

  forecast = press.forecast("june", 0)
  if forecast.basis is :layout {
    // The sample was too close to call, and that's only ever settled in the job's favor.
    expect find(press.job_named("june").layouts[0], forecast) == []
    return
  }

  moves: List<Opening> = List.filled_by(
    key_count,
    i => (forecast.blade.keys[i].opening - press.blades[0].keys[i].opening).abs(),
  )
  moved_ink = settled_film(Rollers(key_count, 0, 1), moves, layout.coverage())
  for strip, film in settled_film(worn, forecast.blade.openings(), layout.coverage()) {
    // The sample itself may be off by one reading.
    sampled = to_float(sample.densities[0][strip])
    unread = film_for(sampled + 0.0099) - film_for(sampled)
    doubt = F64(wear) / 100.0 * moved_ink[strip] + unread
    expect forecast.densities[strip] >= 0
    expect reading(film - doubt) <= forecast.densities[strip] <= reading(film + doubt)
  }
}

test "a worn press's forecast from a sample is only off by the wear of the moves that it plans" (
  key_count: SomeKeys,
  bend: Bend,
  wear: Wear,
  seed: u32,
  target: Target,
) {
  expect_worn_forecast(key_count, bend, wear, Int(seed), target)
}

test "a worn press doesn't forecast less ink than none" { expect_worn_forecast(2, 1, 4, 12, 0.00) }

test "a worn press's early sample doesn't report a miss by one reading" {
  expect_worn_forecast(1, 1, 12, 19595276, 0.12)
}
