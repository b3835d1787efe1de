import ./density { density_of, reading }

type Percent = Int where 0 <= it <= 100
data Strip { percent: Percent, before: Opening, after: Opening }

fn Rollers.run(edit self, openings: [Opening], coverage: [F64], sheets: Size) {
  for _ in 0..sheets { @turn(openings, coverage) }
}

test "ink takes ten sheets to arrive, and then builds up slowly" {
  var rollers = Rollers(1, 0, 1)
  rollers.run([500], [1.0], 10)
  expect reading(rollers.film[0]) == 0.00
  rollers.run([500], [1.0], 1)
  expect reading(rollers.film[0]) == 0.42
  rollers.run([500], [1.0], 100)
  expect reading(rollers.film[0]) == 1.39
}

test "one open key inks its neighbors too, less with distance" {
  var rollers = Rollers(5, 0, 1)
  rollers.run([0, 0, 500, 0, 0], [0.3; 5], settle_sheets)
  densities = rollers.film.map(film => reading(film))
  expect densities[2] > densities[1] > densities[0] > 0.00
  expect densities == densities.reversed()
}

test "at the same opening, a lightly covered strip prints darker" {
  expect steady_film([300], [0.1])[0] > steady_film([300], [0.9])[0]
}

test "bleeding neither makes ink nor loses it" {
  film = steady_film([900, 0, 100], [0.0, 1.0, 0.5])
  lost = film[0] * 0.06 + film[1] * 0.24 + film[2] * 0.15
  expect (lost - 1000.0 * feed_per_step).abs() < 1e-12
}

test "worn keys differ from each other, by no more than their wear" {
  factors = Rollers(64, 10, each(1..5)).feed_factors
  expect factors.all(factor => 0.9 <= factor <= 1.1)
  expect factors.any(factor => factor < 0.95) and factors.any(factor => factor > 1.05)
}

test "rollers whose keys have all been serviced print just as unworn ones do" (
  wear: Wear,
  seed: Int,
  opening: Opening,
) {
  var serviced = Rollers(4, wear, seed), unworn = Rollers(4, 0, seed)
  for key in 0..4 {
    expect serviced.service(key) == (wear > 0)
    expect not serviced.service(key)
  }

  serviced.run([opening; 4], [0.5; 4], 20)
  unworn.run([opening; 4], [0.5; 4], 20)
  expect serviced.film == unworn.film
}

test "ink that a worn key has already fed arrives as it was, so a repair takes ten sheets to show" {
  var worn = Rollers { ..Rollers(1, 0, 1), feed_factors: [1.25] }
  worn.run([500], [1.0], each(3, 100))
  var serviced = copy worn
  expect serviced.service(0)
  for sheet in 1..=11 {
    worn.run([500], [1.0], 1)
    serviced.run([500], [1.0], 1)
    expect if sheet <= 10 { serviced.film == worn.film } else { serviced.film[0] < worn.film[0] }
  }
}

test "unworn rollers end at the steady film, and are within a reading of it once settled" (
  strips: List<Strip>,
) {
  key_count = KeyCount.of(strips.size) else return
  coverage = strips.map(strip => F64(strip.percent) / 100.0)
  after = strips.map(strip => strip.after)
  var rollers = Rollers(key_count, 0, 1)
  rollers.run(strips.map(strip => strip.before), coverage, settle_sheets)
  rollers.run(after, coverage, settle_sheets)
  for i, film in steady_film(after, coverage) {
    expect (reading(film) - reading(rollers.film[i])).abs() <= 0.01
  }

  rollers.run(after, coverage, 300)
  for i, film in steady_film(after, coverage) { expect (film - rollers.film[i]).abs() < 1e-9 }
}

test "the slowest change, draining a flooded blank strip, is over once it has settled" {
  var rollers = Rollers { ..Rollers(1, 0, 1), feed_factors: [1.25] }
  rollers.run([1000], [0.0], 1000)
  expect reading(rollers.film[0]) == 2.99
  rollers.run([0], [0.0], settle_sheets)
  expect reading(rollers.film[0]) == 0.00
}

test "a draining strip has less than a ten-thousandth of a reading to go once it's at rest" {
  var rollers = Rollers { ..Rollers(1, 0, 1), feed_factors: [1.25] }
  rollers.run([1000], [0.0], 1000)
  rollers.run([0], [0.0], rest_sheets)
  expect density_of(rollers.film[0]) < 0.01 / 10_000.0
}
