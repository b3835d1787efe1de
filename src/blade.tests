fn blade_with(openings: [Opening], bend: Bend) -> Blade {
  require every i in 1..openings.size { (openings[i] - openings[i - 1]).abs() <= bend }

  Blade { keys: openings.map(opening => Key { opening }), bend }
}

test "setting a key drags its neighbors only as far as the blade needs" {
  var blade = Blade(6, 200)
  blade.set(1, 500)
  expect blade.openings() == [300, 500, 300, 100, 0, 0]
  blade.set(2, 0)
  expect blade.openings() == [300, 200, 0, 100, 0, 0]
}

test "a key can't be set so far that it would drag a locked one" {
  var blade = blade_with([100, 100, 100], 200)
  blade.set_lock(0, true)
  expect blade.set(0, 101) fails :locked
  expect blade.set(2, 501) fails :locked
  expect blade.openings() == [100, 100, 100]

  blade.set(2, 500)
  expect blade.openings() == [100, 300, 500]

  blade.set_lock(0, false)
  blade.set(2, 501)
  expect blade.openings() == [101, 301, 501]
}

test "a run of keys moves together, unless a lock, a stop or the bend is in the way" {
  var blade = blade_with([100, 300, 300, 200], 200)
  expect not blade.shift(1, 2, 1)
  expect not blade.shift(0, 2, 101)
  expect not blade.shift(0, 3, -101)
  expect not blade.shift(0, 3, 701)
  expect blade.shift(0, 2, 100)

  blade.set_lock(1, true)
  expect not blade.shift(0, 2, -1)
  expect blade.openings() == [200, 400, 400, 200]
}

test "a key past the end of the blade is refused" {
  var blade = Blade(3, 200)
  expect blade.set(3, 0) fails :no_such_key
  expect blade.set_lock(3, true) fails :no_such_key
}
