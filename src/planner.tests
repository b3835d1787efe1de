import ./blade { Bend }
import ./density { readings }
import ./fixtures { exacting_job, layout_of, page_at, pale_job, printable_layout, RoomyBend }
import ./page { Page }

test "heavier coverage gets a wider opening, for the same color" {
  var blade = Blade(4, 200)
  film = preset(edit blade, layout_of(4, 1, [page_at("a", 0, 0, 1.40, [10, 40, 70, 100])]))
  expect readings(film) == [1.40, 1.40, 1.40, 1.40]

  // These are worked out by hand from the rollers' rates. A key can only stand on a whole step.
  for i, ideal in [163.4, 276.6, 389.7, 502.9] {
    expect (F64(blade.keys[i].opening) - ideal).abs() < 1.0
  }
}

test "a dark strip's neighbors are closed down, to make up for what bleeds into them" {
  var even = Blade(3, 1000), uneven = Blade(3, 1000)
  sides = [page_at("left", 0, 0, 1.20, [50]), page_at("right", 0, 2, 1.20, [50])]
  _ = preset(edit even, layout_of(3, 1, sides + [page_at("middle", 0, 1, 1.20, [50])]))
  film = preset(edit uneven, layout_of(3, 1, sides + [page_at("middle", 0, 1, 1.60, [50])]))
  expect readings(film) == [1.20, 1.60, 1.20]
  expect uneven.keys[0].opening < even.keys[0].opening
}

test "keys far from any page are shut, even if the last job left them open" {
  var blade = Blade(8, 200)
  blade.set(7, 1000)
  _ = preset(edit blade, layout_of(8, 1, [page_at("a", 0, 0, 1.40, [50, 50])]))
  expect blade.openings()[4..] == [0, 0, 0, 0]
}

test "the neighbors of a locked key make up for it" {
  var blade = Blade(3, 200)
  blade.set(1, 285)  // It should be at 314, like the others, and by itself it would be too light.
  blade.set_lock(1, true)
  layout = layout_of(3, 1, [page_at("a", 0, 0, 1.40, [50, 50, 50])])
  expect layout.accepts(readings(preset(edit blade, layout)))
  expect blade.keys[1].opening == 285 and blade.keys[0].opening > 314
}

test "a page with room to spare gives way to one with none" {
  var blade = Blade(2, 50)
  strict = Page { ..page_at("strict", 0, 0, 1.60, [50]), tolerance: 0.01 }
  easy = Page { ..page_at("easy", 0, 1, 1.20, [50]), tolerance: 0.35 }
  layout = layout_of(2, 1, [strict, easy])
  expect layout.accepts(readings(preset(edit blade, layout)))
}

test "pages that clash get the color halfway between them" {
  var blade = Blade(1, 200)
  layout = layout_of(1, 2, [page_at("a", 0, 0, 1.60, [50]), page_at("b", 1, 0, 1.20, [50])])
  expect readings(preset(edit blade, layout)) == [1.40]
}

test "if some setting of the keys prints a layout, the preset does" (seed: u32, bend: Bend) {
  var blade = Blade(12, bend)
  layout = printable_layout(blade, Int(seed), rollers.Rollers(12, 0, 1))
  film = preset(edit blade, layout)
  expect layout.accepts(readings(rollers.steady_film(blade.openings(), layout.coverage())))
  expect layout.accepts(readings(film))
}

fn expect_exacting_preset(seed: Int, bend: RoomyBend) {
  (locked, layout) = exacting_job(12, bend, seed)
  var blade = copy locked
  film = preset(edit blade, layout)
  expect layout.accepts(readings(rollers.steady_film(blade.openings(), layout.coverage())))
  expect layout.accepts(readings(film))
}

test "a layout that can be printed is preset, however few densities its strips accept" (
  seed: u32,
  bend: RoomyBend,
) {
  expect_exacting_preset(Int(seed), bend)
}

test "a strip is brought in by small moves of some keys, with a larger move of another" {
  (seed, bend) = each((790940741, 105), (1276, 105), (12360, 200))
  expect_exacting_preset(seed, bend)
}

test "a page goes to its very limit, if that saves a locked strip that accepts one density" {
  var blade = Blade(2, 200)
  blade.set(0, 300)
  blade.set_lock(0, true)
  by_hand = readings(rollers.steady_film([300, each(200..=400)], [0.5, 0.5]))
  strict = Page { ..page_at("strict", 0, 0, by_hand[0], [50]), tolerance: 0.00 }
  layout = layout_of(2, 1, [strict, page_at("easy", 0, 1, by_hand[1] + each(-0.05, 0.05), [50])])
  expect layout.accepts(readings(preset(edit blade, layout)))
}

test "a pale layout that can be printed is preset, however many keys are locked" {
  var missed = List<Int>()
  for seed in 0..10_000 {
    (locked, layout) = pale_job(12, seed)
    var blade = copy locked
    _ = preset(edit blade, layout)
    film = rollers.steady_film(blade.openings(), layout.coverage())
    if not layout.accepts(readings(film)) { missed.push(seed) }
  }

  // The search isn't exhaustive (README.md). This job needs the joint search to tell trials apart
  // by their last three openings, which would make it nine times slower.
  expect missed == [5653]
}
