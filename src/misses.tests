import ./planner
import ./samples { layout_of, page_at }

fn misses_after_preset(take blade: Blade, pages: [Page]) -> List<Miss> {
  layout = layout_of(blade.key_count(), 2, pages)
  densities = ink.readings(planner.preset(edit blade, layout))
  find(layout, Forecast { blade, densities })
}

test "a page misses if the blade can't bend enough between it and the next" {
  pages = [page_at("solid", 0, 0, 1.40, [100]), page_at("text", 0, 1, 1.40, [5])]
  expect misses_after_preset(Blade(2, 400), pages) == []
  expect misses_after_preset(Blade(2, 50), pages)
    == [Miss { page: "solid", strip: 0, is_light: true, cause: :blade, rivals: ["text"] }]
}

test "a rival is found across a blank gutter" {
  pages = [page_at("solid", 0, 0, 1.40, [100]), page_at("text", 0, 2, 1.40, [5])]
  expect misses_after_preset(Blade(3, 20), pages).map(miss => miss.rivals) == [["text"]]
}

test "a dark page misses if its ink would bleed into a pale one" {
  pages = [page_at("night", 0, 0, 2.00, [50]), page_at("mist", 0, 1, 0.30, [5])]
  expect misses_after_preset(Blade(2, 1000), pages)
    == [Miss { page: "night", strip: 0, is_light: true, cause: :bleed, rivals: ["mist"] }]
}

test "a pale page is too dark if a locked key floods it from the side" {
  var blade = Blade(2, 1000)
  blade.set(0, 900)
  blade.set_lock(0, true)
  expect misses_after_preset(blade, [page_at("mist", 0, 1, 0.30, [5])])
    == [Miss { page: "mist", strip: 1, is_light: false, cause: :bleed, rivals: [] }]
}

test "a page misses if its key is locked, or can open no further" {
  var locked = Blade(1, 200)
  locked.set_lock(0, true)
  expect misses_after_preset(locked, [page_at("a", 0, 0, 1.40, [50])])
    == [Miss { page: "a", strip: 0, is_light: true, cause: :locked, rivals: [] }]

  solids = [
    page_at("a", 0, 0, 2.50, [100]),
    Page { ..page_at("b", 1, 0, 2.50, [100]), tolerance: 0.40 },
  ]
  expect misses_after_preset(Blade(1, 200), solids)
    == [Miss { page: "a", strip: 0, is_light: true, cause: :limit, rivals: [] }]
}

test "a strip that can't be saved doesn't take the pages beside it along" {
  var blade = Blade(3, 1000)
  blade.set_lock(1, true)
  var pages = List.filled_by(3, strip => page_at("p{strip}", 0, strip, 1.40, [50]))
  pages[1].tolerance = ink.Density.units(each(0..=40))
  expect misses_after_preset(blade, pages).map(miss => miss.page) == ["p1"]
}

test "pages that clash aren't also reported as misses" {
  pages = [page_at("photo", 0, 0, 1.60, [80]), page_at("text", 1, 0, 1.20, [10])]
  expect misses_after_preset(Blade(1, 200), pages) == []
}
