import ./fixtures { layout_of, page_at }

test "pages clash only if their colors don't even touch" {
  photo = page_at("photo", 0, 0, 1.50, [80, 80])
  expect find(layout_of(2, 2, [photo, page_at("text", 1, 1, 1.40, [10])])) == []
  expect find(layout_of(2, 2, [photo, page_at("text", 1, 1, 1.39, [10])]))
    == [Clash { first: 0, second: 1 }]
}

test "pages don't clash where one of them is blank, or when they're side by side" {
  photo = page_at("photo", 0, 0, 1.90, [80, 0])
  expect find(layout_of(2, 2, [photo, page_at("text", 1, 0, 1.00, [0, 10])])) == []
  expect find(layout_of(3, 1, [photo, page_at("text", 0, 2, 1.00, [10])])) == []
}

type Hundredths = Int where 130 <= it <= 150

test "a strip with no clash has a color that suits all of its pages" (targets: [Hundredths; 4]) {
  pages = List.filled_by(4, row => page_at("p{row}", row, 0, Density.units(targets[row]), [50]))
  layout = layout_of(1, 4, pages)
  has_color = List.filled_by(300, i => Density.units(i)).any(density => layout.accepts([density]))
  expect find(layout).is_empty() == has_color
}
