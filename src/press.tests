import ./blade { Bend }
import ./rollers { Wear }
import ./samples { layout_of, page_at, printable_layout }

// Prints until the order is filled or `limit` sheets are gone, and returns what happened.
fn Press.run(edit self, limit: Size) -> List<Event> {
  var events = List<Event>()
  end = @printed() + limit
  while @printed() < end {
    event = @print(end - @printed()) else continue
    events.push(event)
    if event is not :corrected(_, _) { break }
  }

  events
}

test "if some setting of the worn keys prints a job, the press finds it" (
  seed: u32,
  bend: Bend,
  wear: Wear,
  delay: Delay,
) {
  (blade, rollers) = (Blade(12, bend), Rollers(12, wear, Int(seed)))
  var press = Press(blade, rollers, delay)
  press.preset(Job("june", 400, printable_layout(blade, Int(seed), rollers)))
  expect press.run(2000).last() == :filled
}

fn press_with(layout: Layout, ordered: job.SheetCount) -> Press {
  var press = Press(Blade(layout.strip_count, 200), Rollers(layout.strip_count, 20, 1), 30)
  press.preset(Job("june", ordered, layout))
  press
}

test "a job whose pages clash stalls once it has reached the best compromise" {
  pages = [page_at("photo", 0, 0, 1.60, [80, 80]), page_at("text", 1, 0, 1.20, [10, 10])]
  var press = press_with(layout_of(2, 2, pages), 100)
  expect press.run(100_000) == [:corrected(151, 2), :stalled]
  expect press.last_sheet == Sheet { number: 362, densities: [1.40, 1.40] }
  expect press.job?.good == 0
}

test "a lock that spoils the color stalls the press, and it recovers when the key is freed" {
  var press = press_with(layout_of(3, 1, [page_at("photo", 0, 0, 1.40, [50, 50, 50])]), 100)
  press.set_key(1, 150)
  press.set_lock(1, true)
  expect press.run(100_000).last() == :stalled
  expect press.blade.keys[1].opening == 150

  press.set_lock(1, false)
  expect press.run(100_000).last() == :filled
}

test "the press gives up if someone keeps it from ever taking a sample" {
  var press = press_with(layout_of(1, 1, [page_at("photo", 0, 0, 1.40, [50])]), 100)
  for round in 1..=20 {
    press.set_key(0, round)
    expect press.run(100) == if round < 20 { [] } else { [:gave_up] }
  }
}

test "good color is left alone, however long the run" {
  var press = press_with(layout_of(2, 1, [page_at("photo", 0, 0, 1.40, [50, 20])]), 20_000)
  _ = press.run(1000)
  wasted = press.job?.wasted
  expect press.run(100_000) == [:filled]
  expect press.job?.wasted == wasted
}
