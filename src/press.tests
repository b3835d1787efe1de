import ./blade { Bend }
import ./rollers { Wear }
import ./samples { printable_layout }

// Prints until the order is filled or `limit` sheets are gone, and returns what happened.
fn Press.run(edit self, limit: Size) -> List<Event> {
  var events = List<Event>()
  end = @printed() + limit
  while @printed() < end {
    event = @print(end - @printed()) else continue
    events.push(event)
    if event is not :corrected(_, _) { break }
  }

  events
}

test "if some setting of the worn keys prints a job, the press finds it" (
  seed: u32,
  bend: Bend,
  wear: Wear,
  delay: Delay,
) {
  (blade, rollers) = (Blade(12, bend), Rollers(12, wear, Int(seed)))
  var press = Press(blade, rollers, delay)
  press.preset(Job("june", 400, printable_layout(blade, Int(seed), rollers)))
  expect press.run(2000).last() == :filled
}
