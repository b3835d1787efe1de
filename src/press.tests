import random
import ./blade { Bend, KeyCount }
import ./clashes
import ./density { Density }
import ./fixtures {
  add_careless_edge, careless_job, exacting_job, layout_of, page_at, printable_layout, RoomyBend,
  settled_film, taut_job,
}
import ./misses
import ./page { Page }
import ./rollers { Wear }

// Prints until the order is filled or `limit` sheets are gone, and returns what happened.
fn Press.run(edit self, limit: Size) -> List<Event> {
  var events = List<Event>()
  end = @printed() + limit
  while @printed() < end {
    event = @print(end - @printed()) else continue
    events.push(event)
    if event is not :corrected(_, _) { break }
  }

  events
}

// Presets the layout with loose pages, prints some sheets, and only then gives the pages their own
// colors. A loose page has the widest tolerance, and `loose_target` if there is one.
fn Press.send_targets_late(
  edit self,
  layout: Layout,
  ordered: job.SheetCount,
  loose_target: Target?,
  after_sheets: Size,
) {
  loose = layout.pages.map(page => {
    Page { ..page, target: loose_target else page.target, tolerance: 0.40 }
  })

  @preset(Job("june", ordered, [layout_of(layout.strip_count, layout.row_count, loose)]))
  _ = @run(after_sheets)
  for page in layout.pages { @retarget("june", 0, page.name, page.target, page.tolerance) }
}

// The rollers are private, so this is the only way for another module's test to see them.
pub fn rollers_of(press: Press, ink: Size) -> Rollers { press.rollers[ink] }

test "if some setting of the worn keys prints a job, the press finds it" (
  seed: u32,
  bend: Bend,
  wear: Wear,
  delay: Delay,
) {
  (blade, rollers) = (Blade(12, bend), Rollers(12, wear, Int(seed)))
  var press = Press([blade], [rollers], delay)
  press.preset(Job("june", 400, [printable_layout(blade, Int(seed), rollers)]))
  expect press.run(2000).last() == :filled
}

test "an unworn press reaches any new targets that it can print, however exacting" (
  seed: u32,
  bend: RoomyBend,
  delay: Delay,
) {
  (blade, layout) = exacting_job(12, bend, Int(seed))
  var press = Press([blade], [Rollers(12, 0, 1)], delay)
  press.send_targets_late(layout, 1000, loose_target: 1.40, after_sheets: 300)
  expect layout.accepts(press.forecast("june", 0).densities)
  events = press.run(3000)
  expect events.last() == :filled

  // It takes a second correction if a strip was still a hair from settled when it was sampled.
  expect events.count(event => event is :corrected(_, _)) <= 2
}

fn expect_exacting_job_filled(key_count: KeyCount, bend: RoomyBend, seed: Int) {
  (blade, layout) = exacting_job(key_count, bend, seed)
  var press = Press([blade], [Rollers(key_count, 0, 1)], 30)
  press.preset(Job("june", 200, [layout]))
  expect misses.find(layout, press.forecast("june", 0)) == []
  expect press.run(2000).last() == :filled
}

test "an unworn press of any width reports no miss of an exacting job, and fills it" (
  key_count: KeyCount,
  bend: RoomyBend,
  seed: u32,
) {
  expect_exacting_job_filled(key_count, bend, Int(seed))
}

test "a strip is brought in by moving keys on both sides of a lock" {
  expect_exacting_job_filled(63, 582, 19)
}

fn Press.missed_strips(self) -> List<Size> {
  misses.find(@job_named("june").layouts[0], @forecast("june", 0)).map(miss => miss.strip)
}

// Says whether an unworn press lists no miss of a job that has 0.02 to spare, and fills it. If its
// targets come late, the keys have to reach them by a correction, from where other targets left
// them.
fn fills_taut_job(
  key_count: KeyCount,
  bend: Bend,
  delay: Delay,
  seed: Int,
  are_targets_late: Bool,
) -> Bool {
  unworn = Rollers(key_count, 0, 1)
  (blade, layout) = taut_job(unworn, bend, seed)
  var press = Press([blade], [unworn], delay)
  if are_targets_late {
    press.send_targets_late(layout, 400, loose_target: 1.40, after_sheets: 260)
  } else {
    press.preset(Job("june", 200, [layout]))
  }

  press.missed_strips() == [] and press.run(2000).last() == :filled and press.missed_strips() == []
}

test "an unworn press fills any job that has 0.02 to spare, wherever its keys were left" (
  key_count: KeyCount,
  bend: Bend,
  delay: Delay,
  seed: u32,
  are_targets_late: Bool,
) {
  expect fills_taut_job(key_count, bend, delay, Int(seed), are_targets_late)
}

// Only about one such job in a thousand can trap a search that goes downhill.
test "a narrow, unworn press fills each of thousands of jobs that have 0.02 to spare" {
  set_time_limit(120s)
  are_targets_late = each(false, true)
  var unfilled = List<Int>()
  for seed in 0..5_000 {
    if not fills_taut_job(6, 200, 30, seed, are_targets_late) { unfilled.push(seed) }
  }

  expect unfilled == []
}

// Says whether one of the first six strips, which can be printed with 0.02 to spare, is listed as a
// miss before a run or after it. Whatever spoils the sheet is at its other edge, 15 strips away.
fn blames_far_strip(bend: SuppleBend, seed: Int) -> Bool {
  unworn = Rollers(24, 0, 1)
  job = taut_job(unworn, bend, seed, width: 6)
  var blade = job.0, layout = job.1
  add_careless_edge(edit blade, edit layout, seed + 1)
  var press = Press([blade], [unworn], 30)
  press.preset(Job("june", 200, [layout]))
  before = press.missed_strips()
  _ = press.run(3000)
  (before + press.missed_strips()).any(strip => strip < 6)
}

// With less bend than this, the blade could reach across the gap.
type SuppleBend = Int where 150 <= it <= 1000

test "no page with 0.02 to spare is listed because of pages that are out of reach" (
  bend: SuppleBend,
  seed: u32,
) {
  expect not blames_far_strip(bend, Int(seed))
}

test "in hundreds of jobs with the usual bend, no good page is listed because of far ones" {
  set_time_limit(120s)
  var blamed = List<Int>()
  for seed in 0..300 {
    if blames_far_strip(200, seed) { blamed.push(seed) }
  }

  expect blamed == []
}

// Locks every key, on rollers that are still inked from another job. Returns a thinly covered
// layout, whose ink is slow to settle, and which those keys print at each page's very limit.
fn locked_job(seed: Int, wear: Wear, delay: Delay) -> (Press, Layout) {
  var rng = random.new(seed), blade = Blade(4, 1000), rollers = Rollers(4, wear, seed)
  earlier: List<Opening> = List.filled_by(4, _ => rng.below(1001))
  for _ in 0..rng.below(100) { rollers.turn(earlier, [0.0; 4]) }

  for key in 0..4 {
    blade.set(key, 30 + rng.below(200))
    blade.set_lock(key, true)
  }

  var pages = List.filled_by(4, i => page_at("p{i}", 0, i, 1.40, [1 + rng.below(10)]))
  settled = readings(settled_film(rollers, blade.openings(), layout_of(4, 1, pages).coverage()))
  for i, density in settled {
    tolerance = Density.units(rng.below(6))
    target = if rng.chance(0.5) { density + tolerance } else { density - tolerance }
    pages[i] = Page { ..pages[i], target, tolerance }
  }

  (Press([blade], [rollers], delay), layout_of(4, 1, pages))
}

test "a job that the keys print where they are is never stopped, or reported as a miss" {
  (seed, wear, delay) = (each(0..100), each(0, 25), each(1, 30, 100))
  (idle, layout) = locked_job(seed, wear, delay)
  var press = copy idle
  press.preset(Job("june", 500, [layout]))
  for _ in 0..20 {
    expect press.run(20) == []

    // A forecast from the layout alone can't allow for wear.
    expect wear > 0 or misses.find(layout, press.forecast("june", 0)) == []
  }

  expect press.run(500) == [:filled]
}

test "a job that the keys print where they are has no miss, even if its targets arrive late" {
  (idle, layout) = locked_job(each(0..100), 0, 30)
  var press = copy idle
  press.send_targets_late(layout, 500, loose_target: none, after_sheets: each(160, 190, 260))
  expect misses.find(layout, press.forecast("june", 0)) == []
  expect press.run(1000) == [:filled]
}

test "a worn press prints a gown whose limit just meets the text's, whatever their coverage" {
  seed = each(0..200)
  var rng = random.new(seed)
  layout = layout_of(8, 2, [
    page_at("gown", 0, 0, 1.50, List.filled_by(4, _ => 50 + rng.below(41))),
    page_at("ad", 0, 4, 1.40, List.filled_by(4, _ => 30 + rng.below(31))),
    page_at("text", 1, 0, 1.40, List.filled_by(4, _ => 10 + rng.below(11))),
    page_at("shoes", 1, 4, 1.40, List.filled_by(4, _ => 30 + rng.below(31))),
  ])

  var press = Press([Blade(8, 200)], [Rollers(8, 10, seed)], 30)
  press.preset(Job("june", 400, [layout]))
  expect press.run(3000).last() == :filled
}

fn press_with(layout: Layout, ordered: job.SheetCount) -> Press {
  var press = Press([Blade(layout.strip_count, 200)], [Rollers(layout.strip_count, 20, 1)], 30)
  press.preset(Job("june", ordered, [layout]))
  press
}

test "a job whose pages clash stalls once it has reached the best compromise" {
  pages = [page_at("photo", 0, 0, 1.60, [80, 80]), page_at("text", 1, 0, 1.20, [10, 10])]
  var press = press_with(layout_of(2, 2, pages), 100)
  expect press.run(100_000) == [:corrected(151, [2]), :stalled]
  expect press.last_sheet == Sheet { number: 362, densities: [[1.40, 1.40]] }
  expect press.job?.good == 0
}

test "a lock that spoils the color stalls the press, and it recovers when the key is freed" {
  var press = press_with(layout_of(3, 1, [page_at("photo", 0, 0, 1.40, [50, 50, 50])]), 100)
  press.set_key(0, 1, 150)
  press.set_lock(0, 1, true)
  expect press.run(100_000).last() == :stalled
  expect press.blades[0].keys[1].opening == 150

  press.set_lock(0, 1, false)
  expect press.run(100_000).last() == :filled
}

test "the press gives up if someone keeps it from ever taking a sample" {
  var press = press_with(layout_of(1, 1, [page_at("photo", 0, 0, 1.40, [50])]), 100)
  for round in 1..=20 {
    press.set_key(0, 0, round)
    expect press.run(100) == if round < 20 { [] } else { [:gave_up] }
  }
}

test "the press gives up if its target keeps changing before a sample comes back" {
  var press = press_with(layout_of(1, 1, [page_at("photo", 0, 0, 1.40, [50])]), 100)
  for round in 1..=100 {
    press.retarget("june", 0, "photo", Density.units(200 + round % 2), 0.05)
    expect press.run(20) == if round < 100 { [] } else { [:gave_up] }
  }
}

test "repairs don't put off giving up, even if they keep the press from ever taking a sample" {
  var press = press_with(layout_of(20, 1, [page_at("photo", 0, 0, 1.40, [50; 20])]), 100)
  press.retarget("june", 0, "photo", 2.00, 0.05)
  for key in 0..20 {
    press.service(0, key)
    expect press.run(100) == if key < 19 { [] } else { [:gave_up] }
  }
}

type FewKeys = Int where 1 <= it <= 12

test "any job that's left alone is filled or stops, and so is each new try" (
  seed: u32,
  key_count: FewKeys,
  bend: Bend,
  wear: Wear,
  delay: Delay,
) {
  (blade, layout) = careless_job(key_count, bend, Int(seed))
  var press = Press([blade], [Rollers(key_count, wear, Int(seed) + 1)], delay)
  press.preset(Job("june", 500, [layout]))
  for _ in 0..2 {
    before = copy press.job_named("june")
    ending = press.run(10_000).last()
    expect ending is some(:filled | :stalled | :gave_up)

    // After a stall, waiting wouldn't have helped, and the client can find out why.
    if ending == :stalled {
      settled =
        readings(settled_film(press.rollers[0], press.blades[0].openings(), layout.coverage()))
      expect not layout.accepts(settled)
      expect clashes.find(layout) != [] or misses.find(layout, press.forecast("june", 0)) != []
    }

    // The proof would allow a long stretch of waste after every good sheet. This allows only one.
    after = press.job_named("june")
    expect after.wasted - before.wasted <= if after.good == before.good { 2_100 } else { 4_200 }
  }
}

test "good color is left alone, however long the run" {
  var press = press_with(layout_of(2, 1, [page_at("photo", 0, 0, 1.40, [50, 20])]), 20_000)
  _ = press.run(1000)
  wasted = press.job?.wasted
  expect press.run(100_000) == [:filled]
  expect press.job?.wasted == wasted
}

// ## Several inks

test "if some setting of each worn ink prints a job, the press fills it in all of them" (
  seed: u32,
  bend: Bend,
  wear: Wear,
  delay: Delay,
) {
  (blade, rollers) = (Blade(8, bend), List.filled_by(4, ink => Rollers(8, wear, Int(seed) + ink)))
  layouts = List.filled_by(4, ink => printable_layout(blade, Int(seed) + ink, rollers[ink]))
  var press = Press(List.filled(4, blade), rollers, delay)
  press.preset(Job("june", 400, layouts))
  expect press.run(2400).last() == :filled
}

test "an unworn press fills a job that's exacting in every ink" (seed: u32, bend: RoomyBend) {
  inks = List.filled_by(4, ink => exacting_job(8, bend, Int(seed) + ink))
  var press = Press(inks.map(each => each.0), List.filled(4, Rollers(8, 0, 1)), 30)
  press.preset(Job("june", 200, inks.map(each => each.1)))
  for ink, (_, layout) in inks {
    expect misses.find(layout, press.forecast("june", ink)) == []
  }

  expect press.run(2000).last() == :filled
}

// Two unworn inks, with every key of the second locked at 114. Its text is thinly covered, and
// reads 1.27 on sheet 151 and 1.28 in the end. The first ink's photograph is knocked off its color.
fn two_inks_with_text_at(target: Target) -> Press {
  var press = Press(List.filled(2, Blade(4, 200)), List.filled(2, Rollers(4, 0, 1)), 30)
  for key in 0..4 {
    press.set_key(1, key, 114)
    press.set_lock(1, key, true)
  }

  pages = [page_at("photo", 0, 0, 1.40, [50; 4]), page_at("photo", 0, 0, target, [1; 4])]
  press.preset(Job("june", 500, pages.map(page => layout_of(4, 1, [page]))))
  press.set_key(0, 0, 400)
  press
}

test "an ink that's good, or too close to call, is left alone while another is corrected" {
  var press = two_inks_with_text_at(each(1.28, 1.33))
  expect press.run(2000) == [:corrected(151, [1, none]), :filled]
}

test "if one ink stalls, no other is corrected" {
  var press = two_inks_with_text_at(1.50)
  before = copy press.blades
  expect press.run(2000) == [:stalled] and press.blades == before
}

test "an ink that really is a hair out stalls once every ink is at rest" {
  var press = two_inks_with_text_at(1.22)
  expect press.run(2000) == [:corrected(151, [1, none]), :stalled]
  expect press.printed() == 181 + 331
}

test "a repair in one ink restarts another's wait for a second look" {
  var press = two_inks_with_text_at(1.22)
  press.rollers[0] = Rollers(4, 1, 1)
  expect press.run(400) == [:corrected(151, [1, none])]
  press.service(0, 3)
  expect press.run(2000) == [:stalled] and press.printed() == 400 + 331
}

test "samples that are good in only one ink don't keep the press from giving up" {
  var press = two_inks_with_text_at(1.28)
  for _ in 0..11 {
    expect press.run(181) is [:corrected(_, [some(_), none])]
    press.set_key(0, 0, 400)
  }

  expect press.run(181) == [:gave_up] and press.job?.wasted == 2000
}
