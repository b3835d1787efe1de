// Watches a press print any layout, using only what the press shows in public. The onlooker keeps
// its own pages and turns its own rollers, and never calls the planner.
import ./blade { Bend, Blade, Opening }
import ./density { Density, reading, readings }
import ./fixtures { careless_job, layout_of, page_at, printable_layout, settled_film }
import ./job { Job }
import ./layout { Layout }
import ./page { Page, Tolerance }
import ./press { Event, Press }
import ./rollers { Rollers, Wear }
import ./sampler { Delay }

const copies = 1500

// What the onlooker knows of one ink.
type Fountain {
  layout: Layout,     // This is as it was preset.
  pages: List<Page>,  // These have the latest targets.
  rollers: Rollers,
  rollers_at_change: Rollers,
  sheets: List<List<Density>> = [],
}

type Onlooker {
  inks: List<Fountain>,
  printed: Int = 0,
  last_change: Int = 0,
  last_retarget: Int = 0,
  good: Int = 0,
}

fn Onlooker.new(layouts: [Layout], rollers: [Rollers]) -> Onlooker {
  inks = List.filled_by(layouts.size, i => Fountain {
    layout: layouts[i],
    pages: layouts[i].pages,
    rollers: rollers[i],
    rollers_at_change: rollers[i],
  })

  Onlooker { inks }
}

fn Onlooker.note_change(edit self) {
  @last_change = @printed
  for edit each in @inks { each.rollers_at_change = each.rollers }
}

fn Fountain.is_good(self, sheet: Size) -> Bool {
  densities = @sheets[sheet - 1]
  every page in @pages {
    every i, percent in page.coverage {
      percent == 0 or (densities[page.first_strip + i] - page.target).abs() <= page.tolerance
    }
  }
}

fn Onlooker.watch(edit self, edit press: Press, sheets: Size) {
  for _ in 0..sheets {
    before = copy press.blades
    event = press.print(1)
    if @good == copies {
      expect event == :filled and press.printed() == @printed
      return
    }

    @printed += 1
    for ink, blade in before {
      edit fountain = @inks[ink]
      fountain.rollers.turn(blade.openings(), fountain.layout.coverage())
      fountain.sheets.push(readings(fountain.rollers.film))
    }

    expect press.last_sheet?.densities == @inks.map(each => each.sheets[@printed - 1])
    if @inks.all(each => each.is_good(@printed)) { @good += 1 }
    if event is some(:corrected(sample, keys_moved)) {
      @expect_correction(press, before, sample, keys_moved)
      @note_change()
    } else {
      expect press.blades == before
    }

    if event == :stalled { @expect_stall(before, press.sampler.delay) }
  }
}

// Each ink has done just what it would have done alone with that sample, and none would stall.
fn Onlooker.expect_correction(
  self,
  press: Press,
  before: [Blade],
  sample: Size,
  keys_moved: [Size?],
) {
  expect sample > @last_change + 150 and sample > @last_retarget
  expect sample + press.sampler.delay == @printed and keys_moved.any(count => count is not none)
  for ink, fountain in @inks {
    (event, blade) = fountain.alone(sample - @last_change, before[ink], press.sampler.delay)
    expect press.blades[ink] == blade
    if keys_moved[ink] is some(count) {
      expect event == :corrected(151, [count]) and not fountain.is_good(sample)
    } else {
      expect event is none
    }

    // Waiting longer would have shown the same color.
    for strip, film in settled_film(fountain.rollers, before[ink].openings(), fountain.layout) {
      expect (reading(film) - fountain.sheets[sample - 1][strip]).abs() <= 0.01
    }
  }
}

// Some ink would stall alone. If it would wait for a second look, this was that look.
fn Onlooker.expect_stall(self, blades: [Blade], delay: Delay) {
  sample = @printed - delay
  expect sample > @last_change + 150 and sample > @last_retarget
  var is_hopeless = false
  for ink, fountain in @inks {
    (event, _) = fountain.alone(sample - @last_change, blades[ink], delay)
    is_close = event is none and not fountain.is_good(sample)
    if event == :stalled or (is_close and sample > @last_change + 300) { is_hopeless = true }
  }

  expect is_hopeless
}

// Returns what a second press does, which has only this ink, and where that leaves its keys. It has
// never seen an older target or setting, and its first sample is that many sheets past the change.
fn Fountain.alone(self, sheets: Size, blade: Blade, delay: Delay) -> (Event?, Blade) {
  var rollers = copy @rollers_at_change
  for _ in 151..sheets { rollers.turn(blade.openings(), @layout.coverage()) }

  // Its keys are locked for the preset, so that they stay where they are.
  var fresh = Press([blade], [rollers], delay)
  for key in 0..blade.keys.size { fresh.set_lock(0, key, true) }

  // A press takes no job without pages, and an ink without any is never corrected.
  if @pages.is_empty() { return (none, blade) }
  fresh.preset(Job("june", copies, [layout_of(@layout.strip_count, @layout.row_count, @pages)]))
  for i, key in blade.keys { fresh.set_lock(0, i, key.is_locked) }

  event = fresh.print(151 + delay)
  (event, fresh.blades[0])
}

type KeyCount = Int where 1 <= it <= 8
type Nudge = Int where -20 <= it <= 20
type Stretch = Int where 0 <= it <= 300

// Inks, keys and pages are picked by a remainder.
type Action =
  | set(key: u8, opening: Opening)
  | set_lock(key: u8, is_locked: Bool)
  | service(key: u8)
  | retarget(page: u8, hundredths: Nudge, tolerance: Tolerance)
  | new_job(seed: u32)

// Each action is for some ink, and is followed by some sheets.
type Shift = List<(u8, Action, Stretch)> where it.size <= 12

// Half of the layouts can be printed, at least until a key is locked.
fn any_layout(blade: Blade, rollers: Rollers, seed: Int) -> Layout {
  if seed % 2 == 0 { return printable_layout(blade, seed, rollers) }
  careless_job(blade.key_count(), blade.bend, seed).1
}

// The first ink always has pages, and any other may have none.
fn any_layouts(blade: Blade, rollers: [Rollers], seed: Int) -> List<Layout> {
  List.filled_by(rollers.size, ink => {
    if ink > 0 and (seed + ink) % 5 == 0 { return Layout(blade.key_count(), 1) }
    any_layout(blade, rollers[ink], seed + [0, 2, 3][ink])
  })
}

fn watch_shift(shift: Shift, blade: Blade, rollers: [Rollers], delay: Delay, first_seed: Int) {
  var press = Press(List.filled(rollers.size, blade), rollers, delay)
  first_layouts = any_layouts(blade, rollers, first_seed)
  var onlooker = Onlooker(first_layouts, rollers)
  press.preset(Job("june", copies, first_layouts))
  onlooker.watch(edit press, 150)
  for (pick, action, sheets) in shift {
    (ink, before) = (pick % rollers.size, copy press.blades)
    match action {
      :set(key, opening) => {
        press.set_key(ink, key % blade.key_count(), opening) catch :locked {}
        if press.blades != before { onlooker.note_change() }
      }
      :set_lock(key, is_locked) => press.set_lock(ink, key % blade.key_count(), is_locked)
      :service(key) => {
        press.service(ink, key % blade.key_count())
        expect press.blades == before
        if onlooker.inks[ink].rollers.service(key % blade.key_count()) { onlooker.note_change() }
      }
      :retarget(index, hundredths, tolerance) => {
        edit pages = onlooker.inks[ink].pages
        if pages.is_empty() { continue }
        edit page = pages[index % pages.size]
        page.target = (page.target + Density.units(hundredths)).clamp(0, 2.50)
        page.tolerance = tolerance
        press.retarget("june", ink, page.name, page.target, tolerance)
        onlooker.last_retarget = onlooker.printed
      }
      :new_job(seed) => {
        _ = press.cancel("june")
        layouts = any_layouts(blade, rollers, Int(seed))
        press.preset(Job("june", copies, layouts))
        onlooker = Onlooker(layouts, onlooker.inks.map(each => each.rollers))
      }
    }

    for i, each in before {
      expect i == ink or action is :new_job(_) or press.blades[i] == each
    }

    onlooker.watch(edit press, sheets)
    job = press.job_named("june")
    expect job.layouts.map(layout => layout.pages) == onlooker.inks.map(each => each.pages)
    expect job.good == onlooker.good and job.wasted == onlooker.printed - onlooker.good
  }
}

test "on any layout, every sheet is counted fairly and every correction is from a fresh sample" (
  shift: Shift,
  key_count: KeyCount,
  bend: Bend,
  wear: Wear,
  delay: Delay,
  first_seed: u32,
) {
  watch_shift(shift, Blade(key_count, bend), [Rollers(key_count, wear, 1)], delay, Int(first_seed))
}

type SeveralInks = Int where 2 <= it <= 3

test "so it is with several inks, and each is corrected as it would be alone" (
  shift: Shift,
  ink_count: SeveralInks,
  key_count: KeyCount,
  bend: Bend,
  wear: Wear,
  delay: Delay,
  first_seed: u32,
) {
  rollers = List.filled_by(ink_count, ink => Rollers(key_count, wear, 1 + ink))
  watch_shift(shift, Blade(key_count, bend), rollers, delay, Int(first_seed))
}

// The last ink's target changes. Any other ink's changes too, but earlier.
test "a target that changes at any moment isn't corrected from an older sample" {
  (ink_count, delay, sheets) = (each(1, 2), each(1, 7), each(145..=170))
  rollers = List.filled(ink_count, Rollers(3, 0, 1))
  layout = layout_of(3, 1, List.filled_by(3, i => page_at("p{i}", 0, i, 1.40, [50])))
  layouts = List.filled(ink_count, layout)
  var press = Press(List.filled(ink_count, Blade(3, 200)), rollers, delay)
  var onlooker = Onlooker(layouts, rollers)
  press.preset(Job("june", copies, layouts))
  onlooker.watch(edit press, sheets + 1 - ink_count)
  for ink in 0..ink_count {
    if ink > 0 { onlooker.watch(edit press, 1) }
    press.retarget("june", ink, "p1", 1.50, 0.05)
    onlooker.inks[ink].pages[1].target = 1.50
  }

  onlooker.last_retarget = sheets
  onlooker.watch(edit press, 400)
  expect onlooker.last_change == max(sheets, 150) + 1 + delay
  expect onlooker.inks.all(each => each.is_good(sheets + 400))
}

// The first ink's wear calls for a correction, and a key of the last ink is repaired.
test "a key that's repaired at any moment isn't corrected from an older sample" {
  (ink_count, delay, sheets) = (each(1, 2), each(1, 30), each(145..=185))
  rollers = List.filled(ink_count, Rollers(3, 25, 1))
  layouts = List.filled(ink_count, layout_of(3, 1, [page_at("p", 0, 0, 1.40, [50; 3])]))
  var press = Press(List.filled(ink_count, Blade(3, 200)), rollers, delay)
  var onlooker = Onlooker(layouts, rollers)
  press.preset(Job("june", copies, layouts))
  onlooker.watch(edit press, sheets)
  press.service(ink_count - 1, 1)
  expect onlooker.inks[ink_count - 1].rollers.service(1)
  onlooker.note_change()
  onlooker.watch(edit press, 151 + delay)
  expect sheets >= 151 + delay or onlooker.last_change == sheets + 151 + delay
  onlooker.watch(edit press, 400)
  expect onlooker.inks.all(each => each.is_good(onlooker.printed))
}
