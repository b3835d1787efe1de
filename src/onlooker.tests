// Watches a press print any layout. The onlooker keeps its own pages and counts, and turns its own
// rollers, so that what it expects doesn't come from the press that it's watching.
import ./blade { Bend, Blade, Opening }
import ./density { Density, reading, readings }
import ./fixtures { careless_job, layout_of, page_at, printable_layout, settled_film }
import ./forecast { plan_correction }
import ./job { Job }
import ./layout { Layout }
import ./page { Page, Tolerance }
import ./press { Event, Press, rollers_of }
import ./rollers { Rollers, Wear }
import ./sampler { Delay }

const copies = 1500

// What the onlooker knows of one ink.
type Fountain {
  layout: Layout,     // This is as it was preset.
  pages: List<Page>,  // These have the latest targets.
  rollers: Rollers,
  rollers_at_change: Rollers,
  is_worn: List<Bool>,
  sheets: List<List<Density>> = [],
}

fn Fountain.new(layout: Layout, rollers: Rollers, is_worn: [Bool]) -> Fountain {
  Fountain { layout, pages: layout.pages, rollers, rollers_at_change: rollers, is_worn }
}

type Onlooker {
  ordered: Int,
  inks: List<Fountain>,
  printed: Int = 0,
  last_change: Int = 0,
  last_retarget: Int = 0,
  good: Int = 0,
}

// Starts watching a new press, each of whose inks has these rollers and that much wear.
fn Onlooker.new(job: Job, rollers: [Rollers], wear: Wear) -> Onlooker {
  inks = List.filled_by(rollers.size, ink => {
    Fountain(job.layouts[ink], rollers[ink], List.filled(rollers[ink].film.size, wear > 0))
  })

  Onlooker { ordered: job.ordered, inks }
}

// The rollers and their wear carry over to the next job, and all else starts again.
fn Onlooker.for_next_job(self, job: Job) -> Onlooker {
  inks = List.filled_by(@inks.size, ink => {
    Fountain(job.layouts[ink], @inks[ink].rollers, @inks[ink].is_worn)
  })

  Onlooker { ordered: job.ordered, inks }
}

fn Onlooker.note_change(edit self) {
  @last_change = @printed
  for edit each in @inks { each.rollers_at_change = each.rollers }
}

// Servicing a key is only a change if it was worn.
fn Onlooker.note_service(edit self, ink: Size, key: Size) {
  was_worn = replace(edit @inks[ink].is_worn[key], false)
  expect @inks[ink].rollers.service(key) == was_worn
  if was_worn { @note_change() }
}

fn Fountain.is_good(self, sheet: Size) -> Bool {
  densities = @sheets[sheet - 1]
  every page in @pages {
    every i, percent in page.coverage {
      percent == 0 or (densities[page.first_strip + i] - page.target).abs() <= page.tolerance
    }
  }
}

fn Onlooker.watch(edit self, edit press: Press, sheets: Size) {
  for _ in 0..sheets {
    before = copy press.blades
    event = press.print(1)
    if @good == @ordered {
      expect event == :filled and press.printed() == @printed and press.blades == before
      return
    }

    @printed += 1
    for ink, blade in before {
      edit fountain = @inks[ink]
      fountain.rollers.turn(blade.openings(), fountain.layout.coverage())
      fountain.sheets.push(readings(fountain.rollers.film))
    }

    expect press.last_sheet?.densities == @inks.map(each => each.sheets[@printed - 1])
    if @inks.all(each => each.is_good(@printed)) { @good += 1 }
    if event is some(:corrected(sample, keys_moved)) {
      @expect_correction(press, before, sample, keys_moved)
      @note_change()
    } else {
      expect press.blades == before
    }

    if event == :stalled { @expect_stall(before, press.sampler.delay) }
  }
}

// Each ink has done just what it would have done alone with that sample, and none would stall.
fn Onlooker.expect_correction(
  self,
  press: Press,
  before: [Blade],
  sample: Size,
  keys_moved: [Size?],
) {
  expect sample > @last_change + 150 and sample > @last_retarget
  expect sample + press.sampler.delay == @printed and keys_moved.any(count => count is not none)
  for ink, fountain in @inks {
    (event, blade) = fountain.alone(sample - @last_change, before[ink], press.sampler.delay)
    expect press.blades[ink] == blade
    measured = fountain.sheets[sample - 1]
    if keys_moved[ink] is some(count) {
      expect event == :corrected(151, [count]) and not fountain.is_good(sample)

      // The new openings came from that sample's readings.
      layout = press.job_named("june").layouts[ink]
      expect press.blades[ink] == plan_correction(before[ink], layout, measured).blade
    } else {
      expect event is none
    }

    // Waiting longer would have shown the same color, on the press's rollers as on these.
    expect rollers_of(press, ink) == fountain.rollers
    settled = settled_film(fountain.rollers, before[ink].openings(), fountain.layout.coverage())
    for strip, film in settled { expect (reading(film) - measured[strip]).abs() <= 0.01 }
  }
}

// Some ink would stall alone. If it would wait for a second look, this was that look.
fn Onlooker.expect_stall(self, blades: [Blade], delay: Delay) {
  sample = @printed - delay
  expect sample > @last_change + 150 and sample > @last_retarget
  var is_hopeless = false
  for ink, fountain in @inks {
    (event, _) = fountain.alone(sample - @last_change, blades[ink], delay)
    is_close = event is none and not fountain.is_good(sample)
    if event == :stalled or (is_close and sample > @last_change + 300) { is_hopeless = true }
  }

  expect is_hopeless
}

// Returns what a second press does, which has only this ink, and where that leaves its keys. It has
// never seen an older target or setting, and its first sample is that many sheets past the change.
fn Fountain.alone(self, sheets: Size, blade: Blade, delay: Delay) -> (Event?, Blade) {
  var rollers = copy @rollers_at_change
  for _ in 151..sheets { rollers.turn(blade.openings(), @layout.coverage()) }

  // Its keys are locked for the preset, so that they stay where they are.
  var fresh = Press([blade], [rollers], delay)
  for key in 0..blade.keys.size { fresh.set_lock(0, key, true) }

  // A press takes no job without pages, and an ink without any is never corrected.
  if @pages.is_empty() { return (none, blade) }
  fresh.preset(Job("june", copies, [layout_of(@layout.strip_count, @layout.row_count, @pages)]))
  for i, key in blade.keys { fresh.set_lock(0, i, key.is_locked) }

  event = fresh.print(151 + delay)
  (event, fresh.blades[0])
}

type KeyCount = Int where 1 <= it <= 8
type Nudge = Int where -20 <= it <= 20
type Stretch = Int where 0 <= it <= 400

// Inks, keys and pages are picked by a remainder.
type Action =
  | set(key: u8, opening: Opening)
  | set_lock(key: u8, is_locked: Bool)
  | service(key: u8)
  | retarget(page: u8, hundredths: Nudge, tolerance: Tolerance)
  | new_job(seed: u32)

// Each action is for some ink, and is followed by some sheets.
type Step = (u8, Action, Stretch)
type Shift = List<Step> where it.size <= 12

// Takes each step on the press, and watches what follows. `job_for` makes a new job from a seed.
fn Onlooker.watch_steps(edit self, edit press: Press, steps: [Step], job_for: fn(Int) -> Job) {
  for (pick, action, sheets) in steps {
    (ink, before) = (pick % @inks.size, copy press.blades)
    @act(edit press, ink, action, job_for)
    for i, blade in before {
      expect i == ink or action is :new_job(_) or press.blades[i] == blade
    }

    @expect_rules_kept(press, before)
    after = copy press.blades
    @watch(edit press, sheets)
    @expect_rules_kept(press, after)
  }
}

fn Onlooker.act(edit self, edit press: Press, ink: Size, action: Action, job_for: fn(Int) -> Job) {
  before = copy press.blades
  key_count = before[ink].key_count()
  match action {
    :set(key, opening) => {
      press.set_key(ink, key % key_count, opening) catch :locked {}
      if press.blades != before { @note_change() }
    }
    :set_lock(key, is_locked) => press.set_lock(ink, key % key_count, is_locked)
    :service(key) => {
      press.service(ink, key % key_count)
      expect press.blades == before
      @note_service(ink, key % key_count)
    }
    :retarget(index, hundredths, tolerance) => {
      edit pages = @inks[ink].pages
      if pages.is_empty() { return }
      edit page = pages[index % pages.size]
      page.target = (page.target + Density.units(hundredths)).clamp(0, 2.50)
      page.tolerance = tolerance
      press.retarget("june", ink, page.name, page.target, tolerance)
      @last_retarget = @printed
    }
    :new_job(seed) => {
      _ = press.cancel("june")
      job = job_for(Int(seed))
      press.preset(job)
      self = @for_next_job(job)
    }
  }
}

// The keys have kept to their blades and locks, and the job has the onlooker's pages and counts.
fn Onlooker.expect_rules_kept(self, press: Press, earlier: [Blade]) {
  for ink, blade in earlier {
    openings = press.blades[ink].openings()
    expect press.blades[ink].bend == blade.bend
    for i, key in blade.keys {
      expect i == 0 or (openings[i] - openings[i - 1]).abs() <= blade.bend
      expect not key.is_locked or openings[i] == key.opening
    }
  }

  job = press.job_named("june")
  expect job.layouts.map(layout => layout.pages) == @inks.map(each => each.pages)
  expect job.good == @good and job.wasted == @printed - @good
}

// ## Any layout

// Half of the layouts can be printed, at least until a key is locked.
fn any_layout(blade: Blade, rollers: Rollers, seed: Int) -> Layout {
  if seed % 2 == 0 { return printable_layout(blade, seed, rollers) }
  careless_job(blade.key_count(), blade.bend, seed).1
}

// The first ink always has pages, and any other may have none.
fn any_job(blade: Blade, rollers: [Rollers], seed: Int) -> Job {
  layouts = List.filled_by(rollers.size, ink => {
    if ink > 0 and (seed + ink) % 5 == 0 { return Layout(blade.key_count(), 1) }
    any_layout(blade, rollers[ink], seed + [0, 2, 3][ink])
  })

  Job("june", copies, layouts)
}

fn watch_shift(shift: Shift, ink_count: Size, blade: Blade, wear: Wear, delay: Delay, seed: Int) {
  rollers = List.filled_by(ink_count, ink => Rollers(blade.key_count(), wear, 1 + ink))
  job = any_job(blade, rollers, seed)
  var press = Press(List.filled(ink_count, blade), rollers, delay)
  var onlooker = Onlooker(job, rollers, wear)
  press.preset(job)
  onlooker.watch(edit press, 150)
  onlooker.watch_steps(edit press, shift, next_seed => any_job(blade, rollers, next_seed))
}

test "on any layout, every sheet is counted fairly and every correction is from a fresh sample" (
  shift: Shift,
  key_count: KeyCount,
  bend: Bend,
  wear: Wear,
  delay: Delay,
  first_seed: u32,
) {
  watch_shift(shift, 1, Blade(key_count, bend), wear, delay, Int(first_seed))
}

type SeveralInks = Int where 2 <= it <= 3

test "in several inks, sheets are counted fairly and each ink is corrected as it would be alone" (
  shift: Shift,
  ink_count: SeveralInks,
  key_count: KeyCount,
  bend: Bend,
  wear: Wear,
  delay: Delay,
  first_seed: u32,
) {
  watch_shift(shift, ink_count, Blade(key_count, bend), wear, delay, Int(first_seed))
}

// ## A photograph, for a shift of any length

fn photo_job() -> Job {
  Job("june", 3000, [layout_of(4, 1, [page_at("photo", 0, 0, 1.40, [90, 60, 0, 5])])])
}

// A new target keeps the photograph's tolerance, so that it usually calls for a correction.
fn keeping_tolerance(step: Step) -> Step {
  (ink, :retarget(page, hundredths, _), sheets) = step else return step
  (ink, :retarget(page, hundredths, 0.05), sheets)
}

test "whatever the operator does, an onlooker sees the rules kept" (
  steps: List<Step>,
  wear: Wear,
  delay: Delay,
) {
  set_time_limit(120s)
  rollers = [Rollers(4, wear, 1)]
  var press = Press([Blade(4, 150)], rollers, delay)
  var onlooker = Onlooker(photo_job(), rollers, wear)
  press.preset(photo_job())
  onlooker.watch_steps(edit press, steps.map(keeping_tolerance), _ => photo_job())
}

test "an onlooker sees nothing printed once the order is filled" {
  rollers = [Rollers(4, 0, 1)]
  var press = Press([Blade(4, 150)], rollers, 1), onlooker = Onlooker(photo_job(), rollers, 0)
  press.preset(photo_job())
  onlooker.watch(edit press, 3500)
  expect onlooker.good == 3000 and press.job?.good == 3000
}

// ## A change at any moment

// The last ink's target changes. Any other ink's changes too, but earlier.
test "a target that changes at any moment isn't corrected from an older sample" {
  (ink_count, delay, sheets) = (each(1, 2), each(1, 7), each(145..=170))
  rollers = List.filled(ink_count, Rollers(3, 0, 1))
  layout = layout_of(3, 1, List.filled_by(3, i => page_at("p{i}", 0, i, 1.40, [50])))
  job = Job("june", copies, List.filled(ink_count, layout))
  var press = Press(List.filled(ink_count, Blade(3, 200)), rollers, delay)
  var onlooker = Onlooker(job, rollers, 0)
  press.preset(job)
  onlooker.watch(edit press, sheets + 1 - ink_count)
  for ink in 0..ink_count {
    if ink > 0 { onlooker.watch(edit press, 1) }
    press.retarget("june", ink, "p1", 1.50, 0.05)
    onlooker.inks[ink].pages[1].target = 1.50
  }

  onlooker.last_retarget = sheets
  onlooker.watch(edit press, 400)
  expect onlooker.last_change == max(sheets, 150) + 1 + delay
  expect onlooker.inks.all(each => each.is_good(sheets + 400))
}

// The first ink's wear calls for a correction, and a key of the last ink is repaired.
test "a key that's repaired at any moment isn't corrected from an older sample" {
  (ink_count, delay, sheets) = (each(1, 2), each(1, 30), each(145..=185))
  rollers = List.filled(ink_count, Rollers(3, 25, 1))
  layout = layout_of(3, 1, [page_at("p", 0, 0, 1.40, [50; 3])])
  job = Job("june", copies, List.filled(ink_count, layout))
  var press = Press(List.filled(ink_count, Blade(3, 200)), rollers, delay)
  var onlooker = Onlooker(job, rollers, 25)
  press.preset(job)
  onlooker.watch(edit press, sheets)
  press.service(ink_count - 1, 1)
  onlooker.note_service(ink_count - 1, 1)
  onlooker.watch(edit press, 151 + delay)
  expect sheets >= 151 + delay or onlooker.last_change == sheets + 151 + delay
  onlooker.watch(edit press, 400)
  expect onlooker.inks.all(each => each.is_good(onlooker.printed))
}
