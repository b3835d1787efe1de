// Watches a press print any layout, using only what the press shows in public. The onlooker keeps
// its own pages and turns its own rollers, and never calls the planner.
import ./blade { Bend, Blade, Opening }
import ./ink { Density }
import ./job { Job }
import ./layout { Layout }
import ./page { Page, Tolerance }
import ./press { Press }
import ./rollers { Rollers, Wear }
import ./sampler { Delay }
import ./samples { careless_job, layout_of, page_at, printable_layout, settled_film }

const copies = 1500

type Onlooker {
  pages: List<Page>,
  rollers: Rollers,
  rollers_at_change: Rollers,
  sheets: List<List<Density>> = [],
  last_change: Int = 0,
  last_retarget: Int = 0,
  good: Int = 0,
}

fn Onlooker.new(layout: Layout, rollers: Rollers) -> Onlooker {
  Onlooker { pages: layout.pages, rollers, rollers_at_change: rollers }
}

fn Onlooker.note_change(edit self) {
  @last_change = @sheets.size
  @rollers_at_change = @rollers
}

fn Onlooker.is_good(self, densities: [Density]) -> Bool {
  every page in @pages {
    every i, percent in page.coverage {
      percent == 0 or (densities[page.first_strip + i] - page.target).abs() <= page.tolerance
    }
  }
}

fn Onlooker.watch(edit self, edit press: Press, layout: Layout, sheets: Size) {
  coverage = layout.coverage()
  for _ in 0..sheets {
    before = copy press.blades[0]
    event = press.print(1)
    if @good == copies {
      expect event == :filled and press.printed() == @sheets.size
      return
    }

    @rollers.turn(before.openings(), coverage)
    densities = ink.readings(@rollers.film)
    expect press.last_sheet?.densities == [densities]
    if @is_good(densities) { @good += 1 }
    @sheets.push(densities)
    if event is some(:corrected(sample, _)) {
      @expect_fair_sample(sample, before, layout, press.sampler.delay)
      expect press.blades[0] == @correction_afresh(sample, before, layout, press.sampler.delay)
      @note_change()
    } else {
      expect press.blades[0] == before
    }
  }
}

fn Onlooker.expect_fair_sample(self, sample: Size, blade: Blade, layout: Layout, delay: Delay) {
  expect sample > @last_change + 150 and sample > @last_retarget
  expect sample + delay == @sheets.size and not @is_good(@sheets[sample - 1])

  // Waiting longer would have shown the same color.
  for strip, film in settled_film(@rollers, blade.openings(), layout) {
    expect (ink.reading(film) - @sheets[sample - 1][strip]).abs() <= 0.01
  }
}

// Returns the keys as a second press corrects them. It has never seen an older target or setting,
// and its first sample is the same sheet.
fn Onlooker.correction_afresh(
  self,
  sample: Size,
  blade: Blade,
  layout: Layout,
  delay: Delay,
) -> Blade {
  var rollers = copy @rollers_at_change
  for _ in @last_change..sample - 151 { rollers.turn(blade.openings(), layout.coverage()) }

  // Its keys are locked for the preset, so that they stay where they are.
  var fresh = Press([blade], [rollers], delay)
  for key in 0..blade.keys.size { fresh.set_lock(0, key, true) }

  fresh.preset(Job("june", copies, [layout_of(layout.strip_count, layout.row_count, @pages)]))
  for i, key in blade.keys { fresh.set_lock(0, i, key.is_locked) }

  expect fresh.print(151 + delay) is some(:corrected(151, _))
  copy fresh.blades[0]
}

type KeyCount = Int where 1 <= it <= 8
type Nudge = Int where -20 <= it <= 20
type Stretch = Int where 0 <= it <= 300

// Keys and pages are picked by a remainder.
type Action =
  | set(key: u8, opening: Opening)
  | set_lock(key: u8, is_locked: Bool)
  | retarget(page: u8, hundredths: Nudge, tolerance: Tolerance)
  | new_job(seed: u32)

// Each action is followed by some sheets.
type Shift = List<(Action, Stretch)> where it.size <= 12

// Half of the layouts can be printed, at least until a key is locked.
fn any_layout(blade: Blade, rollers: Rollers, seed: Int) -> Layout {
  if seed % 2 == 0 { return printable_layout(blade, seed, rollers) }
  careless_job(blade.key_count(), blade.bend, seed).1
}

test "on any layout, every sheet is counted fairly and every correction is from a fresh sample" (
  shift: Shift,
  key_count: KeyCount,
  bend: Bend,
  wear: Wear,
  delay: Delay,
  first_seed: u32,
) {
  (blade, rollers) = (Blade(key_count, bend), Rollers(key_count, wear, 1))
  var press = Press([blade], [rollers], delay), layout = any_layout(blade, rollers, Int(first_seed))
  var onlooker = Onlooker(layout, rollers)
  press.preset(Job("june", copies, [layout]))
  onlooker.watch(edit press, layout, 150)
  for (action, sheets) in shift {
    before = copy press.blades[0]
    match action {
      :set(key, opening) => {
        press.set_key(0, key % key_count, opening) catch :locked {}
        if press.blades[0] != before { onlooker.note_change() }
      }
      :set_lock(key, is_locked) => press.set_lock(0, key % key_count, is_locked)
      :retarget(index, hundredths, tolerance) => {
        edit page = onlooker.pages[index % layout.pages.size]
        page.target = (page.target + Density.units(hundredths)).clamp(0, 2.50)
        page.tolerance = tolerance
        press.retarget("june", 0, page.name, page.target, tolerance)
        onlooker.last_retarget = onlooker.sheets.size
      }
      :new_job(seed) => {
        _ = press.cancel("june")
        layout = any_layout(blade, rollers, Int(seed))
        press.preset(Job("june", copies, [layout]))
        onlooker = Onlooker(layout, onlooker.rollers)
      }
    }

    onlooker.watch(edit press, layout, sheets)
    job = press.job_named("june")
    expect job.good == onlooker.good and job.wasted == onlooker.sheets.size - onlooker.good
  }
}

test "a target that changes at any moment isn't corrected from an older sample" {
  (delay, sheets) = (each(1, 7), each(145..=170))
  (blade, rollers) = (Blade(3, 200), Rollers(3, 0, 1))
  layout = layout_of(3, 1, List.filled_by(3, i => page_at("p{i}", 0, i, 1.40, [50])))
  var press = Press([blade], [rollers], delay), onlooker = Onlooker(layout, rollers)
  press.preset(Job("june", copies, [layout]))
  onlooker.watch(edit press, layout, sheets)

  press.retarget("june", 0, "p1", 1.50, 0.05)
  onlooker.pages[1].target = 1.50
  onlooker.last_retarget = sheets
  onlooker.watch(edit press, layout, 400)
  expect onlooker.last_change == max(sheets, 150) + 1 + delay
  expect onlooker.is_good(onlooker.sheets[sheets + 399])
}
