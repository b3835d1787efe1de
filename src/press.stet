// The press as a whole: its keys, its rollers, the job that's on it, and the loop that corrects it.
// An ink is known here by its position, which is the same in every list of blades, rollers, layouts
// and densities.
import ./blade {
  Blade, can_reach, has_moved, has_same_locks, keeps_locked_keys, only_drags, Opening,
  sets_one_lock,
}
import ./density { readings }
import ./forecast { Forecast, plan_correction }
import ./job { has_same_order, is_good_sheet, Job, retargets_one_ink }
import ./layout { is_within_tolerance, Layout }
import ./page { Name, Target, Tolerance }
import ./planner
import ./refusal { Refusal }
import ./remedy { remedy_for }
import ./rollers { has_same_wear, repairs_one_key, Rollers, settle_sheets }
import ./sampler { Delay, Sampler, Sheet }

// The press gives up after wasting this many sheets without a good sample. With the longest delay,
// that's time for seven corrections.
const max_fruitless_waste = 2_000

// So it stops before it has wasted more than this many in a row. That's a promise to the user, and
// isn't worked out from the code's limits. A good sample can be 100 sheets old when it arrives.
const max_wasted_in_a_row = 2_100

// A correction's sample is more than this many sheets past the last change. That's a promise too,
// and doesn't follow `settle_sheets`.
const promised_wait = 150

pub type Press {
  pub readonly blades: List<Blade>,
  pub readonly job: Job? = none,
  pub readonly job_number: Size = 0,  // This tells apart two jobs that have the same name.
  pub readonly last_sheet: Sheet? = none,
  pub readonly sampler: Sampler,
  rollers: List<Rollers>,
  coverage: List<List<F64>> = [],           // The job's coverage, which every sheet needs.
  pub readonly fruitless_waste: Size = 0,   // Sheets wasted since the last good sample or stop.
  pub readonly has_given_up: Bool = false,  // It gave up on the last sheet, with these targets.

  // Only proofs see these, so they take no memory. Each starts again with a new job.
  history: ProofOnly<List<Sheet>> = proof_only([]),  // Every sheet so far.
  retargeted_at: ProofOnly<Size> = proof_only(0),  // How many were printed before the last TARGET.
  wasted_in_a_row: ProofOnly<Size> = proof_only(0),  // Sheets since the last good one or stop.
}
  claim @history.size == @printed() and @last_sheet == @history.last()
  claim if @job is some(job) { job.layouts.size == @blades.size }
  claim @rollers.size == @blades.size
  claim every ink, blade in @blades { @rollers[ink].film.size == blade.keys.size }

  // Every sheet that has been printed is counted once, as good or as waste.
  claim if @job is some(job) { job.good + job.wasted == @printed() }

  // Only sheets within tolerance count toward the order, whichever method prints them.
  claim every method except [preset, retarget, cancel] {
    if old @job is not none { has_counted_sheets(old self, self) }
  }

  // Each blade's limit is the one that the press was built with.
  claim every method { @blades.size == old @blades.size }
  claim every method {
    every ink, blade in old @blades { @blades[ink].bend == blade.bend }
  }

  // A locked key never moves, whatever the press is doing.
  claim every method {
    every ink, blade in old @blades { keeps_locked_keys(blade.keys, @blades[ink].keys) }
  }

  // Nothing but `set_lock` unlocks a key.
  claim every method except [set_lock] {
    every ink, blade in old @blades { has_same_locks(blade.keys, @blades[ink].keys) }
  }

  // Nothing but `service` changes a key's wear, and a key that has none never gets any.
  claim every method except [service] {
    every ink, before in old @rollers { has_same_wear(before, @rollers[ink]) }
  }
  claim every method {
    every ink, before in old @rollers {
      every key in 0..before.film.size {
        if before.is_unworn(key) { @rollers[ink].is_unworn(key) }
      }
    }
  }

  // Whenever a key of any ink moves, the wait for a usable sample begins again. Only a new job
  // shortens it.
  claim every method {
    if has_any_moved(old @blades, @blades) { @sampler.changed_at == @printed() }
  }
  claim every method except [preset] {
    @sampler.changed_at == old @sampler.changed_at or @sampler.changed_at == @printed()
  }

  // A change to any page is noted too, and no sample from before it stays in hand.
  claim every method except [preset, cancel] {
    @retargeted_at == @printed()
      or (@retargeted_at == old @retargeted_at and @job?.layouts == (old @job)?.layouts)
  }
  claim @retargeted_at <= @printed()
  claim if @sampler.in_hand is some(sample) { @is_since_last_target(sample) }

  // The press stops before it wastes too much. Nothing that's done between sheets puts that off.
  claim @wasted_in_a_row < max_wasted_in_a_row
  claim every method except [preset] {
    if @printed() == old @printed() { @wasted_in_a_row == old @wasted_in_a_row }
  }
  claim @is_keeping_track_of_waste()

  // The press only gives up on a sheet that's out of tolerance. It remembers that until another
  // sheet is printed, a target changes or the job leaves.
  claim if @has_given_up {
    @job is some(job)
      and @last_sheet is some(sheet)
      and not is_good_sheet(job.layouts, sheet.densities)
  }
  claim every method except [preset, retarget, cancel] {
    if @printed() == old @printed() { @has_given_up == old @has_given_up }
  }

// The press's own count of waste is never behind by more than the time that a sample takes.
spec fn Press.is_keeping_track_of_waste(self) -> Bool {
  @fruitless_waste < max_fruitless_waste
    and @wasted_in_a_row <= @fruitless_waste + @sampler.delay
    and if @job is some(job) and not job.is_filled() and @sampler.in_hand is some(sample) {
      @printed() - sample.number < @sampler.delay
        and if is_good_sheet(job.layouts, sample.densities) {
          @wasted_in_a_row <= @printed() - sample.number
        }
    }
}

// This is one of the job's sheets, just as it was printed, and no target has changed since.
spec fn Press.is_since_last_target(self, sheet: Sheet) -> Bool {
  @retargeted_at < sheet.number <= @history.size and sheet == @history[sheet.number - 1]
}

spec fn has_any_moved(before: [Blade], after: [Blade]) -> Bool {
  after.size != before.size or any ink, blade in before { has_moved(blade.keys, after[ink].keys) }
}

// Every other ink's keys and locks are as they were.
spec fn keeps_other_inks(before: [Blade], after: [Blade], ink: Size) -> Bool {
  after.size == before.size and every i in 0..before.size { i == ink or after[i] == before[i] }
}

pub fn Press.new(take blades: List<Blade>, take rollers: List<Rollers>, delay: Delay) -> Press {
  require 0 < blades.size == rollers.size
  require every ink, blade in blades {
    rollers[ink].film.size == blade.keys.size == blades[0].keys.size
  }

  Press { blades, sampler: Sampler(delay), rollers }
}

// Returns how many of the job's sheets have been printed, good or not.
pub fn Press.printed(self) -> Size { @last_sheet?.number else 0 }

// ## Keys

pub fn Press.set_key(edit self, ink: Size, key: Size, opening: Opening) {
  require ink < @blades.size

  // A key goes where it's told, unless a lock is in the way.
  claim succeeds == can_reach(old @blades[ink], key, opening)
  claim if succeeds { @blades[ink].keys[key].opening == opening } else { identical(self, old self) }

  // No other key moves further than the blade drags it, and no page changes.
  claim if succeeds { only_drags(old @blades[ink], @blades[ink], key, opening) }
  claim keeps_other_inks(old @blades, @blades, ink) and @job == old @job

  before = copy @blades[ink].keys
  @blades[ink].set(key, opening)
  if @blades[ink].keys != before { @sampler.note_change(@printed()) }
}

pub fn Press.set_lock(edit self, ink: Size, key: Size, is_locked: Bool) {
  require ink < @blades.size

  // Any key can be locked or freed, and nothing else changes.
  claim succeeds == (key < old @blades[ink].keys.size)
  claim sets_one_lock(old @blades[ink].keys, @blades[ink].keys, key, is_locked)
  claim keeps_other_inks(old @blades, @blades, ink)
  claim identical(self, Press { ..old self, blades: @blades })

  @blades[ink].set_lock(key, is_locked)
}

// A repair changes how much ink flows, as a move does, so it starts the wait for a sample again.
pub fn Press.service(edit self, ink: Size, key: Size) {
  require ink < @blades.size

  // Any key can be serviced at any time. No other key's wear changes, in any ink.
  claim succeeds == (key < old @blades[ink].keys.size)
  claim if succeeds {
    every i, before in old @rollers {
      if i == ink {
        repairs_one_key(before, @rollers[i], key)
      } else {
        identical(@rollers[i], before)
      }
    }
  } else {
    identical(self, old self)
  }

  // Nor does any opening, lock, target or count.
  claim identical(self, Press { ..old self, rollers: @rollers, sampler: @sampler })

  // No correction or forecast goes by a sheet that a worn key printed before its repair.
  claim if succeeds and not (old @rollers[ink]).is_unworn(key) {
    @sampler.changed_at == @printed() and @sampler.measured is none
  } else {
    @sampler == old @sampler
  }

  was_worn = @rollers[ink].service(key)
  if was_worn { @sampler.note_change(@printed()) }
}

// ## Jobs

// Commands name their job, so that one client can't act on another's by mistake.
pub fn Press.job_named(self, name: Name) -> read Job { find_job(@job, name) }

// This isn't a method, since the claims on every method couldn't cover what its caller writes.
fn find_job(on_press: Job?, name: Name) -> edit Job fails Refusal {
  edit job = on_press else fail Refusal.no_such_job
  if job.name != name { fail Refusal.no_such_job }
  job
}

// Puts a job's plates on the press, and presets the keys from its layouts.
pub fn Press.preset(edit self, take job: Job) {
  require job.good == 0 and job.wasted == 0 and job.layouts.size == @blades.size

  // A job with pages is accepted whenever the press is free.
  claim succeeds == (job.has_pages() and (old @job is none or old @is_filled()))
  claim if succeeds {
    @job == job and @sampler.changed_at == 0 and @sampler.in_hand is none and @printed() == 0
  } else {
    identical(self, old self)
  }

  if not job.has_pages() { fail Refusal.no_pages }
  if @job is some(current) and not current.is_filled() { fail Refusal.busy }

  for ink, layout in job.layouts { _ = planner.preset(edit @blades[ink], layout) }

  @coverage = job.layouts.map(layout => layout.coverage())
  @job = job
  @job_number += 1
  @last_sheet = none
  @history = proof_only([])
  @retargeted_at = proof_only(0)
  @wasted_in_a_row = proof_only(0)
  @fruitless_waste = 0
  @has_given_up = false
  @sampler = Sampler(@sampler.delay)
}

// A new target takes effect with the next sheet. No key moves until a sample is judged by it.
pub fn Press.retarget(
  edit self,
  name: Name,
  ink: Size,
  page: Name,
  target: Target,
  tolerance: Tolerance,
) {
  require ink < @blades.size

  // Any page of the job can be given a new color, in any ink that it has. That changes no other
  // page, ink, count or key.
  claim succeeds == (old @job is some(job) and job.name == name and job.layouts[ink].has_page(page))
  claim if succeeds {
    old @job is some(before)
      and @job is some(after)
      and retargets_one_ink(before.layouts, after.layouts, ink, page, target, tolerance)
      and has_same_order(before, after)
      and (after.good, after.wasted) == (before.good, before.wasted)
      and @blades == old @blades
      and @history == old @history
  } else {
    identical(self, old self)
  }

  claim if succeeds {
    @sampler.in_hand is none and @retargeted_at == @printed() and not @has_given_up
  }

  find_job(edit @job, name).retarget(ink, page, target, tolerance)
  @sampler.resample()
  @has_given_up = false
  @retargeted_at = proof_only(@printed())
}

// Takes a job off the press, and returns it with its final counts.
pub fn Press.cancel(edit self, name: Name) -> Job {
  claim succeeds == (old @job is some(job) and job.name == name)
  claim if succeeds { result == old @job and @job is none } else { identical(self, old self) }

  job = copy @job_named(name)
  @job = none
  @has_given_up = false
  job
}

// ## Printing

pub type Event =
  | corrected(sample: Size, keys_moved: List<Size?>)  // It's none for an ink that's left alone.
  | filled
  | stalled  // An ink is out of tolerance, and no move of its keys would help.
  | gave_up  // Too many sheets were wasted without a good sample.

// The same job is on the press, with some more sheets printed. Its good sheets have grown by just
// those that were within tolerance.
spec fn has_counted_sheets(before: Press, after: Press) -> Bool {
  before.job is some(was)
    and after.job is some(now)
    and has_same_order(was, now)
    and now.layouts == was.layouts
    and before.history.size <= after.history.size
    and after.history[..before.history.size] == before.history
    and now.good - was.good == good_among(after.history[before.history.size..], was.layouts)
}

spec fn good_among(sheets: [Sheet], layouts: [Layout]) -> Int {
  sheets.count(sheet => is_good_sheet(layouts, sheet.densities))
}

// Each good sheet excuses one stretch of waste. Any more is carried forward in `wasted_in_a_row`,
// unless the press stops. So the bound adds up over any number of calls.
spec fn has_bounded_waste(before: Press, after: Press, event: Event?) -> Bool {
  before.job is some(was)
    and after.job is some(now)
    and before.wasted_in_a_row + now.wasted - was.wasted
      <= max_wasted_in_a_row * (now.good - was.good)
        + if event is some(:stalled | :gave_up) {
          max_wasted_in_a_row
        } else {
          after.wasted_in_a_row
        }
}

// Some ink is corrected. Each one that is was out of tolerance on the sample, and has the openings
// that its own readings call for. The other inks are left as they were.
spec fn is_correction(
  before: [Blade],
  after: [Blade],
  layouts: [Layout],
  sample: Sheet,
  keys_moved: [Size?],
) -> Bool {
  before.size == after.size == layouts.size == sample.densities.size == keys_moved.size
    and keys_moved.any(count => count is not none)
    and every ink, measured in sample.densities {
      if keys_moved[ink] is none {
        after[ink] == before[ink]
      } else {
        not is_within_tolerance(layouts[ink].pages, measured)
          and after[ink] == plan_correction(before[ink], layouts[ink], measured).blade
      }
    }
}

// Prints up to `limit` sheets of the job, but stops at the first event.
pub fn Press.print(edit self, limit: Size) -> Event? {
  require @job is not none

  // It prints no more than it's asked to, and no fewer without saying why.
  claim @printed() <= old @printed() + limit
  claim if result is none { @printed() == old @printed() + limit }
  claim (result == :filled) == (@job is some(job) and job.good == job.ordered)

  // No job wastes paper without end.
  claim has_bounded_waste(old self, self, result)
  claim terminates

  // It remembers giving up, until the next sheet.
  claim if result == :gave_up { @has_given_up }
  claim if @has_given_up and @printed() > old @printed() { result == :gave_up }

  // The keys only move for a sample that was printed after the last change took effect.
  claim if has_any_moved(old @blades, @blades) {
    result is some(:corrected(sample, _)) and sample > old @sampler.changed_at + promised_wait
  }

  // That sample was printed after the last new target. The new openings are worked out from it, and
  // from no other sheet.
  claim if result is some(:corrected(sample, keys_moved)) {
    old @retargeted_at < sample <= @history.size - @sampler.delay
      and @job is some(job)
      and is_correction(old @blades, @blades, job.layouts, @history[sample - 1], keys_moved)
  }

  // Nothing is printed for an order that has been filled.
  claim if old @is_filled() { result == :filled and @printed() == old @printed() }

  if @is_filled() { return :filled }
  for done in 0..limit {
    invariant has_counted_sheets(old self, self) and @printed() == old @printed() + done
    invariant @blades == old @blades and @sampler.changed_at == old @sampler.changed_at
    invariant has_bounded_waste(old self, self, none)

    if @print_sheet() is some(event) { return event }
  }

  none
}

fn Press.is_filled(self) -> Bool { @job is some(job) and job.is_filled() }

// Prints one sheet, and acts on any sample whose result comes back with it.
fn Press.print_sheet(edit self) -> Event? {
  // The sheet that's counted is the one that was printed.
  claim old @job is some(before)
    and @job is some(after)
    and @last_sheet is some(sheet)
    and if is_good_sheet(before.layouts, sheet.densities) {
      after.good == before.good + 1 and after.wasted == before.wasted
    } else {
      after.good == before.good and after.wasted == before.wasted + 1
    }

  claim if result is some(:corrected(sample, keys_moved)) {
    0 < sample <= @history.size
      and @job is some(job)
      and is_correction(old @blades, @blades, job.layouts, @history[sample - 1], keys_moved)
  } else {
    @blades == old @blades
  }

  claim @has_given_up == (result == :gave_up)

  for ink, blade in @blades { @rollers[ink].turn(blade.openings(), @coverage[ink]) }

  sheet = Sheet { number: @printed() + 1, densities: @rollers.map(each => readings(each.film)) }
  edit job = @job else panic("there's a job to print")
  wasted_before = job.wasted
  job.count(sheet.densities)
  is_waste = job.wasted > wasted_before
  if is_waste { @fruitless_waste += 1 }
  @last_sheet = sheet
  @has_given_up = false
  @history = proof_only(@history + [sheet])
  @wasted_in_a_row = proof_only(if is_waste { @wasted_in_a_row + 1 } else { 0 })
  if job.is_filled() { return :filled }

  arrived = @sampler.observe(sheet)
  var event: Event? = none
  if @fruitless_waste >= max_fruitless_waste {
    event = :gave_up
  } else if arrived is some(sample) {
    event = @correct(sample)
  }

  @has_given_up = event == :gave_up
  if event is some(:stalled | :gave_up) {  // The next RUN tries again.
    @fruitless_waste = 0
    @wasted_in_a_row = proof_only(0)
  }

  event
}

// Moves the keys to make up for what a sample shows. They're left alone while the color is good.
fn Press.correct(edit self, sample: Sheet) -> Event? {
  proved require sample.number > @sampler.changed_at + settle_sheets
  proved require if @job is some(job) and is_good_sheet(job.layouts, sample.densities) {
    @wasted_in_a_row <= @sampler.delay
  }

  // If any ink would stall alone, the press stalls. Otherwise every ink that needs it is corrected,
  // whatever the others need.
  claim @job is some(job) and every ink, blade in old @blades {
    is_at_rest = (old @sampler).is_at_rest_by(sample)
    match remedy_for(blade, job.layouts[ink], sample.densities[ink], is_at_rest) {
      :stall => result == :stalled
      :move_keys(moved) => result == :stalled or @blades[ink] == moved
      :leave_alone | :look_again => @blades[ink] == blade
    }
  }

  claim if result is some(:corrected(_, keys_moved)) {
    @job is some(job) and is_correction(old @blades, @blades, job.layouts, sample, keys_moved)
  }

  job = @job else panic("there's a job to correct")
  if job.accepts(sample.densities) {
    @fruitless_waste = 0
    return none
  }

  is_at_rest = @sampler.is_at_rest_by(sample)
  remedies = List.filled_by(
    @blades.size,
    ink => remedy_for(@blades[ink], job.layouts[ink], sample.densities[ink], is_at_rest),
  )
  if remedies.any(remedy => remedy is :stall) { return :stalled }
  if not remedies.any(remedy => remedy is :move_keys(_)) {
    @sampler.resample_at_rest()
    return none
  }

  var keys_moved: List<Size?> = List.filled(remedies.size, none)
  for ink, remedy in remedies {
    invariant every i in 0..ink {
      (keys_moved[i] is none) == (remedies[i] is not :move_keys(_))
    }

    :move_keys(blade) = remedy else continue
    keys_moved[ink] = blade.keys_moved_since(@blades[ink])
    @blades[ink] = blade
  }

  @sampler.note_change(@printed())
  :corrected(sample.number, keys_moved)
}

// ## Forecasts

// Says how well the press could print one of a job's inks. No key is moved to find out.
pub fn Press.forecast(self, name: Name, ink: Size) -> Forecast {
  forecast.current(@blades[ink], @job_named(name).layouts[ink], @sampler, ink)
}

// Says what the forecast would be, if all of that ink's keys were unlocked first.
pub fn Press.forecast_if_unlocked(self, name: Name, ink: Size) -> Forecast {
  forecast.current(@blades[ink].unlocked(), @job_named(name).layouts[ink], @sampler, ink)
}
