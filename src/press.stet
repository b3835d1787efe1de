// The state of the press as a whole, and the rules that it keeps whatever is done to it. The code
// that changes it is in the two parts. An ink is known here by its position, which is the same in
// every list of blades, rollers, layouts and densities.
part press/commands, press/printing

import ./blade {
  Blade, can_reach, has_moved, has_same_locks, keeps_locked_keys, only_drags, Opening,
  sets_one_lock,
}
import ./density { readings }
import ./forecast { Forecast, plan_correction }
import ./job { has_same_order, is_good_sheet, Job, retargets_one_ink }
import ./layout { is_within_tolerance, Layout }
import ./page { Name, Target, Tolerance }
import ./planner
import ./refusal { Refusal }
import ./remedy { remedy_for }
import ./rollers { has_same_wear, repairs_one_key, Rollers, settle_sheets }
import ./sampler { Delay, Sampler, Sheet }

// The press gives up after wasting this many sheets without a good sample. With the longest delay,
// that's time for seven corrections.
const max_fruitless_waste = 2_000

// So it stops before it has wasted more than this many in a row. That's a promise to the user, and
// isn't worked out from the code's limits. A good sample can be 100 sheets old when it arrives.
const max_wasted_in_a_row = 2_100

pub type Press {
  pub readonly blades: List<Blade>,
  pub readonly job: Job? = none,
  pub readonly job_number: Size = 0,  // This tells apart two jobs that have the same name.
  pub readonly last_sheet: Sheet? = none,
  pub readonly sampler: Sampler,
  rollers: List<Rollers>,
  coverage: List<List<F64>> = [],           // The job's coverage, which every sheet needs.
  pub readonly fruitless_waste: Size = 0,   // Sheets wasted since the last good sample or stop.
  pub readonly has_given_up: Bool = false,  // It gave up on the last sheet, with these targets.

  // Only proofs see these, so they take no memory. Each starts again with a new job.
  history: ProofOnly<List<Sheet>> = proof_only([]),  // Every sheet so far.
  retargeted_at: ProofOnly<Size> = proof_only(0),  // How many were printed before the last TARGET.
  wasted_in_a_row: ProofOnly<Size> = proof_only(0),  // Sheets since the last good one or stop.
}
  claim @history.size == @printed() and @last_sheet == @history.last()
  claim if @job is some(job) { job.layouts.size == @blades.size }
  claim @rollers.size == @blades.size
  claim every ink, blade in @blades { @rollers[ink].film.size == blade.keys.size }

  // Every sheet that has been printed is counted once, as good or as waste.
  claim if @job is some(job) { job.good + job.wasted == @printed() }

  // Only sheets within tolerance count toward the order, whichever method prints them.
  claim every method except [preset, retarget, cancel] {
    if old @job is not none { has_counted_sheets(old self, self) }
  }

  // Each blade's limit is the one that the press was built with.
  claim every method { @blades.size == old @blades.size }
  claim every method {
    every ink, blade in old @blades { @blades[ink].bend == blade.bend }
  }

  // A locked key never moves, whatever the press is doing.
  claim every method {
    every ink, blade in old @blades { keeps_locked_keys(blade.keys, @blades[ink].keys) }
  }

  // Nothing but `set_lock` unlocks a key.
  claim every method except [set_lock] {
    every ink, blade in old @blades { has_same_locks(blade.keys, @blades[ink].keys) }
  }

  // Nothing but `service` changes a key's wear, and a key that has none never gets any.
  claim every method except [service] {
    every ink, before in old @rollers { has_same_wear(before, @rollers[ink]) }
  }
  claim every method {
    every ink, before in old @rollers {
      every key in 0..before.film.size {
        if before.is_unworn(key) { @rollers[ink].is_unworn(key) }
      }
    }
  }

  // Whenever a key of any ink moves, the wait for a usable sample begins again. Only a new job
  // shortens it.
  claim every method {
    if has_any_moved(old @blades, @blades) { @sampler.changed_at == @printed() }
  }
  claim every method except [preset] {
    @sampler.changed_at == old @sampler.changed_at or @sampler.changed_at == @printed()
  }

  // A change to any page is noted too, and no sample from before it stays in hand.
  claim every method except [preset, cancel] {
    @retargeted_at == @printed()
      or (@retargeted_at == old @retargeted_at and @job?.layouts == (old @job)?.layouts)
  }
  claim @retargeted_at <= @printed()
  claim if @sampler.in_hand is some(sample) { @is_since_last_target(sample) }

  // The press stops before it wastes too much. Nothing that's done between sheets puts that off.
  claim @wasted_in_a_row < max_wasted_in_a_row
  claim every method except [preset] {
    if @printed() == old @printed() { @wasted_in_a_row == old @wasted_in_a_row }
  }
  claim @is_keeping_track_of_waste()

  // The press only gives up on a sheet that's out of tolerance. It remembers that until another
  // sheet is printed, a target changes or the job leaves.
  claim if @has_given_up {
    @job is some(job)
      and @last_sheet is some(sheet)
      and not is_good_sheet(job.layouts, sheet.densities)
  }
  claim every method except [preset, retarget, cancel] {
    if @printed() == old @printed() { @has_given_up == old @has_given_up }
  }

// The press's own count of waste is never behind by more than the time that a sample takes.
spec fn Press.is_keeping_track_of_waste(self) -> Bool {
  @fruitless_waste < max_fruitless_waste
    and @wasted_in_a_row <= @fruitless_waste + @sampler.delay
    and if @job is some(job) and not job.is_filled() and @sampler.in_hand is some(sample) {
      @printed() - sample.number < @sampler.delay
        and if is_good_sheet(job.layouts, sample.densities) {
          @wasted_in_a_row <= @printed() - sample.number
        }
    }
}

// This is one of the job's sheets, just as it was printed, and no target has changed since.
spec fn Press.is_since_last_target(self, sheet: Sheet) -> Bool {
  @retargeted_at < sheet.number <= @history.size and sheet == @history[sheet.number - 1]
}

spec fn has_any_moved(before: [Blade], after: [Blade]) -> Bool {
  after.size != before.size or any ink, blade in before { has_moved(blade.keys, after[ink].keys) }
}

// The same job is on the press, with some more sheets printed. Its good sheets have grown by just
// those that were within tolerance.
spec fn has_counted_sheets(before: Press, after: Press) -> Bool {
  before.job is some(was)
    and after.job is some(now)
    and has_same_order(was, now)
    and now.layouts == was.layouts
    and before.history.size <= after.history.size
    and after.history[..before.history.size] == before.history
    and now.good - was.good == good_among(after.history[before.history.size..], was.layouts)
}

spec fn good_among(sheets: [Sheet], layouts: [Layout]) -> Int {
  sheets.count(sheet => is_good_sheet(layouts, sheet.densities))
}

pub fn Press.new(take blades: List<Blade>, take rollers: List<Rollers>, delay: Delay) -> Press {
  require 0 < blades.size == rollers.size
  require every ink, blade in blades {
    rollers[ink].film.size == blade.keys.size == blades[0].keys.size
  }

  Press { blades, sampler: Sampler(delay), rollers }
}

// Returns how many of the job's sheets have been printed, good or not.
pub fn Press.printed(self) -> Size { @last_sheet?.number else 0 }

fn Press.is_filled(self) -> Bool { @job is some(job) and job.is_filled() }

// Commands name their job, so that one client can't act on another's by mistake.
pub fn Press.job_named(self, name: Name) -> read Job { find_job(@job, name) }

// This isn't a method, since the claims on every method couldn't cover what its caller writes.
fn find_job(on_press: Job?, name: Name) -> edit Job fails Refusal {
  edit job = on_press else fail Refusal.no_such_job
  if job.name != name { fail Refusal.no_such_job }
  job
}

// Says how well the press could print one of a job's inks. No key is moved to find out.
pub fn Press.forecast(self, name: Name, ink: Size) -> Forecast {
  forecast.current(@blades[ink], @job_named(name).layouts[ink], @sampler, ink)
}

// Says what the forecast would be, if all of that ink's keys were unlocked first.
pub fn Press.forecast_if_unlocked(self, name: Name, ink: Size) -> Forecast {
  forecast.current(@blades[ink].unlocked(), @job_named(name).layouts[ink], @sampler, ink)
}
