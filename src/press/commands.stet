// The commands that change the press between sheets. None of them prints one.
part of press

// ## Keys

// Every other ink's keys and locks are as they were.
spec fn keeps_other_inks(before: [Blade], after: [Blade], ink: Size) -> Bool {
  after.size == before.size and every i in 0..before.size { i == ink or after[i] == before[i] }
}

pub fn Press.set_key(edit self, ink: Size, key: Size, opening: Opening) {
  require ink < @blades.size

  // A key goes where it's told, unless a lock is in the way.
  claim succeeds == can_reach(old @blades[ink], key, opening)
  claim if succeeds { @blades[ink].keys[key].opening == opening } else { identical(self, old self) }

  // No other key moves further than the blade drags it, and no page changes.
  claim if succeeds { only_drags(old @blades[ink], @blades[ink], key, opening) }
  claim keeps_other_inks(old @blades, @blades, ink) and @job == old @job

  before = copy @blades[ink].keys
  @blades[ink].set(key, opening)
  if @blades[ink].keys != before { @sampler.note_change(@printed()) }
}

pub fn Press.set_lock(edit self, ink: Size, key: Size, is_locked: Bool) {
  require ink < @blades.size

  // Any key can be locked or freed, and nothing else changes.
  claim succeeds == (key < old @blades[ink].keys.size)
  claim sets_one_lock(old @blades[ink].keys, @blades[ink].keys, key, is_locked)
  claim keeps_other_inks(old @blades, @blades, ink)
  claim identical(self, Press { ..old self, blades: @blades })

  @blades[ink].set_lock(key, is_locked)
}

// A repair changes how much ink flows, as a move does, so it starts the wait for a sample again.
pub fn Press.service(edit self, ink: Size, key: Size) {
  require ink < @blades.size

  // Any key can be serviced at any time. No other key's wear changes, in any ink.
  claim succeeds == (key < old @blades[ink].keys.size)
  claim if succeeds {
    every i, before in old @rollers {
      if i == ink {
        repairs_one_key(before, @rollers[i], key)
      } else {
        identical(@rollers[i], before)
      }
    }
  } else {
    identical(self, old self)
  }

  // Nor does any opening, lock, target or count.
  claim identical(self, Press { ..old self, rollers: @rollers, sampler: @sampler })

  // No correction or forecast goes by a sheet that a worn key printed before its repair.
  claim if succeeds and not (old @rollers[ink]).is_unworn(key) {
    @sampler.changed_at == @printed() and @sampler.measured is none
  } else {
    @sampler == old @sampler
  }

  was_worn = @rollers[ink].service(key)
  if was_worn { @sampler.note_change(@printed()) }
}

// ## Jobs

// Puts a job's plates on the press, and presets the keys from its layouts.
pub fn Press.preset(edit self, take job: Job) {
  require job.good == 0 and job.wasted == 0 and job.layouts.size == @blades.size

  // A job with pages is accepted whenever the press is free.
  claim succeeds == (job.has_pages() and (old @job is none or old @is_filled()))
  claim if succeeds {
    @job == job and @sampler.changed_at == 0 and @sampler.in_hand is none and @printed() == 0
  } else {
    identical(self, old self)
  }

  if not job.has_pages() { fail Refusal.no_pages }
  if @job is some(current) and not current.is_filled() { fail Refusal.busy }

  for ink, layout in job.layouts { _ = planner.preset(edit @blades[ink], layout) }

  @coverage = job.layouts.map(layout => layout.coverage())
  @job = job
  @job_number += 1
  @last_sheet = none
  @history = proof_only([])
  @retargeted_at = proof_only(0)
  @wasted_in_a_row = proof_only(0)
  @fruitless_waste = 0
  @has_given_up = false
  @sampler = Sampler(@sampler.delay)
}

// A new target takes effect with the next sheet. No key moves until a sample is judged by it.
pub fn Press.retarget(
  edit self,
  name: Name,
  ink: Size,
  page: Name,
  target: Target,
  tolerance: Tolerance,
) {
  require ink < @blades.size

  // Any page of the job can be given a new color, in any ink that it has. That changes no other
  // page, ink, count or key.
  claim succeeds == (old @job is some(job) and job.name == name and job.layouts[ink].has_page(page))
  claim if succeeds {
    old @job is some(before)
      and @job is some(after)
      and retargets_one_ink(before.layouts, after.layouts, ink, page, target, tolerance)
      and has_same_order(before, after)
      and (after.good, after.wasted) == (before.good, before.wasted)
      and @blades == old @blades
      and @history == old @history
  } else {
    identical(self, old self)
  }

  claim if succeeds {
    @sampler.in_hand is none and @retargeted_at == @printed() and not @has_given_up
  }

  find_job(edit @job, name).retarget(ink, page, target, tolerance)
  @sampler.resample()
  @has_given_up = false
  @retargeted_at = proof_only(@printed())
}

// Takes a job off the press, and returns it with its final counts.
pub fn Press.cancel(edit self, name: Name) -> Job {
  claim succeeds == (old @job is some(job) and job.name == name)
  claim if succeeds { result == old @job and @job is none } else { identical(self, old self) }

  job = copy @job_named(name)
  @job = none
  @has_given_up = false
  job
}
