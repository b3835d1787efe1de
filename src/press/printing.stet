// The printing loop, which counts each sheet, corrects the keys from samples and decides when to
// stop.
part of press

// A correction's sample is more than this many sheets past the last change. That's a promise too,
// and doesn't follow `settle_sheets`.
const promised_wait = 150

pub type Event =
  | corrected(sample: Size, keys_moved: List<Size?>)  // It's none for an ink that's left alone.
  | filled
  | stalled  // An ink is out of tolerance, and no move of its keys would help.
  | gave_up  // Too many sheets were wasted without a good sample.

// Each good sheet excuses one stretch of waste. Any more is carried forward in `wasted_in_a_row`,
// unless the press stops. So the bound adds up over any number of calls.
spec fn has_bounded_waste(before: Press, after: Press, event: Event?) -> Bool {
  before.job is some(was)
    and after.job is some(now)
    and before.wasted_in_a_row + now.wasted - was.wasted
      <= max_wasted_in_a_row * (now.good - was.good)
        + if event is some(:stalled | :gave_up) {
          max_wasted_in_a_row
        } else {
          after.wasted_in_a_row
        }
}

// Some ink is corrected. Each one that is was out of tolerance on the sample, and has the openings
// that its own readings call for. The other inks are left as they were.
spec fn is_correction(
  before: [Blade],
  after: [Blade],
  layouts: [Layout],
  sample: Sheet,
  keys_moved: [Size?],
) -> Bool {
  before.size == after.size == layouts.size == sample.densities.size == keys_moved.size
    and keys_moved.any(count => count is not none)
    and every ink, measured in sample.densities {
      if keys_moved[ink] is none {
        after[ink] == before[ink]
      } else {
        not is_within_tolerance(layouts[ink].pages, measured)
          and after[ink] == plan_correction(before[ink], layouts[ink], measured).blade
      }
    }
}

// Prints up to `limit` sheets of the job, but stops at the first event.
pub fn Press.print(edit self, limit: Size) -> Event? {
  require @job is not none

  // It prints no more than it's asked to, and no fewer without saying why.
  claim @printed() <= old @printed() + limit
  claim if result is none { @printed() == old @printed() + limit }
  claim (result == :filled) == (@job is some(job) and job.good == job.ordered)

  // No job wastes paper without end.
  claim has_bounded_waste(old self, self, result)
  claim terminates

  // It remembers giving up, until the next sheet.
  claim if result == :gave_up { @has_given_up }
  claim if @has_given_up and @printed() > old @printed() { result == :gave_up }

  // The keys only move for a sample that was printed after the last change took effect.
  claim if has_any_moved(old @blades, @blades) {
    result is some(:corrected(sample, _)) and sample > old @sampler.changed_at + promised_wait
  }

  // That sample was printed after the last new target. The new openings are worked out from it, and
  // from no other sheet.
  claim if result is some(:corrected(sample, keys_moved)) {
    old @retargeted_at < sample <= @history.size - @sampler.delay
      and @job is some(job)
      and is_correction(old @blades, @blades, job.layouts, @history[sample - 1], keys_moved)
  }

  // Nothing is printed for an order that has been filled.
  claim if old @is_filled() { result == :filled and @printed() == old @printed() }

  if @is_filled() { return :filled }
  for done in 0..limit {
    invariant has_counted_sheets(old self, self) and @printed() == old @printed() + done

    // A correction ends the loop, so no key has moved yet.
    invariant @blades == old @blades and @sampler.changed_at == old @sampler.changed_at

    // So does a stop, so all the waste so far is carried forward.
    invariant has_bounded_waste(old self, self, none)

    if @print_sheet() is some(event) { return event }
  }

  none
}

// Prints one sheet, and acts on any sample whose result comes back with it.
fn Press.print_sheet(edit self) -> Event? {
  // The sheet that's counted is the one that was printed.
  claim old @job is some(before)
    and @job is some(after)
    and @last_sheet is some(sheet)
    and if is_good_sheet(before.layouts, sheet.densities) {
      after.good == before.good + 1 and after.wasted == before.wasted
    } else {
      after.good == before.good and after.wasted == before.wasted + 1
    }

  claim if result is some(:corrected(sample, keys_moved)) {
    0 < sample <= @history.size
      and @job is some(job)
      and is_correction(old @blades, @blades, job.layouts, @history[sample - 1], keys_moved)
  } else {
    @blades == old @blades
  }

  claim @has_given_up == (result == :gave_up)

  for ink, blade in @blades { @rollers[ink].turn(blade.openings(), @coverage[ink]) }

  sheet = Sheet { number: @printed() + 1, densities: @rollers.map(each => readings(each.film)) }
  edit job = @job else panic("there's a job to print")
  wasted_before = job.wasted
  job.count(sheet.densities)
  is_waste = job.wasted > wasted_before
  if is_waste { @fruitless_waste += 1 }
  @last_sheet = sheet
  @has_given_up = false
  @history = proof_only(@history + [sheet])
  @wasted_in_a_row = proof_only(if is_waste { @wasted_in_a_row + 1 } else { 0 })
  if job.is_filled() { return :filled }

  arrived = @sampler.observe(sheet)
  var event: Event? = none
  if @fruitless_waste >= max_fruitless_waste {
    event = :gave_up
  } else if arrived is some(sample) {
    event = @correct(sample)
  }

  @has_given_up = event == :gave_up
  if event is some(:stalled | :gave_up) {  // The next RUN tries again.
    @fruitless_waste = 0
    @wasted_in_a_row = proof_only(0)
  }

  event
}

// Moves the keys to make up for what a sample shows. They're left alone while the color is good.
fn Press.correct(edit self, sample: Sheet) -> Event? {
  proved require sample.number > @sampler.changed_at + settle_sheets
  proved require if @job is some(job) and is_good_sheet(job.layouts, sample.densities) {
    @wasted_in_a_row <= @sampler.delay
  }

  // If any ink would stall alone, the press stalls. Otherwise every ink that needs it is corrected,
  // whatever the others need.
  claim @job is some(job) and every ink, blade in old @blades {
    is_at_rest = (old @sampler).is_at_rest_by(sample)
    match remedy_for(blade, job.layouts[ink], sample.densities[ink], is_at_rest) {
      :stall => result == :stalled
      :move_keys(moved) => result == :stalled or @blades[ink] == moved
      :leave_alone | :look_again => @blades[ink] == blade
    }
  }

  claim if result is some(:corrected(_, keys_moved)) {
    @job is some(job) and is_correction(old @blades, @blades, job.layouts, sample, keys_moved)
  }

  job = @job else panic("there's a job to correct")
  if job.accepts(sample.densities) {
    @fruitless_waste = 0
    return none
  }

  is_at_rest = @sampler.is_at_rest_by(sample)
  remedies = List.filled_by(
    @blades.size,
    ink => remedy_for(@blades[ink], job.layouts[ink], sample.densities[ink], is_at_rest),
  )
  if remedies.any(remedy => remedy is :stall) { return :stalled }
  if not remedies.any(remedy => remedy is :move_keys(_)) {
    @sampler.resample_at_rest()
    return none
  }

  var keys_moved: List<Size?> = List.filled(remedies.size, none)
  for ink, remedy in remedies {
    invariant every i in 0..ink {
      (keys_moved[i] is none) == (remedies[i] is not :move_keys(_))
    }

    :move_keys(blade) = remedy else continue
    keys_moved[ink] = blade.keys_moved_since(@blades[ink])
    @blades[ink] = blade
  }

  @sampler.note_change(@printed())
  :corrected(sample.number, keys_moved)
}
