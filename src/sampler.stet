// Takes sample sheets to the densitometer, and decides which of them still describe the press.
import ./density { Density }
import ./rollers { rest_sheets, settle_sheets }

// How many more sheets are printed while a sample is being measured.
pub type Delay = Int where 1 <= it <= 100

// A job's sheets are numbered from 1. Each ink has a density for each strip.
pub data Sheet { number: Size, densities: List<List<Density>> }

pub type Sampler {
  pub readonly delay: Delay,
  pub readonly changed_at: Size = 0,     // How many sheets were printed before the last change.
  pub readonly in_hand: Sheet? = none,   // The sample that's being measured.
  pub readonly measured: Sheet? = none,  // The latest sample whose result has come back.
  is_waiting_for_rest: Bool = false,     // The last sample was too close to call.
}
  // A measured sample is kept only while no change has come after it, or too soon before it.
  claim if @measured is some(sample) { sample.number > @changed_at + settle_sheets }

// A new job's plates count as a change, before its first sheet.
pub fn Sampler.new(delay: Delay) -> Sampler { Sampler { delay } }

pub fn Sampler.note_change(edit self, printed: Size) {
  @changed_at = printed
  @measured = none
  @is_waiting_for_rest = false
}

// Drops the sample in hand, and takes another as soon as the ink has settled.
pub fn Sampler.resample(edit self) {
  @in_hand = none
  @is_waiting_for_rest = false
}

// Drops the sample in hand, and takes no other until the ink is at rest.
pub fn Sampler.resample_at_rest(edit self) {
  @in_hand = none
  @is_waiting_for_rest = true
}

pub fn Sampler.is_at_rest_by(self, sheet: Sheet) -> Bool {
  sheet.number - @changed_at > rest_sheets
}

fn Sampler.has_settled_by(self, sheet: Sheet) -> Bool { sheet.number - @changed_at > settle_sheets }

// Call this with each sheet as it's printed. Returns a sample whose result has just come back,
// unless a change has overtaken it.
pub fn Sampler.observe(edit self, sheet: Sheet) -> Sheet? {
  claim @changed_at == old @changed_at
  claim if result is some(sample) {
    sample == old @in_hand
      and sample.number > @changed_at + settle_sheets
      and sample.number + @delay <= sheet.number
  }

  var arrived: Sheet? = none
  if @in_hand is some(sample) and sheet.number - sample.number >= @delay {
    if @has_settled_by(sample) {
      arrived = sample
      @measured = sample
    }

    @in_hand = none
  }

  is_ready = if @is_waiting_for_rest { @is_at_rest_by(sheet) } else { @has_settled_by(sheet) }
  if @in_hand is none and is_ready { @in_hand = sheet }
  arrived
}
