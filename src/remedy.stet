// Chooses what a sample would call for, if the press had just one ink.
import ./blade { Blade }
import ./density { Density }
import ./forecast { is_too_close_to_call, plan_correction }
import ./layout { Layout }

pub type Remedy = leave_alone | move_keys(Blade) | look_again | stall

pub fn remedy_for(blade: Blade, layout: Layout, measured: [Density], is_at_rest: Bool) -> Remedy {
  if layout.accepts(measured) { return :leave_alone }

  plan = plan_correction(blade, layout, measured)
  if is_worth_trying(layout, measured, plan.densities) { return :move_keys(plan.blade) }
  if is_too_close_to_call(layout, plan, is_at_rest) { :look_again } else { :stall }
}

// A correction is worth its waste if it should make the sheet good, or would at least bring it
// nearer by more than the rounding of a reading.
fn is_worth_trying(layout: Layout, measured: [Density], expected: [Density]) -> Bool {
  layout.accepts(expected) or layout.shortfall(measured) - layout.shortfall(expected) > 0.01
}
