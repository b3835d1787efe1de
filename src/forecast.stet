// Says how well one ink could be printed. It plans on a copy of the blade, so no key moves.
import ./blade { Blade }
import ./density { Density, reading, readings }
import ./estimate
import ./layout { Layout }
import ./planner
import ./sampler { Sampler }

// What a forecast goes by. The layout alone can't show wear.
pub type Basis = layout | sample

// The best setting of the keys that the planner could find, and the color that it should print.
pub data Forecast { blade: Blade, densities: List<Density>, basis: Basis }

// Goes by that ink's readings on the latest sample, if that's still current, and otherwise by the
// layout alone.
pub fn current(blade: Blade, layout: Layout, sampler: Sampler, ink: Size) -> Forecast {
  sample = sampler.measured else return plan_preset(blade, layout)
  measured = sample.densities[ink]
  if layout.accepts(measured) {
    return Forecast { blade, densities: measured, basis: :sample }
  }

  plan = plan_correction(blade, layout, measured)
  if not is_too_close_to_call(layout, plan, sampler.is_at_rest_by(sample)) { return plan }

  // The job gets the benefit of the doubt, if its layout says that it can be printed.
  second_opinion = plan_preset(blade, layout)
  if layout.accepts(second_opinion.densities) { second_opinion } else { plan }
}

fn plan_preset(take blade: Blade, layout: Layout) -> Forecast {
  film = planner.preset(edit blade, layout)
  Forecast { blade, densities: readings(film), basis: :layout }
}

// Plans from the readings of a sample that was printed with the blade's openings.
pub fn plan_correction(take blade: Blade, layout: Layout, measured: [Density]) -> Forecast {
  film = planner.adjust(edit blade, layout, estimate.film(blade, layout, measured))

  // The planner may expect to save more ink, by closing a worn key, than that key was giving.
  Forecast { blade, densities: film.map(each => reading(max(each, 0.0))), basis: :sample }
}

// Until the ink is at rest, a sample may be one reading off. So it can't show that a plan misses by
// so little.
pub fn is_too_close_to_call(layout: Layout, plan: Forecast, is_at_rest: Bool) -> Bool {
  not is_at_rest and not layout.accepts(plan.densities) and layout.almost_accepts(plan.densities)
}
