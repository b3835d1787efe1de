// Works back from a sample's readings to the film that printed them.
//
// A reading is rounded, so it leaves as much doubt as a strip with one density has room. Taken at
// its word, it would have a strip that's a hair too dark corrected to a hair too light, and back.
import ./blade { Blade }
import ./density { Density, density_of, film_for, to_float }
import ./layout { Layout, Window }
import ./rollers

const max_rounding = 0.00499  // A density this far from a reading still reads the same.
const max_unsettled = 0.002   // A sample may be this far from where the ink will end up.

// On a sheet that's almost good, a strip that misses its one density is taken to be this much
// nearer. Its correction may fall short, and be repeated, but won't carry it out of the other side.
// On a worse sheet, that would only make useless corrections look worth trying.
const benefit_of_doubt = 0.0025

// The blade has to be set as it was for the sample. The film that's returned gives those readings.
pub fn film(blade: Blade, layout: Layout, readings: [Density]) -> List<F64> {
  require readings.size == layout.strip_count

  unworn = rollers.steady_film(blade.openings(), layout.coverage())
  gaps = List.filled_by(readings.size, i => density_of(unworn[i]) - to_float(readings[i]))

  // If no strip shows any wear, the model of the rollers says what the rounding hides.
  is_unworn = gaps.all(gap => gap.abs() <= max_rounding + max_unsettled)
  is_almost_good = layout.almost_accepts(readings)
  List.filled_by(readings.size, i => {
    hidden = if is_unworn {
      gaps[i].clamp(-max_rounding, max_rounding)
    } else if is_almost_good {
      lean(layout.window(i), readings[i])
    } else {
      0.0
    }

    film_for(to_float(readings[i]) + hidden)
  })
}

fn lean(window: Window?, reading: Density) -> F64 {
  Window { lightest, darkest } = window else return 0.0
  if lightest != darkest or reading == lightest { return 0.0 }
  if reading < lightest { benefit_of_doubt } else { -benefit_of_doubt }
}
