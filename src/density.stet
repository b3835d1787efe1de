// How a film of ink looks on paper. A thicker film is darker, but each extra bit adds less.

// Each ink's color is an optical density, which is read to two places.
pub type Density = Decimal(2)

// An endlessly thick film would have this density. It also sets the unit of a film's thickness.
const max_density = 3.0

pub fn to_float(density: Density) -> F64 { F64(density.units) / 100.0 }

pub fn density_of(film: F64) -> F64 { max_density * (1.0 - (-film).exp()) }

// Returns what a densitometer reads from this film.
pub fn reading(film: F64) -> Density {
  hundredths = 100.0 * density_of(film)
  Density.units(hundredths.round().to_int() else panic("a film's thickness is finite"))
}

pub fn readings(film: [F64]) -> List<Density> { film.map(each => reading(each)) }

// Returns the film that has this density.
pub fn film_for(density: F64) -> F64 {
  require density < max_density

  -(1.0 - density / max_density).ln()
}

test "a density's film reads as that density" {
  density = Density.units(each(0..300))
  expect reading(film_for(to_float(density))) == density
}
