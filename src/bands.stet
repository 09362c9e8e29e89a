// Splits a search's altitudes into thin bands, and bounds the strips that are flown in each. That
// lets a fleet's size be ruled out without solving for its orbits.
import ./cameras { Camera }
import ./cycles { Cycle }
import ./planets { Planet }
import ./rating

// With this many, the bounds are seldom loose by more than a few satellites in a thousand.
const band_count = 256

// No orbit in the band is faster than this, or has wider strips.
pub data Band {
  pace: F64,        // in orbits per day
  half_width: F64,  // in km along the equator
}

// Lists them from the ceiling down, so the slowest is first.
pub fn of(planet: Planet, camera: Camera, lowest: F64, ceiling: F64) -> List<Band> {
  depth = (ceiling - lowest) / F64(band_count)
  List.filled_by(band_count, index => {
    low = lowest + depth * F64(band_count - 1 - index)
    span = widest_span(planet, camera, low, min(low + depth, ceiling))

    // The margins are for rounding.
    Band {
      pace: planet.pace(low) * (1.0 + 1e-12),
      half_width: planet.radius * span / 2.0 * (1.0 + 1e-9),
    }
  })
}

// The cycle's pace has to be one that's flown in the bands.
pub fn holding(bands: [Band], cycle: Cycle) -> Band {
  claim cycle.orbits_per_day() <= result.pace and any band in bands { identical(band, result) }

  index = bands.partition_point(band => not (cycle.orbits_per_day() <= band.pace))
  bands[index]
}

// A higher orbit sees farther, and is flatter and slower. So each part of a pass is taken from
// whichever end of the band makes the span widest.
fn widest_span(planet: Planet, camera: Camera, low: F64, high: F64) -> F64 {
  least_reach = camera.reach(planet.radius, planet.height(low, 0.0))
  latitude = min(
    rating.last_latitude(least_reach, planet.tilt(low)),
    rating.last_latitude(least_reach, planet.tilt(high)),
  )
  reach = camera.reach(planet.radius, planet.height(high, latitude))
  steepest = rating.steepest_tilt(planet, low, rating.tilt_allowance(planet, low))
  flattest = rating.steepest_tilt(planet, high, rating.tilt_allowance(planet, high))

  // A ground that follows the pass takes the least from it at the bottom. A steeper pass is over
  // sooner, which is as if the ground turned more slowly still.
  least_turn = planet.ground_turn(planet.pace(low)) * steepest.cos() / flattest.cos()
  max(
    rating.equator_span(reach, flattest, least_turn),
    rating.equator_span(reach, flattest, planet.ground_turn(planet.pace(high))),
  )
}
