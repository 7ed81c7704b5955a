// A logger's clock may be right, an hour fast or an hour slow. Light can't always tell cloud from a
// wrong clock, so a day is judged under every clock that's possible.
import ./sensor
import ./sun { HourlyLight }

// Each hour's light as a share of a clear sky's, so a clear hour has 1, and an hour of night has 0.
pub type LightShares = List<F64> where it.size == 24

// Returns the day's light under each possible clock. There's always at least one.
pub fn possible_shares(logged: HourlyLight, clear_sky: HourlyLight) -> List<LightShares> {
  by_clock = [-1, 0, 1].map(hours_fast => corrected(logged, hours_fast))
  possible = by_clock.filter(light => is_possible(light, clear_sky))

  // Light that fits no clock is no reason to trust one of them over another.
  kept = if possible.is_empty() { by_clock } else { possible }
  kept.map(light => shares_of(light, clear_sky))
}

fn corrected(logged: HourlyLight, hours_fast: Int) -> HourlyLight {
  List.filled_by(24, hour => logged[(hour + hours_fast).floor_mod(24)])
}

// Cloud takes light away, but a wrong clock puts too much of it at one end of the day.
fn is_possible(light: HourlyLight, clear_sky: HourlyLight) -> Bool {
  for hour, clear in clear_sky {
    if light[hour] > sensor.highest_reading(clear) { return false }
  }

  true
}

fn shares_of(light: HourlyLight, clear_sky: HourlyLight) -> LightShares {
  List.filled_by(24, hour => if clear_sky[hour] > 0.0 {
    light[hour] / clear_sky[hour]
  } else {
    0.0
  })
}
