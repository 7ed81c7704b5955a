// Where the sun is, and how much of its light reaches a surface under a clear sky.
//
// The position comes from NOAA's series (Spencer, 1971), the air mass from Kasten and Young (1989),
// and the direct beam from Meinel and Meinel (1976). The sky's diffuse light is taken to be even.
import math { tau }
import time

pub type Latitude = F64 where -90.0 <= it <= 90.0     // degrees north
pub type Longitude = F64 where -180.0 <= it <= 180.0  // degrees east
pub type UtcOffset = F64 where -12.0 <= it <= 14.0    // hours that standard time is ahead of UTC
pub type Tilt = F64 where 0.0 <= it <= 90.0           // degrees from level
pub type Azimuth = F64 where 0.0 <= it <= 360.0       // degrees clockwise from north

pub data Place { latitude: Latitude, longitude: Longitude, utc_offset: UtcOffset }
pub data Surface { tilt: Tilt, azimuth: Azimuth }

// The light on a surface in each hour of a day, from midnight, in Wh/m².
pub type HourlyLight = List<F64> where it.size == 24

pub const level = Surface { tilt: 0.0, azimuth: 0.0 }

const solar_constant = 1353.0  // In W/m². This is the value that Meinel's formula was fitted with.
const diffuse_share = 0.12     // Of the direct beam. The customary 0.1 is too dim in winter.
const ground_reflectance = 0.2
const samples_per_hour = 6

// A vector of length one.
data Direction { east: F64, north: F64, up: F64 }

fn Direction.dot(self, other: Direction) -> F64 {
  @east * other.east + @north * other.north + @up * other.up
}

fn Surface.normal(self) -> Direction {
  tilt = @tilt.to_radians()
  azimuth = @azimuth.to_radians()
  Direction { east: tilt.sin() * azimuth.sin(), north: tilt.sin() * azimuth.cos(), up: tilt.cos() }
}

// What depends only on the earth's place in its orbit.
data Season {
  declination: F64,  // in radians
  hours_fast: F64,   // how far a sundial is ahead of mean solar time
  brightness: F64,   // relative to the sun at its mean distance
}

fn season_of(date: time.Date) -> Season {
  x = tau * F64(date.day_of_year() - 1) / 365.0
  (sin1, sin2, sin3) = (x.sin(), (2.0 * x).sin(), (3.0 * x).sin())
  (cos1, cos2, cos3) = (x.cos(), (2.0 * x).cos(), (3.0 * x).cos())
  Season {
    declination: 0.006918
      - 0.399912 * cos1
      + 0.070257 * sin1
      - 0.006758 * cos2
      + 0.000907 * sin2
      - 0.002697 * cos3
      + 0.00148 * sin3,
    hours_fast: 24.0 / tau
      * (0.000075 + 0.001868 * cos1 - 0.032077 * sin1 - 0.014615 * cos2 - 0.040849 * sin2),
    brightness: 1.0 + 0.033 * cos1,
  }
}

// Returns how far mean solar time is ahead of the clock, from -12 to 12 hours.
pub fn Place.hours_ahead_of_clock(self) -> F64 {
  hours = @longitude / 15.0 - @utc_offset
  hours - 24.0 * (hours / 24.0).round()  // Some places keep the date of the far side of the line.
}

fn sun_direction(place: Place, season: Season, clock_hours: F64) -> Direction {
  solar_hours = clock_hours + place.hours_ahead_of_clock() + season.hours_fast
  hour_angle = (solar_hours - 12.0) * tau / 24.0
  latitude = place.latitude.to_radians()
  along_axis = season.declination.sin()
  toward_meridian = season.declination.cos() * hour_angle.cos()
  Direction {
    east: -season.declination.cos() * hour_angle.sin(),
    north: along_axis * latitude.cos() - toward_meridian * latitude.sin(),
    up: along_axis * latitude.sin() + toward_meridian * latitude.cos(),
  }
}

// Returns the power, in W/m², that falls on a surface that faces `normal`.
fn irradiance(sun: Direction, season: Season, normal: Direction) -> F64 {
  if sun.up <= 0.0 { return 0.0 }

  elevation = sun.up.atan2(sun.east.hypot(sun.north)).to_degrees()
  air_mass = 1.0 / (sun.up + 0.50572 * (elevation + 6.07995).pow(-1.6364))
  beam = solar_constant * season.brightness * F64(0.7).pow(air_mass.pow(0.678))
  diffuse = beam * diffuse_share
  reflected = (beam * sun.up + diffuse) * ground_reflectance
  sky_in_view = (1.0 + normal.up) / 2.0
  beam * max(sun.dot(normal), 0.0) + diffuse * sky_in_view + reflected * (1.0 - sky_in_view)
}

// Returns the light that a clear sky gives `surface` in each hour of standard time.
pub fn hourly_light(place: Place, surface: Surface, date: time.Date) -> HourlyLight {
  season = season_of(date)
  normal = surface.normal()
  List.filled_by(24, hour => {
    var total = 0.0
    for sample in 0..samples_per_hour {
      clock_hours = F64(hour) + (F64(sample) + 0.5) / F64(samples_per_hour)
      total += irradiance(sun_direction(place, season, clock_hours), season, normal)
    }

    total / F64(samples_per_hour)
  })
}
