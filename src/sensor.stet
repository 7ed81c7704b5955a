// What a sound light sensor can read. One that reads too high would make a dull day pass for a
// clear one that fell short.
import error
import time
import ./sun { HourlyLight }

// No sky gives more than this share of a clear one's light.
pub const brightest_sky_percent = 150

const drift_wh_m2 = 25.0  // A sound sensor may read this much in the dark.

pub data Reading { hour: time.Hour, light_wh_m2: F64 }

// Fails if a day's readings can't be a sound sensor's.
pub fn check(readings: [Reading], clear_sky: HourlyLight) {
  first = readings[0].light_wh_m2
  if first > 0.0 and readings.all(reading => reading.light_wh_m2 == first) {
    fail error.other("the sensor is stuck, since it reads the same all day and night")
  }

  for reading in readings {
    if is_night(reading.hour, clear_sky) and reading.light_wh_m2 > drift_wh_m2 {
      fail error.other("hour {reading.hour} has light, but the sun is down")
    }
  }
}

// The hours beside daylight aren't night, since a logger's clock may be on summer time.
pub fn is_night(hour: time.Hour, clear_sky: HourlyLight) -> Bool {
  [-1, 0, 1].all(step => clear_sky[(hour + step).floor_mod(24)] == 0.0)
}

// Returns the most that a sound sensor reads in an hour when a clear sky gives this much.
pub fn highest_reading(clear_sky_wh_m2: F64) -> F64 {
  clear_sky_wh_m2 * (F64(brightest_sky_percent) / 100.0) + drift_wh_m2
}
