// One rooftop array, and what it should produce under a clear sky.
import json { Json }
import smtp
import time
import ./clocks { LightShares }
import ./sun

pub type WattHours = Int where 0 <= it <= 1_000_000_000_000

// The share of an hour's light that's blocked, so 1 is full shade.
type Fraction = F64 where 0.0 <= it <= 1.0, "a shading fraction has to be from 0 to 1"
type ShadingRow = List<Fraction> where it.size == 24, "a shading row has to have 24 hours"

type Shading = List<ShadingRow>
  where it.size == 1 or it.size == 12, "a shading table has to have one row, or one for each month"

pub type Label = Text
  where not it.is_blank() and not it.chars.any(c => c.is_unsafe_to_print()),
    "has to be one line of text"

pub type Email = Text where smtp.Address.parse(it) is not none, "has to be an email address"
pub type PeakWatts = Int where 1 <= it <= 1_000_000_000
type LossPercent = Int where 0 <= it <= 99

pub data Site {
  owner: Label,
  email: Email,
  latitude: sun.Latitude,
  longitude: sun.Longitude,
  tilt: sun.Tilt,
  azimuth: sun.Azimuth,
  peak_watts: PeakWatts,
  losses_percent: LossPercent = 20,  // heat, dirt, wiring and the inverter
  shading: Shading,
}

pub Site is Json

pub data Misplaced {}

Misplaced is Shown {
  fn text(self) -> LogLine {
    "the longitude is far from the installer's time zone (west is negative)"
  }
}

// Reads a site's file. An unknown field is refused, since it may be a misspelled one.
pub fn parse(file: [u8], utc_offset: sun.UtcOffset) -> Site {
  site = json.decode_strict<Site>(file)

  // With a lost minus sign the shade would fall at night, and the array would be blamed for it.
  if site.place(utc_offset).hours_ahead_of_clock().abs() > 4.0 { fail Misplaced {} }
  site
}

fn Site.place(self, utc_offset: sun.UtcOffset) -> sun.Place {
  sun.Place { latitude: @latitude, longitude: @longitude, utc_offset }
}

fn Site.shading_on(self, date: time.Date) -> [Fraction] {
  claim result == if @shading.size == 12 { @shading[date.month - 1] } else { @shading[0] }

  @shading[(date.month - 1) % @shading.size]
}

pub fn whole_watt_hours(energy: F64) -> WattHours {
  energy.round().to_int(0, 1_000_000_000_000) else panic("a day's energy is in range")
}

// What an array should produce in each hour of a clear day.
pub type ClearDay { hourly_wh: List<F64> }

spec fn ClearDay.is_fully_shaded(self) -> Bool { @hourly_wh.all(energy => energy == 0.0) }

pub fn Site.clear_day(self, utc_offset: sun.UtcOffset, date: time.Date) -> ClearDay {
  // A day with every hour fully shaded expects zero energy.
  claim if @shading_on(date).all(fraction => fraction == 1.0) {
    result.is_fully_shaded() and result.expected_wh() == 0
  }

  surface = sun.Surface { tilt: @tilt, azimuth: @azimuth }
  light = sun.hourly_light(@place(utc_offset), surface, date)

  // Panels are rated at 1,000 W/m².
  watts_per_light = F64(@peak_watts) / 1000.0 * F64(100 - @losses_percent) / 100.0
  shading = @shading_on(date)
  ClearDay {
    hourly_wh: List.filled_by(24, hour => {
      if shading[hour] < 1.0 { light[hour] * (1.0 - shading[hour]) * watts_per_light } else { 0.0 }
    }),
  }
}

// Adds up a share of each hour's energy.
fn ClearDay.part(self, share_of_hour: fn(Int) -> F64) -> WattHours {
  claim if @is_fully_shaded() { result == 0 }

  var total = 0.0
  for hour, energy in @hourly_wh {
    if energy > 0.0 { total += energy * share_of_hour(hour) }
  }

  whole_watt_hours(total)
}

pub fn ClearDay.expected_wh(self) -> WattHours { @part(_ => 1.0) }

// Returns what the light should have given, in dull and bright hours alike.
pub fn ClearDay.light_yield_wh(self, shares: LightShares) -> WattHours {
  @part(hour => shares[hour])
}

// Returns what cloud took. A bright hour doesn't make up for a dull one.
pub fn ClearDay.cloud_loss_wh(self, shares: LightShares) -> WattHours {
  @part(hour => max(1.0 - shares[hour], 0.0))
}

// Returns what the site's level, unshaded sensor should measure in each hour of a clear day.
pub fn Site.clear_sky_light(self, utc_offset: sun.UtcOffset, date: time.Date) -> sun.HourlyLight {
  sun.hourly_light(@place(utc_offset), sun.level, date)
}
