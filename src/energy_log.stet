// An inverter's log for one day, such as elm-12_2027-06-21.csv, which has a row for each hour.
import csv
import error
import time
import ./sensor
import ./site { WattHours }
import ./sun { HourlyLight }

pub data Name { site_id: Text, date: time.Date }

// Other files in the upload folder, such as those that are being copied in, are left alone.
pub fn is_log(file_name: Str) -> Bool {
  file_name.ends_with(".csv") and not file_name.starts_with(".") and not file_name.contains("/")
}

// Whether the name is the site's, followed by just an underscore, a date's ten characters and .csv.
pub spec fn is_named_for(file_name: Str, site_id: Str) -> Bool {
  file_name.size == site_id.size + "_YYYY-MM-DD.csv".size and file_name.starts_with(site_id)
}

pub fn parse_name(file_name: Str) -> Name? {
  claim if result is some(name) { is_named_for(file_name, name.site_id) }

  (site_id, date) = (try file_name.strip_suffix(".csv")).cut_last('_')
  Name { site_id, date: try time.Date.parse(try date) }
}

// At night an inverter draws a little power, and a sensor reads a little below zero. What's further
// out of range is a logger's code for a missing reading, such as -99 or -9999.
const lowest_reading = -50.0

type Energy = F64 where it >= lowest_reading
type Irradiance = F64 where lowest_reading <= it <= 2000.0

data Row { hour: time.Hour, energy_wh: Energy, irradiance_wh_m2: Irradiance }
Row is csv.Csv

// What an accepted log says. A reading that's below zero counts as zero.
pub data Log {
  produced_wh: WattHours,
  light_wh_m2: WattHours,
  hourly_light: HourlyLight,  // by the logger's own clock
}

// Reads a log. It has to have every hour, or an upload that was cut off would pass for a bad day.
// `clear_sky` is what the sensor should measure in each hour of a clear day.
pub fn parse(text: Str, peak_watts: site.PeakWatts, clear_sky: HourlyLight) -> Log {
  rows = csv.decode<Row>(text, ',', csv.RecordOptions { trim_cells: true })
  for hour in 0..24 {
    count = rows.count(row => row.hour == hour)
    if count == 0 { fail error.other("hour {hour} is missing") }
    if count > 1 { fail error.other("hour {hour} is repeated") }
  }

  // A number that's cut short still reads as a number. That can only lose energy by day.
  last = rows[rows.size - 1]
  if not text.ends_with("\n") and not sensor.is_night(last.hour, clear_sky) {
    fail error.other("hour {last.hour} has no line ending, so it may have been cut off")
  }

  // A meter's running total, for example, would pass for a recovery.
  if rows.first_where(row => row.energy_wh > 2.0 * F64(peak_watts)) is some(row) {
    fail error.other("hour {row.hour} has over twice the energy that the array is rated for")
  }

  readings = rows.map(row => sensor.Reading { hour: row.hour, light_wh_m2: row.irradiance_wh_m2 })
  sensor.check(readings, clear_sky)
  Log {
    produced_wh: site.whole_watt_hours(rows.sum(row => max(row.energy_wh, 0.0))),
    light_wh_m2: site.whole_watt_hours(rows.sum(row => max(row.irradiance_wh_m2, 0.0))),
    hourly_light: rows.sorted_by(row => row.hour).map(row => max(row.irradiance_wh_m2, 0.0)),
  }
}
