// An inverter's log for one day, such as elm-12_2027-06-21.csv, which has a row for each hour.
import csv
import error
import time
import ./site { WattHours }

pub data Name { site_id: Text, date: time.Date }

// Other files in the upload folder, such as those that are being copied in, are left alone.
pub fn is_log(file_name: Str) -> Bool {
  file_name.ends_with(".csv") and not file_name.starts_with(".") and not file_name.contains("/")
}

pub fn parse_name(file_name: Str) -> Name? {
  (site_id, date) = (try file_name.strip_suffix(".csv")).cut_last('_')
  Name { site_id, date: try time.Date.parse(try date) }
}

// At night an inverter draws a little power, and a sensor reads a little below zero. What's far out
// of range is a logger's code for a missing reading, such as -9999.
type Energy = F64 where it >= -100.0
type Irradiance = F64 where -100.0 <= it <= 2000.0

data Row { hour: time.Hour, energy_wh: Energy, irradiance_wh_m2: Irradiance }
Row is csv.Csv

pub data Totals { produced_wh: WattHours, light_wh_m2: WattHours }

// Adds up a log. It has to have every hour, or an upload that was cut off would pass for a bad day.
pub fn totals(text: Str, peak_watts: site.PeakWatts) -> Totals {
  rows = csv.decode<Row>(text, ',', csv.RecordOptions { trim_cells: true })
  for hour in 0..24 {
    count = rows.count(row => row.hour == hour)
    if count == 0 { fail error.other("hour {hour} is missing") }
    if count > 1 { fail error.other("hour {hour} is repeated") }
  }

  // A meter's running total, for example, would pass for a recovery.
  if rows.first_where(row => row.energy_wh > 2.0 * F64(peak_watts)) is some(row) {
    fail error.other("hour {row.hour} has over twice the energy that the array is rated for")
  }

  Totals {
    produced_wh: site.whole_watt_hours(rows.sum(row => max(row.energy_wh, 0.0))),
    light_wh_m2: site.whole_watt_hours(rows.sum(row => max(row.irradiance_wh_m2, 0.0))),
  }
}
