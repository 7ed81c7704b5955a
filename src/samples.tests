// Sample input that several modules' tests share.
import time
import ./days { Day, Verdict }
import ./pauses { Span }
import ./sun { HourlyLight }

pub fn on(text: Str) -> time.Date { time.Date.parse(text) else panic("that's a date") }

pub fn snow(from: time.Date, through: time.Date) -> Span { Span { from, through, reason: "snow" } }

// Returns a day that expects 20,000 Wh, and on which a clear sky gives 5,000 Wh/m².
pub fn sample_day(date: time.Date, produced_wh: Int, light_wh_m2: Int = 5000) -> Day {
  Day { date, produced_wh, expected_wh: 20_000, light_wh_m2, clear_sky_wh_m2: 5000 }
}

// Returns a day that has this verdict under the default policy. A paused one needs a pause too.
pub fn day_judged(date: time.Date, verdict: Verdict) -> Day {
  match verdict {
    :good => sample_day(date, 18_000)
    :short | :paused => sample_day(date, 10_000)
    :cloudy => sample_day(date, 600, light_wh_m2: 50)
    :too_bright => sample_day(date, 600, light_wh_m2: 12_000)
    :dark => Day { ..sample_day(date, 0), expected_wh: 0 }
    :partly_cloudy => Day { ..sample_day(date, 10_000), cloud_loss_wh: 10_000 }
  }
}

// Returns a row of a shading table that has the same fraction for every hour.
pub fn even_row(fraction: Str) -> Text { "[{List.filled_by(24, _ => "{fraction}").join(",")}]" }

// Returns the file for a 4 kW array in Denver, whose standard time is 7 hours behind UTC.
pub fn site_file(owner: Str, shading: Str = "") -> Text {
  rows = if shading.is_empty() { even_row("0") } else { "{shading}" }
  """
    \{"owner": "{owner}", "email": "{owner.lower_ascii()}@example.com",
     "latitude": 39.7, "longitude": -105.0, "tilt": 30, "azimuth": 180, "peak_watts": 4000,
     "shading": [{rows}]}
    """
}

// A clear sky whose sun is up for the ten hours from 7:00.
pub const flat_sky: HourlyLight =
  List.filled_by(24, hour => if 7 <= hour < 17 { 600.0 } else { 0.0 })

// Returns a log with a row for each hour. `cells` gives an hour's energy and light, as "1483,983",
// and the logger's clock is `fast` hours fast.
pub fn log_text(cells: fn(Int) -> Text, fast: Int = 0) -> Text {
  var text = "hour,energy_wh,irradiance_wh_m2\n"
  for hour in 0..24 { text.add("{(hour + fast).floor_mod(24)},{cells(hour)}\n") }
  text
}

// Returns a log whose energy and light are spread over the ten hours from 7:00.
pub fn log_file(produced_wh: Int, light_wh_m2: Int) -> Text {
  log_text(hour => {
    share = if 7 <= hour < 17 { 0.1 } else { 0.0 }
    "{(F64(produced_wh) * share).to_fixed(1)},{(F64(light_wh_m2) * share).to_fixed(1)}"
  })
}

// Returns a log that has the same energy and light in each of these hours, and none in the others.
pub fn flat_log(first_hour: Int, end_hour: Int, energy_wh: Int, light_wh_m2: Int) -> Text {
  log_text(hour => if first_hour <= hour < end_hour { "{energy_wh},{light_wh_m2}" } else { "0,0" })
}
