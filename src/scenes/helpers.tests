// What the scenes in this folder share. A scene runs the real main on a simulated machine, where
// it's 2:00 on 2027-03-01 in Denver.
import json
import time
import server/scenarios {
  Checkpoint, CommandResult, HostProcess, OutgoingCall, becomes_true, mail_relay_address, read_file,
  run_command, start_command, write_file,
}
import ../days { Verdict }
import ../history { History }
import ../main
import ../samples { log_file, log_text, on, sample_day, site_file }
import ../site
import ../sun

// Ann and Bo each have the sample array, the settings are the defaults, and no summary is due yet.
pub fn with_two_sites(scene: fn()) {
  scenarios.run(main.main, autostart: false, () => {
    write_settings()
    write_file("etc/sites/ann.json", site_file("Ann"))
    write_file("etc/sites/bo.json", site_file("Bo"))
    write_file("uploads/README", "")
    write_file("state/last-summary", "2027-02-28\n")
    scene()
  })
}

// A date is named by its age: day 9 is 2027-02-20, and day -2 is 2027-03-03. The numbers
// stay the same if a test moves the clock.
pub fn days_ago(age: Int) -> time.Date {
  on("2027-03-01").plus_days(-age) else panic("that's a date")
}

// Writes the whole of settings.json, so whatever is left out here has its default. `policy` is the
// fields of the policy, and `keep_days` and each pause are JSON.
pub fn write_settings(
  policy: Str = "",
  pauses: List<Text> = [],
  keep_days: Str = "",
  summary_hour: Int? = none,
  utc_offset_hours: F64 = -7.0,
) {
  var fields: List<Text> = [
    `"company": "Peak Solar", "email": "office@peak.example", "phone": "555-0100"`,
    "\"utc_offset_hours\": {utc_offset_hours}",
  ]
  if not policy.is_empty() { fields.push("\"policy\": \{{policy}}") }
  if not pauses.is_empty() { fields.push("\"pauses\": [{pauses.join(", ")}]") }
  if not keep_days.is_empty() { fields.push("\"keep_days\": {keep_days}") }
  if summary_hour is some(hour) { fields.push("\"summary_hour\": {hour}") }
  write_file("etc/settings.json", "\{{fields.join(", ")}}")
}

// A notice takes three short days among the last four clear ones.
pub const three_of_four: Str = `"short_days": 3, "clear_days": 4`

// Returns a pause's JSON. It covers every site, unless `sites` is the JSON of a list.
pub fn pause(first: Int, last: Int, reason: Str = "snow", sites: Str = "") -> Text {
  fields =
    "\"from\": \"{days_ago(first)}\", \"through\": \"{days_ago(last)}\", \"reason\": \"{reason}\""
  if sites.is_empty() { "\{{fields}}" } else { "\{{fields}, \"sites\": {sites}}" }
}

pub fn log_path(id: Str, age: Int) -> Text { "uploads/{id}_{days_ago(age)}.csv" }

// What's in a day's log. The first three suit late February, when the sample array expects about
// 20 kWh, and its sensor about 4.3 kWh/m².
pub type Log =
  | good
  | short
  | cloudy
  | sunny(health: F64)  // a clear sky, and this share of the sample array's output in every hour
  | produced(wh: Int)   // a clear sky's total light, and this much energy
  | text(Text)

// Uploads a log for each day from `first` through `last`.
pub fn upload(id: Str, first: Int, last: Int, log: Log) {
  expect first >= last
  for age in reverse last..=first { write_file(log_path(id, age), log.text_on(days_ago(age))) }
}

pub fn Log.text_on(self, date: time.Date) -> Text {
  match self {
    :good => log_file(19_000, 4400)
    :short => log_file(8000, 4400)
    :cloudy => log_file(8000, 1500)
    :sunny(health) => weather_log(site_file("Ann"), date, List.filled(24, 1.0), health)
    :produced(wh) => {
      light = site.parse(site_file("Ann"), -7.0).clear_sky_light(-7.0, date)
      log_file(wh, site.whole_watt_hours(light.sum()))
    }
    :text(text) => text
  }
}

// Returns the log of an array that has `health` of its proper output, on a day when each hour has
// the share of a clear sky's light that's in `weather`. The logger's clock is `fast` hours fast.
pub fn weather_log(
  site_text: Str,
  date: time.Date,
  weather: [F64],
  health: F64,
  fast: Int = 0,
) -> Text {
  array = site.parse(site_text, -7.0)
  place = sun.Place { latitude: array.latitude, longitude: array.longitude, utc_offset: -7.0 }
  on_roof = sun.hourly_light(place, sun.Surface { tilt: array.tilt, azimuth: array.azimuth }, date)
  on_sensor = sun.hourly_light(place, sun.level, date)
  energy = List.filled_by(24, hour => {
    on_roof[hour] * (1.0 - array.shading[0][hour]) * 3.2 * health  // 4 kW, less a fifth
  })

  log_text(hour => "{energy[hour] * weather[hour]},{on_sensor[hour] * weather[hour]}", fast)
}

// Adds days to a site's history, as if their logs had been read. Unlike a log, this can give a day
// round figures: it expects 20,000 Wh, and a clear sky gives 5,000 Wh/m².
pub fn save_days(id: Str, first: Int, last: Int, produced_wh: Int, light_wh_m2: Int = 5000) {
  file = "state/sites/{id}.json"
  var past = if read_file(file) is some(saved) {
    json.decode<History>(saved)
  } else {
    History.new()
  }

  for date in days_ago(first).through(days_ago(last)) {
    past.record(sample_day(date, produced_wh, light_wh_m2))
  }

  write_file(file, json.encode(past))
}

// Returns a history as it was saved before days had `was_recovery`. It has a notice about five
// short days, then a day with this output, and then four more short ones.
pub fn older_history(produced_wh: Int) -> Text {
  listed = List.filled_by(10, at => """
    \{"date":"2027-02-{10 + at}","produced_wh":{if at == 5 { produced_wh } else { 13_000 }},
     "expected_wh":20000,"light_wh_m2":5000,"clear_sky_wh_m2":5000,
     "log_stamp":"250@1803000000000000000","cloud_loss_wh":0}
    """)
  notice = `{"last_day_counted":"2027-02-14","date":"2027-02-15","delivery":"sent"}`
  "\{\"days\":[{listed.join(",")}],\"notice\":{notice}}"
}

pub fn command(name: Str) -> Text {
  "{name} --config etc --uploads uploads --state state --relay {mail_relay_address("smtp")}"
}

pub fn run_check() -> CommandResult { run_command("check --config etc") }

pub fn run_once() -> CommandResult { run_command(command("once")) }

pub fn start_watching() -> HostProcess {
  process = start_command(command("watch"))
  expect becomes_true(5s, () => process.stderr().contains("watching"))
  process
}

pub fn printed_summary() -> Text { run_command("summary --config etc --state state").stdout }

pub fn run_days(arguments: Str) -> CommandResult {
  run_command("days {arguments} --config etc --state state")
}

// Returns the rows of the table that `days` prints, without its heading.
pub fn day_rows(arguments: Str) -> List<Text> {
  result = run_days(arguments)
  expect result.exit_code == 0
  result.stdout.lines()[5..].map(line => "{line}")
}

// Returns what's logged as a day is read, up to its figures.
pub fn classified(id: Str, age: Int, verdict: Verdict) -> Text {
  "site=\"{id}\" date=\"{days_ago(age)}\" verdict=\"{verdict.name}\""
}

// The relay only exists once its address has been asked for, as `once` and `watch` do.
pub fn start_relay() { _ = mail_relay_address("smtp") }

pub fn mail_to(address: Str) -> List<OutgoingCall> {
  Checkpoint {}.outgoing_calls("MAIL {address}")
}

pub fn summaries() -> List<OutgoingCall> { mail_to("office@peak.example") }

pub fn notices_to(id: Str) -> Int { mail_to("{id}@example.com").size }

// Returns the days that a notice has rows for, oldest first.
pub fn days_listed(letter: OutgoingCall) -> List<Int> {
  List.filled_by(30, at => 29 - at).filter(age => letter.contains("\n{days_ago(age)} "))
}
