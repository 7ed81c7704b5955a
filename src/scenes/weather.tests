// How cloud, shade and a logger's clock bear on a day's verdict, and on a recovery.
import json
import random
import server/scenarios { move_clock, read_file, remove_file, write_file }
import ../days { Day, Policy }
import ../history { History }
import ../samples { even_row, log_file, log_text, site_file }
import ./helpers {
  Log, classified, day_rows, days_ago, mail_to, notices_to, run_once, three_of_four, upload,
  weather_log, with_two_sites, write_settings,
}

test "the cloud threshold is a share of the clear sky at that site on that date" with scenarios {
  with_two_sites(() => {
    // A clear sky gives about 4,150 Wh/m² on day 9, and 2,430 on day 70, at midwinter.
    (age, threshold) = each((9, 3320), (70, 1940))
    upload("ann", age, age, :text(log_file(0, threshold - 30)))
    upload("bo", age, age, :text(log_file(0, threshold + 30)))
    logged = run_once().stderr
    expect logged.contains(classified("ann", age, :cloudy))
    expect logged.contains(classified("bo", age, :short))
  })
}

test "a fully shaded site expects nothing" with scenarios {
  with_two_sites(() => {
    write_file("etc/sites/ann.json", site_file("Ann", even_row("1")))
    upload("ann", 9, 9, :text(log_file(0, 4400)))
    expect run_once().stderr.contains(`verdict="dark" produced_wh=0 expected_wh=0`)
  })
}

// Returns the file for a roof that's in full shade outside the hours `from..to`.
fn roof(owner: Str, azimuth: Int, from: Int, to: Int) -> Text {
  row = List.filled_by(24, hour => if from <= hour < to { "0" } else { "1" }).join(",")
  site_file(owner, "[{row}]").replace(`"azimuth": 180`, "\"azimuth\": {azimuth}")
}

test "afternoon cloud isn't blamed on a roof that only gets the afternoon sun" with scenarios {
  with_two_sites(() => {
    write_settings(policy: three_of_four)
    west = roof("Ann", 270, 12, 24)
    write_file("etc/sites/ann.json", west)
    weather = List.filled_by(24, hour => if hour < 14 { 1.0 } else { 0.3 })
    for age in 7..=9 {
      upload("ann", age, age, :text(weather_log(west, days_ago(age), weather, 1.0)))
    }

    expect run_once().stderr.count("day classified") == 3 and notices_to("ann") == 0
  })
}

test "a logger on summer time doesn't hide a fault on an east roof" with scenarios {
  with_two_sites(() => {
    write_settings(policy: three_of_four)
    east = roof("Ann", 90, 0, 24)
    write_file("etc/sites/ann.json", east)
    for age in 7..=9 {
      log = weather_log(east, days_ago(age), List.filled(24, 1.0), 0.6, fast: 1)
      upload("ann", age, age, :text(log))
    }

    expect run_once().stderr.count(`verdict="short"`) == 3 and notices_to("ann") == 1
  })
}

test "whenever the cloud comes, a sound array is never short and a dead one is" with scenarios {
  with_two_sites(() => {
    write_settings(policy: three_of_four)
    azimuth = each(90, 180, 270)
    (from, to) = each((0, 24), (0, 12), (12, 24), (9, 11))
    (fast, sky) = each((0, 1.0), (0, 1.2), (1, 1.1), (-1, 0.9))
    for owner in ["Ann", "Bo"] {
      write_file("etc/sites/{owner.lower_ascii()}.json", roof(owner, azimuth, from, to))
    }

    // Each day has another spell of cloud, and the two sites share their weather.
    var age = 1
    for first in 6..18 {
      for hours in 1..=4 {
        weather = List.filled_by(24, hour => if first <= hour < first + hours { 0.2 } else { sky })
        for (id, health) in [("ann", 1.0), ("bo", 0.0)] {
          log = weather_log(roof(id, azimuth, from, to), days_ago(age), weather, health, fast)
          upload(id, age, age, :text(log))
        }

        age += 1
      }
    }

    logged = run_once().stderr.lines().map(line => "{line}")
    sound = logged.filter(line => line.contains(`site="ann"`))
    dead = logged.filter(line => line.contains(`site="bo"`))
    expect sound.size == 48 and sound.filter(line => line.contains(`"short"`)) == []
    expect dead.size == 48
    expect dead.filter(line => not line.contains(`"short"`) and not line.contains(`"cloudy"`)) == []
    expect notices_to("ann") == 0 and notices_to("bo") == 1
  })
}

// Returns each hour's share of a clear sky's light. It drifts from one level to another over a few
// hours, and may have patches of cloud too. No hour has over half as much again as a clear sky.
fn draw_weather(edit rng: random.Rng) -> List<F64> {
  bright = if rng.chance(0.7) { 0.9 + 0.2 * rng.float() } else { 1.0 + 0.5 * rng.float() }
  dull = 0.2 + 0.6 * rng.float()
  (early, late) = if rng.chance(0.5) { (dull, bright) } else { (bright, dull) }
  (start, hours) = (rng.between(5, 14), rng.between(1, 7))
  is_patchy = rng.chance(0.3)
  List.filled_by(24, hour => {
    level = early + (late - early) * (F64(hour - start) / F64(hours)).clamp(0.0, 1.0)
    if is_patchy and rng.chance(0.3) { level * rng.float() } else { level }
  })
}

// Gives Ann each kind of roof in turn, and reads 200 days of drawn weather and clocks, in which her
// array has `health` of what each hour's light should give. Returns the days that were saved.
fn read_drawn_days(health: F64) -> List<Day> {
  (azimuth, from, to) = each((90, 0, 12), (270, 12, 24), (90, 0, 24), (180, 0, 24), (180, 9, 11))
  latitude = each(0, 40, 60)
  array = roof("Ann", azimuth, from, to).replace("39.7", "{latitude}")
  write_file("etc/sites/ann.json", array)
  var rng = random.new(u64(azimuth + to + latitude))
  for age in 1..=200 {
    log = weather_log(array, days_ago(age), draw_weather(edit rng), health, rng.between(-1, 1))
    upload("ann", age, age, :text(log))
  }

  expect run_once().stderr.count("day classified") == 200
  saved_days("ann")
}

fn saved_days(id: Str) -> List<Day> {
  json.decode<History>(read_file("state/sites/{id}.json") else panic("it has been saved")).days
}

test "an array that makes full use of each hour's light is never short" with scenarios {
  with_two_sites(() => {
    saved = read_drawn_days(health: 1.0)
    expect saved.filter(day => day.verdict(Policy {}, []) is :short) == []

    // Whatever the policy, all that the array lacks is put down to cloud, apart from rounding.
    expect saved.filter(day => day.produced_wh + day.cloud_loss_wh < day.expected_wh - 1) == []
  })
}

test "an array below recovery_percent of each hour's light never recovers" with scenarios {
  with_two_sites(() => {
    saved = read_drawn_days(health: 0.84)
    expect saved.any(day => day.verdict(Policy {}, []) is :good)
    expect saved.filter(day => day.is_recovery(Policy {})) == []
  })
}

test "under an even sky a sound array recovers, whatever its roof and its clock" with scenarios {
  with_two_sites(() => {
    (from, to) = each((0, 24), (0, 12), (12, 24), (9, 11))
    array = roof("Ann", each(90, 180, 270), from, to)
    write_file("etc/sites/ann.json", array)
    var age = 1
    for fast in [-1, 0, 1] {
      for sky in [0.85, 1.0, 1.45] {
        log = weather_log(array, days_ago(age), List.filled(24, sky), 0.86, fast)
        upload("ann", age, age, :text(log))
        age += 40
      }
    }

    expect run_once().exit_code == 0
    expect saved_days("ann").count(day => day.is_recovery(Policy {})) == 9
  })
}

test "under an even sky a failing array is short, whatever its roof and its clock" with scenarios {
  with_two_sites(() => {
    (from, to) = each((0, 24), (0, 12), (12, 24), (9, 11))
    array = roof("Ann", each(90, 180, 270), from, to)
    write_file("etc/sites/ann.json", array)
    var age = 1
    for fast in [-1, 0, 1] {
      for sky in [0.85, 1.0, 1.15] {
        log = weather_log(array, days_ago(age), List.filled(24, sky), 0.6, fast)
        upload("ann", age, age, :text(log))
        age += 40
      }
    }

    expect run_once().stderr.count(`verdict="short"`) == 9
  })
}

// The readings of a January day at 40° north, for the ten hours from 7:00.
data Readings { energy: [Int; 10], light: [Int; 10] }

const fog = Readings {
  energy: [54, 349, 734, 1038, 1183, 0, 0, 0, 0, 0],
  light: [5, 51, 146, 260, 365, 411, 382, 283, 148, 22],
}

const late_cloud = Readings {
  energy: [0, 0, 0, 0, 0, 1159, 1038, 755, 384, 86],
  light: [13, 127, 265, 371, 429, 368, 268, 156, 59, 9],
}

const half_output = Readings {
  energy: [68, 436, 667, 741, 696, 0, 0, 0, 0, 0],
  light: [13, 127, 265, 371, 429, 433, 382, 283, 148, 22],
}

// It's day 53, which is 2027-01-07, and Ann has this roof, at 40° north and 0° east.
fn with_january_roof(site_text: Str, scene: fn()) {
  with_two_sites(() => {
    move_clock(24h * -53)
    write_settings(utc_offset_hours: 0.0)
    write_file("etc/sites/ann.json", site_text.replace("39.7", "40").replace("-105.0", "0"))
    remove_file("etc/sites/bo.json")
    scene()
  })
}

fn east_roof() -> Text { roof("Ann", 90, 0, 12) }

fn west_roof() -> Text { roof("Ann", 270, 12, 24) }

fn Readings.log(self, fast: Int = 0) -> Log {
  :text(log_text(hour => "{@energy.get(hour - 7) else 0},{@light.get(hour - 7) else 0}", fast))
}

test "a clear day's figures are the same in any time zone that keeps sun time" with scenarios {
  (utc_offset_hours, longitude) = each((0.0, "0"), (5.5, "82.5"))
  with_january_roof(east_roof().replace("-105.0", longitude), () => {
    write_settings(utc_offset_hours: utc_offset_hours)
    upload("ann", 56, 56, half_output.log())
    logged = run_once().stderr
    expect logged.contains(`date="2027-01-04"`)
    expect logged.contains(" expected_wh=5216 ") and logged.contains(" clear_sky_wh_m2=2475 ")
  })
}

test "fog that clears, or cloud that builds, isn't taken for a wrong clock" with scenarios {
  (array, readings, fast) =
    each((east_roof(), fog, 0), (west_roof(), late_cloud, 0), (east_roof(), fog, 1))
  with_january_roof(array, () => {
    upload("ann", 58, 54, readings.log(fast))
    expect run_once().stderr.count(`verdict="partly_cloudy"`) == 5 and notices_to("ann") == 0
  })
}

test "a real fault is still told, in fog or with a wrong clock" with scenarios {
  (readings, fast, shortfall) = each(
    (half_output, 0, "13.1 kWh"),
    (half_output, 1, "13.1 kWh"),
    (Readings { ..fog, energy: [27, 174, 367, 519, 591, 0, 0, 0, 0, 0] }, 0, "17.7 kWh"),
  )
  with_january_roof(east_roof(), () => {
    upload("ann", 58, 54, readings.log(fast))
    expect run_once().stderr.count(`verdict="short"`) == 5 and notices_to("ann") == 1
    expect mail_to("ann@example.com")[0].contains("short by {shortfall}")
  })
}

const haze = Readings {
  energy: [93, 593, 904, 1001, 936, 0, 0, 0, 0, 0],
  light: [13, 121, 251, 349, 403, 405, 356, 260, 132, 18],
}

const dull_afternoon = Readings {
  energy: [98, 624, 953, 1057, 989, 0, 0, 0, 0, 0],
  light: [13, 127, 264, 368, 425, 278, 245, 179, 92, 13],
}

const bright_morning = Readings {
  energy: [118, 754, 1151, 1276, 1194, 0, 0, 0, 0, 0],
  light: [15, 140, 290, 405, 468, 300, 263, 193, 99, 14],
}

test "cloud while a roof is shaded doesn't make a recovery, or hide one" with scenarios {
  repaired = Readings { ..dull_afternoon, energy: [136, 867, 1324, 1468, 1374, 0, 0, 0, 0, 0] }
  (readings, is_recovery) = each((dull_afternoon, false), (bright_morning, false), (repaired, true))
  with_january_roof(east_roof(), () => {
    upload("ann", 64, 60, haze.log())
    expect run_once().exit_code == 0 and notices_to("ann") == 1
    upload("ann", 59, 59, readings.log())
    expect run_once().stderr.contains(`verdict="good"`)
    expect day_rows("ann --from {days_ago(59)}")[0].ends_with("recovery") == is_recovery
    upload("ann", 58, 54, haze.log())
    expect run_once().exit_code == 0 and notices_to("ann") == if is_recovery { 2 } else { 1 }
  })
}
