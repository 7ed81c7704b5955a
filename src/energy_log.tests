import ./samples { flat_log, flat_sky, log_file, log_text, on }
import ./sun

const usual = Log { produced_wh: 20_000, light_wh_m2: 6000, hourly_light: flat_sky }

fn refusal(text: Str, clear_sky: HourlyLight = flat_sky) -> Text {
  _ = parse(text, 4000, clear_sky) catch e { return "{e}" }
  "accepted"
}

// Returns the usual log with another row in place of hour 3's.
fn with_row(row: Str) -> Text { log_file(20_000, 6000).replace("\n3,0.0,0.0\n", "\n{row}\n") }

test "a name gives the site and the date" {
  expect parse_name("elm_12_2027-06-21.csv") == Name { site_id: "elm_12", date: on("2027-06-21") }
  expect parse_name(each("elm.csv", "elm_2027-02-30.csv", "elm_2027-06-21.txt")) is none
}

test "hidden files, temporary files and subfolders aren't logs" {
  expect is_log("elm_2027-06-21.csv")
  expect not is_log(each(".elm_2027-06-21.csv", "elm_2027-06-21.csv.part", "old/elm.csv"))
}

test "a log's hours add up" (produced: u16, light: u8) {
  found = parse(log_file(produced, light), 4000, flat_sky)
  expect found.produced_wh == produced and found.light_wh_m2 == light
}

test "each hour keeps its own light, whether it's dull or bright" {
  text = log_file(20_000, 6000)
    .replace("\n8,2000.0,600.0", "\n8,500,150")
    .replace("\n9,2000.0,600.0", "\n9,3000,900")
  var light = copy flat_sky
  light[8] = 150.0
  light[9] = 900.0
  expect parse(text, 4000, flat_sky).hourly_light == light
}

test "spaces, other columns and Windows line endings are accepted" {
  expect parse(with_row(" 3, 0 ,0"), 4000, flat_sky) == usual
  expect parse(log_file(20_000, 6000).replace("\n", ",volts\r\n"), 4000, flat_sky) == usual
}

test "a reading just below zero counts as zero" {
  expect parse(with_row("3,-4,-2.5"), 4000, flat_sky) == usual
}

test "a reading from -50 to 0 counts as zero, and a lower one has the log refused" {
  hour = each(0, 3, 12, 23)
  (energy, light) = if hour == 12 { ("2000.0", "600.0") } else { ("0.0", "0.0") }
  row = each("{hour},X,{light}", "{hour},{energy},X", "{hour},X,X")
  log = log_file(20_000, 6000).replace("\n{hour},{energy},{light}\n", "\n{row}\n")
  zeroed = parse(log.replace("X", "0"), 4000, flat_sky)
  for tenths in 1..=1100 {
    text = log.replace("X", "-{tenths / 10}.{tenths % 10}")
    if tenths <= 500 {
      expect parse(text, 4000, flat_sky) == zeroed
    } else {
      expect refusal(text).contains("line {hour + 2}")
    }
  }
}

test "an upload that's cut off anywhere is refused, or else has the whole day" {
  whole = log_file(20_000, 6000)
  for size in 0..whole.size {
    expect (parse(whole[..size], 4000, flat_sky) catch _ { usual }) == usual
  }
}

test "a cut inside the last number is noticed, whatever the order of the rows and columns" {
  var whole = "hour,irradiance_wh_m2,energy_wh\n"
  last_hour = each(3, 12)
  for step in 1..=24 {
    hour = (last_hour + step) % 24
    whole.add(if 7 <= hour < 17 { "{hour},600,2000\n" } else { "{hour},0,0\n" })
  }

  expect parse(whole, 4000, flat_sky) == usual
  for size in 0..whole.size {
    expect (parse(whole[..size], 4000, flat_sky) catch _ { usual }) == usual
  }
}

test "a log that ends at night needs no line ending" {
  expect parse(log_file(20_000, 6000).trim_end(), 4000, flat_sky) == usual
}

test "a damaged log is refused" {
  expect refusal(with_row("")) == "hour 3 is missing"
  expect refusal(with_row("3,0,0\n3,0,0")) == "hour 3 is repeated"
  expect refusal(with_row("3,8001,0")).contains("over twice")
  bad_row = each("3,,0", "3,NaN,0", "3,-9999,0", "3,0,65535", "24,0,0", "3,1e999,0", "3,0")
  expect refusal(with_row(bad_row)).contains("line 5")
}

fn sky_at(latitude: Int, date: Str) -> HourlyLight {
  place = sun.Place { latitude: F64(latitude), longitude: 0.0, utc_offset: 0.0 }
  sun.hourly_light(place, sun.level, on(date))
}

test "a sensor that's stuck all day is refused, even under the midnight sun" {
  clear_sky = sky_at(each(0, 40, 60, 80), each("2027-06-21", "2027-12-21"))
  expect refusal(flat_log(0, 24, 50, each(1, 20, 200, 500)), clear_sky).contains("stuck")
  expect refusal(flat_log(0, 24, 0, each(0, -3)), clear_sky) == "accepted"  // It's just cloudy.
}

test "a sensor that reads light at night is refused" {
  expect refusal(flat_log(0, 12, 50, 500)) == "hour 0 has light, but the sun is down"
  expect refusal(flat_log(5, 18, 50, 26)) == "hour 5 has light, but the sun is down"
  expect refusal(flat_log(6, 19, 50, 26)) == "hour 18 has light, but the sun is down"
  expect refusal(flat_log(6, 18, 50, 500)) == "accepted"
  expect refusal(with_row("3,0,25")) == "accepted"
}

test "a bright day is accepted anywhere, even from a clock that's an hour out" {
  clear_sky = sky_at(each(-35, 0, 40, 60, 80), each("2027-03-21", "2027-06-21", "2027-12-21"))
  text = log_text(hour => "0,{clear_sky[hour] * 1.3}", fast: each(-1, 0, 1))
  expect refusal(text, clear_sky) == "accepted"
}

test "no damage makes the reader panic" (position: u16, byte: u8) {
  var bytes = log_file(20_000, 6000).into_bytes()
  bytes[Int(position) % bytes.size] = byte
  _ = refusal(bytes.utf8_lossy())
}
