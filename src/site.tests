import time
import ./samples { even_row, on, site_file }

fn expected_with(shading: Str, date: Str = "2027-03-21") -> Int {
  parse(site_file("Ann", shading), -7.0).clear_day(-7.0, on(date)).expected_wh()
}

fn refusal(file: Str) -> Text {
  _ = parse(file, -7.0) catch e { return "{e}" }
  "accepted"
}

test "a clear spring day gives a south roof five to six hours of its rated power" {
  expect 20_000 < expected_with(even_row("0")) < 24_000
}

test "even shade takes its share of the day, and full shade takes it all" {
  expect (expected_with(even_row("0.25")) * 4 - expected_with(even_row("0")) * 3).abs() <= 4
  expect expected_with(even_row("1")) == 0
}

test "shade counts in the hour that it falls in" {
  shade_at = each(2, 7, 12)
  row = List.filled_by(24, hour => if hour == shade_at { "1" } else { "0" }).join(",")
  percent_lost = 100 - expected_with("[{row}]") * 100 / expected_with(even_row("0"))
  expect percent_lost == match shade_at {
    2 => 0
    7 => 4
    else => 14
  }
}

test "a site's own losses and orientation set its expectation" {
  usual = parse(site_file("Ann"), -7.0)
  date = on("2027-03-21")
  expected = usual.clear_day(-7.0, date).expected_wh()
  lossy = Site { ..usual, losses_percent: 60 }.clear_day(-7.0, date).expected_wh()
  expect (lossy * 2 - expected).abs() <= 1

  // With the morning in shade, a roof that faces west gets far more than one that faces east.
  row = List.filled_by(24, hour => if hour < 12 { "1" } else { "0" }).join(",")
  shaded = parse(site_file("Ann", "[{row}]"), -7.0)
  east = Site { ..shaded, azimuth: 90.0 }.clear_day(-7.0, date).expected_wh()
  expect Site { ..shaded, azimuth: 270.0 }.clear_day(-7.0, date).expected_wh() * 2 > east * 3
}

test "the sensor's clear sky doesn't depend on the roof or its shade" {
  date = on("2027-03-21")
  other = Site { ..parse(site_file("Ann", even_row("1")), -7.0), tilt: 70.0, azimuth: 90.0 }
  expect other.clear_sky_light(-7.0, date)
    == parse(site_file("Ann"), -7.0).clear_sky_light(-7.0, date)
}

test "an hour's cloud is the light that it lacks, and a brighter hour doesn't make up for it" {
  var hourly_wh = List.filled(24, 0.0), shares = List.filled(24, 1.0)
  for (hour, energy, share) in [(8, 1000.0, 0.25), (9, 2000.0, 1.5), (10, 0.0, 0.1)] {
    hourly_wh[hour] = energy
    shares[hour] = share
  }

  expect ClearDay { hourly_wh }.cloud_loss_wh(shares) == 750
  expect ClearDay { hourly_wh }.light_yield_wh(shares) == 3250
}

test "a table of twelve rows has one for each month" {
  rows = List.filled_by(12, index => even_row(if index == 2 { "1" } else { "0" })).join(",")
  expect expected_with(rows, each("2027-03-01", "2027-03-31")) == 0
  expect expected_with(rows, each("2027-02-28", "2027-04-01")) > 0
}

test "a fraction outside zero to one is rejected, and the message says where it is" {
  row = even_row("0").replace("0]", "{each("1.0001", "-0.0001", "50")}]")
  expect refusal(site_file("Ann", row))
    == `"shading[0][23]": a shading fraction has to be from 0 to 1`
}

test "a bad fraction is rejected in any month and hour, even if it isn't a number" {
  (month, hour) = (each(0, 5, 11), each(0, 12, 23))
  bad = each("1.0001", "-0.0001", "1e999", `"NaN"`, `"Infinity"`, "null")
  row = List.filled_by(24, at => if at == hour { "{bad}" } else { "1" }).join(",")
  rows = List.filled_by(12, at => if at == month { "[{row}]" } else { even_row("0") }).join(",")
  expect refusal(site_file("Ann", rows)).starts_with("\"shading[{month}][{hour}]\"")
}

test "a table of the wrong shape is rejected" {
  expect refusal(site_file("Ann", "[0, 0]")).contains("24 hours")
  expect refusal(site_file("Ann", "{even_row("0")},{even_row("0")}")).contains("each month")
  expect refusal(site_file("Ann", " ")).contains("each month")
}

test "other mistakes in a site's file are rejected" {
  file = site_file("Ann")
  expect refusal(file) == "accepted"
  expect refusal(file.replace("-105.0", "105.0")).contains("west is negative")
  expect refusal(file.replace("ann@example.com", "ann")).contains("email address")
  expect refusal(file.replace(`"Ann"`, `"Ann\nBcc: x"`)).contains("one line")
  expect refusal(file.replace(`"tilt": 30`, `"tilt": 91`)).contains("tilt")
  expect refusal(file.replace(`"tilt"`, `"loses_percent": 5, "tilt"`)).contains("loses_percent")
}

test "the largest array stays in range on any day" (date: time.Date, tilt: sun.Tilt) {
  site = Site { ..parse(site_file("Ann"), -7.0), peak_watts: 1_000_000_000, tilt }
  expect site.clear_day(-7.0, date).expected_wh() < 24 * site.peak_watts
}

test "so does what the brightest log should give it, even at dawn" (
  date: time.Date,
  tilt: sun.Tilt,
) {
  usual = parse(site_file("Ann"), -7.0)
  site = Site { ..usual, peak_watts: 1_000_000_000, losses_percent: 0, tilt, azimuth: 90.0 }
  shares =
    site.clear_sky_light(-7.0, date).map(light => if light > 0.0 { 2000.0 / light } else { 0.0 })
  expect site.clear_day(-7.0, date).light_yield_wh(shares) < 24 * 20 * site.peak_watts
}
