import time
import ./samples { on }

const golden = Place { latitude: 39.742476, longitude: -105.1786, utc_offset: -7.0 }
const sydney = Place { latitude: -33.87, longitude: 151.21, utc_offset: 10.0 }
const svalbard = Place { latitude: 78.2, longitude: 15.6, utc_offset: 1.0 }

fn daily(place: Place, surface: Surface, date: Str) -> F64 {
  hourly_light(place, surface, on(date)).sum()
}

fn roof(azimuth: Azimuth) -> Surface { Surface { tilt: 35.0, azimuth } }

// The worked example in Reda and Andreas, "Solar Position Algorithm for Solar Radiation
// Applications", has a zenith angle of 50.11°, an azimuth of 194.34° and an incidence of 25.19°.
test "the sun is within half a degree of where NREL puts it" {
  sun = sun_direction(golden, season_of(on("2003-10-17")), 12.0 + 30.5 / 60.0)
  expect (sun.up.acos().to_degrees() - 50.11).abs() < 0.5
  expect (sun.east.atan2(sun.north).to_degrees() + 360.0 - 194.34).abs() < 0.5
  panel = Surface { tilt: 30.0, azimuth: 170.0 }
  expect (sun.dot(panel.normal()).acos().to_degrees() - 25.19).abs() < 0.5
}

test "a level surface gets within a tenth of what Haurwitz's model gives" {
  place = each(golden, sydney)
  date = each("2027-03-21", "2027-06-21", "2027-12-21")
  var reference = 0.0
  for minute in 0..1440 {
    up = sun_direction(place, season_of(on(date)), F64(minute) / 60.0).up
    if up > 0.0 { reference += 1098.0 * up * (-0.057 / up).exp() / 60.0 }
  }

  expect 0.9 < daily(place, level, date) / reference < 1.1
}

test "in winter a roof does best if it faces the equator" {
  expect daily(golden, roof(180.0), "2027-12-21") > 1.5 * daily(golden, level, "2027-12-21")
  expect daily(golden, roof(0.0), "2027-12-21") < 0.5 * daily(golden, level, "2027-12-21")
  expect daily(sydney, roof(0.0), "2027-06-21") > 1.5 * daily(sydney, level, "2027-06-21")
}

test "an east roof gets the morning, and a west roof the afternoon" {
  east = hourly_light(golden, roof(90.0), on("2027-03-21"))
  west = hourly_light(golden, roof(270.0), on("2027-03-21"))
  expect east[8] > 3.0 * west[8] and west[15] > 3.0 * east[15]
}

test "the polar night has no light, and the polar day no darkness" {
  expect daily(svalbard, level, "2027-12-21") == 0.0
  expect hourly_light(svalbard, level, on("2027-06-21")).all(light => light > 0.0)
}

test "noon is still at midday across the date line" {
  samoa = Place { latitude: -13.8, longitude: -171.8, utc_offset: 13.0 }
  expect samoa.hours_ahead_of_clock().abs() < 1.0
}

test "no hour has more light than there is above the air" (
  place: Place,
  surface: Surface,
  date: time.Date,
) {
  expect hourly_light(place, surface, date).all(light => 0.0 <= light <= 1420.0)
}
