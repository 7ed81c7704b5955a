import ./days { Day, Policy, Verdict }
import ./samples { on, sample_day }

fn figures(produced_wh: Int, expected_wh: Int, light_wh_m2: Int, clear_sky_wh_m2: Int) -> Text {
  day = Day {
    ..sample_day(on("2027-03-01"), produced_wh, light_wh_m2),
    expected_wh,
    clear_sky_wh_m2,
  }

  terms = Terms { policy: Policy {}, pauses: [], today: day.date }
  row = row_for(day, terms, Marks { counted: Set(), notice: none, recovery: none })
  row[1..6].join(" | ")
}

test "a share of nothing is a dash" {
  expect figures(40, 0, 5000, 5000) == "0.0 kWh | 0.0 kWh | - | 100% | dark"
  expect figures(0, 200, 10, 0) == "0.0 kWh | 0.2 kWh | 0% | - | dark"
}

test "figures are rounded to the nearest" {
  expect figures(12_360, 20_040, 7780, 5000) == "12.4 kWh | 20.0 kWh | 62% | 156% | too bright"
}

test "each verdict is shown by its own name" {
  verdict = each(Verdict.all)
  expect words(verdict) == verdict.name.replace("_", " ")
}
