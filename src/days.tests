import json
import ./samples { day_judged, on, sample_day, snow }

const date = on("2027-03-01")

fn verdict_of(produced_wh: Int, light_wh_m2: Int, expected_wh: Int = 10_000) -> Verdict {
  Day { ..sample_day(date, produced_wh, light_wh_m2), expected_wh }.verdict(Policy {}, [])
}

test "a day below the cloud threshold is cloudy, whatever was produced" {
  expect verdict_of(each(0, 6999, 10_000), light_wh_m2: each(0, 3999)) == :cloudy
}

test "a day exactly at a threshold isn't below it" {
  expect verdict_of(6999, light_wh_m2: 4000) == :short
  expect verdict_of(7000, light_wh_m2: 4000) == :good
}

test "a day that expects next to nothing is dark" {
  expect verdict_of(each(0, 500), light_wh_m2: 5000, expected_wh: each(0, 99)) == :dark
  expect verdict_of(0, light_wh_m2: 5000, expected_wh: 100) == :short
}

test "a day with more light than any sky gives is set aside, whatever was produced" {
  expect verdict_of(each(0, 10_000), light_wh_m2: each(7501, 24_000)) == :too_bright
  expect verdict_of(0, light_wh_m2: 7500) == :short
}

test "heavy cloud in the array's own hours excuses a shortfall, but not any shortfall" {
  (produced_wh, cloud_loss_wh, verdict) = each(
    (6999, 2000, Verdict.short),
    (6999, 2001, Verdict.partly_cloudy),
    (7000, 5000, Verdict.good),
    (3500, 5000, Verdict.partly_cloudy),
    (3499, 5000, Verdict.short),
  )
  day = Day { ..sample_day(date, produced_wh, 4000), expected_wh: 10_000, cloud_loss_wh }
  expect day.verdict(Policy {}, []) == verdict
}

test "a pause includes both of its dates" {
  (from, through, verdict) = each(
    ("2027-03-01", "2027-03-01", Verdict.paused),
    ("2027-02-01", "2027-03-01", Verdict.paused),
    ("2027-03-01", "2027-04-01", Verdict.paused),
    ("2027-02-01", "2027-02-28", Verdict.short),
    ("2027-03-02", "2027-04-01", Verdict.short),
  )
  expect day_judged(date, :short).verdict(Policy {}, [snow(on(from), on(through))]) == verdict
}

test "a pause leaves every verdict but short as it is" {
  verdict = each(Verdict.good, :cloudy, :too_bright, :dark, :partly_cloudy)
  expect day_judged(date, verdict).verdict(Policy {}, [snow(date, date)]) == verdict
}

fn is_least_recovery(produced_wh: Int, light_wh_m2: Int, policy: Policy) -> Bool {
  sample_day(date, produced_wh, light_wh_m2).is_recovery(policy)
    and not sample_day(date, produced_wh - 1, light_wh_m2).is_recovery(policy)
}

test "a recovery is a good day with most of what its light should give, whether bright or dull" {
  (produced_wh, light_wh_m2) =
    each((17_000, 5000), (18_700, 5500), (20_400, 6000), (14_450, 4250), (14_000, 4000))
  expect is_least_recovery(produced_wh, light_wh_m2, Policy {})
}

test "a recovery takes shortfall_percent, if that's the higher share" {
  policy = json.decode<Policy>(`{"cloud_percent": 95, "shortfall_percent": 90}`)
  expect is_least_recovery(19_800, 5500, policy)
}

test "a recovery also takes its share of what the light should give hour by hour" {
  (policy, least) = each((Policy {}, 17_850), (Policy { recovery_percent: 50 }, 14_700))
  day = Day { ..sample_day(date, least, 4000), light_yield_wh: 21_000 }
  expect day.is_recovery(policy) and not Day { ..day, produced_wh: least - 1 }.is_recovery(policy)
}

test "a policy that blames haze, or can never be met, is refused" {
  expect json.try_decode<Policy>(`{"cloud_percent": 70}`) is not none
  expect json.try_decode<Policy>(`{"cloud_percent": 69}`) is none
  expect json.try_decode<Policy>(each(`{"short_days": 8}`, `{"recent_days": 6}`)) is none
}
