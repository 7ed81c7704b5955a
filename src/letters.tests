import ./config { Settings }
import ./samples { on, sample_day, site_file }
import ./site

const peak_solar = Settings {
  company: "Peak Solar",
  email: "office@peak.example",
  phone: "555-0100",
  utc_offset_hours: -7.0,
}

test "a notice has the shortfall, the days counted and a number to call" {
  counted = [
    sample_day(on("2027-02-20"), 8000),
    sample_day(on("2027-02-22"), 19_500),
    sample_day(on("2027-02-23"), 12_340),
    sample_day(on("2027-02-27"), 0),
  ]
  array = site.parse(site_file("Ann"), -7.0)
  letter = notice(peak_solar, array, counted, skips_paused_days: false)
  expect letter.to.map(to => "{to.address.as_str()}") == ["ann@example.com"]
  expect letter.text == """
    Dear Ann,

    Your solar system produced less than it should have on 3 of the last
    4 clear days. Altogether it fell short by 39.7 kWh,
    which is 66% of the 60.0 kWh that we expected on those days.

    Clear day   Produced  Expected
    2027-02-20   8.0 kWh  20.0 kWh  short
    2027-02-22  19.5 kWh  20.0 kWh  normal
    2027-02-23  12.3 kWh  20.0 kWh  short
    2027-02-27   0.0 kWh  20.0 kWh  short

    Cloudy days aren't counted, and we allow for the usual shade on your roof.

    Please call us on 555-0100, so that we can find the cause.

    Peak Solar

    """
}
