// One notice for each episode, and what it takes to end one.
import server/scenarios { write_file }
import ../samples { site_file }
import ./helpers {
  classified, days_ago, mail_to, notices_to, printed_summary, run_days, run_once, three_of_four,
  upload, weather_log, with_two_sites, write_settings,
}

test "an owner gets one notice for an episode, and another only after a recovery" with scenarios {
  with_two_sites(() => {
    write_settings(policy: three_of_four)
    upload("ann", 9, 7, :short)
    upload("bo", 9, 7, :cloudy)
    expect run_once().stderr.contains(`notice sent to="ann@example.com"`)
    expect mail_to("ann@example.com")[0].contains("Please call us on 555-0100")

    upload("ann", 6, 6, :cloudy)
    upload("ann", 5, 5, :short)
    expect run_once().exit_code == 0 and notices_to("ann") == 1

    upload("ann", 4, 4, :good)
    upload("ann", 3, 2, :short)
    expect run_once().exit_code == 0 and notices_to("ann") == 1
    upload("ann", 1, 1, :short)
    expect run_once().exit_code == 0 and notices_to("ann") == 2 and notices_to("bo") == 0
  })
}

test "a bright day doesn't pass for the end of a fault that's still there" with scenarios {
  with_two_sites(() => {
    write_settings(policy: three_of_four)
    for age in reverse 3..=9 {
      weather = List.filled(24, if age == 6 { 1.15 } else { 1.0 })
      upload("ann", age, age, :text(weather_log(site_file("Ann"), days_ago(age), weather, 0.62)))
      _ = run_once()
    }

    expect notices_to("ann") == 1
  })
}

test "one middling day doesn't pass for the end of a fault that's still there" with scenarios {
  with_two_sites(() => {
    upload("ann", 19, 15, :sunny(0.65))
    expect run_once().exit_code == 0 and notices_to("ann") == 1

    upload("ann", 14, 14, :sunny(0.76))
    upload("ann", 13, 9, :sunny(0.65))
    expect run_once().stderr.count(`verdict="good"`) == 1
    expect notices_to("ann") == 1
    expect printed_summary().contains("6 of 7") and printed_summary().contains("owner notified")
  })
}

test "a fault that comes back after a repair gets a notice of just its own days" with scenarios {
  with_two_sites(() => {
    upload("ann", 19, 15, :sunny(0.65))
    _ = run_once()
    upload("ann", 14, 14, :sunny(0.86))
    upload("ann", 13, 9, :sunny(0.65))
    expect run_once().exit_code == 0 and notices_to("ann") == 2
    for age in 9..=19 {
      expect mail_to("ann@example.com")[1].contains("{days_ago(age)}") == (age <= 13)
    }
  })
}

test "a looser policy only makes recoveries of the days that are read under it" with scenarios {
  with_two_sites(() => {
    upload("ann", 24, 20, :sunny(0.5))
    _ = run_once()
    upload("ann", 19, 19, :sunny(0.65))
    upload("ann", 18, 14, :sunny(0.5))
    expect run_once().exit_code == 0 and notices_to("ann") == 1

    write_settings(policy: `"shortfall_percent": 60, "recovery_percent": 60`)
    expect run_once().exit_code == 0 and notices_to("ann") == 1

    // The day's verdict does follow the new policy.
    expect printed_summary().contains("6 of 7") and printed_summary().contains("owner notified")

    upload("ann", 13, 13, :sunny(0.65))
    upload("ann", 12, 8, :sunny(0.5))
    expect run_once().exit_code == 0 and notices_to("ann") == 2
  })
}

test "whatever is loosened, a day only becomes a recovery if it's read again" with scenarios {
  with_two_sites(() => {
    write_settings(policy: three_of_four)

    // The day is a recovery under `three_of_four`, and under none of these.
    strict = each(
      `"recovery_percent": 95`,
      `"shortfall_percent": 80`,
      `"cloud_percent": 90`,
      `"dark_below_wh": 30000`,
    )
    log = weather_log(site_file("Ann"), days_ago(6), List.filled(24, 0.85), 0.9)

    upload("ann", 9, 7, :short)
    _ = run_once()
    write_settings(policy: strict)
    upload("ann", 6, 6, :text(log))
    expect run_once().stderr.count("day classified") == 1

    write_settings(policy: three_of_four)
    upload("ann", 5, 3, :sunny(0.5))
    expect run_once().exit_code == 0 and notices_to("ann") == 1

    upload("ann", 6, 6, :text(log))
    expect run_once().exit_code == 0 and notices_to("ann") == 2
  })
}

test "a stricter policy undoes a recovery for as long as it's in force" with scenarios {
  with_two_sites(() => {
    write_settings(policy: three_of_four)
    upload("ann", 9, 7, :short)
    _ = run_once()
    upload("ann", 6, 6, :sunny(0.9))
    _ = run_once()
    write_settings(policy: `"short_days": 3, "recovery_percent": 95`)
    upload("ann", 5, 3, :sunny(0.5))
    expect run_once().exit_code == 0 and notices_to("ann") == 1

    write_settings(policy: three_of_four)
    expect run_once().exit_code == 0 and notices_to("ann") == 2
  })
}

test "an episode belongs to a site, whatever its owner's address" with scenarios {
  with_two_sites(() => {
    write_file("etc/sites/bo.json", site_file("Ann"))
    upload("ann", 5, 1, :sunny(0.5))
    upload("bo", 5, 1, :sunny(0.4))
    expect run_once().exit_code == 0 and notices_to("ann") == 2
    for at, shortfall in ["50%", "60%"] {
      expect mail_to("ann@example.com")[at].contains("which is {shortfall} of")
    }

    write_file("etc/sites/ann.json", site_file("Ann").replace("ann@", "new@"))
    upload("ann", 0, 0, :sunny(0.5))
    result = run_once()
    expect result.exit_code == 0 and result.stderr.contains(classified("ann", 0, :short))
    expect notices_to("ann") == 2 and notices_to("new") == 0
    expect run_days("ann").stdout.contains("Email: new@example.com\nStatus: owner notified")
  })
}
