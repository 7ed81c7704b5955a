// The `days` command.
import server/scenarios { CommandResult, becomes_true, read_file, run_command, write_file }
import ../days { Verdict }
import ../samples { even_row, site_file }
import ./helpers {
  day_rows, days_ago, notices_to, pause, printed_summary, run_days, run_once, save_days,
  start_watching, three_of_four, upload, with_two_sites, write_settings,
}

test "days shows an episode, and changes nothing" with scenarios {
  with_two_sites(() => {
    write_settings(pauses: [pause(2, 2)])
    save_days("ann", 9, 5, 10_000)
    expect run_once().exit_code == 0 and notices_to("ann") == 1
    save_days("ann", 4, 4, 3000, light_wh_m2: 1000)
    save_days("ann", 2, 2, 600)
    save_days("ann", 1, 1, 19_000)
    saved = read_file("state/sites/ann.json")
    expect run_days("ann") == CommandResult {
      stdout: """
        Owner: Ann
        Email: ann@example.com
        Status: ok

        Date        Produced  Expected  Output  Light  Verdict
        2027-02-20  10.0 kWh  20.0 kWh     50%   100%  short    counted
        2027-02-21  10.0 kWh  20.0 kWh     50%   100%  short    counted
        2027-02-22  10.0 kWh  20.0 kWh     50%   100%  short    counted
        2027-02-23  10.0 kWh  20.0 kWh     50%   100%  short    counted
        2027-02-24  10.0 kWh  20.0 kWh     50%   100%  short    counted, notice
        2027-02-25   3.0 kWh  20.0 kWh     15%    20%  cloudy
        2027-02-26                                     no log
        2027-02-27   0.6 kWh  20.0 kWh      3%   100%  paused   snow
        2027-02-28  19.0 kWh  20.0 kWh     95%   100%  good     counted, recovery
        2027-03-01                                     no log

        """,
    }

    for (age, rows) in [(0, 1), (2, 3), (400, 10)] {
      expect day_rows("ann --from {days_ago(age)}").size == rows
    }

    expect read_file("state/sites/ann.json") == saved
  })
}

test "days has the recent dates, unless it's told to start earlier" with scenarios {
  with_two_sites(() => {
    write_settings(policy: three_of_four)
    save_days("ann", 60, 1, 20_000)
    recent = day_rows("ann")
    expect recent.size == 45 and recent[0].starts_with("{days_ago(44)}")
    expect recent.count(row => row.ends_with("counted")) == 4
    expect day_rows("ann --from {days_ago(50)}").size == 51

    write_settings(policy: "\"recent_days\": {Int.max_value()}")
    expect day_rows("ann").size == 61
  })
}

test "days has no rows for a site that has no saved day up to today" with scenarios {
  with_two_sites(() => {
    save_days("bo", -1, -1, 20_000)
    expect day_rows(each("ann", "ann --from 2027-02-01", "bo")) == []
    expect run_days("ann").stdout.contains("Status: no logs yet\n")
  })
}

test "days shows a reason on just the paused days, and the summary's status" with scenarios {
  with_two_sites(() => {
    save_days("ann", 5, 1, 600)
    expect run_once().exit_code == 0 and notices_to("ann") == 1
    save_days("ann", 3, 3, 20_000)
    write_settings(pauses: [pause(5, 1), pause(1, 0, "roof work"), pause(5, -1, "ice", `["bo"]`)])
    expect day_rows("ann").map(row => "{row[47..]}") == [
      "paused   snow",
      "paused   snow",
      "good     counted",
      "paused   snow",
      "paused   notice, roof work",
      "no log",
    ]

    status = "owner notified on 2027-03-01; paused through 2027-03-01: roof work\n"
    expect run_days("ann").stdout.contains("Status: {status}")
      and printed_summary().contains(status)
  })
}

test "days says why it can't show a site" with scenarios {
  with_two_sites(() => {
    write_file("etc/sites/cy.json", site_file("Cy", even_row("2")))
    write_file("state/sites/bo.json", "\{")
    (arguments, why) = each(
      ("Ann", "no site named Ann"),
      ("../sites/ann", "no site named"),
      ("cy", "a shading fraction"),
      ("bo", "the file is damaged"),
      ("ann --from 2027-03-02", "in the future"),
      ("ann --from 2027-02-29", "--from"),
      ("ann --from yesterday", "--from"),
    )
    result = run_days(arguments)
    expect result.exit_code == 2 and result.stdout == "" and result.stderr.contains(why)
    expect run_command("days ann --config etc --state nowhere").exit_code == 2
  })
}

test "days can run beside watch" with scenarios {
  with_two_sites(() => {
    write_settings(policy: three_of_four)
    _ = start_watching()
    upload("ann", 9, 7, :short)
    expect becomes_true(5s, () => day_rows("ann").any(row => row.ends_with("counted, notice")))
    expect becomes_true(5s, () => notices_to("ann") == 1)
  })
}
