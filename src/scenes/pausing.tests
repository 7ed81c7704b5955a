// Pauses in the settings, and what they do to notices and the summary.
import server/scenarios { CommandResult, move_clock, remove_file, write_file }
import ../samples { log_file, site_file }
import ./helpers {
  days_listed, mail_to, notices_to, pause, printed_summary, run_check, run_once, save_days,
  summaries, upload, with_two_sites, write_settings,
}

test "a pause may cover from one day to 200" with scenarios {
  with_two_sites(() => {
    write_settings(pauses: [
      `{"from": "2027-01-01", "through": "2027-07-19", "reason": "snow"}`,
      pause(3, 3),
    ])
    expect run_check() == CommandResult { stdout: "2 of 2 sites loaded\n" }
  })
}

test "settings with a wrong pause are refused, saying which and why" with scenarios {
  with_two_sites(() => {
    sound = `{"from": "2027-01-01", "through": "2027-07-19", "reason": "snow"}`
    (part, replacement, why) = each(
      ("07-19", "07-20", "over 200 days"),
      ("01-01", "02-29", "from"),
      ("2027-07-19", "2026-12-31", "through can't be before from"),
      (`"from": "2027-01-01", `, "", "from"),
      (`"through": "2027-07-19", `, "", "through"),
      (`, "reason": "snow"`, "", "reason"),
      ("snow", "", "one line of text"),
      ("snow", " ", "one line of text"),
      ("snow", `snow\nice`, "one line of text"),
      (`"snow"`, `"snow", "sites": []`, "can't be empty"),
      (`"snow"`, `"snow", "sites": null`, "sites"),
      (`"snow"`, `"snow", "site": ["ann"]`, "site"),
    )
    write_settings(pauses: [sound, sound.replace(part, replacement), sound])
    result = run_check()
    expect result.exit_code == 2 and result.stderr.contains("pauses[1]")
    expect result.stderr.contains(why)
  })
}

test "a name in a pause that isn't exactly a site's is a problem" with scenarios {
  with_two_sites(() => {
    write_settings(pauses: [
      pause(5, 1, sites: `["ann", "Bo"]`),
      pause(400, 399, sites: `["Bo", "bo\n"]`),
    ])
    expect run_check() == CommandResult {
      exit_code: 1,
      stdout: """
        a pause names "Bo", but there's no such site
        a pause names "bo\u{fffd}", but there's no such site
        2 of 2 sites loaded

        """,
    }

    move_clock(5h)
    result = run_once()
    expect result.exit_code == 1 and result.stderr.contains(`not paused subject="Bo"`)
    expect summaries()[0].contains("- Bo: not paused: a pause names it, but there's no such site")
  })
}

test "snow in a pause brings no notice, until the pause is removed" with scenarios {
  with_two_sites(() => {
    remove_file("etc/sites/bo.json")
    write_settings(pauses: [pause(8, 2)])
    upload("ann", 9, 9, :sunny(1.0))
    upload("ann", 8, 2, :sunny(0.03))
    result = run_once()
    expect result.exit_code == 0 and result.stderr.count(`verdict="paused"`) == 7
    expect notices_to("ann") == 0
    expect printed_summary().contains("0 of 1 site to look at")
    expect printed_summary().contains("ann   2027-02-27      0 of 1    100%  notice held: snow\n")

    write_settings()
    expect not run_once().stderr.contains("day classified") and notices_to("ann") == 1
    expect mail_to("ann@example.com")[0].contains("on 7 of the last")
    expect days_listed(mail_to("ann@example.com")[0]) == [8, 7, 6, 5, 4, 3, 2]
  })
}

const added_sentence: Str = "We also left out days with a cause that we already knew of."

fn save_short_days_around_snow() {
  save_days("ann", 12, 2, 10_000)
  save_days("ann", 9, 4, 600)
}

test "short days on either side of a pause count together" with scenarios {
  with_two_sites(() => {
    save_short_days_around_snow()
    write_settings(pauses: [pause(9, 3)])
    expect run_once().exit_code == 0 and notices_to("ann") == 0
    expect printed_summary().contains("  short on its last clear day; notice held: snow\n")
    expect printed_summary().contains("2 of 2 sites to look at")

    write_settings(pauses: [pause(9, 4)])
    expect run_once().exit_code == 0 and notices_to("ann") == 1
    letter = copy mail_to("ann@example.com")[0]
    expect days_listed(letter) == [12, 11, 10, 3, 2] and letter.contains("short by 50.0 kWh")
    expect letter.contains(added_sentence) and not letter.contains("snow")
  })
}

test "a notice only mentions a pause that set aside a day between its own" with scenarios {
  with_two_sites(() => {
    // Days 12 and 1 are paused. Day 7 is cloudy, day 6 is good and day 5 has no log.
    write_settings(pauses: [pause(12, 12), pause(7, 5), pause(1, 1)])
    save_days("ann", 12, 8, 10_000)
    save_days("ann", 7, 7, 600, light_wh_m2: 1000)
    save_days("ann", 6, 6, 20_000)
    save_days("ann", 2, 1, 10_000)
    expect run_once().exit_code == 0
    letter = copy mail_to("ann@example.com")[0]
    expect days_listed(letter) == [11, 10, 9, 8, 6, 2] and not letter.contains(added_sentence)
  })
}

// Days 20 to 16 bring a notice. Then comes a pause, and then five more short days.
fn save_snow_between_faults(day_12_wh: Int) {
  save_days("ann", 20, 16, 10_000)
  expect run_once().exit_code == 0 and notices_to("ann") == 1

  write_settings(pauses: [pause(15, 8)])
  save_days("ann", 15, 8, 600)
  save_days("ann", 12, 12, day_12_wh)
  save_days("ann", 7, 3, 10_000)
}

test "a good day in a pause may be a recovery" with scenarios {
  with_two_sites(() => {
    save_snow_between_faults(day_12_wh: 20_000)
    expect run_once().exit_code == 0 and notices_to("ann") == 2
    expect days_listed(mail_to("ann@example.com")[1]) == [7, 6, 5, 4, 3]
    expect not mail_to("ann@example.com")[1].contains(added_sentence)
  })
}

test "no change to the pauses ends an episode" with scenarios {
  with_two_sites(() => {
    save_snow_between_faults(day_12_wh: 600)
    changes: List<List<Text>> = [[pause(15, 8)], [pause(20, 8)], []]
    for listed in changes {
      write_settings(pauses: listed)
      expect run_once().exit_code == 0 and notices_to("ann") == 1
    }
  })
}

test "a pause doesn't hide the good day that shows a fault has cleared" with scenarios {
  with_two_sites(() => {
    upload("ann", 6, 2, :sunny(0.5))
    upload("ann", 1, 1, :sunny(1.0))
    expect run_once().exit_code == 0 and notices_to("ann") == 0
    write_settings(pauses: [pause(1, 1)])
    expect run_once().exit_code == 0 and notices_to("ann") == 0
  })
}

test "a notice that's due goes out during a pause" with scenarios {
  with_two_sites(() => {
    write_settings(pauses: [pause(1, -5, sites: `["bo"]`)])
    save_days("bo", 6, 2, 10_000)
    expect run_once().exit_code == 0 and notices_to("bo") == 1
    status = "owner notified on 2027-03-01; paused through 2027-03-06: snow"
    expect printed_summary().contains("  {status}\n") and printed_summary().count("paused") == 1
  })
}

test "the summary shows the pause that ends last, or the first of those" with scenarios {
  with_two_sites(() => {
    remove_file("etc/sites/bo.json")
    write_settings(pauses: [
      pause(3, -2),
      pause(0, -9, "roof work"),
      pause(1, -9, "scaffold"),
      pause(-1, -20),
    ])
    save_days("ann", 1, 1, 20_000)
    expect printed_summary().contains("100%  paused through 2027-03-10: roof work\n")
    expect printed_summary().contains("0 of 1 site to look at")
  })
}

test "a site that can't be used still shows its pause, and is one to look at" with scenarios {
  with_two_sites(() => {
    write_settings(pauses: [pause(0, 0, sites: `["ann", "bo"]`)])
    for file in ["etc/sites/ann.json", "state/sites/bo.json"] { write_file(file, "") }
    expect printed_summary().count("but is empty; paused through 2027-03-01: snow\n") == 2
    expect printed_summary().contains("2 of 2 sites to look at")
    expect not run_check().stdout.contains("no such site")
  })
}

test "a pause covers just the sites that it names exactly" with scenarios {
  with_two_sites(() => {
    write_settings(pauses: [pause(5, 1, sites: `["elm", "Elm-2"]`)])
    for id in ["elm", "elm-2"] {
      write_file("etc/sites/{id}.json", site_file(id))
      upload(id, 5, 1, :text(log_file(600, 4400)))
    }

    move_clock(5h)
    for result in [run_check(), run_once()] {
      expect result.exit_code == 1 and (result.stdout + result.stderr).contains("Elm-2")
    }

    expect notices_to("elm") == 0 and notices_to("elm-2") == 1
    expect summaries()[0].contains("- Elm-2: not paused")
  })
}
