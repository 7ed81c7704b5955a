// What's in the installer's summary, and when it's mailed.
import json
import server/scenarios { move_clock, remove_file, run_command, set_peer, write_file }
import ../samples { even_row, log_file, site_file }
import ./helpers {
  log_path, printed_summary, run_once, summaries, three_of_four, upload, with_two_sites,
  write_settings,
}

test "the summary has every site, and those to look at come first" with scenarios {
  with_two_sites(() => {
    write_settings(policy: three_of_four)
    write_file("etc/sites/cy.json", site_file("Cy", even_row("2")))
    write_file("etc/sites/di.json", site_file("Di"))
    upload("ann", 1, 1, :good)
    upload("bo", 9, 7, :short)
    _ = run_once()
    write_file("state/sites/di.json", "")
    expect printed_summary() == """
      Solar summary for 2027-03-01: 3 of 4 sites to look at

      Site  Last log    Short days  Output  Status
      bo    2027-02-22      3 of 3     42%  owner notified on 2027-03-01; no log for 7 days
      cy    -                    -       -  site rejected: "shading[0][0]": a shading fraction has to be from 0 to 1
      di    -                    -       -  history not usable: the file is damaged: must be JSON, but is empty
      ann   2027-02-28      0 of 1     94%  ok

      Short days and output (as a share of what was expected) are for the latest clear days.

      """
    expect run_command("summary --config etc --state nowhere").exit_code == 2
  })
}

test "the installer is mailed one summary a day, with the problems found" with scenarios {
  with_two_sites(() => {
    upload("ann", 9, 9, :text(log_file(19_000, 4400).cut_text("12,").0))
    _ = run_once()
    expect summaries().is_empty()

    move_clock(5h)
    expect run_once().stderr.contains(`summary sent to="office@peak.example"`)
    _ = run_once()
    expect summaries().size == 1
    expect summaries()[0].header("subject")
      == "Solar summary for 2027-03-01: 2 of 2 sites to look at"
    expect summaries()[0].contains("- ann_2027-02-20.csv: log rejected: hour 12 is missing")

    move_clock(24h)
    set_peer("smtp", :down)
    expect run_once().stderr.contains("summary deferred")
    set_peer("smtp", :ok)
    _ = run_once()
    expect summaries().size == 2
  })
}

test "a nightly run mails the summary, though it's before the summary's hour" with scenarios {
  with_two_sites(() => {
    for _ in 0..3 {
      move_clock(24h)
      expect run_once().exit_code == 0
    }

    expect summaries().size == 3
  })
}

test "whenever and however often it's run, there's a summary for each day" with scenarios {
  with_two_sites(() => {
    write_settings(summary_hour: each(0, 7, 23))
    move_clock(1h * each(0, 5, 20))
    _ = run_once()
    runs_a_day = each(1, 3)
    for _ in 0..2 {
      before = summaries().size
      for _ in 0..runs_a_day {
        move_clock(1h * (24 / runs_a_day))
        _ = run_once()
      }

      expect summaries().size == before + 1
    }
  })
}

test "a last summary's date that can't be read doesn't stop the summaries" with scenarios {
  with_two_sites(() => {
    remove_file("state/last-summary")
    write_file("state/last-summary/in-the-way", "")
    expect run_once().exit_code == 1 and summaries().size == 1
    expect summaries()[0].contains("- last-summary: date not usable")
  })
}

test "whichever file is damaged or can't be read, the summary is mailed" with scenarios {
  with_two_sites(() => {
    upload("ann", 1, 1, :good)
    _ = run_once()
    file =
      each("etc/sites/ann.json", log_path("ann", 1), "state/sites/ann.json", "state/last-summary")
    remove_file(file)
    write_file(each("{file}", "{file}/in-the-way"), "\{")
    move_clock(5h)
    _ = run_once()
    expect summaries().size == 1
    for id in ["ann", "bo"] { expect summaries()[0].contains("\n{id} ") }
  })
}

test "no odd name or reason keeps a site out of the mailed summary" with scenarios {
  with_two_sites(() => {
    odd: Text = each("a\nb", "a\r.\u{1b}b", "é".repeat(100))
    write_file("etc/sites/cy-{odd}.json", site_file("Cy"))
    write_file("etc/sites/di.json", "\{{json.quote(odd.repeat(20))}: 1}")
    write_file("uploads/{odd}.csv", "")
    move_clock(5h)
    _ = run_once()
    expect summaries().size == 1
    expect summaries()[0].header("subject")
      == "Solar summary for 2027-03-01: 4 of 4 sites to look at"
    for id in ["ann ", "bo ", "cy-", "di "] { expect summaries()[0].contains("\n{id}") }
  })
}
