// Which logs are read, when they're read again, and which are rejected.
import server/scenarios { CommandResult, move_clock, read_file, remove_file, write_file }
import ../samples { even_row, flat_log, log_file, log_text, site_file }
import ./helpers {
  Log, classified, days_ago, days_listed, log_path, mail_to, notices_to, run_once, summaries,
  upload, with_two_sites,
}

test "each log is classified once, and again if it's replaced" with scenarios {
  with_two_sites(() => {
    upload("ann", 9, 9, :short)
    upload("ann", 8, 8, :cloudy)
    first = run_once()
    expect first.exit_code == 0
    expect first.stderr.contains(classified("ann", 9, :short) + " produced_wh=8000")
    expect first.stderr.contains(classified("ann", 8, :cloudy))
    expect run_once() == CommandResult {}

    upload("ann", 9, 9, :good)
    again = run_once().stderr
    expect again.contains(classified("ann", 9, :good)) and not again.contains("{days_ago(8)}")
  })
}

test "a log is read again if it's replaced by one of the same size" with scenarios {
  with_two_sites(() => {
    upload("ann", 9, 9, :text(log_file(10_000, 4400)))
    expect run_once().stderr.contains(`verdict="short"`)
    upload("ann", 9, 9, :text(log_file(19_000, 4400)))
    expect run_once().stderr.contains(`verdict="good"`)
  })
}

test "a rejected log doesn't replace the day that was read before" with scenarios {
  with_two_sites(() => {
    upload("ann", 1, 1, :good)
    _ = run_once()
    saved = read_file("state/sites/ann.json")
    short = log_file(8000, 4400)
    damaged: Text =
      each("{short.cut_text("12,").0}", short + "\n".repeat(1 << 20), flat_log(0, 24, 50, 500))
    upload("ann", 1, 1, :text(damaged))
    expect run_once().stderr.contains("log rejected") and read_file("state/sites/ann.json") == saved
  })
}

test "today is the installer's date, and not UTC's" with scenarios {
  with_two_sites(() => {
    move_clock(20h)  // It's 22:00 on the first in Denver, and the second in UTC.
    upload("ann", 0, -1, :good)
    logged = run_once().stderr
    expect logged.contains(classified("ann", 0, :good))
    expect logged.contains(`subject="ann_2027-03-02.csv" reason="its date is in the future"`)
  })
}

test "a log that can't be used is reported, and doesn't hold up the others" with scenarios {
  with_two_sites(() => {
    upload("ann", 9, 9, :text(log_file(19_000, 4400).cut_text("12,").0))
    write_file("uploads/ann.csv", "")
    upload("ann", -1, -1, :good)
    upload("ann", 8, 8, :good)
    result = run_once()
    expect result.exit_code == 1 and result.stderr.count("day classified") == 1
    for reason in ["hour 12 is missing", "its name isn't", "in the future"] {
      expect result.stderr.contains(reason)
    }
  })
}

test "a logger's code for a missing reading isn't blamed on the array" with scenarios {
  with_two_sites(() => {
    for age in 1..=5 {
      sound = Log.sunny(1.0).text_on(days_ago(age))
      log = log_text(hour => {
        [_, energy, light] = sound.lines()[hour + 1].split(',').list() else panic("it's a row")
        "{if hour is 10..=12 { "-99" } else { energy }},{light}"
      })

      upload("ann", age, age, :text(log))
    }

    move_clock(5h)
    result = run_once()
    expect notices_to("ann") == 0
    expect result.exit_code == 1 and not result.stderr.contains("day classified")
    for age in 1..=5 {
      expect summaries()[0].contains("- ann_{days_ago(age)}.csv: log rejected")
    }
  })
}

test "logs wait for a site that's missing or rejected" with scenarios {
  with_two_sites(() => {
    upload("cy", 9, 9, :good)
    expect run_once().stderr.contains("there's no such site")
    write_file("etc/sites/cy.json", site_file("Cy", even_row("-1")))
    expect run_once().stderr.contains("the site's file is rejected")
    write_file("etc/sites/cy.json", site_file("Cy"))
    expect run_once().stderr.contains(classified("cy", 9, :good))
  })
}

test "a day still counts after its log is deleted" with scenarios {
  with_two_sites(() => {
    upload("ann", 5, 2, :sunny(0.5))
    expect run_once().exit_code == 0 and notices_to("ann") == 0
    for age in 2..=5 { remove_file(log_path("ann", age)) }
    upload("ann", 1, 1, :sunny(0.5))
    expect run_once().exit_code == 0 and notices_to("ann") == 1
    expect days_listed(mail_to("ann@example.com")[0]) == [5, 4, 3, 2, 1]
  })
}
