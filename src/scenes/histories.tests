// Saved histories that are damaged, that an earlier release wrote, or whose names look alike.
import server/scenarios { CommandResult, read_file, write_file }
import ../samples { log_file, site_file }
import ./helpers {
  notices_to, older_history, printed_summary, run_once, three_of_four, upload, with_two_sites,
  write_settings,
}

test "a damaged history is reported and left as it is" with scenarios {
  with_two_sites(() => {
    write_file("state/sites/ann.json", "\{")
    for id in ["ann", "bo"] { upload(id, 9, 9, :good) }
    result = run_once()
    expect result.exit_code == 1 and result.stderr.contains("the file is damaged")
    expect result.stderr.contains(`site="bo"`) and read_file("state/sites/ann.json") == "\{"
  })
}

test "a history that's been cut down but is still JSON causes no second notice" with scenarios {
  with_two_sites(() => {
    write_settings(policy: three_of_four)
    upload("ann", 9, 7, :short)
    expect run_once().exit_code == 0 and notices_to("ann") == 1
    whole = read_file("state/sites/ann.json") else panic("it has been saved")
    damaged: Text = each(
      `{}`,
      `{"days":[]}`,
      `{"days":null}`,
      whole.replace(`"notice"`, `"notise"`),
      whole.replace(`"days"`, `"dais"`),
      whole.replace(`"last_day_counted":"2027`, `"last_day_counted":"2026`),
    )
    write_file("state/sites/ann.json", damaged)
    upload("ann", 6, 6, :short)
    result = run_once()
    expect notices_to("ann") == 1 and read_file("state/sites/ann.json") == damaged
    expect result.exit_code == 1 and result.stderr.contains("the file is damaged")
    expect printed_summary().contains("history not usable")

    write_file("state/sites/ann.json", whole)
    expect run_once().exit_code == 0 and notices_to("ann") == 1
  })
}

test "one site's trouble is reported, and doesn't hold up the next one's notice" with scenarios {
  with_two_sites(() => {
    write_settings(policy: three_of_four)
    (file, problem) =
      each(("state/sites/ann.json", "history not usable"), ("etc/sites/ann.json", "site rejected"))
    write_file("{file}", "\{")
    upload("bo", 9, 7, :short)
    result = run_once()
    expect result.exit_code == 1 and result.stderr.contains(problem) and notices_to("bo") == 1
  })
}

test "an older history keeps its notice, and its days follow the present policy" with scenarios {
  with_two_sites(() => {
    (produced_wh, notices) = each((15_200, 0), (17_000, 1))
    write_file("state/sites/ann.json", older_history(produced_wh))
    expect run_once().exit_code == 0 and notices_to("ann") == 0
    upload("ann", 9, 9, :sunny(0.65))
    expect run_once().exit_code == 0 and notices_to("ann") == notices

    // That still holds now that the history has been saved again.
    write_settings(policy: `"recovery_percent": 76`)
    expect run_once().exit_code == 0 and notices_to("ann") == 1
  })
}

test "a day that was saved without light_yield_wh is a recovery just if it was" with scenarios {
  with_two_sites(() => {
    was_recovery = each(true, false)
    figures = `"produced_wh":17000,`
    saved = older_history(17_000).replace(figures, "{figures}\"was_recovery\":{was_recovery},")
    write_file("state/sites/ann.json", saved)
    upload("ann", 9, 9, :sunny(0.65))
    for _ in 0..2 {
      expect run_once().exit_code == 0 and notices_to("ann") == if was_recovery { 1 } else { 0 }
    }
  })
}

test "sites with names that look alike each have their own logs and notice" with scenarios {
  with_two_sites(() => {
    owners: List<(Text, Text)> = [
      ("elm.12", "cy"),
      ("elm-12", "di"),
      ("elm_12", "ed"),
      ("Elm-12", "flo"),
    ]
    for (id, owner) in owners {
      write_file("etc/sites/{id}.json", site_file(owner))
      upload(id, 5, 1, :text(log_file(6000, 4400)))
    }

    first = run_once()
    expect first.exit_code == 0 and run_once() == CommandResult {}
    for (id, owner) in owners {
      expect notices_to(owner) == 1 and first.stderr.count("site=\"{id}\"") == 5
    }
  })
}
