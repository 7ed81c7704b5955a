// `keep_days`, which has old logs skipped and old days forgotten.
import server/scenarios {
  CommandResult, becomes_true, count_files_containing, move_clock, read_file, remove_file,
  run_command, set_disk_fault, set_peer, wait, write_file,
}
import ../samples { site_file }
import ../site
import ./helpers {
  classified, command, day_rows, days_ago, log_path, mail_to, notices_to, older_history,
  printed_summary, run_check, run_days, run_once, save_days, start_relay, start_watching, upload,
  with_two_sites, write_settings,
}

test "keep_days has to be a whole number, and at least recent_days" with scenarios {
  with_two_sites(() => {
    (keep_days, policy, exit_code) = each(
      ("45", "", 0),
      ("44", "", 2),
      ("0", "", 2),
      ("-60", "", 2),
      ("45.5", "", 2),
      (`"sixty"`, "", 2),
      ("null", "", 0),
      ("60", `"recent_days": 90`, 2),
      ("90", `"recent_days": 90`, 0),
      ("10", `"recent_days": 10`, 0),
    )
    write_settings(policy: policy, keep_days: keep_days)
    result = run_check()
    expect result.exit_code == exit_code
    expect result.stderr.contains("keep_days") == (exit_code == 2)
  })
}

test "a new site's old logs are skipped, and the rest may bring a notice" with scenarios {
  with_two_sites(() => {
    write_settings(keep_days: "45")
    array = site.parse(site_file("Ann"), -7.0)
    for age in 40..=50 {
      expected_wh = array.clear_day(-7.0, days_ago(age)).expected_wh()
      upload("ann", age, age, :produced(expected_wh - 10_000))
    }

    result = run_once()
    expect result.exit_code == 0 and result.stderr.count("day classified") == 5
    expect notices_to("ann") == 1
    letter = copy mail_to("ann@example.com")[0]
    expect letter.contains("short by 50.0 kWh")
    for age in 40..=50 {
      expect result.stderr.contains("{days_ago(age)}") == (age < 45)
      expect letter.contains("\n{days_ago(age)} ") == (age < 45)
    }
  })
}

test "a new site whose logs are all too old has no logs yet, and is one to look at" with scenarios {
  with_two_sites(() => {
    remove_file("etc/sites/bo.json")
    write_settings(keep_days: "45")
    upload("ann", 50, 45, :sunny(0.5))
    expect run_once() == CommandResult {}
    expect printed_summary().contains("  no logs yet\n")
    expect printed_summary().contains("1 of 1 site to look at")
  })
}

test "an old log is still a problem if its site isn't loaded" with scenarios {
  with_two_sites(() => {
    write_settings(keep_days: "45")
    write_file("etc/sites/bo.json", "")
    for id in ["ann", "bo", "cy"] { upload(id, 45, 45, :text("nonsense")) }
    result = run_once()
    expect result.exit_code == 1 and not result.stderr.contains("ann")
    expect result.stderr.contains(`logs not read subject="bo"`)
    expect result.stderr.contains(`logs not read subject="cy"`)
  })
}

test "watch says nothing of an old log that arrives" with scenarios {
  with_two_sites(() => {
    write_settings(keep_days: "45")
    process = start_watching()
    wait(1m)
    before = process.stderr()
    write_file("state/sites/bo.json", "\{")
    upload("ann", 45, 45, :produced(20_000))
    for id in ["ann", "bo"] { upload(id, 46, 46, :text("nonsense")) }
    wait(1m)
    expect process.stderr() == before and read_file("state/sites/ann.json") is none
  })
}

fn all_rows(id: Str) -> List<Text> { day_rows("{id} --from {days_ago(400)}") }

fn first_row_is(id: Str, age: Int) -> Bool { all_rows(id)[0].starts_with("{days_ago(age)}") }

// Reads days 62 to 1, and then sets `keep_days` to 60. Only day 60 has 19,876 Wh.
fn read_62_days() {
  upload("ann", 62, 1, :produced(20_000))
  upload("ann", 60, 60, :produced(19_876))
  expect run_once().stderr.count("day classified") == 62
  write_settings(keep_days: "60")
}

test "once forgets the old days, and leaves their logs" with scenarios {
  with_two_sites(() => {
    read_62_days()
    summary = printed_summary()
    expect run_check().exit_code == 0
    expect all_rows("ann").size == 63 and count_files_containing("19876") == 1

    expect run_once() == CommandResult {}
    expect all_rows("ann").size == 60 and first_row_is("ann", 59)
    expect count_files_containing("19876") == 0 and printed_summary() == summary
    for age in 1..=62 { expect read_file(log_path("ann", age)) is not none }
    expect read_file("state/sites/bo.json") is none
  })
}

test "a forgotten day's log is skipped, even if it's touched or damaged" with scenarios {
  with_two_sites(() => {
    read_62_days()
    _ = run_once()
    upload("ann", 61, 61, :produced(20_000))
    upload("ann", 70, 70, :text("nonsense"))
    expect run_once() == CommandResult {}

    upload("ann", 59, 59, :text("nonsense"))
    result = run_once()
    expect result.exit_code == 1 and result.stderr.count("log rejected") == 1
  })
}

test "raising or removing keep_days has the logs read again" with scenarios {
  with_two_sites(() => {
    read_62_days()
    _ = run_once()
    oldest = each(61, 62)
    if oldest == 61 { write_settings(keep_days: "62") } else { write_settings() }
    logged = run_once().stderr
    expect logged.count("day classified") == oldest - 59 and all_rows("ann").size == oldest + 1
    for age in 60..=oldest { expect logged.contains(classified("ann", age, :good)) }
  })
}

test "a silent site keeps its newest day, until it has a newer one" with scenarios {
  with_two_sites(() => {
    upload("ann", 100, 98, :produced(20_000))
    _ = run_once()
    write_settings(keep_days: "60")
    expect run_once() == CommandResult {}
    expect first_row_is("ann", 98) and all_rows("ann").count(row => row.ends_with("no log")) == 98
    expect run_days("ann").stdout.contains("Status: no recent clear day; no log for 98 days\n")

    upload("ann", 1, 1, :produced(20_000))
    expect run_once().exit_code == 0 and all_rows("ann").size == 2
    expect run_days("ann").stdout.contains("Status: ok\n")
  })
}

test "SIGHUP forgets days, but not of a site that's damaged or isn't loaded" with scenarios {
  with_two_sites(() => {
    for id in ["ann", "bo", "cy", "di"] {
      write_file("etc/sites/{id}.json", site_file(id))
      save_days(id, 62, 1, 20_000)
    }

    process = start_watching()
    wait(1m)
    whole = read_file("state/sites/ann.json") else panic("it has been saved")
    half = whole.first_bytes(whole.size / 2)
    write_file("state/sites/ann.json", half)
    remove_file("etc/sites/bo.json")
    write_file("etc/sites/cy.json", "")
    write_settings(keep_days: "60")
    process.signal(:hup)
    expect becomes_true(5s, () => first_row_is("di", 59))
    expect read_file("state/sites/ann.json") == "{half}"
    expect read_file("state/sites/bo.json") == whole and read_file("state/sites/cy.json") == whole
  })
}

test "watch forgets days as it starts and at each summary hour, with no relay" with scenarios {
  with_two_sites(() => {
    write_settings(keep_days: "60")
    save_days("ann", 62, 1, 10_000)
    save_days("bo", 62, 1, 20_000)
    start_relay()
    is_down = each(true, false)
    if is_down { set_peer("smtp", :down) }
    _ = start_watching()
    expect becomes_true(5s, () => first_row_is("ann", 59) and first_row_is("bo", 59))
    wait(29h + 1m)
    expect first_row_is("ann", 58) and first_row_is("bo", 58)
  })
}

test "days are forgotten even if the upload folder is gone" with scenarios {
  with_two_sites(() => {
    write_settings(keep_days: "60")
    save_days("ann", 62, 1, 20_000)
    result = run_command(command("once").replace("--uploads uploads", "--uploads nowhere"))
    expect result.exit_code == 1 and first_row_is("ann", 59)
  })
}

test "days that can't be forgotten are a problem, and watch tries again" with scenarios {
  with_two_sites(() => {
    write_settings(keep_days: "60")
    save_days("ann", 62, 1, 20_000)
    set_disk_fault(:full)
    process = start_watching()
    expect becomes_true(5s, () => process.stderr().contains(`days not forgotten subject="ann"`))
    set_disk_fault(:ok)
    wait(16m)
    expect first_row_is("ann", 59)
  })
}

// Days 70 to 66 bring a notice at the time. Day 65 has this share of its expected energy, and day
// 64 is short again. Then a `keep_days` of 45 forgets all but that one.
fn forget_an_episode(day_65_health: F64) {
  move_clock(24h * -63)
  upload("ann", 70, 66, :sunny(0.5))
  expect run_once().exit_code == 0 and notices_to("ann") == 1
  upload("ann", 65, 65, :sunny(day_65_health))
  upload("ann", 64, 64, :sunny(0.5))
  _ = run_once()

  move_clock(24h * 63)
  summary = printed_summary()
  write_settings(keep_days: "45")
  expect run_once().exit_code == 0 and first_row_is("ann", 64) and printed_summary() == summary
}

test "an episode goes on after its days are forgotten, unless one was a recovery" with scenarios {
  with_two_sites(() => {
    (health, notices) = each((0.5, 1), (0.76, 1), (1.0, 2))
    forget_an_episode(day_65_health: health)
    upload("ann", 9, 5, :sunny(0.5))
    for _ in 0..2 {
      expect run_once().exit_code == 0 and notices_to("ann") == notices
    }

    expect first_row_is("ann", 9) and printed_summary().contains("owner notified")

    upload("ann", 4, 0, :sunny(0.5))
    expect run_once().exit_code == 0 and notices_to("ann") == notices
  })
}

test "a later recovery ends an episode whose days are forgotten" with scenarios {
  with_two_sites(() => {
    forget_an_episode(day_65_health: 0.5)
    upload("ann", 6, 6, :sunny(1.0))
    upload("ann", 5, 1, :sunny(0.5))
    expect run_once().exit_code == 0 and notices_to("ann") == 2
  })
}

test "with keep_days, a history that has lost its notice's day is still damaged" with scenarios {
  with_two_sites(() => {
    damaged = older_history(13_000).replace(`counted":"2027`, `counted":"2026`)
    write_file("state/sites/ann.json", damaged)
    write_settings(policy: `"recent_days": 10`, keep_days: "10")
    expect run_once().exit_code == 1 and read_file("state/sites/ann.json") == damaged
  })
}

test "a looser policy makes no recovery of a forgotten day that's read again" with scenarios {
  with_two_sites(() => {
    forget_an_episode(day_65_health: 0.76)
    upload("ann", 5, 1, :sunny(0.5))
    for keep_days in ["45", "90", "45", "90"] {
      write_settings(policy: `"recovery_percent": 70`, keep_days: keep_days)
      expect run_once().exit_code == 0 and notices_to("ann") == 1
      expect first_row_is("ann", if keep_days == "90" { 70 } else { 5 })
    }

    // As with any day, a log that's touched is judged afresh.
    upload("ann", 65, 65, :sunny(0.76))
    expect run_once().exit_code == 0 and notices_to("ann") == 2
  })
}

test "a log that was skipped may be a recovery once keep_days is raised" with scenarios {
  with_two_sites(() => {
    forget_an_episode(day_65_health: 0.5)
    age = each(65, 60)
    upload("ann", age, age, :sunny(1.0))
    upload("ann", 5, 1, :sunny(0.5))
    expect run_once().exit_code == 0 and notices_to("ann") == 1
    write_settings(keep_days: "90")
    expect run_once().exit_code == 0 and notices_to("ann") == 2
  })
}

test "a forgotten recovery stands when its log is read again" with scenarios {
  with_two_sites(() => {
    forget_an_episode(day_65_health: 1.0)

    // The array has since been enlarged, so none of its old logs measures up.
    write_file("etc/sites/ann.json", site_file("Ann").replace("4000", "8000"))
    write_settings(keep_days: "90")
    expect run_once().stderr.count(`verdict="short"`) == 6
    expect all_rows("ann")[5].ends_with("recovery")
    expect not printed_summary().contains("owner notified")
  })
}

test "whatever fails while days are forgotten, the next run finishes the job" with scenarios {
  with_two_sites(() => {
    save_days("ann", 62, 61, 19_876)
    save_days("ann", 5, 1, 10_000)
    expect run_once().exit_code == 0 and notices_to("ann") == 1
    write_settings(keep_days: "60")
    _ = simulate(() => run_once())
    expect run_once().exit_code == 0 and notices_to("ann") == 1
    expect count_files_containing("19876") == 0 and all_rows("ann").size == 6
  })
}

test "a save that was cut short leaves no old figures behind" with scenarios {
  with_two_sites(() => {
    upload("ann", 62, 62, :produced(19_876))
    upload("ann", 61, 61, :produced(20_000))
    _ = simulate(() => run_once())
    write_settings(keep_days: "60")
    expect run_once().exit_code == 0

    // If only the older log could be read, that day is the site's newest.
    saved = all_rows("ann").filter(row => not row.ends_with("no log"))
    is_newest = saved.size == 1 and first_row_is("ann", 62)
    expect count_files_containing("19876") == if is_newest { 1 } else { 0 }
  })
}

test "no history is taken for an unfinished save, whatever its site's name" with scenarios {
  with_two_sites(() => {
    write_settings(keep_days: "60")
    ids: List<Text> = ["tmp", "ann.tmp", "partial-tree-of-ann", "ann.json.05c570afb25af3dc.saving~"]
    for id in ids { save_days(id, 62, 61, 19_876) }
    expect run_once().exit_code == 0 and count_files_containing("19876") == ids.size
  })
}
