// These tests run the real main on a simulated machine, whose date is 2027-03-01.
import server/scenarios { CommandResult, read_file, run_command, write_file }
import ./days { Verdict }
import ./samples { even_row, log_file, settings_file, site_file }

fn with_two_sites(scene: fn()) {
  scenarios.run(main, autostart: false, () => {
    write_file("etc/settings.json", settings_file)
    write_file("etc/sites/ann.json", site_file("Ann"))
    write_file("etc/sites/bo.json", site_file("Bo"))
    write_file("uploads/README", "")
    scene()
  })
}

const folders: Str = "--config etc --uploads uploads --state state"

fn run_once() -> CommandResult { run_command("once {folders}") }

// In late February the sample array expects about 20 kWh, and its sensor about 4.3 kWh/m².
fn upload(id: Str, date: Str, verdict: Verdict) {
  produced_wh = if verdict is :good { 19_000 } else { 8000 }
  light_wh_m2 = if verdict is :cloudy { 1500 } else { 4400 }
  write_file("uploads/{id}_2027-{date}.csv", log_file(produced_wh, light_wh_m2))
}

test "check counts the sites, and ignores other files" with scenarios {
  with_two_sites(() => {
    write_file(each("etc/sites/ann.json~", "etc/sites/.#ann.json"), "")
    expect run_command("check --config etc") == CommandResult { stdout: "2 of 2 sites loaded\n" }
  })
}

test "check names a site whose shading is out of range" with scenarios {
  with_two_sites(() => {
    write_file("etc/sites/bo.json", site_file("Bo", even_row("1.5")))
    expect run_command("check --config etc") == CommandResult {
      exit_code: 1,
      stdout: """
        site bo is rejected: "shading[0][0]": a shading fraction has to be from 0 to 1
        1 of 2 sites loaded

        """,
    }
  })
}

test "settings that can't be used stop the program" with scenarios {
  with_two_sites(() => {
    expect run_command("check --config nowhere").exit_code == 2
    write_file("etc/settings.json", settings_file.replace(`"clear_days": 4`, `"clear_days": 2`))
    result = run_command("check --config etc")
    expect result.exit_code == 2 and result.stderr.contains("short_days can't be above clear_days")
  })
}

test "each log is classified once, and again if it's replaced" with scenarios {
  with_two_sites(() => {
    upload("ann", "02-20", :short)
    upload("ann", "02-21", :cloudy)
    first = run_once()
    expect first.exit_code == 0
    expect first.stderr.contains(`site="ann" date="2027-02-20" verdict="short" produced_wh=8000`)
    expect first.stderr.contains(`site="ann" date="2027-02-21" verdict="cloudy"`)
    expect run_once() == CommandResult {}

    upload("ann", "02-20", :good)
    again = run_once().stderr
    expect again.contains(`date="2027-02-20" verdict="good"`) and not again.contains("02-21")
  })
}

test "a fully shaded site expects nothing" with scenarios {
  with_two_sites(() => {
    write_file("etc/sites/ann.json", site_file("Ann", even_row("1")))
    write_file("uploads/ann_2027-02-20.csv", log_file(0, 4400))
    expect run_once().stderr.contains(`verdict="dark" produced_wh=0 expected_wh=0`)
  })
}

test "a log that can't be used is reported, and doesn't hold up the others" with scenarios {
  with_two_sites(() => {
    write_file("uploads/ann_2027-02-20.csv", log_file(19_000, 4400).cut_text("12,").0)
    write_file("uploads/ann.csv", "")
    upload("ann", "03-02", :good)
    upload("ann", "02-21", :good)
    result = run_once()
    expect result.exit_code == 1 and result.stderr.count("day classified") == 1
    for reason in ["hour 12 is missing", "its name isn't", "in the future"] {
      expect result.stderr.contains(reason)
    }
  })
}

test "logs wait for a site that's missing or rejected" with scenarios {
  with_two_sites(() => {
    upload("cy", "02-20", :good)
    expect run_once().stderr.contains("there's no such site")
    write_file("etc/sites/cy.json", site_file("Cy", even_row("-1")))
    expect run_once().stderr.contains("the site's file is rejected")
    write_file("etc/sites/cy.json", site_file("Cy"))
    expect run_once().stderr.contains(`site="cy" date="2027-02-20" verdict="good"`)
  })
}

test "a damaged history is reported and left as it is" with scenarios {
  with_two_sites(() => {
    write_file("state/sites/ann.json", "\{")
    for id in ["ann", "bo"] { upload(id, "02-20", :good) }
    result = run_once()
    expect result.exit_code == 1 and result.stderr.contains("its history is damaged")
    expect result.stderr.contains(`site="bo"`) and read_file("state/sites/ann.json") == "\{"
  })
}
