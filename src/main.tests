// These tests run the real main on a simulated machine, whose date is 2027-03-01.
import server/scenarios { CommandResult, run_command, write_file }
import ./samples { even_row, settings_file, site_file }

fn with_two_sites(scene: fn()) {
  scenarios.run(main, autostart: false, () => {
    write_file("etc/settings.json", settings_file)
    write_file("etc/sites/ann.json", site_file("Ann"))
    write_file("etc/sites/bo.json", site_file("Bo"))
    scene()
  })
}

test "check counts the sites, and ignores other files" with scenarios {
  with_two_sites(() => {
    write_file(each("etc/sites/ann.json~", "etc/sites/.#ann.json"), "")
    expect run_command("check --config etc") == CommandResult { stdout: "2 of 2 sites loaded\n" }
  })
}

test "check names a site whose shading is out of range" with scenarios {
  with_two_sites(() => {
    write_file("etc/sites/bo.json", site_file("Bo", even_row("1.5")))
    expect run_command("check --config etc") == CommandResult {
      exit_code: 1,
      stdout: """
        site bo is rejected: "shading[0][0]": a shading fraction has to be from 0 to 1
        1 of 2 sites loaded

        """,
    }
  })
}

test "settings that can't be used stop the program" with scenarios {
  with_two_sites(() => {
    expect run_command("check --config nowhere").exit_code == 2
    write_file("etc/settings.json", settings_file.replace(`"clear_days": 4`, `"clear_days": 2`))
    result = run_command("check --config etc")
    expect result.exit_code == 2 and result.stderr.contains("short_days can't be above clear_days")
  })
}
