// Loading the settings and the sites, and what `check` says of them.
import server/scenarios { CommandResult, remove_file, run_command, write_file }
import ../samples { even_row, site_file }
import ./helpers { run_check, with_two_sites, write_settings }

test "check counts the sites, and ignores other files" with scenarios {
  with_two_sites(() => {
    write_file(each("etc/sites/ann.json~", "etc/sites/.#ann.json"), "")
    expect run_check() == CommandResult { stdout: "2 of 2 sites loaded\n" }
  })
}

test "check names a site whose shading is out of range" with scenarios {
  with_two_sites(() => {
    write_file("etc/sites/bo.json", site_file("Bo", even_row("1.5")))
    expect run_check() == CommandResult {
      exit_code: 1,
      stdout: """
        site bo is rejected: "shading[0][0]": a shading fraction has to be from 0 to 1
        1 of 2 sites loaded

        """,
    }
  })
}

test "settings that can't be used stop the program" with scenarios {
  with_two_sites(() => {
    expect run_command("check --config nowhere").exit_code == 2
    write_settings(policy: `"short_days": 3, "clear_days": 2`)
    result = run_check()
    expect result.exit_code == 2 and result.stderr.contains("short_days can't be above clear_days")
  })
}

test "check names a recovery_percent that's out of range" with scenarios {
  with_two_sites(() => {
    (percent, exit_code) = each((0, 2), (1, 0), (100, 0), (101, 2))
    write_settings(policy: "\"recovery_percent\": {percent}")
    result = run_check()
    expect result.exit_code == exit_code
    expect result.stderr.contains("recovery_percent") == (exit_code == 2)
  })
}

test "a site may be up to four hours from the installer's time zone" with scenarios {
  with_two_sites(() => {
    (longitude, exit_code) = each(("60", 0), ("-60", 0), ("60.1", 1), ("-60.1", 1))
    write_settings(utc_offset_hours: 0.0)
    write_file("etc/sites/ann.json", site_file("Ann").replace("-105.0", longitude))
    remove_file("etc/sites/bo.json")
    result = run_check()
    expect result.exit_code == exit_code
    expect result.stdout.contains("west is negative") == (exit_code == 1)
  })
}
