// Getting a notice to its owner just once, whatever the relay or the disk does.
import tasks
import server/scenarios { CommandResult, read_file, run_command, set_disk_fault, set_peer }
import ./helpers {
  command, days_ago, mail_to, notices_to, printed_summary, run_once, start_relay, three_of_four,
  upload, with_two_sites, write_settings,
}

test "each owner's notice has their own name and days" with scenarios {
  with_two_sites(() => {
    write_settings(policy: three_of_four)
    upload("ann", 9, 7, :short)
    upload("bo", 5, 5, :short)
    upload("bo", 4, 4, :cloudy)
    upload("bo", 3, 3, :good)
    upload("bo", 2, 1, :short)
    _ = run_once()
    counted: List<(Text, List<Int>)> = [("Ann", [9, 8, 7]), ("Bo", [5, 3, 2, 1])]
    for (owner, ages) in counted {
      letter = copy mail_to("{owner.lower_ascii()}@example.com")[0]
      expect letter.contains("Dear {owner},")
      for age in 1..=9 { expect letter.contains("{days_ago(age)}") == ages.has(age) }
    }
  })
}

test "a notice waits for the relay, and is dropped if the system recovers first" with scenarios {
  with_two_sites(() => {
    write_settings(policy: three_of_four)
    for id in ["ann", "bo"] { upload(id, 9, 7, :short) }
    start_relay()
    set_peer("smtp", :down)
    result = run_once()
    expect result.exit_code == 1 and result.stderr.count("notice deferred") == 1
    expect result.stderr.contains(`reason="connection refused"`)

    set_peer("smtp", :ok)
    upload("bo", 6, 6, :good)
    expect run_once().exit_code == 0 and notices_to("ann") == 1 and notices_to("bo") == 0
  })
}

test "a notice that the relay turns down stays due, and the installer is told" with scenarios {
  with_two_sites(() => {
    write_settings(policy: three_of_four)
    for id in ["ann", "bo"] { upload(id, 9, 7, :short) }
    start_relay()
    (code, outcome) = each((451, "notice deferred"), (554, "notice refused"))
    set_peer("smtp", :status(code))
    result = run_once()
    expect result.exit_code == 1 and result.stderr.count(outcome) == 2
    expect printed_summary().count("not sent yet") == 2

    set_peer("smtp", :ok)
    expect run_once().stderr.count("notice sent") == 2
    expect run_once() == CommandResult {}
  })
}

test "a notice isn't sent until it can be recorded" with scenarios {
  with_two_sites(() => {
    write_settings(policy: three_of_four)
    upload("ann", 9, 7, :short)
    start_relay()
    set_peer("smtp", :down)
    _ = run_once()
    set_peer("smtp", :ok)
    set_disk_fault(:full)
    expect run_once().exit_code == 1 and notices_to("ann") == 0
    set_disk_fault(:ok)
    expect run_once().exit_code == 0 and notices_to("ann") == 1
  })
}

test "whatever fails, an owner gets one notice, or else it's marked unconfirmed" with scenarios {
  with_two_sites(() => {
    write_settings(policy: three_of_four)
    upload("ann", 9, 7, :short)
    start_relay()
    _ = simulate(() => run_once())
    _ = run_once()
    is_unconfirmed = (read_file("state/sites/ann.json") else "").contains("unconfirmed")
    expect notices_to("ann") == 1 or (notices_to("ann") == 0 and is_unconfirmed)
  })
}

test "a notice whose record fails to save stays due, even if the file was replaced" with scenarios {
  with_two_sites(() => {
    write_settings(policy: three_of_four)
    upload("ann", 9, 7, :short)
    start_relay()
    set_peer("smtp", :down)
    _ = run_once()
    set_peer("smtp", :ok)

    // This is the sync that follows the rename. The file is read before a power cut can undo that.
    unmarked = read_file("state/sites/ann.json")
    simulate(replay: "error(Disk.sync_yielding, 4, failed(other))", () => {
      expect run_once().stderr.contains("history not usable") and notices_to("ann") == 0
      expect read_file("state/sites/ann.json") == unmarked
    })

    _ = run_once()
    expect notices_to("ann") == 1
  })
}

test "whatever fails while later logs are read, a notice isn't forgotten" with scenarios {
  with_two_sites(() => {
    write_settings(policy: three_of_four)
    upload("ann", 9, 7, :short)
    expect run_once().exit_code == 0
    upload("ann", 6, 6, :short)
    _ = simulate(() => run_once())
    expect run_once().exit_code == 0 and notices_to("ann") == 1
    expect printed_summary().contains("4 of 4")
  })
}

test "two runs at once send one notice" with scenarios {
  with_two_sites(() => {
    write_settings(policy: three_of_four)
    upload("ann", 9, 7, :short)
    start_relay()
    _ = simulate(only: [], () => tasks.map_index(2, _ => run_once()))
    expect notices_to("ann") == 1
  })
}

test "half a login stops the program before it does anything" with scenarios {
  with_two_sites(() => {
    upload("ann", 5, 1, :sunny(0.5))
    variable = each("SMTP_USER=office", "SMTP_PASSWORD=hunter2")
    result = run_command("{variable} {command("once").replace("--state state", "--state new")}")
    expect result.exit_code == 2 and not result.stderr.contains("day classified")
    expect result.stderr.contains("set both SMTP_USER and SMTP_PASSWORD, or neither")
    expect run_command("summary --config etc --state new").stderr.contains("no such file or folder")
  })
}
