// How `watch` takes up logs, tries mail again and stops.
import server/scenarios { becomes_true, set_disk_fault, set_peer, wait }
import ./helpers {
  notices_to, printed_summary, run_once, start_watching, summaries, three_of_four, upload,
  with_two_sites, write_settings,
}

test "watch reads the logs that were waiting, and then each one that arrives" with scenarios {
  with_two_sites(() => {
    write_settings(policy: three_of_four)
    upload("ann", 9, 7, :short)
    process = start_watching()
    expect becomes_true(5s, () => notices_to("ann") == 1)
    upload("bo", 9, 7, :short)
    expect becomes_true(5s, () => notices_to("bo") == 1)

    other = run_once()
    expect other.exit_code == 2 and other.stderr.contains("another run is using")
    process.signal(:term)
    expect process.wait_for_exit(1s) == 143
  })
}

test "a backlog that arrives together is judged together" with scenarios {
  with_two_sites(() => {
    write_settings(policy: three_of_four)
    process = start_watching()
    upload("ann", 9, 7, :short)
    wait(1s)
    upload("ann", 6, 6, :good)
    wait(10s)
    expect process.stderr().count("day classified") == 4 and notices_to("ann") == 0
  })
}

test "watch tries a notice again once the relay is back" with scenarios {
  with_two_sites(() => {
    write_settings(policy: three_of_four)
    process = start_watching()
    set_peer("smtp", :down)
    upload("ann", 9, 7, :short)
    wait(20m)
    expect process.stderr().count("notice deferred") == 2
    set_peer("smtp", :ok)
    wait(15m)
    expect notices_to("ann") == 1
  })
}

test "watch soon tries a deferred notice again, and a refused one at the next log" with scenarios {
  with_two_sites(() => {
    write_settings(policy: three_of_four)
    process = start_watching()
    (code, sent_by_then) = each((451, 1), (554, 0))
    set_peer("smtp", :status(code))
    upload("ann", 9, 7, :short)
    wait(1m)
    set_peer("smtp", :ok)
    wait(15m)
    expect process.stderr().count("notice sent") == sent_by_then
    upload("ann", 6, 6, :cloudy)
    wait(1m)
    expect process.stderr().count("notice sent") == 1
  })
}

test "watch mails the summary at its hour each day, even if the disk is full" with scenarios {
  with_two_sites(() => {
    _ = start_watching()
    wait(4h + 50m)
    expect summaries().is_empty()
    wait(15m)
    expect summaries().size == 1
    set_disk_fault(:full)
    wait(30h)
    expect summaries().size == 2
  })
}

test "SIGTERM waits for the relay's answer to a notice" with scenarios {
  with_two_sites(() => {
    write_settings(policy: three_of_four)
    process = start_watching()
    set_peer("smtp", :slow(20s))
    upload("ann", 9, 7, :short)
    wait(5s)
    process.signal(:term)
    expect process.wait_for_exit(1m) == 143 and notices_to("ann") == 1
    expect printed_summary().contains("owner notified")
  })
}
