// Sensors that are stuck or dead.
import server/scenarios { move_clock }
import ../samples { flat_log, log_file }
import ./helpers {
  notices_to, printed_summary, run_once, three_of_four, upload, with_two_sites, write_settings,
}

test "a stuck sensor doesn't make a dull day a short one" with scenarios {
  with_two_sites(() => {
    write_settings(policy: three_of_four)

    // A clear sky gives about 2,400 Wh/m² at midwinter, and over 8,000 at midsummer.
    (solstice, today) = each((70, 60), (-112, -115))
    move_clock(24h * -today)
    upload("ann", solstice, solstice - 2, :text(flat_log(0, 24, 50, 500)))
    result = run_once()
    expect notices_to("ann") == 0 and not result.stderr.contains("day classified")
    expect result.exit_code == 1 and result.stderr.count("the sensor is stuck") == 3
  })
}

test "a sensor that's stuck only by day is pointed out, and the array isn't blamed" with scenarios {
  with_two_sites(() => {
    write_settings(policy: three_of_four)
    upload("ann", 3, 1, :text(flat_log(7, 17, 50, 900)))
    expect run_once().stderr.count(`verdict="too_bright"`) == 3 and notices_to("ann") == 0
    expect printed_summary().contains("reads too high")
  })
}

test "a site whose logs have gone to all zeros isn't called ok" with scenarios {
  with_two_sites(() => {
    upload("ann", 19, 19, :good)
    upload("ann", 18, 1, :text(log_file(0, 0)))
    _ = run_once()
    expect printed_summary().contains("reads no light")
  })
}
