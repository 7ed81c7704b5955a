// SIGHUP, and reloads that fail.
import json
import sim
import server/scenarios { becomes_true, remove_file, set_peer, wait, write_file }
import ../samples { even_row, site_file }
import ./helpers {
  classified, notices_to, pause, printed_summary, start_relay, start_watching, summaries,
  three_of_four, upload, with_two_sites, write_settings,
}

test "SIGHUP takes up a new site, and keeps the old settings if the new are bad" with scenarios {
  with_two_sites(() => {
    write_settings(policy: three_of_four)
    process = start_watching()
    upload("cy", 9, 7, :short)
    write_file("etc/sites/cy.json", site_file("Cy"))
    wait(10s)
    expect notices_to("cy") == 0
    process.signal(:hup)
    expect becomes_true(5s, () => notices_to("cy") == 1)

    write_file("etc/settings.json", "")
    process.signal(:hup)
    upload("ann", 9, 7, :short)
    expect becomes_true(5s, () => process.stderr().count(`site="ann"`) == 3)
    wait(1m)
    expect process.stderr().contains("reload failed") and notices_to("ann") == 0
  })
}

test "SIGHUP takes up a new pause, and the removal of one" with scenarios {
  with_two_sites(() => {
    process = start_watching()
    write_settings(pauses: [pause(9, -1)])
    process.signal(:hup)
    wait(5s)
    upload("ann", 5, 1, :sunny(0.03))
    wait(1m)
    expect process.stderr().count(`verdict="paused"`) == 5 and notices_to("ann") == 0

    write_settings()
    wait(1m)
    expect notices_to("ann") == 0
    process.signal(:hup)
    expect becomes_true(5s, () => notices_to("ann") == 1)
  })
}

test "a pause holds a notice about a log that was waiting when SIGHUP came" with scenarios {
  with_two_sites(() => {
    upload("ann", 5, 2, :sunny(0.5))
    process = start_watching()
    wait(10s)
    upload("ann", 1, 1, :sunny(0.5))
    wait(500ms)
    write_settings(pauses: [pause(10, 0)])
    process.signal(:hup)
    wait(2m)
    expect notices_to("ann") == 0 and printed_summary().contains("notice held: snow")
  })
}

test "a pause holds a notice about a log that follows SIGHUP on a busy night" with scenarios {
  with_two_sites(() => {
    upload("ann", 5, 2, :sunny(0.5))
    process = start_watching()
    for second in 0..90 {
      upload("bo", 1, 1, :good)
      if second == 5 {
        write_settings(pauses: [pause(10, 0)])
        process.signal(:hup)
      }

      if second == 15 { upload("ann", 1, 1, :sunny(0.5)) }
      wait(1s)
    }

    expect notices_to("ann") == 0 and printed_summary().contains("notice held: snow")
  })
}

test "whenever SIGHUP comes, no notice begins under the old config, and none is lost"
    with scenarios {
  with_two_sites(() => {
    sim.set_max_delay(0ms)  // So the relay has each notice as soon as it has begun.
    ids: List<Text> = ["ann", "bo", "cy", "di", "ed", "flo"]
    paused: List<Text> = ["ann", "bo", "di", "ed"]
    for id in ids { write_file("etc/sites/{id}.json", site_file(id)) }
    start_relay()
    set_peer("smtp", :slow(1s))

    // Three notices are due at the start, and the logs for three more come one after another.
    for id in ids[..3] { upload(id, 5, 1, :sunny(0.5)) }
    process = start_watching()
    wait(250ms)
    signal_at = each(0..24)
    var begun = List<Int>()
    for tick in 0..24 {
      if tick is 4 | 7 | 9 { upload(ids[tick / 3 + 2], 5, 1, :sunny(0.5)) }

      if tick == signal_at {
        write_settings(pauses: [pause(10, 0, sites: json.encode(paused))])
        process.signal(:hup)
        begun = paused.map(id => notices_to(id))
      }

      wait(500ms)
    }

    wait(2m)
    expect paused.map(id => notices_to(id)) == begun
    expect notices_to("cy") == 1 and notices_to("flo") == 1
    expect process.stderr().count("day classified") == 30
  })
}

test "logs on either side of SIGHUP are judged together" with scenarios {
  with_two_sites(() => {
    process = start_watching()

    // The signal finds it waiting for quiet, or else busy with Bo's notice.
    if each(false, true) {
      set_peer("smtp", :slow(each(3s, 4s)))
      upload("bo", 5, 1, :sunny(0.5))
    }

    wait(3s)
    for age in reverse 1..=10 {
      upload("ann", age, age, :sunny(if age >= 6 { 0.5 } else { 1.0 }))
      if age == 6 { process.signal(:hup) }
      wait(500ms)
    }

    wait(2m)
    expect process.stderr().count(`site="ann"`) == 10 and notices_to("ann") == 0
    expect process.stderr().contains("reloaded")
  })
}

test "after a failed reload, notices wait and the summary says why" with scenarios {
  with_two_sites(() => {
    upload("ann", 5, 2, :sunny(0.5))
    process = start_watching()
    write_settings(pauses: [`{"from": "2027-02-19", "through": "2027-3-1", "reason": "snow"}`])
    process.signal(:hup)
    wait(10s)
    upload("ann", 1, 1, :sunny(0.5))
    wait(30h)
    expect process.stderr().contains(classified("ann", 1, :short)) and notices_to("ann") == 0
    expect summaries().size == 2
    for summary in summaries() {
      expect summary.contains("reload failed") and summary.contains("notices are waiting")
      expect summary.contains("pauses[0].through")
      expect summary.contains("notice due, but not sent yet")
    }

    write_settings()
    process.signal(:hup)
    expect becomes_true(5s, () => notices_to("ann") == 1)
    wait(24h)
    expect notices_to("ann") == 1 and summaries().size == 3
    expect not summaries()[2].contains("Problems")
  })
}

test "a rejected site, or an unknown name in a pause, doesn't make a reload fail" with scenarios {
  with_two_sites(() => {
    upload("ann", 5, 2, :sunny(0.5))
    process = start_watching()
    wait(10s)
    write_file("etc/sites/bo.json", site_file("Bo", even_row("1.5")))
    write_settings(pauses: [pause(10, 0, sites: `["nobody"]`)])
    process.signal(:hup)
    wait(10s)
    for words in ["reloaded", "site rejected", "not paused"] {
      expect process.stderr().contains(words)
    }

    expect not process.stderr().contains("reload failed") and notices_to("ann") == 0
    upload("ann", 1, 1, :sunny(0.5))
    wait(1m)
    expect notices_to("ann") == 1
  })
}

test "settings that are mended after a failed reload still need SIGHUP" with scenarios {
  with_two_sites(() => {
    upload("ann", 5, 2, :sunny(0.5))
    process = start_watching()
    write_file("etc/settings.json", "")
    process.signal(:hup)
    expect becomes_true(5s, () => process.stderr().contains("reload failed"))

    write_settings()
    upload("ann", 1, 1, :sunny(0.5))
    wait(1h)
    expect notices_to("ann") == 0 and printed_summary().contains("notice due, but not sent yet")
    expect not printed_summary().contains("reload")

    process.signal(:hup)
    wait(1m)
    expect notices_to("ann") == 1
  })
}

// What may happen while `watch` runs. A change to the config is followed by SIGHUP.
type Event = bad_settings | no_settings | sound_config | new_fault | outage | next_day

fn write_sound_config(ids: [Text]) {
  write_settings()
  for id in ids { write_file("etc/sites/{id}.json", site_file(id)) }
}

test "notices wait, and each summary says so, just while the last reload has failed" (
  drawn: [Event; 6],
) with scenarios {
  with_two_sites(() => {
    ids = List.filled_by(drawn.size, at => "site{at}")
    write_sound_config(ids)
    process = start_watching()
    var has_failed = false, faulty = List<Text>(), told = List<Text>()
    for at, event in drawn {
      earlier = summaries().size
      match event {
        :bad_settings => write_file("etc/settings.json", `{"pauses": 1}`)
        :no_settings => {
          write_settings()
          remove_file("etc/settings.json")
        }
        :sound_config => write_sound_config(ids)
        :new_fault | :outage => {
          if event is :outage { set_peer("smtp", :down, optional: true) }
          upload(ids[at], 5, 1, :sunny(0.5))
          faulty.push(ids[at])
        }
        :next_day => wait(24h)
      }

      if event is :bad_settings | :no_settings | :sound_config {
        process.signal(:hup)
        has_failed = event is not :sound_config
      }

      // After an outage, a notice is left to be tried again, whatever has happened by then.
      wait(10s)
      if event is :outage {
        set_peer("smtp", :ok, optional: true)
      } else {
        wait(16m)
        if not has_failed { told = faulty }
      }

      for id in ids {
        expect notices_to(id) == if told.has(id) { 1 } else { 0 }
      }

      expect event is not :next_day or summaries().size == earlier + 1
      for summary in summaries()[earlier..] {
        expect summary.contains("notices are waiting") == has_failed
        expect summary.contains("settings.json") == has_failed
      }
    }

    expect process.stderr().count("day classified") == 5 * faulty.size
  })
}
