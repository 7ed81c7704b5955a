import ./days { Day, Policy, Verdict }
import ./history { Delivery, History, Notice }
import ./samples { on }

const two_short = Policy { short_days: 2 }

// Returns a history that has a day for each verdict, from the first of March.
fn history_of(verdicts: [Verdict]) -> History {
  var past = History.new()
  for index, verdict in verdicts {
    past.record(Day {
      date: on("2027-03-0{index + 1}"),
      produced_wh: if verdict is :good { 1000 } else { 400 },
      expected_wh: 1000,
      light_wh_m2: match verdict {
        :cloudy => 50
        :too_bright => 12_000
        else => 5000
      },
      clear_sky_wh_m2: 5000,
    })
  }

  past
}

fn notified(verdicts: [Verdict], delivery: Delivery) -> History {
  notice = Notice { last_day_counted: on("2027-03-02"), date: on("2027-03-03"), delivery }
  history_of(verdicts).with_notice(notice)
}

fn status(past: History, today: Str = "2027-03-03") -> Text {
  row = row_for("ann", past, two_short, [], on(today))
  expect row.needs_attention == (row.status != "ok")
  row.status
}

test "a row's figures leave out cloudy days" {
  row = row_for("ann", history_of([:short, :cloudy, :good]), two_short, [], on("2027-03-04"))
  expect (row.last_log, row.short_days, row.output) == ("2027-03-03", "1 of 2", "70%")
}

test "the status follows an episode" {
  expect status(history_of([:good, :short])) == "short on its last clear day"
  expect status(history_of([:short, :short])) == "notice due, but not sent yet"
  expect status(notified([:short, :short], :sent)) == "owner notified on 2027-03-03"
  expect status(notified([:short, :short], :unconfirmed)).starts_with("call the owner")
  expect status(notified([:short, :short, :good], each(Delivery.all))) == "ok"
}

test "a silent inverter or a dead sensor doesn't pass for a healthy site" {
  expect status(History.new()) == "no logs yet"
  expect status(history_of([:cloudy, :cloudy])) == "no recent clear day"
  expect status(history_of([:good, :too_bright])) == "its sensor reads too high"
  expect status(history_of([:good]), "2027-03-03") == "ok"
  expect status(history_of([:good]), "2027-03-04") == "no log for 3 days"
}
