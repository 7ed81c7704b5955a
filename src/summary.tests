import ./days { Policy, Verdict }
import ./history { Delivery, History, Notice }
import ./pauses { Span }
import ./samples { day_judged, on }

// A notice takes two short days.
fn terms_on(today: Str, pauses: List<Span> = []) -> Terms {
  Terms { policy: Policy { short_days: 2 }, pauses, today: on(today) }
}

// Returns a history that has a day for each verdict, from the first of March.
fn history_of(verdicts: [Verdict]) -> History {
  var past = History.new()
  for index, verdict in verdicts { past.record(day_judged(on("2027-03-0{index + 1}"), verdict)) }

  past
}

fn notified(verdicts: [Verdict], delivery: Delivery) -> History {
  notice = Notice { last_day_counted: on("2027-03-02"), date: on("2027-03-03"), delivery }
  history_of(verdicts).with_notice(notice)
}

fn status(past: History, today: Str = "2027-03-03") -> Text {
  row = row_for("ann", past, terms_on(today))
  expect row.needs_attention() == (row.status() != "ok")
  row.status()
}

test "a row's figures leave out cloudy days" {
  row = row_for("ann", history_of([:short, :cloudy, :good]), terms_on("2027-03-04"))
  expect (row.last_log, row.short_days, row.output) == ("2027-03-03", "1 of 2", "70%")
}

test "the status follows an episode" {
  expect status(history_of([:good, :short])) == "short on its last clear day"
  expect status(history_of([:short, :short])) == "notice due, but not sent yet"
  expect status(notified([:short, :short], :sent)) == "owner notified on 2027-03-03"
  expect status(notified([:short, :short], :unconfirmed)).starts_with("call the owner")
  expect status(notified([:short, :short, :good], each(Delivery.all))) == "ok"
}

test "a silent inverter or a dead sensor doesn't pass for a healthy site" {
  expect status(History.new()) == "no logs yet"
  expect status(history_of([:cloudy, :cloudy])) == "no recent clear day"
  expect status(history_of([:good, :too_bright])) == "its sensor reads too high"
  expect status(history_of([:good]), "2027-03-03") == "ok"
  expect status(history_of([:good]), "2027-03-04") == "no log for 3 days"
}

fn pause(from: Int, through: Int, reason: Str) -> Span {
  Span { from: on("2027-03-0{from}"), through: on("2027-03-0{through}"), reason }
}

// Returns the status on the fifth of March, and whether the site is one to look at.
fn standing(verdicts: [Verdict], paused: List<Span>) -> (Text, Bool) {
  row = row_for("ann", history_of(verdicts), terms_on("2027-03-05", paused))
  (row.status(), row.needs_attention())
}

test "a held notice has the reason of the latest paused day" {
  paused = [pause(2, 2, "snow"), pause(3, 3, "ice"), pause(3, 4, "roof"), pause(4, 4, "scaffold")]
  expect standing([:good, :short, :short, :cloudy], paused) == ("notice held: roof", false)
  expect standing([:good, :short, :cloudy, :short], [pause(2, 2, "snow"), pause(4, 4, "ice")])
    == ("notice held: ice", false)
}

test "a notice is only held if it isn't due, and would be without the pauses" {
  paused = [pause(2, 3, "snow")]
  expect standing([:good, :short, :cloudy], paused) == ("ok", false)
  expect standing([:short, :short, :short, :good], paused) == ("ok", false)
  expect standing([:short, :short, :short, :short], paused)
    == ("notice due, but not sent yet", true)
}

test "what's said of pauses comes after the other remarks" {
  expect standing([:short, :short], [pause(1, 5, "snow")])
    == (
      "no recent clear day; no log for 3 days; notice held: snow; paused through 2027-03-05: snow",
      true,
    )
}
