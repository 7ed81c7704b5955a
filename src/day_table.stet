// One site's days, for the installer to look at when its owner calls.
import error
import time
import unicode
import ./config { Config }
import ./days { Day, Verdict }
import ./figures { kwh, percent }
import ./history { History }
import ./pauses
import ./store { Store }
import ./summary
import ./terms { Terms }

table words(verdict: Verdict) -> Str {
  :cloudy        => "cloudy"
  :dark          => "dark"
  :too_bright    => "too bright"
  :partly_cloudy => "partly cloudy"
  :paused        => "paused"
  :short         => "short"
  :good          => "good"
}

fn share(part: Int, whole: Int) -> Text {
  if whole == 0 { "-" } else { percent(part, whole) }
}

// Returns the dates that get a row, oldest first.
fn dates_shown(past: History, terms: Terms, from: time.Date?) -> List<time.Date> {
  first_saved = past.days.first() else return []

  // These are numbers, since `recent_days` may reach back further than any date.
  start = from?.day_number() else (terms.today.day_number() - terms.policy.recent_days + 1)
  time.Date.from_day_number(max(start, first_saved.date.day_number())).through(terms.today)
}

// The dates that are pointed out at the ends of their rows.
data Marks { counted: Set<time.Date>, notice: time.Date?, recovery: time.Date? }

spec fn shows(row: [Text], day: Day, verdict: Verdict) -> Bool {
  row.size == 7 and row[0] == "{day.date}" and row[5] == words(verdict)
}

fn row_for(day: Day, terms: Terms, marks: Marks) -> List<Text> {
  claim shows(result, day, terms.verdict(day))

  verdict = terms.verdict(day)
  var remarks = List<Text>()
  if marks.counted.has(day.date) { remarks.push("counted") }
  if marks.notice == day.date { remarks.push("notice") }
  if marks.recovery == day.date { remarks.push("recovery") }
  if verdict is :paused and pauses.shown_on(day.date, terms.pauses) is some(pause) {
    remarks.push(pause.reason)
  }

  [
    "{day.date}",
    kwh(day.produced_wh),
    kwh(day.expected_wh),
    share(day.produced_wh, day.expected_wh),
    share(day.light_wh_m2, day.clear_sky_wh_m2),
    words(verdict),
    remarks.join(", "),
  ]
}

fn rows_for(dates: [time.Date], past: History, terms: Terms) -> List<List<Text>> {
  claim result.size == dates.size
  claim every i in 0..dates.size {
    every day in past.days {
      if day.date == dates[i] { shows(result[i], day, terms.verdict(day)) }
    }
  }

  marks = Marks {
    counted: Set.of(past.latest_clear_days(terms).map(day => day.date)),
    notice: past.notice?.last_day_counted,
    recovery: past.recovery(terms.policy),
  }

  saved = Map.of(past.days, day => (day.date, day))
  dates.map(date => {
    day = saved.get(date) else return ["{date}", "", "", "", "", "no log"]
    row_for(day, terms, marks)
  })
}

// The table starts with the oldest recent date, unless `from` gives another.
pub fn write(loaded: Config, store: Store, id: Str, from: time.Date?, today: time.Date) -> Text {
  claim never uses files except [files.read]

  // The rows go by the same history and terms as the site's notices.
  claim before rows_for(_, past, terms) {
    last Store.load(_, id) returned past and terms == loaded.settings.terms_for(id, today)
  }

  if from is some(date) and date > today { fail error.other("--from {date} is in the future") }
  array = match loaded.sites.get(id) {
    some(:loaded(array)) => array
    some(:rejected(reason)) => fail error.other("site {id} is rejected: {reason}")
    none => fail error.other("there's no site named {id}")
  }

  past = store.load(id) catch e { fail error.other("the history of {id} isn't usable: {e}") }
  terms = loaded.settings.terms_for(id, today)
  var cells: List<List<Text>> = [["Date", "Produced", "Expected", "Output", "Light", "Verdict"]]
  cells.append(rows_for(dates_shown(past, terms, from), past, terms))
  """
    Owner: {array.owner}
    Email: {array.email}
    Status: {summary.status_of(id, past, terms)}

    {unicode.format_table(cells, [:left, :right, :right, :right, :right]).trim_end()}

    """
}
