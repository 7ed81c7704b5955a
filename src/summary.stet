// The installer's summary, which has a row for every site.
import printf
import smtp
import time
import unicode
import ./addressing
import ./config { Config, Settings }
import ./figures { percent }
import ./history { History }
import ./pauses { Span }
import ./store { Store }
import ./terms { Terms }

// Yesterday's log may simply be on its way.
const silent_after_days = 3

data Row {
  id: Text,
  concerns: List<Text>,
  pause_remarks: List<Text>,
  last_log: Text = "-",
  short_days: Text = "-",
  output: Text = "-",
}

// The installer knows of the pauses, so they don't make a site one to look at.
fn Row.needs_attention(self) -> Bool { not @concerns.is_empty() }

fn Row.remarks(self) -> List<Text> { @concerns + @pause_remarks }

fn Row.status(self) -> Text {
  remarks = @remarks()
  if remarks.is_empty() { "ok" } else { remarks.join("; ") }
}

pub data Summary { subject: Text, text: Text }

pub fn Summary.mail(self, settings: Settings) -> smtp.Mail {
  addressing.from_installer(settings, settings.company, settings.email, @subject, @text)
}

// Whether the owner has a fault that they may not know of.
spec fn is_owner_untold(past: History, terms: Terms) -> Bool {
  past.notice_due(terms) is not none
    or (past.notice?.delivery == :unconfirmed and past.recovery(terms.policy) is none)
}

// Returns where a site stands, or none if all is well.
fn trouble(past: History, terms: Terms) -> Text? {
  claim if is_owner_untold(past, terms) { result is not none }

  if past.notice_due(terms) is not none { return "notice due, but not sent yet" }
  if past.notice is some(notice) and past.recovery(terms.policy) is none {
    return match notice.delivery {
      :sent => "owner notified on {notice.date}"
      :unconfirmed => "call the owner: the notice of {notice.date} may not have arrived"
    }
  }

  if past.days.is_empty() { return "no logs yet" }
  latest = copy past.latest_clear_days(terms).last() else return "no recent clear day"
  if terms.verdict(latest) is :short { "short on its last clear day" } else { none }
}

// Returns each reason for the installer to look at a site.
fn concerns_about(past: History, terms: Terms) -> List<Text> {
  var concerns = List<Text>()
  if trouble(past, terms) is some(concern) { concerns.push(concern) }
  last = past.days.last() else return concerns
  if terms.verdict(last) is :too_bright { concerns.push("its sensor reads too high") }

  // Even the heaviest cloud lets through more than a hundredth of a clear sky's light.
  if last.light_wh_m2 * 100 < last.clear_sky_wh_m2 { concerns.push("its sensor reads no light") }
  age = time.days_between(last.date, terms.today)
  if age >= silent_after_days { concerns.push("no log for {age} days") }
  concerns
}

fn row_for(id: Str, past: History, terms: Terms) -> Row {
  // A site only passes for healthy on fresh evidence from a sensor that works.
  claim result.needs_attention()
    or (past.days.last() is some(newest)
      and terms.today.day_number() - newest.date.day_number() < 3
      and newest.light_wh_m2 * 100 >= newest.clear_sky_wh_m2
      and terms.verdict(newest) is not :too_bright)

  // Every notice that pauses hold back is pointed out.
  claim if past.has_held_notice(terms) {
    past.pause_holding_notice(terms) is some(pause) and result.remarks().has(held_remark(pause))
  }

  var row = Row {
    id,
    concerns: concerns_about(past, terms),
    pause_remarks: held_remarks(past, terms) + paused_today_remarks(terms),
  }

  if past.days.last() is some(last) { row.last_log = "{last.date}" }
  clear = past.latest_clear_days(terms)
  if not clear.is_empty() {
    row.short_days = "{clear.count(day => terms.verdict(day) is :short)} of {clear.size}"
    produced = clear.sum(day => Int(day.produced_wh))
    row.output = percent(produced, clear.sum(day => Int(day.expected_wh)))
  }

  row
}

fn held_remark(pause: Span) -> Text { "notice held: {pause.reason}" }

// Returns a remark if pauses hold a notice back.
fn held_remarks(past: History, terms: Terms) -> List<Text> {
  pause = past.pause_holding_notice(terms) else return []
  [held_remark(pause)]
}

// Returns a remark if a pause covers today.
fn paused_today_remarks(terms: Terms) -> List<Text> {
  pause = pauses.shown_on(terms.today, terms.pauses) else return []
  ["paused through {pause.through}: {pause.reason}"]
}

fn unusable_row(id: Str, why: Str, terms: Terms) -> Row {
  Row { id, concerns: [why], pause_remarks: paused_today_remarks(terms) }
}

// Returns what the summary says of a site whose history has been read.
pub fn status_of(id: Str, past: History, terms: Terms) -> Text { row_for(id, past, terms).status() }

fn load_row(id: Str, entry: config.Entry, terms: Terms, store: Store) -> Row {
  claim result.id == id

  // A site only passes for healthy if its history was read, and its owner is owed no news.
  claim result.needs_attention()
    or (entry is :loaded(_)
      and last Store.load(_, id) returned past
      and not is_owner_untold(past, terms)
      and row_for(_, past, terms) returned result)

  // If its history can be read, that's what its row is about.
  claim if entry is :loaded(_) {
    Store.load failed
      or (last Store.load(_, id) returned past and row_for(_, past, terms) returned result)
  }

  if entry is :rejected(reason) { return unusable_row(id, "site rejected: {reason}", terms) }

  past = store.load(id) catch e { return unusable_row(id, "history not usable: {e}", terms) }

  row_for(id, past, terms)
}

// Returns a row for each site, with those that need attention first.
fn load_rows(loaded: Config, store: Store, today: time.Date) -> List<Row> {
  claim result.size == loaded.sites.size
  claim every id, _ in loaded.sites {
    any row in result { row.id == id }
  }

  // A site's row goes by the same terms as its notices.
  claim before load_row(id, _, terms, _) { terms == loaded.settings.terms_for(id, today) }

  var rows = List<Row>()
  for id, entry in loaded.sites {
    rows.push(load_row(id, entry, loaded.settings.terms_for(id, today), store))
  }

  rows.sort_by(row => not row.needs_attention())
  rows
}

pub fn write(loaded: Config, store: Store, today: time.Date, problems: [Text]) -> Summary {
  // The table has a line for every site.
  claim unicode.format_table called
  claim before unicode.format_table(lines, _) {
    every id, _ in loaded.sites {
      any line in lines { line.first() == id }
    }
  }

  rows = load_rows(loaded, store, today)
  troubled = rows.count(row => row.needs_attention())
  subject =
    "Solar summary for {today}: {troubled} of {rows.size.with_noun("site", "sites")} to look at"

  var cells: List<List<Text>> = [["Site", "Last log", "Short days", "Output", "Status"]]
  for row in rows {
    cells.push([row.id, row.last_log, row.short_days, row.output, row.status()])
  }

  var text = """
    {subject}

    {unicode.format_table(cells, [:left, :left, :right, :right]).trim_end()}

    Short days and output (as a share of what was expected) are for the latest clear days.

    """
  if not problems.is_empty() { text.add("\nProblems:\n") }
  for problem in problems { text.add("- {printf.replace_control_chars(problem)}\n") }
  Summary { subject, text }
}
