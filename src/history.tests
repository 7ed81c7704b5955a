import time
import ./days { Policy, Verdict }
import ./pauses { Span }
import ./samples { day_judged, on, sample_day, snow }

// A notice takes three short days among the last four clear ones, within ten days.
const three_of_four = Policy { short_days: 3, clear_days: 4, recent_days: 10 }

fn date_of(number: Int) -> time.Date {
  on("2027-03-01").plus_days(number) else panic("that's a date")
}

fn day_of(number: Int, verdict: Verdict) -> Day { day_judged(date_of(number), verdict) }

// Sends the notice that's due, if there is one.
fn History.notify(edit self, today: time.Date, pauses: List<Span> = []) -> Bool {
  counted = @notice_due(Terms { policy: three_of_four, pauses, today }) else return false
  last_day_counted = counted[counted.size - 1].date
  self = @with_notice(Notice { last_day_counted, date: today, delivery: :sent })
  true
}

fn notified_on(verdicts: [Verdict], keep_days: Int? = none) -> List<Int> {
  var history = History.new(), paused = List<Span>(), numbers = List<Int>()
  for number, verdict in verdicts {
    history.record(day_of(number, verdict))
    if verdict is :paused { paused.push(snow(date_of(number), date_of(number))) }
    if keep_days is some(kept) {
      history = history.without_old_days(kept, three_of_four, date_of(number))
      expect history.is_whole() and history.days.size == min(number + 1, kept)
    }

    if history.notify(date_of(number), paused) { numbers.push(number) }
  }

  numbers
}

// Takes a letter for each day, which is its verdict's first.
fn notices(letters: Str) -> List<Int> {
  notified_on(letters.bytes.map(letter => {
    Verdict.all.first_where(verdict => verdict.name[0] == letter) else panic("that's a verdict")
  }))
}

test "a notice takes enough short days among the latest clear ones" {
  expect notices("ss") == [] and notices("sss") == [2]
  expect notices("ssgs") == [3] and notices("ssggs") == []
}

test "days that are set aside count neither way" {
  expect notices("ssttt") == [] and notices("ssstsss") == [2]
  expect notices("sscccddd") == []
  expect notices("ssppp") == [] and notices("ssspsss") == [2]
  expect notices("sccsdds") == [6]
  expect notices("ssscdsss") == [2]
}

test "days that are no longer recent don't count" {
  expect notices("ssccccccc" + "s") == [9]
  expect notices("sscccccccc" + "s") == []
}

test "an episode has one notice however long it lasts, and the next starts from nothing" {
  expect notices("sss" + "c".repeat(30) + "s".repeat(30)) == [2]
  expect notices("sssgss") == [2] and notices("sssgsss") == [2, 6]
}

// Adds a clear day that expects 20,000 Wh for each output, after the days that there are.
fn History.add_days(edit self, outputs: [Int]) {
  for produced_wh in outputs { @record(sample_day(date_of(@days.size), produced_wh)) }
}

test "a good day only ends an episode if it's a recovery" {
  (produced_wh, is_due) = each((15_200, false), (16_999, false), (17_000, true))
  var history = History.new()
  history.add_days(List.filled(5, 13_000))
  expect history.notice_due(Terms { policy: Policy {}, pauses: [], today: date_of(4) })
    == history.days
  history =
    history.with_notice(Notice { last_day_counted: date_of(4), date: date_of(4), delivery: :sent })

  history.add_days([produced_wh, 13_000, 13_000, 13_000, 13_000, 13_000])
  due = history.notice_due(Terms { policy: Policy {}, pauses: [], today: date_of(10) })
  expect if is_due { due == copy history.days[6..] } else { due is none }
}

test "a late log of a good day from before the notice isn't a recovery" {
  var history = History.new()
  for number in [0, 1, 3] { history.record(day_of(number, :short)) }
  expect history.notify(date_of(3))
  history.record(day_of(2, :good))
  for number in 4..9 { history.record(day_of(number, :short)) }
  expect not history.notify(date_of(8))
}

test "a backlog that ends in a good day, or is in the future, gets no notice" {
  var history = History.new()
  for number in 0..3 { history.record(day_of(number, :short)) }
  expect not history.notify(date_of(1))
  history.record(day_of(3, :good))
  expect not history.notify(date_of(3))
}

test "the last log for a date is the one that counts, whatever the order" (
  logs: List<(u8, Verdict)>,
) {
  var history = History.new(), latest = Map<Int, Verdict>()
  for (byte, verdict) in logs {
    history.record(day_of(Int(byte) % 8, verdict))
    latest[Int(byte) % 8] = verdict
  }

  expect history.days == latest.keys().sorted().map(number => day_of(number, latest[number]))
}

// The model keeps an episode's state from day to day, as the spec describes it.
test "matches a simple model" (runs: List<(Verdict, u8)>) {
  verdicts = runs.flat_map(((verdict, length)) => List.filled(1 + Int(length) % 5, verdict))
  var is_in_episode = false, clear = List<Int>(), expected = List<Int>()
  for number, verdict in verdicts {
    if is_in_episode {
      is_in_episode = verdict != :good
      continue
    }

    if verdict is :short | :good { clear.push(number) }
    short = clear.last_items(4).count(past => number - past < 10 and verdicts[past] == :short)
    if verdict == :short and short >= 3 {
      expected.push(number)
      is_in_episode = true
      clear.clear()
    }
  }

  expect notified_on(verdicts) == expected

  // The model has no use for old days, so forgetting them makes no difference.
  expect notified_on(verdicts, keep_days: 10) == expected
}
