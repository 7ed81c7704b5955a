// One site's days, its latest notice, and the recovery that ended that notice's episode.
//
// Episodes aren't stored. They're worked out from the days, so logs may come late, twice or in any
// order. Only when its days are forgotten does the notice keep what they said of its episode.
import json { Json }
import time
import ./days { Day, Policy }
import ./pauses { Span, is_covered, shown_on }
import ./terms { Terms }

part history/due, history/forgetting
part proofs/episodes, proofs/forgetting, proofs/pausing

// A notice is unconfirmed from just before the relay can accept it, until the relay says it has.
pub type Delivery = unconfirmed | sent

// What the forgotten days said of a notice's episode. It has none of their figures.
pub type Forgotten =
  | no_recovery(log_stamps: Map<time.Date, Text>)  // of those that may not come back as one
  | recovery(time.Date)

pub data Notice {
  last_day_counted: time.Date,
  date: time.Date,
  delivery: Delivery,
  forgotten: Forgotten? = none,  // This is none until the last day counted is forgotten.
}
  where not (forgotten is some(:recovery(recovered)) and recovered <= last_day_counted),
    "a recovery comes after its notice's days"

pub type History { pub readonly days: List<Day> = [], pub readonly notice: Notice? = none }
  // No date is counted twice.
  claim every i in 1..@days.size { @days[i - 1].date < @days[i].date }

pub History is Json { is_saved = true }

pub fn History.new() -> History { History {} }

// Whether this program could have saved the history. It saves none before the first day, always
// keeps the newest, and says so if it has forgotten the last day of the notice.
pub fn History.is_whole(self) -> Bool {
  if @days.is_empty() { return false }
  notice = @notice else return true
  notice.forgotten is not none or @days.any(day => day.date == notice.last_day_counted)
}

pub spec fn History.has_dates_of(self, earlier: History) -> Bool {
  every day in earlier.days {
    any other in @days { other.date == day.date }
  }
}

// Adds a day, in place of any that has its date.
pub fn History.record(edit self, day: Day) {
  claim @days.has(day) and @notice == old @notice
  claim every other in old @days { other.date == day.date or @days.has(other) }
  claim every other in @days { other == day or (old @days).has(other) }

  at = @days.find_where(other => other.date >= day.date) else @days.size
  if at < @days.size and @days[at].date == day.date {
    @days[at] = day
  } else {
    @days.insert(at, day)
  }
}

pub fn History.with_notice(self, notice: Notice) -> History {
  claim result.days == @days and result.notice == notice

  History { days: @days, notice }
}

spec fn Notice.ends_with(self, counted: [Day]) -> Bool {
  counted.last() is some(day) and @last_day_counted == day.date
}

// Whether the history has just been marked with a notice about these days.
pub spec fn History.has_notice_about(self, counted: [Day]) -> Bool {
  @notice is some(notice) and notice.ends_with(counted) and notice.forgotten is none
}

spec fn History.shows_recovery(self, policy: Policy, day: Day) -> Bool {
  @notice is some(notice) and notice.last_day_counted < day.date and day.is_recovery(policy)
}

fn Notice.forgotten_recovery(self) -> time.Date? {
  if @forgotten is some(:recovery(date)) { date } else { none }
}

fn History.forgotten_recovery(self) -> time.Date? { (try @notice).forgotten_recovery() }

// Returns the first recovery since the days that the latest notice was about. One that has been
// forgotten can't be judged again, so it stands.
pub fn History.recovery(self, policy: Policy) -> time.Date? {
  claim if @forgotten_recovery() is some(date) {
    result == date
  } else {
    (result is not none) == any day in @days { @shows_recovery(policy, day) }
  }

  claim if @forgotten_recovery() is none and result is some(date) {
    (any day in @days { day.date == date and @shows_recovery(policy, day) })
      and every day in @days {
        if @shows_recovery(policy, day) { date <= day.date }
      }
  }

  prove is_in_order(@days)
  if @forgotten_recovery() is some(date) { return date }
  notice = try @notice
  @days.first_where(day => day.date > notice.last_day_counted and day.is_recovery(policy))?.date
}

spec fn is_in_order(list: [Day]) -> Bool {
  every i in 0..list.size {
    every j in 0..i { list[j].date < list[i].date }
  }
}
