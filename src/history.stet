// One site's days and its latest notice, which together say whether its owner is due a notice.
//
// Episodes aren't stored. They're worked out from the days, so logs may come late, twice or in any
// order. Only when its days are forgotten does the notice keep what they said of its episode.
import json { Json }
import time
import ./days { Day, Policy }
import ./pauses { Span, is_covered, shown_on }

part proofs/episodes, proofs/forgetting, proofs/pausing

// A notice is unconfirmed from just before the relay can accept it, until the relay says it has.
pub type Delivery = unconfirmed | sent

// What the forgotten days said of a notice's episode. It has none of their figures.
pub type Forgotten =
  | no_recovery(log_stamps: Map<time.Date, Text>)  // of those that weren't one when they were read
  | recovery(time.Date)

pub data Notice {
  last_day_counted: time.Date,
  date: time.Date,
  delivery: Delivery,
  forgotten: Forgotten? = none,  // This is none until the last day counted is forgotten.
}
  where not (forgotten is some(:recovery(recovered)) and recovered <= last_day_counted),
    "a recovery comes after its notice's days"

pub type History { pub readonly days: List<Day> = [], pub readonly notice: Notice? = none }
  // No date is counted twice.
  claim every i in 1..@days.size { @days[i - 1].date < @days[i].date }

pub History is Json { is_saved = true }

pub fn History.new() -> History { History {} }

// Whether this program could have saved the history. It saves none before the first day, always
// keeps the newest, and says so if it has forgotten the last day of the notice.
pub fn History.is_whole(self) -> Bool {
  if @days.is_empty() { return false }
  notice = @notice else return true
  notice.forgotten is not none or @days.any(day => day.date == notice.last_day_counted)
}

pub spec fn History.has_dates_of(self, earlier: History) -> Bool {
  every day in earlier.days {
    any other in @days { other.date == day.date }
  }
}

// Adds a day, in place of any that has its date.
pub fn History.record(edit self, day: Day) {
  claim @days.has(day) and @notice == old @notice
  claim every other in old @days { other.date == day.date or @days.has(other) }
  claim every other in @days { other == day or (old @days).has(other) }

  at = @days.find_where(other => other.date >= day.date) else @days.size
  if at < @days.size and @days[at].date == day.date {
    @days[at] = day
  } else {
    @days.insert(at, day)
  }
}

pub fn History.with_notice(self, notice: Notice) -> History {
  claim result.days == @days and result.notice == notice

  History { days: @days, notice }
}

spec fn Notice.ends_with(self, counted: [Day]) -> Bool {
  counted.last() is some(day) and @last_day_counted == day.date
}

// Whether the history has just been marked with a notice about these days.
pub spec fn History.has_notice_about(self, counted: [Day]) -> Bool {
  @notice is some(notice) and notice.ends_with(counted) and notice.forgotten is none
}

spec fn History.shows_recovery(self, policy: Policy, day: Day) -> Bool {
  @notice is some(notice) and notice.last_day_counted < day.date and day.is_recovery(policy)
}

fn Notice.forgotten_recovery(self) -> time.Date? {
  if @forgotten is some(:recovery(date)) { date } else { none }
}

fn History.forgotten_recovery(self) -> time.Date? { (try @notice).forgotten_recovery() }

fn Notice.rules_out_recovery(self, date: time.Date, log_stamp: Str) -> Bool {
  @forgotten is some(:no_recovery(log_stamps)) and log_stamps.get(date) == log_stamp
}

// Whether this log wasn't a recovery when it was read, and its day has been forgotten since.
pub fn History.rules_out_recovery(self, date: time.Date, log_stamp: Str) -> Bool {
  @notice is some(notice) and notice.rules_out_recovery(date, log_stamp)
}

// Returns the first recovery since the days that the latest notice was about. One that has been
// forgotten can't be judged again, so it stands.
pub fn History.recovery(self, policy: Policy) -> time.Date? {
  claim if @forgotten_recovery() is some(date) {
    result == date
  } else {
    (result is not none) == any day in @days { @shows_recovery(policy, day) }
  }

  claim if @forgotten_recovery() is none and result is some(date) {
    (any day in @days { day.date == date and @shows_recovery(policy, day) })
      and every day in @days {
        if @shows_recovery(policy, day) { date <= day.date }
      }
  }

  prove is_in_order(@days)
  if @forgotten_recovery() is some(date) { return date }
  notice = try @notice
  @days.first_where(day => day.date > notice.last_day_counted and day.is_recovery(policy))?.date
}

pub fn is_recent(date: time.Date, policy: Policy, today: time.Date) -> Bool {
  claim result == (0 <= today.day_number() - date.day_number() < policy.recent_days)

  0 <= time.days_between(date, today) < policy.recent_days
}

pub fn is_too_old(date: time.Date, keep_days: Int, today: time.Date) -> Bool {
  claim result == (today.day_number() - date.day_number() >= keep_days)

  time.days_between(date, today) >= keep_days
}

// Returns the history without the days that are too old, though the newest always stays.
pub fn History.without_old_days(self, keep_days: Int, policy: Policy, today: time.Date) -> History {
  claim result.days.size <= @days.size and result.days == @days[@days.size - result.days.size..]
  claim every day in @days {
    result.days.has(day)
      == (today.day_number() - day.date.day_number() < keep_days or day == @days.last())
  }

  // A sound history isn't made to look damaged, and its notice and its episode stay as they were.
  claim if @is_whole() { result.is_whole() }
  claim result.notice?.last_day_counted == @notice?.last_day_counted
    and result.notice?.date == @notice?.date
    and result.notice?.delivery == @notice?.delivery
  claim result.recovery(policy) == @recovery(policy)
  claim if @forgotten_recovery() is some(date) { result.forgotten_recovery() == date }

  // Until a recovery is forgotten too, a day that wasn't one can't come back as one.
  claim if result.forgotten_recovery() is none and @notice is some(notice) {
    every day in @days {
      if notice.last_day_counted < day.date and day.was_recovery == false {
        result.days.has(day) or result.rules_out_recovery(day.date, day.log_stamp)
      }
    }
  }

  if @days.is_empty() { return self }
  prove is_in_order(@days)
  at = @days.find_where(day => not is_too_old(day.date, keep_days, today)) else (@days.size - 1)
  first_kept = @days[at].date
  kept = History { days: copy @days[at..], notice: @notice_keeping_episode(first_kept, policy) }
  prove every day in @days { kept.days.has(day) == (day.date >= first_kept) }
  kept
}

// Returns the notice, with what the days before `first_kept` say of its episode.
fn History.notice_keeping_episode(self, first_kept: time.Date, policy: Policy) -> Notice? {
  claim (result is none) == (@notice is none)
  claim if @notice is some(was) and result is some(notice) {
    notice.last_day_counted == was.last_day_counted
      and notice.date == was.date
      and notice.delivery == was.delivery
      and (notice.forgotten is none)
        == (was.forgotten is none and was.last_day_counted >= first_kept)
  }

  claim if result is some(notice) {
    notice.forgotten_recovery()
      == if @forgotten_recovery() is some(date) {
        some(date)
      } else if @recovery(policy) is some(date) and date < first_kept {
        some(date)
      } else {
        none
      }
  }

  claim if result is some(notice) and notice.forgotten_recovery() is none {
    every day in @days {
      if notice.last_day_counted < day.date < first_kept and day.was_recovery == false {
        notice.rules_out_recovery(day.date, day.log_stamp)
      }
    }
  }

  prove is_in_order(@days)
  notice = try @notice
  if notice.last_day_counted >= first_kept or @forgotten_recovery() is not none { return notice }
  if @recovery(policy) is some(date) and date < first_kept {
    return Notice { ..notice, forgotten: :recovery(date) }
  }

  var log_stamps = if notice.forgotten is some(:no_recovery(earlier)) { earlier } else { Map() }
  for at, day in @days {
    invariant every other in @days[..at] {
      if notice.last_day_counted < other.date < first_kept and other.was_recovery == false {
        log_stamps.get(other.date) == other.log_stamp
      }
    }

    if notice.last_day_counted < day.date < first_kept and day.was_recovery != true {
      log_stamps[day.date] = day.log_stamp
    }
  }

  Notice { ..notice, forgotten: :no_recovery(log_stamps) }
}

spec fn is_in_order(list: [Day]) -> Bool {
  every i in 0..list.size {
    every j in 0..i { list[j].date < list[i].date }
  }
}

// Returns the latest clear days, oldest first.
pub fn History.latest_clear_days(
  self,
  policy: Policy,
  paused: [Span],
  today: time.Date,
) -> List<Day> {
  claim every day in result {
    @days.has(day)
      and not day.is_below_cloud_threshold(policy)
      and is_recent(day.date, policy, today)
  }

  claim every day in result { day.verdict(policy, paused) is :short | :good }

  // A day in a pause never counts against a system.
  claim every day in result {
    if is_covered(day.date, paused) { day.verdict(policy, []) is :good }
  }

  claim result.size <= policy.clear_days and is_in_order(result)

  // A recent clear day is only left out if there are enough later ones.
  claim every day in @days {
    if day.verdict(policy, paused) is :short | :good and is_recent(day.date, policy, today) {
      result.has(day) or (result.size == policy.clear_days and day.date < result[0].date)
    }
  }

  prove is_in_order(@days)
  clear = @days.filter(
    day => is_recent(day.date, policy, today) and day.verdict(policy, paused) is :short | :good
  )
  copy clear.last_items(policy.clear_days)
}

// A recovery starts the count again, so that one episode's days aren't held against the next.
pub fn History.counted_days(self, policy: Policy, paused: [Span], today: time.Date) -> List<Day> {
  spec latest = @latest_clear_days(policy, paused, today)
  claim is_in_order(result) and every day in result { latest.has(day) }

  // A day is only left out if the system hadn't yet recovered from the last episode.
  claim every day in latest {
    result.has(day) == (@recovery(policy) is none or @is_new_episode(policy, [day]))
  }

  recovery = @recovery(policy)
  @latest_clear_days(policy, paused, today)
    .filter(day => not (recovery is some(date) and day.date <= date))
}

// Whether a notice may go out about these days: no episode has had one, or a recovery lies between
// the last notice's days and all of these.
pub spec fn History.is_new_episode(self, policy: Policy, counted: [Day]) -> Bool {
  notice = @notice else return true
  if @forgotten_recovery() is some(date) {
    return every day in counted { date < day.date }
  }

  any good in @days {
    good.is_recovery(policy)
      and notice.last_day_counted < good.date
      and every day in counted { good.date < day.date }
  }
}

// Returns the clear days that a notice is due about, or none if no notice is due.
pub fn History.notice_due(self, policy: Policy, paused: [Span], today: time.Date) -> List<Day>? {
  spec latest = @counted_days(policy, paused, today)
  claim (result is not none)
    == (latest.count(day => day.verdict(policy, paused) is :short) >= policy.short_days
      and latest[latest.size - 1].verdict(policy, paused) is :short
      and @is_new_episode(policy, latest))
  claim if result is some(counted) { counted == latest and is_in_order(counted) }
  claim if result is some(counted) {
    counted.all(day => day.date <= counted[counted.size - 1].date)
  }

  claim if result is some(counted) {
    every day in counted { not day.is_below_cloud_threshold(policy) }
  }

  if @notice is not none and @recovery(policy) is none { return none }
  counted = @counted_days(policy, paused, today)

  // Nobody is told of a fault that has already cleared.
  if (try counted.last()).verdict(policy, paused) is not :short { return none }
  if counted.count(day => day.verdict(policy, paused) is :short) < policy.short_days { return none }
  counted
}

// Whether a paused day lies between the first and the last of these days.
pub fn History.has_paused_day_among(self, policy: Policy, paused: [Span], counted: [Day]) -> Bool {
  first = counted.first() else return false
  last = counted[counted.size - 1]
  @days.any(day => first.date < day.date < last.date and day.verdict(policy, paused) is :paused)
}

// Whether no notice is due, but one would be without any pauses.
pub spec fn History.has_held_notice(
  self,
  policy: Policy,
  paused: [Span],
  today: time.Date,
) -> Bool {
  @notice_due(policy, paused, today) is none and @notice_due(policy, [], today) is not none
}

// If a notice would be due but for the pauses, returns the pause of the latest paused day.
pub fn History.pause_holding_notice(
  self,
  policy: Policy,
  paused: [Span],
  today: time.Date,
) -> Span? {
  claim (result is not none) == @has_held_notice(policy, paused, today)

  proof held_notice_has_a_paused_day(self, policy, paused, today)
  latest = try @days.last_where(
    day => is_recent(day.date, policy, today) and day.verdict(policy, paused) is :paused
  )
  if @notice_due(policy, paused, today) is not none { return none }
  if @notice_due(policy, [], today) is none { return none }
  shown_on(latest.date, paused)
}
