// Whether a site's owner is due a notice, and which days it's about.
part of history

// Returns the latest clear days, oldest first.
pub fn History.latest_clear_days(self, terms: Terms) -> List<Day> {
  claim every day in result {
    @days.has(day) and not day.is_below_cloud_threshold(terms.policy) and terms.is_recent(day.date)
  }

  claim every day in result { terms.verdict(day) is :short | :good }

  // A day in a pause never counts against a system.
  claim every day in result {
    if is_covered(day.date, terms.pauses) { day.is_good(terms.policy) }
  }

  claim result.size <= terms.policy.clear_days and is_in_order(result)

  // A recent clear day is only left out if there are enough later ones.
  claim every day in @days {
    if terms.verdict(day) is :short | :good and terms.is_recent(day.date) {
      result.has(day) or (result.size == terms.policy.clear_days and day.date < result[0].date)
    }
  }

  prove is_in_order(@days)
  clear = @days.filter(day => terms.is_recent(day.date) and terms.verdict(day) is :short | :good)
  copy clear.last_items(terms.policy.clear_days)
}

// A recovery starts the count again, so that one episode's days aren't held against the next.
pub fn History.counted_days(self, terms: Terms) -> List<Day> {
  spec latest = @latest_clear_days(terms)
  claim is_in_order(result) and every day in result { latest.has(day) }

  // A day is only left out if the system hadn't yet recovered from the last episode.
  claim every day in latest {
    result.has(day) == (@recovery(terms.policy) is none or @is_new_episode(terms.policy, [day]))
  }

  recovery = @recovery(terms.policy)
  @latest_clear_days(terms).filter(day => not (recovery is some(date) and day.date <= date))
}

// Whether a notice may go out about these days: no episode has had one, or a recovery lies between
// the last notice's days and all of these.
pub spec fn History.is_new_episode(self, policy: Policy, counted: [Day]) -> Bool {
  notice = @notice else return true
  if @forgotten_recovery() is some(date) {
    return every day in counted { date < day.date }
  }

  any good in @days {
    good.is_recovery(policy)
      and notice.last_day_counted < good.date
      and every day in counted { good.date < day.date }
  }
}

// Returns the clear days that a notice is due about, or none if no notice is due.
pub fn History.notice_due(self, terms: Terms) -> List<Day>? {
  spec latest = @counted_days(terms)
  claim (result is not none)
    == (latest.count(day => terms.verdict(day) is :short) >= terms.policy.short_days
      and terms.verdict(latest[latest.size - 1]) is :short
      and @is_new_episode(terms.policy, latest))
  claim if result is some(counted) { counted == latest and is_in_order(counted) }
  claim if result is some(counted) {
    counted.all(day => day.date <= counted[counted.size - 1].date)
  }

  claim if result is some(counted) {
    every day in counted { not day.is_below_cloud_threshold(terms.policy) }
  }

  if @notice is not none and @recovery(terms.policy) is none { return none }
  counted = @counted_days(terms)

  // Nobody is told of a fault that has already cleared.
  if terms.verdict(try counted.last()) is not :short { return none }
  if counted.count(day => terms.verdict(day) is :short) < terms.policy.short_days { return none }
  counted
}

// Whether a paused day lies between the first and the last of these days.
pub fn History.has_paused_day_among(self, terms: Terms, counted: [Day]) -> Bool {
  first = counted.first() else return false
  last = counted[counted.size - 1]
  @days.any(day => first.date < day.date < last.date and terms.verdict(day) is :paused)
}

// Whether no notice is due, but one would be without any pauses.
pub spec fn History.has_held_notice(self, terms: Terms) -> Bool {
  @notice_due(terms) is none and @notice_due(terms.without_pauses()) is not none
}

// If a notice would be due but for the pauses, returns the pause of the latest paused day.
pub fn History.pause_holding_notice(self, terms: Terms) -> Span? {
  claim (result is not none) == @has_held_notice(terms)

  proof held_notice_has_a_paused_day(self, terms)
  latest = try @days.last_where(day => terms.is_recent(day.date) and terms.verdict(day) is :paused)
  if @notice_due(terms) is not none { return none }
  if @notice_due(terms.without_pauses()) is none { return none }
  shown_on(latest.date, terms.pauses)
}
