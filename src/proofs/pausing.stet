// What pauses can and can't do to a notice.
part of history

// Adding or lengthening a pause never makes a notice due that wasn't. That takes proof, since each
// day that's paused lets an older one into the count.
pub proof fn pausing_makes_no_notice_due(past: History, fewer: Terms, more_pauses: List<Span>) {
  spec more = Terms { ..fewer, pauses: more_pauses }
  spec policy = fewer.policy

  require every day in past.days {
    if is_covered(day.date, fewer.pauses) { is_covered(day.date, more.pauses) }
  }

  require past.notice_due(more) is not none

  claim past.notice_due(fewer) is not none

  latest = past.latest_clear_days(fewer)
  counted = past.counted_days(fewer)
  due = past.counted_days(more)
  prove every day in past.days {
    (fewer.verdict(day) is :good) == (more.verdict(day) is :good)
      and if more.verdict(day) is :short { fewer.verdict(day) is :short }
  }

  prove every day in due {
    latest.has(day) or (latest.size == policy.clear_days and day.date < latest[0].date)
  }

  prove every day in latest {
    if due[0].date <= day.date { past.is_new_episode(policy, [day]) }
  }

  prove every day in latest {
    if due[0].date <= day.date and fewer.verdict(day) is :good { due.has(day) }
  }

  counted_short = counted.filter(day => fewer.verdict(day) is :short)
  due_short = due.filter(day => more.verdict(day) is :short)

  // Either every day that's due was counted already, or the count was full and had no other good
  // day.
  if latest.has(due[0]) {
    prove every day in due { counted.has(day) }
    prove every day in due_short { counted_short.has(day) }
    pigeonhole(due_short, day => day, counted_short)
  } else {
    prove every day in latest { due[0].date < day.date }
    pigeonhole(latest, day => day, counted)
    counted_good = counted.filter(day => fewer.verdict(day) is not :short)
    due_good = due.filter(day => more.verdict(day) is not :short)
    prove every day in counted_good { due_good.has(day) }
    pigeonhole(counted_good, day => day, due_good)
    prove counted_short.size + counted_good.size == counted.size
    prove due_short.size + due_good.size == due.size
    prove due.size <= policy.clear_days
  }

  // So enough of the days are short. The newest is too, since a pause never hides a good day.
  prove counted_short.size >= policy.short_days
  newest = counted[counted.size - 1]
  prove due[due.size - 1].date <= newest.date
  prove fewer.verdict(newest) is :short
}

// Pauses only hold a notice back by setting a recent day aside.
proof fn held_notice_has_a_paused_day(past: History, terms: Terms) {
  claim if past.has_held_notice(terms) {
    any day in past.days { terms.is_recent(day.date) and terms.verdict(day) is :paused }
  }

  unpaused = terms.without_pauses()
  if past.days.all(day => not terms.is_recent(day.date) or terms.verdict(day) is not :paused) {
    filter_same(
      past.days,
      day => terms.is_recent(day.date) and terms.verdict(day) is :short | :good,
      day => terms.is_recent(day.date) and unpaused.verdict(day) is :short | :good,
    )
    prove past.counted_days(terms) == past.counted_days(unpaused)
    counted = past.counted_days(unpaused)
    prove every day in counted { terms.verdict(day) == unpaused.verdict(day) }
  }
}
