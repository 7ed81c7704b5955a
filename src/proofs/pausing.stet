// What pauses can and can't do to a notice.
part of history

// Adding or lengthening a pause never makes a notice due that wasn't. That takes proof, since each
// day that's paused lets an older one into the count.
pub proof fn pausing_makes_no_notice_due(
  past: History,
  policy: Policy,
  fewer: [Span],
  more: [Span],
  today: time.Date,
) {
  require every day in past.days {
    if is_covered(day.date, fewer) { is_covered(day.date, more) }
  }

  require past.notice_due(policy, more, today) is not none

  claim past.notice_due(policy, fewer, today) is not none

  latest = past.latest_clear_days(policy, fewer, today)
  counted = past.counted_days(policy, fewer, today)
  due = past.counted_days(policy, more, today)
  prove every day in past.days {
    (day.verdict(policy, fewer) is :good) == (day.verdict(policy, more) is :good)
      and if day.verdict(policy, more) is :short { day.verdict(policy, fewer) is :short }
  }

  prove every day in due {
    latest.has(day) or (latest.size == policy.clear_days and day.date < latest[0].date)
  }

  prove every day in latest {
    if due[0].date <= day.date { past.is_new_episode(policy, [day]) }
  }

  prove every day in latest {
    if due[0].date <= day.date and day.verdict(policy, fewer) is :good { due.has(day) }
  }

  counted_short = counted.filter(day => day.verdict(policy, fewer) is :short)
  due_short = due.filter(day => day.verdict(policy, more) is :short)

  // Either every day that's due was counted already, or the count was full and had no other good
  // day.
  if latest.has(due[0]) {
    prove every day in due { counted.has(day) }
    prove every day in due_short { counted_short.has(day) }
    pigeonhole(due_short, day => day, counted_short)
  } else {
    prove every day in latest { due[0].date < day.date }
    pigeonhole(latest, day => day, counted)
    counted_good = counted.filter(day => day.verdict(policy, fewer) is not :short)
    due_good = due.filter(day => day.verdict(policy, more) is not :short)
    prove every day in counted_good { due_good.has(day) }
    pigeonhole(counted_good, day => day, due_good)
    prove counted_short.size + counted_good.size == counted.size
    prove due_short.size + due_good.size == due.size
    prove due.size <= policy.clear_days
  }

  // So enough of the days are short. The newest is too, since a pause never hides a good day.
  prove counted_short.size >= policy.short_days
  newest = counted[counted.size - 1]
  prove due[due.size - 1].date <= newest.date
  prove newest.verdict(policy, fewer) is :short
}

// Pauses only hold a notice back by setting a recent day aside.
proof fn held_notice_has_a_paused_day(
  past: History,
  policy: Policy,
  paused: [Span],
  today: time.Date,
) {
  claim if past.has_held_notice(policy, paused, today) {
    any day in past.days {
      is_recent(day.date, policy, today) and day.verdict(policy, paused) is :paused
    }
  }

  if past.days.all(
    day => not is_recent(day.date, policy, today) or day.verdict(policy, paused) is not :paused
  ) {
    filter_same(
      past.days,
      day => is_recent(day.date, policy, today) and day.verdict(policy, paused) is :short | :good,
      day => is_recent(day.date, policy, today) and day.verdict(policy, []) is :short | :good,
    )
    prove past.counted_days(policy, paused, today) == past.counted_days(policy, [], today)
    counted = past.counted_days(policy, [], today)
    prove every day in counted { day.verdict(policy, paused) == day.verdict(policy, []) }
  }
}
