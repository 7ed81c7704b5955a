// What forgetting can't do to an owner.
part of history

// It never loses a day that could count, and never brings a notice or holds one back.
pub proof fn forgetting_changes_no_notice(
  past: History,
  kept: History,
  keep_days: Int,
  policy: Policy,
  paused: [Span],
  today: time.Date,
) {
  require keep_days >= policy.recent_days
  require identical(kept, past.without_old_days(keep_days, policy, today))

  claim every day in past.days {
    if is_recent(day.date, policy, today) { kept.days.has(day) }
  }

  claim kept.notice_due(policy, paused, today) == past.notice_due(policy, paused, today)

  // The forgotten days come first, and none of them is recent.
  gone = past.days[..past.days.size - kept.days.size]
  prove is_in_order(past.days)
  filter_none(
    gone,
    day => is_recent(day.date, policy, today) and day.verdict(policy, paused) is :short | :good,
  )
  prove kept.latest_clear_days(policy, paused, today)
    == past.latest_clear_days(policy, paused, today)
  prove kept.counted_days(policy, paused, today) == past.counted_days(policy, paused, today)
}
