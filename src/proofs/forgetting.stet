// What forgetting can't do to an owner.
part of history

// It never loses a day that could count, and never brings a notice or holds one back.
pub proof fn forgetting_changes_no_notice(
  past: History,
  kept: History,
  keep_days: Int,
  terms: Terms,
) {
  require keep_days >= terms.policy.recent_days
  require identical(kept, past.without_old_days(keep_days, terms.policy, terms.today))

  claim every day in past.days {
    if terms.is_recent(day.date) { kept.days.has(day) }
  }

  claim kept.notice_due(terms) == past.notice_due(terms)

  // The forgotten days come first, and none of them is recent.
  gone = past.days[..past.days.size - kept.days.size]
  prove is_in_order(past.days)
  filter_none(gone, day => terms.is_recent(day.date) and terms.verdict(day) is :short | :good)
  prove kept.latest_clear_days(terms) == past.latest_clear_days(terms)
  prove kept.counted_days(terms) == past.counted_days(terms)
}
