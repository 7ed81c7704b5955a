// What the rules about episodes mean for an owner.
part of history

// An owner isn't left in the dark. If every clear day from some date on has been short, and enough
// of those are recent, a notice is due, unless this episode has had one.
pub proof fn lasting_fault_is_due(past: History, terms: Terms, since: time.Date) {
  spec short = past.days.filter(
    day => day.date >= since and terms.verdict(day) is :short and terms.is_recent(day.date)
  )

  require every day in past.days {
    if day.date >= since { terms.verdict(day) is not :good }
  }

  require short.size >= terms.policy.short_days and past.is_new_episode(terms.policy, short)

  claim past.notice_due(terms) is not none

  latest = past.latest_clear_days(terms)
  counted = past.counted_days(terms)
  prove is_in_order(past.days)
  prove is_in_order(short)
  prove every day in latest {
    if short[0].date <= day.date { past.is_new_episode(terms.policy, [day]) }
  }

  prove every day in latest {
    if short[0].date <= day.date { counted.has(day) and terms.verdict(day) is :short }
  }

  counted_short = counted.filter(day => terms.verdict(day) is :short)

  // Either all of those days are counted, or later short ones have taken every place.
  if latest.has(short[0]) {
    prove every day in short { latest.has(day) }
    prove every day in short { short[0].date <= day.date }
    prove every day in short { counted.has(day) and terms.verdict(day) is :short }
    prove every day in short { counted_short.has(day) }
    pigeonhole(short, day => day, counted_short)
    prove counted.has(short[0])
  } else {
    prove every day in latest { short[0].date < day.date }
    pigeonhole(latest, day => day, counted_short)
    prove counted.has(latest[0])
  }

  prove past.notice is none or past.recovery(terms.policy) is not none
  prove every day in counted { past.is_new_episode(terms.policy, [day]) }
  prove past.is_new_episode(terms.policy, [counted[0]])
}

// No notice is due about a history that has just been marked with one, however the pauses change.
pub proof fn marked_is_not_due(
  was: History,
  marked: History,
  terms: Terms,
  other_pauses: List<Span>,
) {
  spec changed = Terms { ..terms, pauses: other_pauses }

  require was.notice_due(terms) is some(due) and marked.has_notice_about(due)
  require marked.days == was.days

  claim marked.notice_due(changed) is none

  // Another would take a recent good day after the notice's last, which would have been counted.
  counted = was.counted_days(terms)
  last = counted[counted.size - 1]
  prove marked.forgotten_recovery() is none
  prove every day in was.days {
    if last.date < day.date and terms.is_recent(day.date) { terms.verdict(day) is not :good }
  }

  if marked.notice_due(changed) is some(again) {
    prove terms.is_recent(last.date) and terms.is_recent(again[0].date)
    prove any good in was.days {
      good.is_recovery(terms.policy) and last.date < good.date and good.date < again[0].date
    }
  }
}

// A fault that's never repaired gets one notice, whatever the weather. Such an array stays below a
// working one's share of what the measured light should have given, in total or hour by hour.
pub proof fn lasting_fault_has_one_notice(past: History, terms: Terms) {
  spec percent = max(terms.policy.recovery_percent, terms.policy.shortfall_percent)

  require past.notice is not none and past.forgotten_recovery() is none
  require every day in past.days {
    if past.notice is some(notice) and notice.last_day_counted < day.date {
      day.produced_wh * day.clear_sky_wh_m2 * 100 < day.expected_wh * day.light_wh_m2 * percent
        or day.produced_wh * 100 < day.light_yield_wh * percent
    }
  }

  claim past.notice_due(terms) is none
}

// Whatever logs come later, and whatever the date or the policy is by then, a good day lies between
// all the days of one notice and all those of the next. If it's been forgotten, its date does.
pub proof fn recovery_parts_notices(first: [Day], later: History, terms: Terms) {
  require is_in_order(first) and later.notice is some(notice) and notice.ends_with(first)

  claim if later.notice_due(terms) is some(second) {
    if later.forgotten_recovery() is some(date) {
      (every day in first { day.date < date }) and every day in second { date < day.date }
    } else {
      any good in later.days {
        terms.verdict(good) is :good
          and not good.is_below_cloud_threshold(terms.policy)
          and (every day in first { day.date < good.date })
          and every day in second { good.date < day.date }
      }
    }
  }
}
