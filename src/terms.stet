// All that a site's saved days are judged by. Its notices, its row in the summary and its table of
// days go by the same terms.
import time
import ./days { Day, Policy, Verdict }
import ./pauses { Span }

pub data Terms {
  policy: Policy,
  pauses: List<Span>,  // just those that cover the site
  today: time.Date,
}

// Returns the terms as they would be if there were no pauses.
pub fn Terms.without_pauses(self) -> Terms {
  claim result.pauses.is_empty() and result.policy == @policy and result.today == @today

  Terms { policy: @policy, pauses: [], today: @today }
}

pub fn Terms.verdict(self, day: Day) -> Verdict {
  // Other claims go by this function, so they would share a slip here unless it had a claim too.
  claim result == day.verdict(@policy, @pauses)

  day.verdict(@policy, @pauses)
}

pub fn Terms.is_recent(self, date: time.Date) -> Bool {
  claim result == (0 <= @today.day_number() - date.day_number() < @policy.recent_days)

  0 <= time.days_between(date, @today) < @policy.recent_days
}
