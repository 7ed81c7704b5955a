// Taking old days out of a history, without changing what they said of an episode.
part of history

pub fn is_too_old(date: time.Date, keep_days: Int, today: time.Date) -> Bool {
  claim result == (today.day_number() - date.day_number() >= keep_days)

  time.days_between(date, today) >= keep_days
}

// Returns the history without the days that are too old, though the newest always stays.
pub fn History.without_old_days(self, keep_days: Int, policy: Policy, today: time.Date) -> History {
  claim result.days.size <= @days.size and result.days == @days[@days.size - result.days.size..]
  claim every day in @days {
    result.days.has(day)
      == (today.day_number() - day.date.day_number() < keep_days or day == @days.last())
  }

  // A sound history isn't made to look damaged, and its notice and its episode stay as they were.
  claim if @is_whole() { result.is_whole() }
  claim result.notice?.last_day_counted == @notice?.last_day_counted
    and result.notice?.date == @notice?.date
    and result.notice?.delivery == @notice?.delivery
  claim result.recovery(policy) == @recovery(policy)
  claim if @forgotten_recovery() is some(date) { result.forgotten_recovery() == date }

  // Until a recovery is forgotten too, only a day that was read as one can come back as one.
  claim if result.forgotten_recovery() is none and @notice is some(notice) {
    every day in @days {
      if notice.last_day_counted < day.date and day.was_recovery != true {
        result.days.has(day) or result.rules_out_recovery(day.date, day.log_stamp)
      }
    }
  }

  if @days.is_empty() { return self }
  prove is_in_order(@days)
  at = @days.find_where(day => not is_too_old(day.date, keep_days, today)) else (@days.size - 1)
  first_kept = @days[at].date
  kept = History { days: copy @days[at..], notice: @notice_keeping_episode(first_kept, policy) }
  prove every day in @days { kept.days.has(day) == (day.date >= first_kept) }
  kept
}

// Returns the notice, with what the days before `first_kept` say of its episode. If the present
// policy finds no recovery among them, their logs are ruled out, in case they're read again under
// a looser one. That goes by each day's `was_recovery`:
// - false: it's ruled out, as it would be if it were kept.
// - none: an older release didn't say, so this last judgment stands in, and it's ruled out too.
// - true: a stricter policy has undone it, so it may still come back as one.
fn History.notice_keeping_episode(self, first_kept: time.Date, policy: Policy) -> Notice? {
  claim (result is none) == (@notice is none)
  claim if @notice is some(was) and result is some(notice) {
    notice.last_day_counted == was.last_day_counted
      and notice.date == was.date
      and notice.delivery == was.delivery
      and (notice.forgotten is none)
        == (was.forgotten is none and was.last_day_counted >= first_kept)
  }

  claim if result is some(notice) {
    notice.forgotten_recovery()
      == if @forgotten_recovery() is some(date) {
        some(date)
      } else if @recovery(policy) is some(date) and date < first_kept {
        some(date)
      } else {
        none
      }
  }

  claim if result is some(notice) and notice.forgotten_recovery() is none {
    every day in @days {
      if notice.last_day_counted < day.date < first_kept and day.was_recovery != true {
        notice.rules_out_recovery(day.date, day.log_stamp)
      }
    }
  }

  prove is_in_order(@days)
  notice = try @notice
  if notice.last_day_counted >= first_kept or @forgotten_recovery() is not none { return notice }
  if @recovery(policy) is some(date) and date < first_kept {
    return Notice { ..notice, forgotten: :recovery(date) }
  }

  var log_stamps = if notice.forgotten is some(:no_recovery(earlier)) { earlier } else { Map() }
  for at, day in @days {
    invariant every other in @days[..at] {
      if notice.last_day_counted < other.date < first_kept and other.was_recovery != true {
        log_stamps.get(other.date) == other.log_stamp
      }
    }

    if notice.last_day_counted < day.date < first_kept and day.was_recovery != true {
      log_stamps[day.date] = day.log_stamp
    }
  }

  Notice { ..notice, forgotten: :no_recovery(log_stamps) }
}

fn Notice.rules_out_recovery(self, date: time.Date, log_stamp: Str) -> Bool {
  @forgotten is some(:no_recovery(log_stamps)) and log_stamps.get(date) == log_stamp
}

// Whether this log's day has been forgotten, and may not come back as a recovery.
pub fn History.rules_out_recovery(self, date: time.Date, log_stamp: Str) -> Bool {
  @notice is some(notice) and notice.rules_out_recovery(date, log_stamp)
}
