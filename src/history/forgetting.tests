// Returns a history with a notice about days 0 to 2, and then these days.
fn after_notice(outputs: [Int]) -> History {
  var history = History.new()
  history.add_days([9000, 9000, 9000])
  expect history.notify(date_of(2))
  history.add_days(outputs)
  history
}

test "a day is forgotten once it's keep_days old, unless it's the newest" {
  (today, first_kept) = each((-5, 0), (9, 0), (10, 1), (13, 4), (14, 4), (5000, 4))
  history = after_notice([9000, 9000])
  kept = history.without_old_days(10, three_of_four, date_of(today))
  expect kept.days == copy history.days[first_kept..] and kept.is_whole()
  expect kept.without_old_days(10, three_of_four, date_of(today)) == kept
  expect history.without_old_days(Int.max_value(), three_of_four, date_of(today)) == history
  expect History.new().without_old_days(10, three_of_four, date_of(today)) == History.new()
}

test "a day is judged for the last time as it's forgotten" {
  strict = Policy { ..three_of_four, recovery_percent: 95 }
  history = after_notice([18_000, 20_000, 9000])
  (then, recovery) = each((three_of_four, 3), (strict, 4))
  kept = history.without_old_days(10, then, date_of(20))
  expect kept.days.size == 1 and kept.recovery(each(three_of_four, strict)) == date_of(recovery)
}

test "a recovery that's still kept follows the present policy" {
  kept = after_notice([18_000, 9000]).without_old_days(10, three_of_four, date_of(12))
  expect kept.days.size == 2 and kept.recovery(three_of_four) == date_of(3)
  expect kept.recovery(Policy { recovery_percent: 95 }) is none
}

test "only a forgotten day that was read as a recovery may come back as one" {
  (was_recovery, is_ruled_out) = each<(Bool?, Bool)>((true, false), (false, true), (none, true))
  var history = after_notice([18_000, 9000])
  history.record(Day { ..history.days[3], log_stamp: "stamp", was_recovery })
  kept = history.without_old_days(10, Policy { recovery_percent: 95 }, date_of(20))
  expect kept.rules_out_recovery(date_of(3), "stamp") == is_ruled_out
  expect not kept.rules_out_recovery(date_of(3), "touched")
}
