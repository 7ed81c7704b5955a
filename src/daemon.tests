import unix

test "the whole folder is read if Linux has lost some changes" {
  written = unix.Change { id: 1, kind: :closed_after_write, name: copy "a.csv".bytes }
  var selection = Selection {}
  select([written], edit selection)
  expect selection == Selection { just_written: Set.of(["a.csv"]) }
  select([unix.Change { id: -1, kind: :events_lost }], edit selection)
  expect selection == Selection { is_sweep: true, just_written: Set.of(["a.csv"]) }
}
