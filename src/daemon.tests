import unix

test "the whole folder is read if Linux has lost some changes" {
  written = unix.Change { id: 1, kind: :closed_after_write, name: copy "a.csv".bytes }
  expect select([written]) == :just_written(Set.of(["a.csv"]))
  expect select([written, unix.Change { id: -1, kind: :events_lost }]) == :whole_folder
}
