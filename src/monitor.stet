// One round of work, which reads the new logs.
import io
import ./config { Config }
import ./intake { Intake, Selection }
import ./problems { Problems }
import ./store { Store }

pub data Monitor { config: Config, store: Store, uploads: Path }

pub fn Monitor.run_round(self, selection: Selection) -> Problems {
  var problems = Problems.new()
  for id, entry in @config.sites {
    if selection is :whole_folder and entry is :rejected(reason) {
      problems.add("site rejected", id, reason)
    }
  }

  _ = @read_logs(selection, edit problems) catch e {
    problems.add_temporary("logs not read", "uploads", "{e}")
    []
  }

  problems
}

fn Monitor.read_logs(self, selection: Selection, edit problems: Problems) -> List<Text> {
  uploads = io.Folder.open_to_read(@uploads)  // Others fill it, so its links aren't followed.
  today = @config.settings.date_at(Clock.now())
  reader = Intake { config: @config, store: @store, uploads, today }
  reader.read_logs(selection, edit problems)
}
