// One round of work, which reads the new logs and sends the notices that are due.
import io
import tasks
import ./config { Config }
import ./intake { Intake, Selection }
import ./notices { Notifier }
import ./problems { Problems }
import ./relay { Relay }
import ./store { Store }

pub data Monitor { config: Config, store: Store, uploads: Path, relay: Relay }

pub fn Monitor.run_round(self, selection: Selection) -> Problems {
  var problems = Problems.new()
  for id, entry in @config.sites {
    if selection is :whole_folder and entry is :rejected(reason) {
      problems.add("site rejected", id, reason)
    }
  }

  // Every log is read first, so that nobody is told of a fault that a later log shows has cleared.
  uploaded = @read_logs(selection, edit problems) catch e {
    problems.add_temporary("logs not read", "uploads", "{e}")
    []
  }

  @send_notices(
    if selection is :whole_folder { @config.sites.keys() } else { uploaded },
    edit problems,
  )
  problems
}

fn Monitor.read_logs(self, selection: Selection, edit problems: Problems) -> List<Text> {
  uploads = io.Folder.open_to_read(@uploads)  // Others fill it, so its links aren't followed.
  today = @config.settings.date_at(Clock.now())
  reader = Intake { config: @config, store: @store, uploads, today }
  reader.read_logs(selection, edit problems)
}

fn Monitor.send_notices(self, site_ids: [Text], edit problems: Problems) {
  today = @config.settings.date_at(Clock.now())
  notifier = Notifier { settings: @config.settings, store: @store, relay: @relay, today }
  for id in site_ids {
    if not tasks.yield_now() { return }
    some(:loaded(array)) = @config.sites.get(id) else continue
    outcome = notifier.notify(id, array, edit problems) catch e {
      problems.add_temporary("history not usable", id, "{e}")
      continue
    }

    // Each try might take minutes, and the other notices stay due.
    if outcome is some(:not_sent(failure)) and failure.obstacle is :relay_unusable { return }
  }
}
