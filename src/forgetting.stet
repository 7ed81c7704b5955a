// Takes the days that are `keep_days` old out of the state folder.
import tasks
import time
import ./config { Config }
import ./days { Policy }
import ./problems { Problems }
import ./store { Store }

pub fn forget_old_days(loaded: Config, store: Store, today: time.Date, edit problems: Problems) {
  keep_days = loaded.settings.keep_days else return
  store.remove_unfinished_saves() catch e {
    problems.add_temporary("unfinished saves not removed", "state", "{e}")
  }

  for id, entry in loaded.sites {
    if not tasks.yield_now() { return }
    if entry is not :loaded(_) { continue }
    forget_site(store, id, keep_days, loaded.settings.policy, today) catch e {
      problems.add_temporary("days not forgotten", id, "{e}")
    }
  }
}

pub fn forget_site(store: Store, id: Str, keep_days: Int, policy: Policy, today: time.Date) {
  was = store.load(id)
  kept = was.without_old_days(keep_days, policy, today)
  if kept.days.size < was.days.size { store.save(id, kept) }
}
