// The loop that keeps running. It waits for uploads, for SIGHUP and for the next sweep, which is a
// round over the whole upload folder and every site.
import clock
import error
import file_watch { TreeWatch }
import io
import logging
import sockets { SignalQueue }
import system
import tasks
import unix
import ./config
import ./intake { Selection }
import ./monitor { Monitor }

const retry_delay = 15m

// An inverter that has been offline uploads its days together, and they should be judged together.
const quiet_time = 2s
const longest_batch = 1m

type Woken = changed(List<unix.Change>) | failed(io.Error)

// Runs until the task is canceled.
pub fn run(take monitor: Monitor, config_folder: Path, hangups: SignalQueue) {
  // The watch begins before the first sweep, so that no log can arrive unseen between the two.
  var uploads = file_watch.watch_tree(monitor.uploads, [])
  logging.info("watching", [("sites", "{monitor.config.sites.size}")])

  var selection = Selection.whole_folder, next_sweep = Clock.now()
  while not tasks.is_canceled() {
    if selection is :whole_folder {
      next_sweep = monitor.config.settings.next_summary(Clock.now())
    }

    if monitor.run_round(selection).needs_retry {
      next_sweep = min(next_sweep, Clock.now() + retry_delay)
    }

    (changes, is_hangup) = wait(edit uploads, hangups, next_sweep)
    selection = select(gather(edit uploads, changes))
    if is_hangup { reload(edit monitor, config_folder) }
    if is_hangup or Clock.now() >= next_sweep { selection = :whole_folder }
  }
}

// Returns the changes that have come, and whether SIGHUP has.
fn wait(edit uploads: TreeWatch, hangups: SignalQueue, until: Moment) -> (List<unix.Change>, Bool) {
  (woken, hangup, _) = tasks.race(
    () => Woken.changed(uploads.next() else []) catch e { Woken.failed(e) },
    () => hangups.next(),
    () => clock.sleep_until(until),
  )
  match woken {
    :changed(changes) => (changes, hangup is not none)
    :failed(e) => fail e
  }
}

// Adds the changes that follow closely on the first ones.
fn gather(edit uploads: TreeWatch, take changes: List<unix.Change>) -> List<unix.Change> {
  ends = Clock.monotonic() + longest_batch
  while changes.last() is some(last)
      and last.kind is not :watch_ended
      and Clock.monotonic() < ends {
    changes.append(tasks.limit_waits(quiet_time, () => uploads.next()) else break)
  }

  changes
}

fn select(changes: [unix.Change]) -> Selection {
  var names = Set<Text>()
  for change in changes {
    match change.kind {
      // Some SFTP servers finish an upload with a link, which Linux reports only as created.
      :closed_after_write | :moved_here | :created | :metadata_changed => {
        names.add(system.decode_file_name(change.name))
      }
      :events_lost => return :whole_folder
      :watch_ended => fail error.other("the upload folder is gone")
      :written | :moved_away | :removed | :unreadable => {}
    }
  }

  :just_written(names)
}

fn reload(edit monitor: Monitor, config_folder: Path) {
  monitor.config = config.load(config_folder) catch e {
    return logging.error("reload failed, so the old config stays in use", [("reason", "{e}")])
  }

  logging.info("reloaded", [("sites", "{monitor.config.sites.size}")])
}
