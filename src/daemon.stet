// The loop that keeps running. It waits for uploads, for SIGHUP and for the next sweep, which is a
// round over the whole upload folder and every site.
import clock
import error
import file_watch { TreeWatch }
import io
import logging
import sockets { SignalQueue }
import system
import tasks
import unix
import ./intake { Selection, whole_folder }
import ./monitor { Monitor }
import ./reloads { Reloads }

const retry_delay = 15m

// An inverter that has been offline uploads its days together, and they should be judged together.
const quiet_time = 2s
const longest_batch = 1m

type Woken = changed(List<unix.Change>) | failed(io.Error)

// Runs until the task is canceled.
pub fn run(take monitor: Monitor, config_folder: Path, hangups: SignalQueue) {
  // The watch begins before the first sweep, so that no log can arrive unseen between the two.
  var uploads = file_watch.watch_tree(monitor.uploads, [])
  logging.info("watching", [("sites", "{monitor.config.sites.size}")])

  var reloads = Reloads.new(hangups), selection = whole_folder, next_sweep = Clock.now()
  while not tasks.is_canceled() {
    if selection.is_sweep {
      next_sweep = monitor.config.settings.next_summary(Clock.now())
    }

    if monitor.run_round(selection, edit reloads).needs_retry {
      next_sweep = min(next_sweep, Clock.now() + retry_delay)
    }

    selection = Selection {}
    if not reloads.poll_hangup() {
      (changes, is_hangup) = wait(edit uploads, hangups, next_sweep)
      if is_hangup { reloads.ask() }
      select(changes, edit selection)
    }

    // The signal or the clock may have ended the wait in the midst of a batch, so the rest of it is
    // always gathered. Each SIGHUP has its reload meanwhile.
    batch_ends = Clock.monotonic() + longest_batch
    var is_gathering = true
    loop {
      if reloads.poll_hangup() {
        reloads.reload(config_folder, edit monitor.config)
        selection.is_sweep = true
      }

      if not is_gathering { break }
      is_gathering = gather(edit uploads, edit selection) and Clock.monotonic() < batch_ends
    }

    if Clock.now() >= next_sweep { selection.is_sweep = true }
  }
}

// Returns the changes that have come, and whether SIGHUP has.
fn wait(edit uploads: TreeWatch, hangups: SignalQueue, until: Moment) -> (List<unix.Change>, Bool) {
  (woken, hangup, _) = tasks.race(
    () => Woken.changed(uploads.next() else []) catch e { Woken.failed(e) },
    () => hangups.next(),
    () => clock.sleep_until(until),
  )
  match woken {
    :changed(changes) => (changes, hangup is not none)
    :failed(e) => fail e
  }
}

// Adds the next changes to the selection. Returns false if it's quiet instead.
fn gather(edit uploads: TreeWatch, edit selection: Selection) -> Bool {
  changes = tasks.limit_waits(quiet_time, () => uploads.next()) else return false
  select(changes, edit selection)
  true
}

fn select(changes: [unix.Change], edit selection: Selection) {
  for change in changes {
    match change.kind {
      // Some SFTP servers finish an upload with a link, which Linux reports only as created.
      :closed_after_write | :moved_here | :created | :metadata_changed => {
        selection.just_written.add(system.decode_file_name(change.name))
      }
      :events_lost => selection.is_sweep = true
      :watch_ended => fail error.other("the upload folder is gone")
      :written | :moved_away | :removed | :unreadable => {}
    }
  }
}
