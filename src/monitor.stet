// One round of work, which reads the new logs, forgets old days, and sends the notices and the
// summary that are due.
import io
import tasks
import time
import ./addressing
import ./config { Config }
import ./intake { Intake, Selection }
import ./notices { Notifier }
import ./problems { Problems }
import ./relay { Relay }
import ./reloads { Reloads }
import ./store { Store }
import ./summary

pub data Monitor {
  config: Config,
  store: Store,
  uploads: Path,
  relay: Relay,
  // This keeps a disk that's too full for the date from causing a summary at every retry.
  last_summary: time.Date? = none,
}

pub fn Monitor.run_round(edit self, selection: Selection, edit reloads: Reloads) -> Problems {
  // A sweep looks for a notice at every site, whether or not it has new logs.
  claim if selection.is_sweep {
    any Monitor.send_notices(_, site_ids, _, _) returned _ {
      site_ids == (old @config).sites.keys()
    }
  }

  claim not selection.is_sweep or Monitor.forget_old_days returned _

  var problems = Problems.new()
  if selection.is_sweep {
    @sweep(selection, edit reloads, edit problems)
  } else {
    uploaded = @read_logs(selection, edit problems)
    @send_notices(uploaded, edit reloads, edit problems)
  }

  problems
}

// Looks at the whole upload folder and every site, so it finds all the problems that the summary
// lists.
fn Monitor.sweep(edit self, selection: Selection, edit reloads: Reloads, edit problems: Problems) {
  @report_config(reloads, edit problems)
  _ = @read_logs(selection, edit problems)

  // A new log may have displaced a site's newest day. The mail comes later, since it may stall.
  @forget_old_days(edit problems)
  @send_notices(@config.sites.keys(), edit reloads, edit problems)

  // After SIGHUP, the day's summary is left to the sweep that follows the reload.
  if tasks.is_canceled() or reloads.poll_hangup() { return }
  @send_summary(edit problems) catch e {
    problems.add_temporary("date not usable", "last-summary", "{e}")
  }
}

fn Monitor.report_config(self, reloads: Reloads, edit problems: Problems) {
  if reloads.failure is some(reason) {
    problems.add("reload failed, so notices are waiting", "config", reason)
  }

  for id, entry in @config.sites {
    if entry is :rejected(reason) { problems.add("site rejected", id, reason) }
  }

  for id in @config.unknown_paused_sites() {
    problems.add("not paused", id, "a pause names it, but there's no such site")
  }
}

// Returns the ids of the sites that the logs are for. This comes before any notice, so that nobody
// is told of a fault that a later log shows has cleared.
fn Monitor.read_logs(self, selection: Selection, edit problems: Problems) -> List<Text> {
  {
    uploads = io.Folder.open_to_read(@uploads)  // Others fill it, so its links aren't followed.
    today = @config.settings.date_at(Clock.now())
    reader = Intake { config: @config, store: @store, uploads, today }
    reader.read_logs(selection, edit problems)
  } catch e {
    problems.add_temporary("logs not read", "uploads", "{e}")
    []
  }
}

// Gives a signal the chance to arrive, and returns whether one has canceled the work.
fn is_stopping() -> Bool { not tasks.yield_now() }

fn Monitor.forget_old_days(self, edit problems: Problems) {
  // Only a loaded site's days are forgotten, and by settings that keep every recent day.
  claim before Monitor.forget_site(monitor, id, keep_days, _) {
    @config.sites.get(id) is some(:loaded(_))
      and @config.settings.keep_days == keep_days
      and keep_days >= monitor.config.settings.policy.recent_days
  }

  // No site is passed over, unless the program is stopping.
  claim @config.settings.keep_days is none
    or is_stopping returned true
    or every id, entry in @config.sites {
      entry is not :loaded(_) or Monitor.forget_site(_, id) called
    }

  keep_days = @config.settings.keep_days else return
  @store.remove_unfinished_saves() catch e {
    problems.add_temporary("unfinished saves not removed", "state", "{e}")
  }

  today = @config.settings.date_at(Clock.now())
  for id, entry in @config.sites {
    if is_stopping() { return }
    if entry is not :loaded(_) { continue }
    @forget_site(id, keep_days, today) catch e {
      problems.add_temporary("days not forgotten", id, "{e}")
    }
  }
}

fn Monitor.forget_site(self, id: Str, keep_days: Int, today: time.Date) {
  claim before Store.save(_, saved_id, saved) {
    saved_id == id
      and last Store.load(_, id) returned was
      and identical(saved, was.without_old_days(keep_days, @config.settings.policy, today))
  }

  // The history is saved unless it has nothing to forget.
  claim if succeeds {
    last Store.load(_, id) returned was
      and (Store.save returned _ or every day in was.days {
        today.day_number() - day.date.day_number() < keep_days or day == was.days.last()
      })
  }

  was = @store.load(id)
  kept = was.without_old_days(keep_days, @config.settings.policy, today)
  if kept.days.size < was.days.size { @store.save(id, kept) }
}

spec fn is_looked_at(loaded: Config, id: Text) -> Bool {
  loaded.sites.get(id) is not some(:loaded(_)) or Notifier.notify(_, id) called
}

spec fn is_cut_short() -> Bool {
  is_stopping returned true
    or Reloads.poll_hangup returned true
    or any Notifier.notify(_, _, _, _) returned outcome {
      outcome is some(:not_sent(failure)) and failure.obstacle is :relay_unusable
    }
}

fn Monitor.send_notices(self, site_ids: [Text], edit reloads: Reloads, edit problems: Problems) {
  // One site's history never leads to a mail to another's owner.
  claim before Notifier.notify(notifier, id, array, _) {
    @config.has_site(id, array) and identical(notifier.settings, @config.settings)
  }

  // Each notice only begins after a fresh look has found no SIGHUP, and not after a failed reload.
  claim before Notifier.notify(_, _, _, _) {
    (old reloads).failure is none
      and last Reloads.poll_hangup(_) returned false
      and (after Notifier.notify(_, _, _, _) returned _ { Reloads.poll_hangup called })
      and after Notifier.notify(_, _, _, _) failed { Reloads.poll_hangup called }
  }

  // No site is passed over, unless the program is stopping, SIGHUP has come, the last reload failed
  // or the relay can't be used.
  claim is_cut_short()
    or reloads.failure is not none
    or every id in site_ids { is_looked_at(@config, id) }

  today = @config.settings.date_at(Clock.now())
  notifier = Notifier { settings: @config.settings, store: @store, relay: @relay, today }
  for id in site_ids {
    if is_stopping() { return }
    some(:loaded(array)) = @config.sites.get(id) else continue

    // The sweep that follows a sound reload sends the notices that are still due.
    if reloads.poll_hangup() or reloads.failure is not none { return }
    outcome = notifier.notify(id, array, edit problems) catch e {
      problems.add_temporary("history not usable", id, "{e}")
      continue
    }

    // Each try might take minutes, and the other notices stay due.
    if outcome is some(:not_sent(failure)) and failure.obstacle is :relay_unusable { return }
  }
}

fn Monitor.send_summary(edit self, edit problems: Problems) {
  claim before Relay.offer(_, mail) { addressing.is_only_to(mail, (old @config).settings.email) }

  now = Clock.now()
  settings = @config.settings
  today = settings.date_at(now)
  due = settings.summary_date(now)
  if @last_summary == due { return }
  saved = @store.last_summary() catch e {
    problems.add("date not usable", "last-summary", "{e}")
    none  // A second summary is better than none.
  }

  if saved == due { return }

  written = summary.write(@config, @store, today, problems.lines)
  outcome = @relay.send(written.mail(settings))
  problems.report_mail("summary", settings.email, outcome)
  if outcome is :not_sent(_) { return }
  @last_summary = due
  @store.save_last_summary(due)
}
