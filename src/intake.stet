// Reads logs from the upload folder into their sites' histories.
//
// The logs stay where they are. Each day remembers its log's size and time, which is how a later
// look at the folder tells the new and changed ones from the rest.
import error
import io
import logging
import tasks
import time
import ./clocks { LightShares }
import ./config { Config }
import ./days { Day, Policy }
import ./energy_log
import ./history { is_too_old }
import ./problems { Problems }
import ./site { Site, WattHours }
import ./store { Store }

const max_log_bytes = 1 << 20  // A log has 25 lines.

// A sweep looks at the whole folder. The files that were just written are read even if they look
// unchanged, since two writes can have the same size and time.
pub data Selection { is_sweep: Bool = false, just_written: Set<Text> = Set() }

pub const whole_folder = Selection { is_sweep: true }

data Upload { file_name: Text, date: time.Date }

pub data Intake { config: read Config, store: Store, uploads: io.Folder, today: time.Date }

// Reads the selected logs, and returns the ids of the sites that they're for.
pub fn Intake.read_logs(self, selection: Selection, edit problems: Problems) -> List<Text> {
  // A log is judged against the array that it's filed under.
  claim before Intake.read_site(_, id, array, _, _, _) { @config.has_site(id, array) }

  // A site is only given the logs that have its exact name.
  claim before Intake.read_site(_, id, _, uploads, _, _) {
    every upload in uploads { energy_log.is_named_for(upload.file_name, id) }
  }

  file_names = if selection.is_sweep {
    @uploads.list_names()
  } else {
    selection.just_written.keys().sorted()
  }

  by_site = @group_by_site(file_names, edit problems)
  for id, uploads in by_site {
    if not tasks.yield_now() { break }
    match @config.sites.get(id) {
      some(:loaded(array)) => {
        @read_site(id, array, uploads, selection.just_written, edit problems) catch e {
          problems.add_temporary("logs not recorded", id, "{e}")
        }
      }
      some(:rejected(_)) => problems.add("logs not read", id, "the site's file is rejected")
      none => problems.add("logs not read", id, "there's no such site")
    }
  }

  by_site.keys()
}

// A log that's too old to keep is only skipped for a loaded site, and is still a problem otherwise.
fn Intake.skips(self, name: energy_log.Name) -> Bool {
  keep_days = @config.settings.keep_days else return false
  is_too_old(name.date, keep_days, @today) and @config.sites.get(name.site_id) is some(:loaded(_))
}

fn Intake.group_by_site(
  self,
  file_names: [Text],
  edit problems: Problems,
) -> Map<Text, List<Upload>> {
  claim every id, uploads in result {
    every upload in uploads { energy_log.is_named_for(upload.file_name, id) }
  }

  var by_site = Map<Text, List<Upload>>()
  for file_name in file_names {
    if not energy_log.is_log(file_name) { continue }
    if energy_log.parse_name(file_name) is some(name) {
      if @skips(name) { continue }
      by_site.get_or_insert(name.site_id, []).push(Upload { file_name, date: name.date })
    } else {
      problems.add("log rejected", file_name, "its name isn't SITE_YYYY-MM-DD.csv")
    }
  }

  by_site
}

fn Intake.read_site(
  self,
  id: Str,
  array: Site,
  uploads: [Upload],
  just_written: Set<Text>,
  edit problems: Problems,
) {
  // Reading logs never changes a notice, or loses a date.
  claim before Store.save(_, saved_id, saved) {
    saved_id == id
      and last Store.load(_, id) returned loaded
      and saved.notice == loaded.notice
      and saved.has_dates_of(loaded)
  }

  // A day only comes from a log that was accepted.
  claim before Store.save(_, _, saved) {
    last Store.load(_, id) returned loaded
      and every day in saved.days { loaded.days.has(day) or Intake.read_day returned day }
  }

  claim before Intake.read_day(_, _, upload, _, _) { uploads.has(upload) }

  // A log may be a recovery, unless it wasn't one before its day was forgotten.
  claim before Intake.read_day(_, _, upload, stamp, may_be_recovery) {
    last Store.load(_, id) returned loaded
      and may_be_recovery == not loaded.rules_out_recovery(upload.date, stamp)
  }

  var history = @store.load(id), new_days = List<Day>()
  known = Map.of(history.days, day => (day.date, day))
  for upload in uploads {
    invariant every day in new_days { Intake.read_day returned day }

    // The stamp is taken first, so that a change during the read is noticed next time.
    file = @uploads.stat(upload.file_name) else continue
    stamp = "{file.size}@{file.modified}"
    looks_unchanged = known.get(upload.date)?.log_stamp == stamp
    if looks_unchanged and not just_written.has(upload.file_name) { continue }

    may_be_recovery = not history.rules_out_recovery(upload.date, stamp)
    day = @read_day(array, upload, stamp, may_be_recovery) catch e {
      // A log that's still being written is read again when it's closed.
      is_open = @uploads.is_open_for_writing(upload.file_name) catch _ { none }
      if is_open != true { problems.add("log rejected", upload.file_name, "{e}") }
      continue
    }

    // A log that hasn't changed keeps its expectation, though the site's file may have changed.
    if not (known.get(day.date) is some(kept) and is_same_log(kept, day)) { new_days.push(day) }
  }

  if new_days.is_empty() { return }
  spec was = history
  for at, day in new_days {
    invariant history.notice == was.notice and history.has_dates_of(was)
    invariant at == 0 or not history.days.is_empty()

    history.record(day)
  }

  @store.save(id, history)
  terms = @config.settings.terms_for(id, @today)
  for day in new_days { log_verdict(id, day, terms.verdict(day)) }
}

fn is_same_log(a: Day, b: Day) -> Bool {
  a.log_stamp == b.log_stamp and a.produced_wh == b.produced_wh and a.light_wh_m2 == b.light_wh_m2
}

fn Intake.read_day(self, array: Site, upload: Upload, stamp: Str, may_be_recovery: Bool) -> Day {
  spec offset = @config.settings.utc_offset_hours
  spec clear = array.clear_day(offset, upload.date)

  // A day has its log's totals, and is compared with its own date's sky and shade.
  claim if succeeds {
    result.date == upload.date
      and result.date <= @today
      and result.expected_wh == clear.expected_wh()
      and result.clear_sky_wh_m2
        == site.whole_watt_hours(array.clear_sky_light(offset, upload.date).sum())
      and last energy_log.parse(_, _, _) returned accepted
      and result.produced_wh == accepted.produced_wh
      and result.light_wh_m2 == accepted.light_wh_m2
  }

  // The possible clocks go by that log's light, and that same sky.
  claim before clocks.possible_shares(logged, sky) {
    last energy_log.parse(_, _, _) returned accepted
      and identical(logged, accepted.hourly_light)
      and identical(sky, array.clear_sky_light(offset, upload.date))
  }

  // Cloud took as much as it did under any clock that's possible.
  claim if succeeds {
    last clocks.possible_shares(_, _) returned possible
      and (every shares in possible { result.cloud_loss_wh >= clear.cloud_loss_wh(shares) })
      and any shares in possible { result.cloud_loss_wh == clear.cloud_loss_wh(shares) }
  }

  // So too for what the light should have given, which a recovery has to measure up to.
  claim if succeeds {
    last clocks.possible_shares(_, _) returned possible
      and (every shares in possible { result.light_yield_wh >= clear.light_yield_wh(shares) })
      and any shares in possible { result.light_yield_wh == clear.light_yield_wh(shares) }
  }

  claim before io.Folder.read_text(_, name, _) { name == upload.file_name }

  // It's a recovery now just if it may be one, and its figures make it one.
  claim if succeeds {
    result.is_recovery(@config.settings.policy)
      == (may_be_recovery
        and Day { ..result, was_recovery: none }.is_recovery(@config.settings.policy))
  }

  // No later policy makes a recovery of a day that isn't one now.
  claim if succeeds {
    every later: Policy {
      if result.is_recovery(later) { result.is_recovery(@config.settings.policy) }
    }
  }

  if upload.date > @today { fail error.other("its date is in the future") }
  text = @uploads.read_text(upload.file_name, max_log_bytes)
  utc_offset = @config.settings.utc_offset_hours
  clear_sky = array.clear_sky_light(utc_offset, upload.date)
  log = energy_log.parse(text, array.peak_watts, clear_sky)
  by_clock = clocks.possible_shares(log.hourly_light, clear_sky)
  clear_day = array.clear_day(utc_offset, upload.date)
  day = Day {
    date: upload.date,
    produced_wh: log.produced_wh,
    expected_wh: clear_day.expected_wh(),
    light_wh_m2: log.light_wh_m2,
    clear_sky_wh_m2: site.whole_watt_hours(clear_sky.sum()),
    log_stamp: stamp,
    cloud_loss_wh: most(by_clock, shares => clear_day.cloud_loss_wh(shares)),
    light_yield_wh: most(by_clock, shares => clear_day.light_yield_wh(shares)),
  }

  Day { ..day, was_recovery: may_be_recovery and day.is_recovery(@config.settings.policy) }
}

// Returns the most that a figure comes to under any possible clock.
fn most(by_clock: [LightShares], figure: fn(LightShares) -> WattHours) -> WattHours {
  by_clock.map(figure).max() else panic("some clock is always kept")
}

fn log_verdict(id: Str, day: Day, verdict: days.Verdict) {
  logging.log(
    :info,
    "day classified",
    fields: [("site", "{id}"), ("date", "{day.date}"), ("verdict", "{verdict.name}")],
    numbers: [
      ("produced_wh", day.produced_wh),
      ("expected_wh", day.expected_wh),
      ("light_wh_m2", day.light_wh_m2),
      ("clear_sky_wh_m2", day.clear_sky_wh_m2),
      ("cloud_loss_wh", day.cloud_loss_wh),
    ],
  )
}
