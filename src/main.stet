// Compares inverters' logs with what their arrays should produce, and tells owners of a shortfall.
import cli
import error
import io
import printf
import settings
import sockets
import time
import ./config
import ./daemon
import ./day_table
import ./intake
import ./monitor { Monitor }
import ./notices
import ./relay { Login, Relay, Security }
import ./reloads { Reloads }
import ./store { Store }
import ./summary

// A history has just three writers, whose claims say what they keep, and nothing else writes a
// file.
claim never uses Store.save except [
  intake.Intake.read_site,
  Monitor.forget_site,
  notices.Notifier.notify,
]

claim never uses files except [
  files.read,
  Store.lock,
  Store.save,
  Store.save_last_summary,
  Store.remove_unfinished_saves,
]

// None of them runs until other runs have been locked out.
claim before Monitor.run_round(_, _, _) { Store.lock returned _ }
claim never uses Store.save except [Monitor.run_round]

// Days are only forgotten as the settings say.
claim never uses Monitor.forget_site except [Monitor.forget_old_days]

// The only mail is a notice or the summary.
claim never uses Relay.offer except [notices.Notifier.notify, Monitor.send_summary]
claim never uses notices.Notifier.notify except [Monitor.send_notices]

// Emails the owners of solar arrays that fall short on clear days.
data Options {
  config: cli.File,  // the folder that has settings.json and sites/
  command: Command,
}

Options is cli.Cli { config as "--config FOLDER", command as "COMMAND" }

type Command =
  | check                     // say whether the settings and every site can be loaded
  | watch(Work)               // keep running, and read each log as it arrives
  | once(Work)                // do all that's waiting, and exit
  | summary(Saved)            // print the summary of every site
  | days(site: Text, Period)  // print one site's days

data Saved { state: cli.File }
Saved is cli.Cli { state as "--state FOLDER" }

data Period {
  state: cli.File,
  from: time.Date?,  // start on this date, and not on the oldest recent one
}

Period is cli.Cli { state as "--state FOLDER", from as "--from DATE" }

data Work {
  uploads: cli.File,               // the folder that the inverters upload to
  state: cli.File,                 // the folder to keep each site's history in
  relay: settings.Peer,            // the SMTP relay. To sign in, set SMTP_USER and SMTP_PASSWORD
  security: Security = :starttls,  // how the connection to the relay is protected
}

Work is cli.Cli {
  uploads as "--uploads FOLDER"
  state as "--state FOLDER"
  relay as "--relay HOST:PORT"
  security as "--security"
}

fn check(loaded: config.Config) -> u8 {
  var rejected = 0
  for id, entry in loaded.sites {
    if entry is :rejected(reason) {
      io.write_stdout(printf.replace_control_chars("site {id} is rejected: {reason}") + "\n")
      rejected += 1
    }
  }

  unknown = loaded.unknown_paused_sites()
  for id in unknown {
    line = "a pause names \"{id}\", but there's no such site"
    io.write_stdout(printf.replace_control_chars(line) + "\n")
  }

  io.write_stdout("{loaded.sites.size - rejected} of {loaded.sites.size} sites loaded\n")
  if rejected == 0 and unknown.is_empty() { 0 } else { 1 }
}

fn Work.to_relay(self) -> Relay {
  login: Login? = match (settings.text("SMTP_USER"), settings.secret("SMTP_PASSWORD")) {
    (some(user), some(password)) => Login { user: "{user}", password }
    (none, none) => none
    else => fail error.other("set both SMTP_USER and SMTP_PASSWORD, or neither")
  }

  if login is not none and @security is :plain { fail error.other("signing in needs TLS") }
  Relay { address: @relay, security: @security, login }
}

fn Work.to_monitor(self, take loaded: config.Config) -> Monitor {
  Monitor {
    config: loaded,
    store: Store.new(@state.path()),
    uploads: @uploads.path(),
    relay: @to_relay(),
  }
}

fn watch(take monitor: Monitor, config_folder: Path) -> u8 {
  _lock = monitor.store.lock()
  sockets.receive_signals([:hup], hangups => daemon.run(monitor, config_folder, hangups))
  0
}

fn once(take monitor: Monitor) -> u8 {
  _lock = monitor.store.lock()
  var reloads = Reloads.new(none)
  if monitor.run_round(intake.whole_folder, edit reloads).lines.is_empty() { 0 } else { 1 }
}

// A misspelled state folder would otherwise look like one with no logs yet.
fn existing_store(state: Path) -> Store {
  if not io.exists(state) { fail io.error(state, :missing) }
  Store.new(state)
}

fn print_summary(loaded: config.Config, state: Path) -> u8 {
  today = loaded.settings.date_at(Clock.now())
  io.write_stdout(summary.write(loaded, existing_store(state), today, []).text)
  0
}

fn print_days(loaded: config.Config, site_id: Str, period: Period) -> u8 {
  store = existing_store(period.state.path())
  today = loaded.settings.date_at(Clock.now())
  io.write_stdout(day_table.write(loaded, store, site_id, period.from, today))
  0
}

fn run(options: Options) -> u8 {
  loaded = config.load(options.config.path())
  match options.command {
    :check => check(loaded)
    :watch(work) => watch(work.to_monitor(loaded), options.config.path())
    :once(work) => once(work.to_monitor(loaded))
    :summary(saved) => print_summary(loaded, saved.state.path())
    :days(site_id, period) => print_days(loaded, site_id, period)
  }
}

fn main() -> u8 {
  options = cli.read<Options>("solar-notices") catch e { return cli.report(e) }

  // A signal cancels the work, which still waits a while for the relay's answer to a mail.
  (exit_code, received) = sockets.until_signal([:int, :term], 30s, () => {
    run(options) catch e { io.report(2, "solar-notices: {e}") }
  })

  if received is some(signal) { Signals.exit_with_signal(signal) }
  exit_code
}
