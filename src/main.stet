// Compares inverters' logs with what their arrays should produce, and tells owners of a shortfall.
import cli
import io
import system
import ./config
import ./monitor { Monitor }
import ./store { Store }

// Emails the owners of solar arrays that fall short on clear days.
data Options {
  config: cli.File,  // the folder that has settings.json and sites/
  command: Command,
}

Options is cli.Cli { config as "--config FOLDER", command as "COMMAND" }

type Command =
  | check       // say whether the settings and every site can be loaded
  | once(Work)  // do all that's waiting, and exit

data Work {
  uploads: cli.File,  // the folder that the inverters upload to
  state: cli.File,    // the folder to keep each site's history in
}

Work is cli.Cli { uploads as "--uploads FOLDER", state as "--state FOLDER" }

fn check(loaded: config.Config) -> u8 {
  var rejected = 0
  for id, entry in loaded.sites {
    if entry is :rejected(reason) {
      Console.line("site {id} is rejected: {system.unquoted_line(reason)}")
      rejected += 1
    }
  }

  Console.print("{loaded.sites.size - rejected} of {loaded.sites.size} sites loaded")
  if rejected == 0 { 0 } else { 1 }
}

fn once(loaded: config.Config, work: Work) -> u8 {
  monitor = Monitor {
    config: loaded,
    store: Store.new(work.state.path()),
    uploads: work.uploads.path(),
  }

  _lock = monitor.store.lock()
  if monitor.run_round(:whole_folder).lines.is_empty() { 0 } else { 1 }
}

fn main() -> u8 {
  options = cli.read<Options>("solar-notices") catch e { return cli.report(e) }
  loaded = config.load(options.config.path()) catch e { return io.report(2, "solar-notices: {e}") }
  match options.command {
    :check => check(loaded)
    :once(work) => once(loaded, work) catch e { io.report(2, "solar-notices: {e}") }
  }
}
