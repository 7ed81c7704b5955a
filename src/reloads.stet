// Whether the config in use is still the one that the installer wants. SIGHUP says that it isn't.
import logging
import sockets { SignalQueue }
import ./config { Config }

// Only `watch` has hangups. A signal can only be read once, so it's remembered until the reload.
pub type Reloads {
  hangups: read SignalQueue?,
  was_asked: Bool = false,
  pub readonly failure: Text? = none,  // why the latest reload failed
}

pub fn Reloads.new(hangups: read SignalQueue?) -> Reloads { Reloads { hangups } }

// Takes a SIGHUP off the queue if one is waiting, and returns whether any has come since the config
// was last read.
pub fn Reloads.poll_hangup(edit self) -> Bool {
  claim if old @was_asked { result }
  claim result == @was_asked and @failure == old @failure
  claim result or @hangups is none or last SignalQueue.next(_, _) returned none
  claim result or not SignalQueue.next returned some(_)

  if @hangups is some(queue) and queue.next(wait: 0s) is not none { @ask() }
  @was_asked
}

// Notes a SIGHUP that has been taken from the queue.
pub fn Reloads.ask(edit self) { @was_asked = true }

// Reads the config again. A SIGHUP that comes meanwhile asks for another reload.
pub fn Reloads.reload(edit self, folder: Path, edit in_use: Config) {
  claim (@failure is none) == config.load returned _
  claim @failure is not none or (last config.load(_) returned loaded and identical(in_use, loaded))

  @was_asked = false
  in_use = config.load(folder) catch e {
    @failure = "{e}"
    return logging.error("reload failed, so the old config stays in use", [("reason", "{e}")])
  }

  @failure = none
  logging.info("reloaded", [("sites", "{in_use.sites.size}")])
}
