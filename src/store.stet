// The state folder, which has a file for each site's history, and one for the last summary's date.
import error
import file_changes
import io
import json
import time
import ./history { History }

pub type Store { folder: Path }

pub fn Store.new(folder: Path) -> Store { Store { folder } }

// Makes the folder, and keeps other runs out of it, since two could each send the same notice.
pub fn Store.lock(self) -> io.Lock {
  io.make_folders("{@folder}/sites")
  lock = io.lock("{@folder}/", 0s) catch io.Error { reason: :busy, .. } {
    fail error.other("another run is using {@folder.display()}")
  }

  // A run that was killed may have left a save that a power cut could still undo.
  io.sync("{@folder}/sites")
  lock
}

fn Store.file(self, site_id: Str) -> Path {
  claim if result.is_valid() {
    not site_id.has('/') and result.bytes.ends_with("/" + site_id.bytes + ".json")
  }

  name = "{site_id}.json"
  "{@folder}/sites/{name}"
}

// No two sites share a history. An invalid path can't be read or written at all.
pub proof fn each_site_has_its_own_file(store: Store, a: Str, b: Str) {
  require store.file(a).is_valid() and store.file(a).bytes == store.file(b).bytes

  claim a == b
}

// A damaged history is never started afresh, since it may have recorded a notice.
pub fn Store.load(self, site_id: Str) -> History {
  claim if succeeds {
    if io.read failed io.Error { reason: :missing, .. } {
      result.days.is_empty() and result.notice is none
    } else {
      io.read returned _ and result.is_whole() and not result.days.is_empty()
    }
  }

  // What `save` wrote reads back the same.
  claim every io.read(_, _) returned contents {
    every written: History {
      if json.spells(contents, written) and written.is_whole() { succeeds and result == written }
    }
  }

  claim before io.read(path, _) { identical(path, @file(site_id)) }

  saved = io.read(@file(site_id)) catch io.Error { reason: :missing, .. } { return History.new() }
  loaded = json.decode_saved<History>(saved) catch e {
    fail error.other("the file is damaged: {e}")
  }

  if not loaded.is_whole() { fail error.other("the file is damaged: days are missing") }
  loaded
}

pub fn Store.save(self, site_id: Str, saved: History) {
  proved require saved.is_whole()  // So `load` won't take it for damaged.
  claim before io.save(path, contents, durable) {
    identical(path, @file(site_id)) and json.spells(contents, saved) and durable
  }

  claim if succeeds { io.save returned _ }

  io.save(@file(site_id), json.encode(saved))
}

// A save that was cut short leaves a hidden file, with some of the history in it. No site's name
// starts with a dot, so a history is never taken for one.
pub fn Store.remove_unfinished_saves(self) {
  if file_changes.remove_temps("{@folder}/sites") > 0 { io.sync("{@folder}/sites") }
}

// A damaged date reads as none, which only costs a second summary.
pub fn Store.last_summary(self) -> time.Date? {
  saved = io.read("{@folder}/last-summary") catch io.Error { reason: :missing, .. } { return none }
  time.Date.parse(saved.trim())
}

pub fn Store.save_last_summary(self, date: time.Date) {
  io.save("{@folder}/last-summary", "{date}\n")
}
