// The installer's config folder, which has settings.json, and a file for each site in sites/.
import error
import io
import json { Json }
import time
import ./days { Policy }
import ./pauses { Pause }
import ./site { Email, Label, Site }
import ./sun
import ./terms { Terms }

pub data Settings {
  company: Label,
  email: Email,  // Notices come from this address, and the summary goes to it.
  phone: Label,
  utc_offset_hours: sun.UtcOffset,
  summary_hour: time.Hour = 7,
  keep_days: Int? = none,  // A day that's this old or older is forgotten.
  policy: Policy = Policy {},
  pauses: List<Pause> = [],
}
  where (keep_days else policy.recent_days) >= policy.recent_days,
    "keep_days can't be below recent_days"

pub Settings is Json

pub fn Settings.terms_for(self, site_id: Str, today: time.Date) -> Terms {
  claim pauses.are_just_for_site(result.pauses, @pauses, site_id)
  claim result.policy == @policy and result.today == today

  Terms { policy: @policy, pauses: pauses.for_site(@pauses, site_id), today }
}

// Returns a moment whose date and time in UTC are those of `now` in local standard time.
fn Settings.local(self, now: Moment) -> Moment {
  now + (Duration.from_float_seconds(@utc_offset_hours * 3600.0) else panic("it's under a day"))
}

pub fn Settings.date_at(self, now: Moment) -> time.Date { time.date(@local(now)) }

// Returns the date on which the summary hour last began.
pub fn Settings.summary_date(self, now: Moment) -> time.Date { @date_at(now - 1h * @summary_hour) }

// Returns when the summary hour next begins.
pub fn Settings.next_summary(self, now: Moment) -> Moment {
  midnight = now - (@local(now) - @summary_date(now).start_of_day())
  midnight + 1h * @summary_hour + 24h
}

// A mistake in one site's file doesn't stop the others from being watched.
pub type Entry = loaded(Site) | rejected(reason: Text)

pub data Config { settings: Settings, sites: Map<Text, Entry> }

pub spec fn Config.has_site(self, id: Str, array: Site) -> Bool {
  @sites.get(id) is some(:loaded(found)) and identical(found, array)
}

// Returns the names that pauses list, but that aren't exactly a site's.
pub fn Config.unknown_paused_sites(self) -> Set<Text> {
  var unknown = Set<Text>()
  for pause in @settings.pauses {
    for id in pause.sites else continue {
      if not @sites.has(id) { unknown.add(id) }
    }
  }

  unknown
}

pub fn load(folder: Path) -> Config {
  settings = json.decode_strict<Settings>(io.read("{folder}/settings.json")) catch json.Error(e) {
    fail error.other("settings.json: {e}")
  }

  var sites = Map<Text, Entry>()
  for name in io.list_names("{folder}/sites") {
    if name.starts_with(".") { continue }
    id = name.strip_suffix(".json") else continue
    sites[id] = load_site("{folder}/sites/{name}", settings.utc_offset_hours)
  }

  Config { settings, sites }
}

fn load_site(file: Path, utc_offset: sun.UtcOffset) -> Entry {
  :loaded(site.parse(io.read(file), utc_offset) catch e { return :rejected("{e}") })
}
