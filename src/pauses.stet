// Dates on which the installer already knows why arrays fall short, such as snow or roof work.
import json { Json }
import time
import ./site { Label }

const max_days = 200

type SiteIds = List<Text> where not it.is_empty(), "can't be empty"

// A pause as it's written in the settings. It includes both of its dates.
pub data Pause {
  from: time.Date,
  through: time.Date,
  reason: Label,
  sites: SiteIds? = none,  // If this is left out, the pause covers every site.
}
  where from <= through, "through can't be before from",
    time.days_between(from, through) < max_days, "a pause can't cover over 200 days"

// Some programs write an empty list as null, which mustn't pause every site.
pub Pause is Json { null_is_none = false }

// A pause that's known to cover the site in hand.
pub data Span { from: time.Date, through: time.Date, reason: Label }

spec fn Pause.is_for(self, site_id: Str) -> Bool {
  ids = @sites else return true
  any id in ids { id == site_id }
}

spec fn Pause.has_span(self, span: Span) -> Bool {
  span.from == @from and span.through == @through and span.reason == @reason
}

// Whether no other site's pause is among the spans, and none of this site's is missing.
pub spec fn are_just_for_site(spans: [Span], listed: [Pause], site_id: Str) -> Bool {
  (every span in spans {
    any pause in listed { pause.is_for(site_id) and pause.has_span(span) }
  })
    and every pause in listed {
      if pause.is_for(site_id) {
        any span in spans { pause.has_span(span) }
      }
    }
}

// Returns the pauses that cover a site, in the order that they're listed.
pub fn for_site(listed: [Pause], site_id: Str) -> List<Span> {
  claim are_just_for_site(result, listed, site_id)

  listed.filter_map(pause => {
    if pause.sites is some(ids) and not ids.any(id => id == site_id) { return none }
    Span { from: pause.from, through: pause.through, reason: pause.reason }
  })
}

fn Span.covers(self, date: time.Date) -> Bool {
  claim result == (@from.day_number() <= date.day_number() <= @through.day_number())

  @from <= date <= @through
}

pub fn is_covered(date: time.Date, spans: [Span]) -> Bool {
  claim result == any span in spans { span.covers(date) }

  spans.any(span => span.covers(date))
}

// Of the pauses that cover a date, returns the one that ends last, or the first of those that tie.
pub fn shown_on(date: time.Date, spans: [Span]) -> Span? {
  claim (result is not none) == is_covered(date, spans)
  claim if result is some(shown) {
    spans.has(shown) and shown.covers(date) and every span in spans {
      if span.covers(date) { span.through <= shown.through }
    }
  }

  covering = spans.filter(span => span.covers(date))
  copy covering.max_by(span => span.through)
}
