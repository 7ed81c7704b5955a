// What went wrong in one round of work. Each problem is logged, and kept for the summary.
import logging
import ./relay { Outcome }

pub type Problems { pub readonly lines: List<Text> = [], pub readonly needs_retry: Bool = false }

pub fn Problems.new() -> Problems { Problems {} }

// Adds a problem that will last until someone mends it.
pub fn Problems.add(edit self, what: LogLine, subject: Str, reason: Str) {
  logging.warn(what, [("subject", "{subject}"), ("reason", "{reason}")])
  @lines.push("{subject}: {what.unquoted()}: {reason}")
}

// Adds a problem that may clear by itself, such as a full disk.
pub fn Problems.add_temporary(edit self, what: LogLine, subject: Str, reason: Str) {
  @add(what, subject, reason)
  @needs_retry = true
}

// Logs how a mail ended, and keeps that as a problem unless it was sent.
pub fn Problems.report_mail(edit self, kind: LogLine, to: Str, outcome: Outcome) {
  claim @lines.size == (old @lines).size + if outcome is :sent { 0 } else { 1 }

  match outcome {
    :sent => logging.info("{kind} sent", [("to", "{to}")])
    :unknown(reason) => @add("{kind} may not have been sent", to, reason)
    :not_sent(failure) => match failure.obstacle {
      :refused => @add("{kind} refused", to, failure.reason)
      :deferred | :relay_unusable => @add_temporary("{kind} deferred", to, failure.reason)
    }
  }
}
