// Sends an owner's notice at most once, whenever the program or the relay fails.
//
// The notice is saved as unconfirmed at the last moment before the relay can accept it. That's only
// taken back if the notice certainly wasn't sent.
import tasks
import time
import ./addressing
import ./config { Settings }
import ./history { History, Notice }
import ./letters
import ./problems { Problems }
import ./relay { Offer, Outcome, Relay }
import ./site { Site }
import ./store { Store }
import ./terms { Terms }

pub data Notifier { settings: read Settings, store: Store, relay: read Relay, today: time.Date }

spec fn Notifier.terms_for(self, id: Str) -> Terms { @settings.terms_for(id, @today) }

// Sends the site's notice if one is due, and returns none if it isn't.
pub fn Notifier.notify(self, id: Str, array: Site, edit problems: Problems) -> Outcome? {
  // A notice is only sent if it's due, and once the history that records it has been saved.
  claim before Offer.commit(_) {
    last Store.load(_, id) returned loaded
      and loaded.notice_due(@terms_for(id)) is some(due)
      and last Store.save(_, id, marked) returned _
      and marked.has_notice_about(due)
  }

  claim Offer.commit.calls.size <= 1

  // The only mail that's offered is the notice about the days that are due, and it's to the owner.
  claim before Relay.offer(_, mail) {
    last Store.load(_, id) returned loaded
      and loaded.notice_due(@terms_for(id)) is some(due)
      and identical(
        mail,
        letters.notice(@settings, array, due, loaded.has_paused_day_among(@terms_for(id), due)),
      )
      and addressing.is_only_to(mail, array.email)
  }

  claim Relay.offer.calls.size <= 1

  // That record stays, unless the relay certainly didn't take the notice.
  claim before Store.save(_, _, saved) {
    if Offer.commit called and not Offer.commit returned :not_sent(_) {
      last Store.load(_, id) returned loaded
        and loaded.notice_due(@terms_for(id)) is some(due)
        and saved.has_notice_about(due)
    }
  }

  // No other site's history is touched, no day is changed and no earlier notice is forgotten.
  claim before Store.save(_, saved_id, saved) {
    saved_id == id
      and last Store.load(_, id) returned loaded
      and loaded.notice_due(@terms_for(id)) is some(due)
      and saved.days == loaded.days
      and (saved.notice == loaded.notice or saved.has_notice_about(due))
  }

  claim Store.load.calls.size <= 1

  // A notice that's due is offered, and sent if the relay will have it and it can be recorded.
  claim after Store.load(_, _) returned loaded {
    loaded.notice_due(@terms_for(id)) is none or Relay.offer called
  }

  claim if fails { Store.load failed or Store.save failed }
  claim if succeeds {
    Store.load returned _ and (Relay.offer never returned _ or Offer.commit called)
  }

  // If the relay didn't say that it has the notice, that's a problem for the installer to see.
  claim if succeeds and Relay.offer called and not Offer.commit returned :sent {
    problems.lines.size > (old problems).lines.size
  }

  // It's only recorded as sent once the relay says so, and it stays due if it certainly wasn't.
  claim before Store.save(_, _, saved) {
    last Store.load(_, id) returned loaded
      and (saved.notice == loaded.notice
        or saved.notice?.delivery == :unconfirmed
        or Offer.commit returned :sent)
  }

  claim fails
    or not Offer.commit returned :not_sent(_)
    or (last Store.load(_, id) returned loaded
      and last Store.save(_, id, saved) returned _
      and saved == loaded)

  was = @store.load(id)
  terms = @settings.terms_for(id, @today)
  counted = try was.notice_due(terms)
  skips_paused_days = was.has_paused_day_among(terms, counted)
  offer = @relay.offer(letters.notice(@settings, array, counted, skips_paused_days)) catch e {
    problems.report_mail("notice", array.email, :not_sent(e))
    return :not_sent(e)
  }

  last_day_counted = counted[counted.size - 1].date
  notice = Notice { last_day_counted, date: @today, delivery: :unconfirmed }
  @store.save(id, was.with_notice(notice)) catch e {
    @settle(id, was) catch _ {}  // A save that fails may still have replaced the file.
    fail e
  }

  outcome = offer.commit()
  problems.report_mail("notice", array.email, outcome)
  match outcome {
    :sent => @settle(id, was.with_notice(Notice { ..notice, delivery: :sent }))
    :not_sent(_) => @settle(id, was)
    :unknown(_) => {}
  }

  outcome
}

// Saves a history even if the program has been asked to stop.
fn Notifier.settle(self, id: Str, settled: History) {
  proved require settled.is_whole()

  tasks.uncanceled(1m, () => @store.save(id, settled))
}
