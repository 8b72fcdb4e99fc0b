// Proves that canceling, shortening or pulling out of a session never costs more than going ahead,
// and nor does any change that fits in the old call-out, on any terms and after any history. None
// of this is ever run.
import ./account { Account }
import ./diary { Diary, Event }
import ./news { News }
import ./span { Minute, Span, last_minute }

// Whether the event cancels a session, or changes or holds it within its old times and adds nobody
// to its team.
pub spec fn is_cut(diary: Diary, event: Event) -> Bool {
  match event {
    :cancel(_) => true
    :change(change) => diary.sessions.get(change.session) is some(was)
      and was.span.contains(change.span)
      and every member in change.team else [] { was.team.has(member) }
    :held(held) => diary.sessions.get(held.session) is some(was)
      and was.span.contains(held.span)
      and every member in held.team else [] { was.team.has(member) }
    :book(_) | :other_work(_) => false
  }
}

// The club pays no more in all, and no more to any one interpreter.
pub proof fn a_cut_never_costs_more(diary: Diary, event: Event) {
  require is_cut(diary, event)
  claim if diary.after([event]) returns cut
      and diary.bill() returns before
      and cut.bill() returns after {
    after.total <= before.total
      and after.payments.size == before.payments.size
      and every index, payment in after.payments {
        payment.interpreter == before.payments[index].interpreter
          and payment.statement.owed <= before.payments[index].statement.owed
      }
  }

  if diary.after([event]) returns cut {
    prove cut.follows_event(diary, event)
    prove every name in diary.accounts.keys() {
      cut.pence_owed_to(name) <= diary.pence_owed_to(name)
    } by {
      nobody_is_owed_more(diary, cut, event, name)
    }

    sum_le(
      diary.accounts.keys(),
      name => cut.pence_owed_to(name),
      name => diary.pence_owed_to(name),
    )
  }
}

proof fn nobody_is_owed_more(diary: Diary, cut: Diary, event: Event, interpreter: Str) {
  require is_cut(diary, event), cut.follows_event(diary, event)
  claim cut.pence_owed_to(interpreter) <= diary.pence_owed_to(interpreter)

  if diary.accounts.get(interpreter) is some(before)
      and cut.accounts.get(interpreter) is some(after)
      and event.session() is some(session)
      and event.news() is some(news) {
    if event.pulled_out().has(interpreter) {
      a_pull_out_costs_no_more(before, after, session, news.when_told())
    } else {
      work = after.work(session)
      no_more_time_costs_no_more(before, after, session, work, news)
    }
  }
}

// The harm to the club: it pays more for work that fits in time that it was already paying for. It
// doesn't, whatever the event does to the rest of the team.
pub proof fn work_that_fits_never_costs_more(diary: Diary, event: Event, interpreter: Str) {
  claim if diary.after([event]) returns changed
      and event.session() is some(session)
      and diary.accounts.get(interpreter) is some(before)
      and changed.accounts.get(interpreter) is some(after)
      and before.call_outs.get(session) is some(was)
      and after.call_outs.get(session) is some(now)
      and was.paid.contains(now.work)
      and now.paid.minutes() <= was.paid.minutes() {
    was.paid.contains(now.paid) and after.statement().owed <= before.statement().owed
  }

  if diary.after([event]) returns changed
      and event.session() is some(session)
      and diary.accounts.get(interpreter) is some(before)
      and changed.accounts.get(interpreter) is some(after) {
    prove changed.follows_event(diary, event)
    work = after.work(session)
    if event.news() is some(news) and needs_no_more_time(before, after, session, work, news) {
      no_more_time_costs_no_more(before, after, session, work, news)
    }
  }
}

// The harm to the club: an interpreter gains by pulling out. They don't, whatever else the event
// does.
pub proof fn pulling_out_never_pays_more(diary: Diary, event: Event, interpreter: Str) {
  require event.pulled_out().has(interpreter)
  claim if diary.after([event]) returns left
      and diary.bill() returns before
      and left.bill() returns after {
    after.payments.size == before.payments.size and every index, payment in after.payments {
      payment.interpreter == before.payments[index].interpreter
        and if payment.interpreter == interpreter {
          payment.statement.owed <= before.payments[index].statement.owed
        }
    }
  }

  if diary.after([event]) returns left {
    prove left.follows_event(diary, event)
    if diary.accounts.get(interpreter) is some(before)
        and left.accounts.get(interpreter) is some(after)
        and event.session() is some(session)
        and event.news() is some(news) {
      a_pull_out_costs_no_more(before, after, session, news.when_told())
    }
  }
}

// Nor do they get more than if the club had called them off, with any notice or none.
pub proof fn pulling_out_never_beats_a_release(
  before: Account,
  left: Account,
  released: Account,
  session: Str,
  news: News,
) {
  require left.follows_pull_out(before, session, news.when_told())
  require released.follows_news(before, session, none, news)
  claim left.pence_owed() <= released.pence_owed()

  prove every minute in range_list(0, last_minute) {
    left.percent_at(minute) <= released.percent_at(minute)
  }
}

// Only minutes of the lost call-out can change, and those were paid in full.
proof fn a_pull_out_costs_no_more(before: Account, after: Account, session: Str, told: Minute) {
  require after.follows_pull_out(before, session, told)
  claim after.pence_owed() <= before.pence_owed()

  prove every minute in range_list(0, last_minute) {
    after.percent_at(minute) <= before.percent_at(minute)
  }
}

// Whether the interpreter has heard that they have no work in a session, or work that lies within
// their old call-out and needs one that's no longer.
spec fn needs_no_more_time(
  before: Account,
  after: Account,
  session: Str,
  work: Span?,
  news: News,
) -> Bool {
  after.follows_news(before, session, work, news)
    and if work is some(span) {
      before.call_outs.get(session) is some(was)
        and was.paid.contains(span)
        and before.terms.call_out_minutes(span) <= was.paid.minutes()
    }
}

proof fn no_more_time_costs_no_more(
  before: Account,
  after: Account,
  session: Str,
  work: Span?,
  news: News,
) {
  require needs_no_more_time(before, after, session, work, news)
  claim after.pence_owed() <= before.pence_owed()

  prove every minute in range_list(0, last_minute) {
    after.percent_at(minute) <= before.percent_at(minute)
  } by {
    // The prover can do without this, but it's the reason that the rule holds.
    no_minute_costs_more(before, after, session, work, news, minute)
  }

  // Calling off saves the call-out's own fare, and wastes one trip at most. Work that fits wastes
  // none.
  prove after.fares() <= before.fares()
}

// Only minutes of the old call-out can change, and those were paid in full.
proof fn no_minute_costs_more(
  before: Account,
  after: Account,
  session: Str,
  work: Span?,
  news: News,
  minute: Minute,
) {
  require needs_no_more_time(before, after, session, work, news)
  claim after.percent_at(minute) <= before.percent_at(minute)

  if not any _, call_out in before.call_outs { call_out.paid.has(minute) } {
    added = after.releases[before.releases.size..]

    // All that's newly released was in the old call-out, so this minute's notice is as it was.
    prove every release in added { not release.span.has(minute) }
  }
}
