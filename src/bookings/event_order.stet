// Proves that what anyone is owed never depends on the order in which different sessions' events
// are listed. All that an account holds about a session comes from that session's own events. None
// of this is ever run.
import ./account { Account, the_same_time_costs_the_same }
import ./call_out { CallOut, Release }
import ./diary { Diary, Event, OtherWork }
import ./news { News }
import ./pull_out { PullOut }
import ./span { Minute, Span }
import ./statement { Trip }

pub spec fn is_about(event: Event, session: Str) -> Bool {
  event.session() is some(own) and own == session
}

// Whether both lists have just the same events for this session, in the same order.
pub spec fn tell_the_same_story(first: [Event], second: [Event], session: Str) -> Bool {
  first.filter(event => is_about(event, session))
    == second.filter(event => is_about(event, session))
}

pub proof fn the_order_of_sessions_changes_no_pay(diary: Diary, first: [Event], second: [Event]) {
  require is_permutation(first, second)
  require every session: Text { tell_the_same_story(first, second, session) }
  claim if diary.after(first) returns one
      and diary.after(second) returns other
      and one.bill() returns bill
      and other.bill() returns other_bill {
    bill.total == other_bill.total
      and bill.payments.size == other_bill.payments.size
      and every index, payment in bill.payments {
        payment.interpreter == other_bill.payments[index].interpreter
          and payment.statement.owed == other_bill.payments[index].statement.owed
      }
  }

  if diary.after(first) returns one and diary.after(second) returns other {
    keeps_its_interpreters(diary, one, first)
    keeps_its_interpreters(diary, other, second)
    prove every name in diary.accounts.keys() {
      one.pence_owed_to(name) == other.pence_owed_to(name)
    } by {
      is_owed_the_same(diary, one, other, first, second, name)
    }

    sum_same(
      diary.accounts.keys(),
      name => one.pence_owed_to(name),
      name => other.pence_owed_to(name),
    )
  }
}

proof fn is_owed_the_same(
  diary: Diary,
  one: Diary,
  other: Diary,
  first: [Event],
  second: [Event],
  name: Str,
) {
  require one.follows(diary, first), other.follows(diary, second), diary.accounts.has(name)
  require is_permutation(first, second)
  require every session: Text { tell_the_same_story(first, second, session) }
  claim one.pence_owed_to(name) == other.pence_owed_to(name)

  prove every session: Text { diaries_agree(one, other, name, session) } by {
    the_same_story_ends_the_same(diary, one, other, first, second, name, session)
  }

  if one.accounts.get(name) is some(account) and other.accounts.get(name) is some(twin) {
    prove every job: Span { account.other_work.has(job) == twin.other_work.has(job) } by {
      other_work_is_as_listed(diary, one, first, OtherWork { interpreter: name, span: job })
      other_work_is_as_listed(diary, other, second, OtherWork { interpreter: name, span: job })
    }

    prove every trip: Trip {
      account.wasted_trips.count_of(trip) == twin.wasted_trips.count_of(trip)
    } by {
      prove diaries_agree(one, other, name, trip.session)
    }

    prove every pull_out: PullOut {
      account.pull_outs.has(pull_out) == twin.pull_outs.has(pull_out)
    } by {
      prove diaries_agree(one, other, name, pull_out.session)
    }

    permutation_size(account.wasted_trips, twin.wasted_trips)
    the_same_time_costs_the_same(account, twin)
  }
}

// Whether two accounts hold the same about one session.
spec fn accounts_agree(account: Account, twin: Account, session: Str) -> Bool {
  account.terms == twin.terms
    and account.call_outs.get(session) == twin.call_outs.get(session)
    and account.has_same_releases_as(twin, session)
    and (every pull_out: PullOut {
      pull_out.session != session or account.pull_outs.has(pull_out) == twin.pull_outs.has(pull_out)
    })
    and every trip: Trip {
      trip.session != session
        or account.wasted_trips.count_of(trip) == twin.wasted_trips.count_of(trip)
    }
}

// Whether two diaries hold the same about one session, and one interpreter's part in it.
spec fn diaries_agree(one: Diary, other: Diary, name: Str, session: Str) -> Bool {
  one.solo_limit == other.solo_limit
    and one.sessions.get(session) == other.sessions.get(session)
    and one.accounts.get(name) is some(account)
    and other.accounts.get(name) is some(twin)
    and accounts_agree(account, twin, session)
}

// Takes the last event off either list if it's about something else, and otherwise off both.
proof fn the_same_story_ends_the_same(
  diary: Diary,
  one: Diary,
  other: Diary,
  first: [Event],
  second: [Event],
  name: Str,
  session: Str,
) {
  require one.follows(diary, first), other.follows(diary, second), diary.accounts.has(name)
  require tell_the_same_story(first, second, session)
  claim diaries_agree(one, other, name, session)
  decreases first.size + second.size

  // The prover can do without these, but then it has a long search.
  has_a_last_step(diary, one, first)
  has_a_last_step(diary, other, second)
  if first.last() is some(last) and not is_about(last, session) {
    rest = first[..first.size - 1]
    prove every previous: Diary {
      if previous.follows(diary, rest) and one.follows_event(previous, last) {
        diaries_agree(one, other, name, session)
      }
    } by {
      the_same_story_ends_the_same(diary, previous, other, rest, second, name, session)

      // This is why the event that was taken off makes no difference.
      another_event_leaves_it_alone(previous, one, last, name, session)
    }
  } else if second.last() is some(last) and not is_about(last, session) {
    rest = second[..second.size - 1]
    prove every previous: Diary {
      if previous.follows(diary, rest) and other.follows_event(previous, last) {
        diaries_agree(one, other, name, session)
      }
    } by {
      the_same_story_ends_the_same(diary, one, previous, first, rest, name, session)
      another_event_leaves_it_alone(previous, other, last, name, session)
    }
  } else if first.last() is some(last) {
    rest = first[..first.size - 1]
    other_rest = second[..second.size - 1]
    prove every previous: Diary {
      every other_previous: Diary {
        if previous.follows(diary, rest)
            and other_previous.follows(diary, other_rest)
            and one.follows_event(previous, last)
            and other.follows_event(other_previous, last) {
          diaries_agree(one, other, name, session)
        }
      }
    } by {
      the_same_story_ends_the_same(diary, previous, other_previous, rest, other_rest, name, session)
      its_own_event_does_the_same(previous, other_previous, one, other, last, name, session)
    }
  }
}

proof fn has_a_last_step(before: Diary, after: Diary, events: [Event]) {
  require after.follows(before, events)
  claim if events.last() is some(last) {
    any previous: Diary {
      previous.follows(before, events[..events.size - 1]) and after.follows_event(previous, last)
    }
  } else {
    identical(after, before)
  }
}

proof fn another_event_leaves_it_alone(
  before: Diary,
  after: Diary,
  event: Event,
  name: Str,
  session: Str,
) {
  require after.follows_event(before, event), before.accounts.has(name)
  require not is_about(event, session)
  claim diaries_agree(before, after, name, session)
}

proof fn its_own_event_does_the_same(
  before: Diary,
  other_before: Diary,
  after: Diary,
  other_after: Diary,
  event: Event,
  name: Str,
  session: Str,
) {
  require after.follows_event(before, event), other_after.follows_event(other_before, event)
  require is_about(event, session), diaries_agree(before, other_before, name, session)
  claim diaries_agree(after, other_after, name, session)

  if before.accounts.get(name) is some(account)
      and other_before.accounts.get(name) is some(twin)
      and after.accounts.get(name) is some(next)
      and other_after.accounts.get(name) is some(next_twin)
      and event.news() is some(news) {
    if event.pulled_out().has(name) {
      the_same_pull_out_does_the_same(account, twin, next, next_twin, session, news.when_told())
    } else {
      work = next.work(session)
      the_same_news_does_the_same(account, twin, next, next_twin, session, work, news)
    }
  }
}

proof fn the_same_pull_out_does_the_same(
  account: Account,
  twin: Account,
  next: Account,
  next_twin: Account,
  session: Str,
  told: Minute,
) {
  require next.follows_pull_out(account, session, told)
  require next_twin.follows_pull_out(twin, session, told)
  require accounts_agree(account, twin, session)
  claim accounts_agree(next, next_twin, session)
}

proof fn the_same_news_does_the_same(
  account: Account,
  twin: Account,
  next: Account,
  next_twin: Account,
  session: Str,
  work: Span?,
  news: News,
) {
  require next.follows_news(account, session, work, news)
  require next_twin.follows_news(twin, session, work, news)
  require accounts_agree(account, twin, session)
  claim accounts_agree(next, next_twin, session)

  if account.call_outs.get(session) is some(was) {
    added = next.releases[account.releases.size..]
    twin_added = next_twin.releases[twin.releases.size..]
    a_minute_has_one_notice(was, added, twin_added, session, next.call_outs.get(session), news)
    a_minute_has_one_notice(was, twin_added, added, session, next.call_outs.get(session), news)
    prove next.releases == account.releases + added
    prove next_twin.releases == twin.releases + twin_added
  }
}

// However what's given up is cut into releases, each of its minutes has the same notice.
proof fn a_minute_has_one_notice(
  was: CallOut,
  releases: [Release],
  others: [Release],
  session: Str,
  now: CallOut?,
  news: News,
) {
  require was.gives_up(releases, session, now, news), was.gives_up(others, session, now, news)
  claim every release in releases {
    every minute in release.span.start..release.span.end {
      any other in others { other.span.has(minute) and other.notice == release.notice }
    }
  }
}

proof fn keeps_its_interpreters(before: Diary, after: Diary, events: [Event]) {
  require after.follows(before, events)
  claim after.accounts.keys() == before.accounts.keys()

  if events.last() is some(last) {
    rest = events[..events.size - 1]
    prove every previous: Diary {
      if previous.follows(before, rest) and after.follows_event(previous, last) {
        after.accounts.keys() == before.accounts.keys()
      }
    } by {
      keeps_its_interpreters(before, previous, rest)
    }
  }
}

spec fn has_job(diary: Diary, job: OtherWork) -> Bool {
  diary.accounts.get(job.interpreter) is some(account) and account.other_work.has(job.span)
}

proof fn other_work_is_as_listed(before: Diary, after: Diary, events: [Event], job: OtherWork) {
  require after.follows(before, events)
  claim has_job(after, job) == (has_job(before, job) or events.has(:other_work(job)))

  if events.last() is some(last) {
    rest = events[..events.size - 1]
    prove every previous: Diary {
      if previous.follows(before, rest)
          and previous.allows(last)
          and after.follows_event(previous, last) {
        has_job(after, job) == (has_job(before, job) or events.has(:other_work(job)))
      }
    } by {
      other_work_is_as_listed(before, previous, rest, job)
      prove has_job(after, job) == (has_job(previous, job) or last == :other_work(job))
    }
  }
}
