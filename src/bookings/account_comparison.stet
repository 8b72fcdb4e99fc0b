// Compares two accounts: it proves when they're owed the same, and what one piece of news does to
// the trips. None of this is ever run.
part of account

pub spec fn Account.has_released(self, session: Str, minute: Int, notice: Int, told: Int) -> Bool {
  any release in @releases {
    release.session == session
      and release.span.has(minute)
      and release.notice == notice
      and release.told == told
  }
}

// Whether two accounts have the same terms, call-outs, other work, pull-outs and released minutes,
// in any order.
pub spec fn Account.has_same_time_as(self, other: Account) -> Bool {
  @terms == other.terms
    and (every session: Text { @call_outs.get(session) == other.call_outs.get(session) })
    and (every job: Span { @other_work.has(job) == other.other_work.has(job) })
    and (every pull_out: PullOut { @pull_outs.has(pull_out) == other.pull_outs.has(pull_out) })
    and every session: Text { @has_same_releases_as(other, session) }
}

pub spec fn Account.has_same_releases_as(self, other: Account, session: Str) -> Bool {
  every minute: Int {
    every notice: Int {
      every told: Int {
        @has_released(session, minute, notice, told)
          == other.has_released(session, minute, notice, told)
      }
    }
  }
}

pub proof fn the_same_time_costs_the_same(first: Account, second: Account) {
  require first.has_same_time_as(second), first.wasted_trips.size == second.wasted_trips.size
  claim first.pence_owed() == second.pence_owed()

  prove every minute in range_list(0, last_minute) {
    first.percent_at(minute) == second.percent_at(minute)
  } by {
    prove every release in first.releases {
      if release.span.has(minute) {
        second.has_released(release.session, minute, release.notice, release.told)
      }
    }

    prove every release in second.releases {
      if release.span.has(minute) {
        first.has_released(release.session, minute, release.notice, release.told)
      }
    }
  }

  prove first.percent_minutes() == second.percent_minutes()
  prove first.call_outs == second.call_outs
}

// The harm to an interpreter: moving a session past their call-out pays less than canceling it and
// booking the new time would. It pays the same.
pub proof fn a_move_past_the_call_out_is_a_new_booking(
  before: Account,
  moved: Account,
  canceled: Account,
  rebooked: Account,
  session: Str,
  work: Span,
  told: Minute,
) {
  require before.call_outs.get(session) is some(was) and was.paid.end <= work.start
  require moved.follows_news(before, session, work, :told(told))
  require canceled.follows_news(before, session, none, :told(told))
  require rebooked.follows_booking(canceled, session, work)
  claim moved.call_outs.get(session) == rebooked.call_outs.get(session)
  claim moved.wasted_trips == rebooked.wasted_trips
  claim moved.pence_owed() == rebooked.pence_owed()

  the_same_time_costs_the_same(moved, rebooked)
}

// The harm to either side: a wasted fare is lost, or one is paid for no reason. Whatever else is
// booked, news adds one if it calls off a call-out too late, and leaves all the others as they are.
pub proof fn each_late_trip_is_paid_once(
  before: Account,
  after: Account,
  session: Str,
  work: Span?,
  news: News,
) {
  require after.follows_news(before, session, work, news)
  claim every trip: Trip {
    is_new = before.call_outs.get(session) is some(was)
      and was.is_called_off(after.call_outs.get(session))
      and (if news is :told(told) { was.work.start - told } else { 0 }) < before.terms.travel_notice
      and trip == Trip { session, due: was.work.start, is_wasted: true }
    if trip.is_wasted {
      after.statement().trips.count_of(trip)
        == before.statement().trips.count_of(trip) + Int(is_new)
    }
  }
}
