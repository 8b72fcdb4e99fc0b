// Says what an interpreter is owed one minute at a time, and proves that their statement comes to
// that. None of this is ever run.
part of account

// The share of the hourly rate that's owed for one minute.
pub spec fn Account.percent_at(self, minute: Int) -> Int {
  claim 0 <= result <= 100

  if any _, call_out in @call_outs { call_out.paid.has(minute) } { return 100 }
  if any job in @other_work { job.has(minute) } { return 0 }
  released = @releases.filter(release => stands_at(release, minute, @pull_outs))
  shortest = released.min_by(release => release.notice) else return 0
  @terms.fee_percent(shortest.notice)
}

pub spec fn Account.percent_minutes(self) -> Int {
  range_list(0, last_minute).sum(minute => @percent_at(minute))
}

pub spec fn Account.fares(self) -> Int { @call_outs.size + @wasted_trips.size }

// All that the interpreter is owed. 6,000 is 60 minutes at 100%, and half a penny goes up.
pub spec fn Account.pence_owed(self) -> Int {
  claim result >= 0

  (@terms.hourly_rate.units * @percent_minutes() + 3000) / 6000 + @fares() * @terms.travel.units
}

proof fn is_paid_by_the_minute(account: Account, statement: Statement) {
  require account.is_settled_by(statement)
  claim statement.owed.units == account.pence_owed()

  lines = statement.lines
  prove every line in lines {
    share(line) == range_list(0, last_minute).sum(minute => share_at(line, minute))
  } by {
    adds_up_to_its_share(line, last_minute)
  }

  prove every minute in range_list(0, last_minute) {
    account.percent_at(minute) == lines.sum(line => share_at(line, minute))
  } by {
    prices_the_minute(account, statement, minute)
  }

  sum_by_rows_or_columns(
    lines,
    range_list(0, last_minute),
    (line, minute) => share_at(line, minute),
    line => share(line),
    minute => account.percent_at(minute),
  )
  sum_scaled(
    lines,
    account.terms.hourly_rate.units,
    line => share(line),
    line => exact_fee(account.terms, line),
  )
}

spec fn share(line: Line) -> Int { (line.entry.span.end - line.entry.span.start) * line.percent }

spec fn share_at(line: Line, minute: Int) -> Int {
  if line.entry.span.has(minute) { line.percent } else { 0 }
}

proof fn adds_up_to_its_share(line: Line, end: Minute) {
  claim range_list(0, end).sum(minute => share_at(line, minute))
    == max(0, min(end, line.entry.span.end) - line.entry.span.start) * line.percent

  if end > 0 { adds_up_to_its_share(line, end - 1) }
}

// One line at most has the minute, and it has the minute's price.
proof fn prices_the_minute(account: Account, statement: Statement, minute: Minute) {
  require account.is_settled_by(statement)
  claim statement.lines.sum(line => share_at(line, minute)) == account.percent_at(minute)

  lines = statement.lines
  if lines.find_where(line => line.entry.span.has(minute)) is some(index) {
    prove lines[index].percent == account.percent_at(minute)

    // No other line has the minute, so this one is all of the sum.
    sum_differs_at(lines, index, line => share_at(line, minute), _ => 0)
  } else {
    // The prover can do without these two, but then it has a long search.
    prove every _, call_out in account.call_outs { not call_out.paid.has(minute) }
    prove every release in account.releases { not release.span.has(minute) }
    prove account.percent_at(minute) == 0
  }
}

pub spec fn Account.has_released(self, session: Str, minute: Int, notice: Int, told: Int) -> Bool {
  any release in @releases {
    release.session == session
      and release.span.has(minute)
      and release.notice == notice
      and release.told == told
  }
}

// Whether two accounts have the same terms, call-outs, other work, pull-outs and released minutes,
// in any order.
pub spec fn Account.has_same_time_as(self, other: Account) -> Bool {
  @terms == other.terms
    and (every session: Text { @call_outs.get(session) == other.call_outs.get(session) })
    and (every job: Span { @other_work.has(job) == other.other_work.has(job) })
    and (every pull_out: PullOut { @pull_outs.has(pull_out) == other.pull_outs.has(pull_out) })
    and every session: Text { @has_same_releases_as(other, session) }
}

pub spec fn Account.has_same_releases_as(self, other: Account, session: Str) -> Bool {
  every minute: Int {
    every notice: Int {
      every told: Int {
        @has_released(session, minute, notice, told)
          == other.has_released(session, minute, notice, told)
      }
    }
  }
}

pub proof fn the_same_time_costs_the_same(first: Account, second: Account) {
  require first.has_same_time_as(second), first.wasted_trips.size == second.wasted_trips.size
  claim first.pence_owed() == second.pence_owed()

  prove every minute in range_list(0, last_minute) {
    first.percent_at(minute) == second.percent_at(minute)
  } by {
    prove every release in first.releases {
      if release.span.has(minute) {
        second.has_released(release.session, minute, release.notice, release.told)
      }
    }

    prove every release in second.releases {
      if release.span.has(minute) {
        first.has_released(release.session, minute, release.notice, release.told)
      }
    }
  }

  prove first.percent_minutes() == second.percent_minutes()
  prove first.call_outs == second.call_outs
}

// The harm to an interpreter: moving a session past their call-out pays less than canceling it and
// booking the new time would. It pays the same.
pub proof fn a_move_past_the_call_out_is_a_new_booking(
  before: Account,
  moved: Account,
  canceled: Account,
  rebooked: Account,
  session: Str,
  work: Span,
  told: Minute,
) {
  require before.call_outs.get(session) is some(was) and was.paid.end <= work.start
  require moved.follows_news(before, session, work, told, is_held: false)
  require canceled.follows_news(before, session, none, told, is_held: false)
  require rebooked.follows_news(canceled, session, work, told, is_held: false)
  claim moved.call_outs.get(session) == rebooked.call_outs.get(session)
  claim moved.wasted_trips == rebooked.wasted_trips
  claim moved.pence_owed() == rebooked.pence_owed()

  the_same_time_costs_the_same(moved, rebooked)
}
