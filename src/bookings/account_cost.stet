// Says what an interpreter is owed one minute at a time, and proves that their statement comes to
// that. None of this is ever run.
part of account

// The share of the hourly rate that's owed for one minute.
pub spec fn Account.percent_at(self, minute: Int) -> Int {
  claim 0 <= result <= 100

  if any _, call_out in @call_outs { call_out.paid.has(minute) } { return 100 }
  if any job in @other_work { job.has(minute) } { return 0 }
  released = @releases.filter(release => stands_at(release, minute, @pull_outs))
  shortest = released.min_by(release => release.notice) else return 0
  @terms.fee_percent(shortest.notice)
}

pub spec fn Account.percent_minutes(self) -> Int {
  range_list(0, last_minute).sum(minute => @percent_at(minute))
}

pub spec fn Account.fares(self) -> Int { @call_outs.size + @wasted_trips.size }

// All that the interpreter is owed. 6,000 is 60 minutes at 100%, and half a penny goes up.
pub spec fn Account.pence_owed(self) -> Int {
  claim result >= 0

  (@terms.hourly_rate.units * @percent_minutes() + 3000) / 6000 + @fares() * @terms.travel.units
}

proof fn is_paid_by_the_minute(account: Account, statement: Statement) {
  require account.is_settled_by(statement)
  claim statement.owed.units == account.pence_owed()

  lines = statement.lines
  prove every line in lines {
    share(line) == range_list(0, last_minute).sum(minute => share_at(line, minute))
  } by {
    adds_up_to_its_share(line, last_minute)
  }

  prove every minute in range_list(0, last_minute) {
    account.percent_at(minute) == lines.sum(line => share_at(line, minute))
  } by {
    prices_the_minute(account, statement, minute)
  }

  sum_by_rows_or_columns(
    lines,
    range_list(0, last_minute),
    (line, minute) => share_at(line, minute),
    line => share(line),
    minute => account.percent_at(minute),
  )
  sum_scaled(
    lines,
    account.terms.hourly_rate.units,
    line => share(line),
    line => exact_fee(account.terms, line),
  )
}

spec fn share(line: Line) -> Int { (line.entry.span.end - line.entry.span.start) * line.percent }

spec fn share_at(line: Line, minute: Int) -> Int {
  if line.entry.span.has(minute) { line.percent } else { 0 }
}

proof fn adds_up_to_its_share(line: Line, end: Minute) {
  claim range_list(0, end).sum(minute => share_at(line, minute))
    == max(0, min(end, line.entry.span.end) - line.entry.span.start) * line.percent

  if end > 0 { adds_up_to_its_share(line, end - 1) }
}

// One line at most has the minute, and it has the minute's price.
proof fn prices_the_minute(account: Account, statement: Statement, minute: Minute) {
  require account.is_settled_by(statement)
  claim statement.lines.sum(line => share_at(line, minute)) == account.percent_at(minute)

  lines = statement.lines
  if lines.find_where(line => line.entry.span.has(minute)) is some(index) {
    prove lines[index].percent == account.percent_at(minute)

    // No other line has the minute, so this one is all of the sum.
    sum_differs_at(lines, index, line => share_at(line, minute), _ => 0)
  } else {
    // The prover can do without these two, but then it has a long search.
    prove every _, call_out in account.call_outs { not call_out.paid.has(minute) }
    prove every release in account.releases { not release.span.has(minute) }
  }
}
