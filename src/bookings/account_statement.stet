// Builds an account's statement. It lists every reason to pay for a minute, gives each minute to
// the strongest, and adds the trips.
part of account

pub fn Account.statement(self) -> Statement {
  claim @is_settled_by(result)
  claim result.owed.units == @pence_owed() by { is_paid_by_the_minute(self, result) }

  price(@terms, @timesheet(), @trips())
}

fn Account.timesheet(self) -> List<Entry> {
  claim @is_timesheet(result)

  candidates = @candidates(@standing_releases())
  entries = resolve(candidates)
  prove @is_all_in(entries)
  prove every entry in entries { @supports(entry) }
  prove every entry in entries { @shows_work(entry) }
  prove every entry in entries { @is_fair_fee(entry) }
  prove every entry in entries { @is_fair_pull_out(entry) }
  prove every entry in entries { @is_fair_top_up(entry) } by {
    the_first_call_out_wins(self, candidates, entry)
  }

  entries
}

// Returns every reason to put a minute on the timesheet, strongest first.
fn Account.candidates(self, releases: [Release]) -> List<Entry> {
  proved require @all_stand(releases)
  claim every entry in result { @supports(entry) }
  claim every later in 0..result.size {
    every earlier in 0..later { rank(result[earlier].use) <= rank(result[later].use) }
  }

  claim @has_call_outs_in_order(result)
  claim every _, call_out in @call_outs {
    any entry in result { entry.span == call_out.work and entry.use is :worked }
  }

  claim every _, call_out in @call_outs {
    any entry in result {
      entry.span == call_out.paid and entry.use is :call_out | :rounded_up
    }
  }

  claim every release in releases {
    any entry in result {
      entry.span == release.span and entry.use == :released(release.notice)
    }
  }

  claim every pull_out in @pull_outs {
    any entry in result { entry.span == pull_out.span and entry.use is :pulled_out }
  }

  claim @has_filled_time(releases, result)

  worked =
    @call_outs.map((session, call_out) => Entry { span: call_out.work, session, use: :worked })
  paid = @call_outs.map((session, call_out) => Entry {
    span: call_out.paid,
    session,
    use: if @terms.bills_in_blocks(call_out.work) { :rounded_up } else { :call_out },
  })

  released =
    releases.map(it => Entry { span: it.span, session: it.session, use: :released(it.notice) })
  pulled_out = @pull_outs.map(it => Entry { span: it.span, session: it.session, use: :pulled_out })
  (worked + paid + @filled_time(releases) + released + pulled_out).sorted_by(
    entry => @priority(entry)
  )
}

// A minute counts as the use with the lowest rank. If it was released more than once, the shortest
// notice counts, so booking it again and canceling can't shrink a fee.
fn rank(use: Use) -> Int {
  match use {
    :worked => -4
    :rounded_up => -3
    :call_out => -2
    :filled => -1
    :released(notice) => notice
    :pulled_out => last_minute + 1
  }
}

// Between call-outs of the same rank, a minute goes to the one whose work starts first.
fn Account.priority(self, entry: Entry) -> (Int, Minute) {
  if entry.use is :call_out | :rounded_up and @work(entry.session) is some(work) {
    return (rank(entry.use), work.start)
  }

  (rank(entry.use), 0)
}

// Returns the releases without the minutes that are lost to pull-outs. That's left until now, since
// the two may be recorded in either order.
fn Account.standing_releases(self) -> List<Release> {
  claim @all_stand(result)
  claim every release in @releases {
    every minute: Int {
      if stands_at(release, minute, @pull_outs) {
        any part in result { part.span.has(minute) and part.notice == release.notice }
      }
    }
  }

  @releases.flat_map(release => standing_parts(release, @pull_outs))
}

// Returns the released time that other work fills.
fn Account.filled_time(self, releases: [Release]) -> List<Entry> {
  proved require @all_stand(releases)
  claim every entry in result { @supports(entry) }
  claim @has_filled_time(releases, result)

  releases.flat_map(release => @other_work.filter_map(job => {
    Entry { span: try release.span.shared_with(job), session: release.session, use: :filled }
  }))
}

fn Account.trips(self) -> List<Trip> {
  claim @is_travel(result)
  claim every index in 1..result.size { result[index - 1].due <= result[index].due }

  made = @call_outs.map((session, call_out) => Trip {
    session,
    due: call_out.work.start,
    is_wasted: false,
  })

  // The sort is stable, so a trip that's made comes before those that were wasted at that time.
  (made + @wasted_trips).sorted_by(trip => trip.due)
}

spec fn Account.all_stand(self, parts: [Release]) -> Bool {
  every part in parts {
    any release in @releases { is_part_of(part, release, @pull_outs) }
  }
}

spec fn Account.has_filled_time(self, releases: [Release], entries: [Entry]) -> Bool {
  every release in releases {
    every job in @other_work {
      if release.span.shared_with(job) is some(both) {
        any entry in entries { entry.span == both and entry.use is :filled }
      }
    }
  }
}

// Whether every call-out is among the candidates under its own session, and they're in order of
// priority.
spec fn Account.has_call_outs_in_order(self, candidates: [Entry]) -> Bool {
  opaque

  (every later in 0..candidates.size {
    every earlier in 0..later {
      @priority(candidates[earlier]) <= @priority(candidates[later])
    }
  })
    and every session, call_out in @call_outs {
      any entry in candidates {
        entry.span == call_out.paid
          and entry.session == session
          and entry.use
            == if @terms.bills_in_blocks(call_out.work) { Use.rounded_up } else { Use.call_out }
      }
    }
}

proof fn the_first_call_out_wins(account: Account, candidates: [Entry], entry: Entry) {
  require account.has_call_outs_in_order(candidates),
    is_won(candidates, entry),
    account.supports(entry)
  claim account.is_fair_top_up(entry)
}
