// Builds an account's statement. It lists every reason to pay for a minute, gives each minute to
// the strongest, and adds the trips.
part of account

pub fn Account.statement(self) -> Statement {
  claim @is_settled_by(result)
  claim result.owed.units == @pence_owed() by { is_paid_by_the_minute(self, result) }

  price(@terms, @timesheet(), @trips())
}

fn Account.timesheet(self) -> List<Entry> {
  claim @is_timesheet(result)

  releases = @standing_releases()
  candidates = @candidates(releases)
  entries = resolve(candidates)

  // No candidate for an entry's minutes is stronger than it, and the rest follows from that.
  prove every entry in entries { @beats_all(entry, candidates) }
  prove every entry in entries { @supports(entry) }
  prove every _, call_out in @call_outs {
    every minute in call_out.paid.start..call_out.paid.end { covers(candidates, minute) }
  }

  prove every release in @releases {
    every minute in release.span.start..release.span.end { covers(candidates, minute) }
  }

  prove @is_all_in(entries)
  prove every entry in entries { @shows_work(entry) }
  prove every entry in entries {
    if entry.use is :released(_) {
      every job in @other_work { not job.overlaps(entry.span) }
    }
  } by {
    filled_time_has_no_fee(self, releases, candidates, entry)
  }

  prove every entry in entries { @is_fair_fee(entry) }
  prove every entry in entries { @is_fair_pull_out(entry) }
  prove every entry in entries { @is_fair_top_up(entry) }

  entries
}

// Returns every reason to put a minute on the timesheet, strongest first.
fn Account.candidates(self, releases: [Release]) -> List<Entry> {
  proved require @all_stand(releases)
  claim every entry in result { @supports(entry) }
  claim every later in 0..result.size {
    every earlier in 0..later { @priority(result[earlier]) <= @priority(result[later]) }
  }

  claim every _, call_out in @call_outs {
    any entry in result { entry.span == call_out.work and entry.use is :worked }
  }

  claim every session, call_out in @call_outs {
    any entry in result {
      entry.span == call_out.paid
        and entry.session == session
        and entry.use
          == if @terms.bills_in_blocks(call_out.work) { Use.rounded_up } else { Use.call_out }
    }
  }

  claim every release in releases {
    any entry in result {
      entry.span == release.span and entry.use == :released(release.notice)
    }
  }

  claim every pull_out in @pull_outs {
    any entry in result { entry.span == pull_out.span and entry.use is :pulled_out }
  }

  claim @has_filled_time(releases, result)

  worked =
    @call_outs.map((session, call_out) => Entry { span: call_out.work, session, use: :worked })
  paid = @call_outs.map((session, call_out) => Entry {
    span: call_out.paid,
    session,
    use: if @terms.bills_in_blocks(call_out.work) { :rounded_up } else { :call_out },
  })

  released =
    releases.map(it => Entry { span: it.span, session: it.session, use: :released(it.notice) })
  pulled_out = @pull_outs.map(it => Entry { span: it.span, session: it.session, use: :pulled_out })
  (worked + paid + @filled_time(releases) + released + pulled_out).sorted_by(
    entry => @priority(entry)
  )
}

// The uses of a minute, strongest first.
type Rank = worked | rounded_up | call_out | filled | released | pulled_out

// A minute goes to the entry whose priority is lowest. Between two call-outs of one rank, that's
// the one whose work starts first. Between two releases it's the one with less notice, so that
// booking the time again and canceling can't shrink a fee.
fn Account.priority(self, entry: Entry) -> (Int, Int) {
  match entry.use {
    :worked => (Int(Rank.worked), 0)
    :rounded_up => (Int(Rank.rounded_up), @work_start(entry.session))
    :call_out => (Int(Rank.call_out), @work_start(entry.session))
    :filled => (Int(Rank.filled), 0)
    :released(notice) => (Int(Rank.released), notice)
    :pulled_out => (Int(Rank.pulled_out), 0)
  }
}

// A session that isn't booked has no claim to a minute, so it counts as starting last.
fn Account.work_start(self, session: Str) -> Minute { @work(session)?.start else last_minute }

// Returns the releases without the minutes that are lost to pull-outs. That's left until now, since
// the two may be recorded in either order.
fn Account.standing_releases(self) -> List<Release> {
  claim @all_stand(result)
  claim @has_every_standing_minute(result)

  @releases.flat_map(release => standing_parts(release, @pull_outs))
}

// Returns the released time that other work fills.
fn Account.filled_time(self, releases: [Release]) -> List<Entry> {
  proved require @all_stand(releases)
  claim every entry in result { @supports(entry) }
  claim @has_filled_time(releases, result)

  releases.flat_map(release => @other_work.filter_map(job => {
    Entry { span: try release.span.shared_with(job), session: release.session, use: :filled }
  }))
}

fn Account.trips(self) -> List<Trip> {
  claim @is_travel(result)
  claim every index in 1..result.size { result[index - 1].due <= result[index].due }

  made = @call_outs.map((session, call_out) => Trip {
    session,
    due: call_out.work.start,
    is_wasted: false,
  })

  // The sort is stable, so a trip that's made comes before those that were wasted at that time.
  (made + @wasted_trips).sorted_by(trip => trip.due)
}
