// Says what makes a statement the right one for an account. The claims in account_statement.stet
// use these terms, and none of this is ever run.
part of account

pub spec fn Account.is_settled_by(self, statement: Statement) -> Bool {
  @is_timesheet(statement.lines.map(line => line.entry))
    and @is_travel(statement.trips)
    and adds_up(@terms, statement)
}

spec fn Account.is_timesheet(self, entries: [Entry]) -> Bool {
  is_in_order(entries) and @is_all_in(entries) and every entry in entries {
    @supports(entry)
      and @shows_work(entry)
      and @is_fair_top_up(entry)
      and @is_fair_fee(entry)
      and @is_fair_pull_out(entry)
  }
}

// Whether every minute that's booked, released or pulled out of has an entry, and booked ones are
// paid in full.
pub spec fn Account.is_all_in(self, entries: [Entry]) -> Bool {
  (every _, call_out in @call_outs {
    every minute in call_out.paid.start..call_out.paid.end {
      any entry in entries {
        entry.span.has(minute) and entry.use is :worked | :call_out | :rounded_up
      }
    }
  })
    and (every release in @releases {
      every minute in release.span.start..release.span.end {
        any entry in entries { entry.span.has(minute) }
      }
    })
    and every pull_out in @pull_outs {
      every minute in pull_out.span.start..pull_out.span.end {
        any entry in entries { entry.span.has(minute) }
      }
    }
}

// Whether the session that the entry names gives a reason to treat all of its minutes as it says.
pub spec fn Account.supports(self, entry: Entry) -> Bool {
  match entry.use {
    :worked => @call_outs.get(entry.session) is some(own) and own.work.contains(entry.span)
    :call_out | :rounded_up => @call_outs.get(entry.session) is some(own)
      and own.paid.contains(entry.span)
      and (entry.use is :rounded_up) == @terms.bills_in_blocks(own.work)
    :filled => (any job in @other_work { job.contains(entry.span) }) and any release in @releases {
      release.session == entry.session and stands_for(release, entry.span, @pull_outs)
    }
    :released(notice) => any release in @releases {
      release.session == entry.session
        and stands_for(release, entry.span, @pull_outs)
        and release.notice == notice
    }
    :pulled_out => any pull_out in @pull_outs {
      pull_out.session == entry.session and pull_out.span.contains(entry.span)
    }
  }
}

// Whether an entry that has a minute of work in it is listed as work.
pub spec fn Account.shows_work(self, entry: Entry) -> Bool {
  entry.use is :worked or every _, call_out in @call_outs { not call_out.work.overlaps(entry.span) }
}

// Whether an entry that makes up a call-out is listed under the session with the best claim to it.
// Blocks come before a minimum, and then it's the one whose work starts first.
pub spec fn Account.is_fair_top_up(self, entry: Entry) -> Bool {
  if entry.use is not :call_out | :rounded_up { return true }
  @call_outs.get(entry.session) is some(own) and every _, other in @call_outs {
    if other.paid.overlaps(entry.span) {
      if @terms.bills_in_blocks(other.work) == (entry.use is :rounded_up) {
        own.work.start <= other.work.start
      } else {
        entry.use is :rounded_up
      }
    }
  }
}

// Whether an entry that's a cancellation fee is for empty minutes, at the shortest notice given.
pub spec fn Account.is_fair_fee(self, entry: Entry) -> Bool {
  :released(notice) = entry.use else return true
  (every _, call_out in @call_outs { not call_out.paid.overlaps(entry.span) })
    and (every job in @other_work { not job.overlaps(entry.span) })
    and every release in @releases {
      every minute in entry.span.start..entry.span.end {
        if stands_at(release, minute, @pull_outs) { notice <= release.notice }
      }
    }
}

// Whether an entry that's listed as pulled out hides no release that still stands.
pub spec fn Account.is_fair_pull_out(self, entry: Entry) -> Bool {
  entry.use is not :pulled_out or every release in @releases {
    every minute in entry.span.start..entry.span.end { not stands_at(release, minute, @pull_outs) }
  }
}

// Whether these are just the trips that are owed: one for each call-out, and each wasted one. Each
// has its own session, and the time that its work was due.
pub spec fn Account.is_travel(self, trips: [Trip]) -> Bool {
  trips.size == @fares()
    and (every session, call_out in @call_outs {
      trips.has(Trip { session, due: call_out.work.start, is_wasted: false })
    })
    and every trip: Trip {
      if trip.is_wasted {
        trips.count_of(trip) == @wasted_trips.count_of(trip)
      } else if trips.has(trip) {
        @work(trip.session)?.start == trip.due
      }
    }
}

// The harm to those who bill by the minute: blocks change their pay. They're kept for just their
// work or their minimum, and nothing of theirs is listed as rounded up.
pub proof fn a_block_of_a_minute_adds_nothing(account: Account) {
  require account.terms.billing_block == 1
  claim every _, call_out in account.call_outs {
    call_out.paid.minutes() == max(call_out.work.minutes(), account.terms.minimum_call_out)
  }

  claim every line in account.statement().lines { line.entry.use is not :rounded_up }
}
