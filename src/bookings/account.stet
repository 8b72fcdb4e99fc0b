// All of one interpreter's dealings with the club, across its sessions.
part account_cost

import ./call_out { CallOut, Release, keeps_the_past }
import ./problem { Problem }
import ./span { Minute, Span, last_minute }
import ./statement { Line, Statement, Trip, adds_up, exact_fee, price }
import ./terms { Terms }
import ./timesheet { Entry, Use, is_in_order, resolve }
import ./travel { LateTrip }

pub type Account {
  pub readonly terms: Terms,
  pub readonly call_outs: Map<Text, CallOut> = Map(),  // by session
  pub readonly releases: List<Release> = [],
  pub readonly other_work: List<Span> = [],  // for other clients
  pub readonly late_trips: List<LateTrip> = [],
}
  claim every _, call_out in @call_outs {
    call_out.paid.minutes() == max(call_out.work.minutes(), @terms.minimum_call_out)
  }

  // No journey is on record twice, and whatever stands in for one is still booked, so has a fare.
  claim travel.are_apart(@late_trips)
  claim every trip in @late_trips {
    every session in trip.stand_ins { @call_outs.has(session) }
  }

pub spec fn Account.is_new(self, terms: Terms) -> Bool {
  @terms == terms
    and @call_outs.is_empty()
    and @releases.is_empty()
    and @other_work.is_empty()
    and @late_trips.is_empty()
}

pub fn Account.new(take terms: Terms) -> Account {
  claim result.is_new(old terms)

  Account { terms }
}

// Returns when the interpreter works in this session, if they do.
pub fn Account.work(self, session: Str) -> Span? { @call_outs.get(session)?.work }

// Whether this is what `before` becomes when the interpreter hears, at `told`, that their part in a
// session is now `work`, or that they have none.
pub spec fn Account.follows_news(
  self,
  before: Account,
  session: Str,
  work: Span?,
  told: Minute,
) -> Bool {
  if not @differs_only_in(before, session) { return false }

  now = @call_outs.get(session)
  minimum = before.terms.minimum_call_out
  was = before.call_outs.get(session)
    else return now == work.map(span => CallOut.new(span, minimum))
      and @releases == before.releases
      and @late_trips == before.late_trips

  // Earlier releases stand as they were, with the notice that was given for them.
  is_late = was.work.start - told < before.terms.travel_notice
  now == work.map(span => was.moved_to(span, minimum))
    and before.releases.is_prefix_of(@releases)
    and was.gives_up(@releases[before.releases.size..], session, now, told)
    and travel.follows_change(
      before.late_trips, @late_trips, session, was, now, is_late, @call_outs,
    )
}

// Whether the terms, the other work and every other session's call-out are as they were.
spec fn Account.differs_only_in(self, before: Account, session: Str) -> Bool {
  @terms == before.terms
    and @other_work == before.other_work
    and @call_outs.size - Int(@call_outs.has(session))
      == before.call_outs.size - Int(before.call_outs.has(session))
    and every other: Text {
      other == session or @call_outs.get(other) == before.call_outs.get(other)
    }
}

pub fn Account.book(edit self, session: Str, work: Span) {
  require not @call_outs.has(session)
  claim every told: Minute { @follows_news(old self, session, work, told) }

  @call_outs[session] = CallOut.new(work, @terms.minimum_call_out)
}

// Gives the interpreter new times for a session that they're booked for, or none to call them off.
pub fn Account.change(edit self, session: Str, work: Span?, told: Minute) {
  require @work(session) is some(span) and keeps_the_past(span, work, told)
  claim @follows_news(old self, session, work, told)

  before = @call_outs.get(session) else panic("the interpreter is booked for the session")
  after = work.map(span => before.moved_to(span, @terms.minimum_call_out))
  @releases.append(before.releases(session, after, told))
  if after is some(next) { @call_outs[session] = next } else { _ = @call_outs.swap_remove(session) }

  if not before.goes_on_as(after) {
    is_late = before.work.start - told < @terms.travel_notice
    travel.call_off(edit @late_trips, session, before, is_late, @call_outs)
  } else if after is some(next) and before.work.contains(next.work) {
    travel.shorten(edit @late_trips, session, before, next)
  }
}

pub spec fn Account.follows_other_work(self, before: Account, job: Span) -> Bool {
  identical(self, Account { ..before, other_work: @other_work })
    and @other_work == before.other_work + [job]
}

pub fn Account.add_other_work(edit self, job: Span) {
  claim @follows_other_work(old self, job)

  @other_work.push(job)
}

// Whether the interpreter never has to be in two places at once. Only the work itself counts, and
// not the rest of a minimum call-out.
pub spec fn Account.has_no_clash(self) -> Bool {
  every session, call_out in @call_outs {
    (every job in @other_work { not job.overlaps(call_out.work) })
      and every other_session, other in @call_outs {
        other_session == session or not other.work.overlaps(call_out.work)
      }
  }
}

pub fn Account.check_clashes(self, interpreter: Str) fails Problem {
  claim succeeds == @has_no_clash()

  for session, call_out in @call_outs {
    if @other_work.any(job => job.overlaps(call_out.work)) {
      fail :busy_elsewhere(interpreter, session)
    }

    for other_session, other in @call_outs {
      if other.work.overlaps(call_out.work) and other_session != session {
        fail :double_booked(interpreter, session, other_session)
      }
    }
  }
}

// Whether the session that the entry names gives a reason to treat all of its minutes as it says.
pub spec fn Account.supports(self, entry: Entry) -> Bool {
  match entry.use {
    :worked => @call_outs.get(entry.session) is some(own) and own.work.contains(entry.span)
    :call_out => @call_outs.get(entry.session) is some(own) and own.paid.contains(entry.span)
    :filled => (any job in @other_work { job.contains(entry.span) }) and any release in @releases {
      release.session == entry.session and release.span.contains(entry.span)
    }
    :released(notice) => any release in @releases {
      release.session == entry.session
        and release.span.contains(entry.span)
        and release.notice == notice
    }
  }
}

// Whether an entry that has a minute of work in it is listed as work.
pub spec fn Account.shows_work(self, entry: Entry) -> Bool {
  entry.use is :worked or every _, call_out in @call_outs { not call_out.work.overlaps(entry.span) }
}

// Whether an entry that's a cancellation fee is for empty minutes, at the shortest notice given.
pub spec fn Account.is_fair_fee(self, entry: Entry) -> Bool {
  :released(notice) = entry.use else return true
  (every _, call_out in @call_outs { not call_out.paid.overlaps(entry.span) })
    and (every job in @other_work { not job.overlaps(entry.span) })
    and every release in @releases {
      if release.span.overlaps(entry.span) { notice <= release.notice }
    }
}

// Whether every minute that's booked or was released has an entry, and booked ones are paid in
// full.
pub spec fn Account.is_all_in(self, entries: [Entry]) -> Bool {
  (every _, call_out in @call_outs {
    every minute in call_out.paid.start..call_out.paid.end {
      any entry in entries { entry.span.has(minute) and entry.use is :worked | :call_out }
    }
  })
    and every release in @releases {
      every minute in release.span.start..release.span.end {
        any entry in entries { entry.span.has(minute) }
      }
    }
}

// A minute counts as the use with the lowest rank. If it was released more than once, the shortest
// notice counts, so booking it again and canceling can't shrink a fee.
fn rank(use: Use) -> Int {
  match use {
    :worked => -3
    :call_out => -2
    :filled => -1
    :released(notice) => notice
  }
}

// Returns the released time that other work fills.
fn Account.filled_time(self) -> List<Entry> {
  claim every entry in result { @supports(entry) }
  claim @has_filled_time(result)

  @releases.flat_map(release => @other_work.filter_map(job => {
    Entry { span: try release.span.shared_with(job), session: release.session, use: :filled }
  }))
}

spec fn Account.has_filled_time(self, entries: [Entry]) -> Bool {
  every release in @releases {
    every job in @other_work {
      if release.span.shared_with(job) is some(both) {
        any entry in entries { entry.span == both and entry.use is :filled }
      }
    }
  }
}

// Returns every reason to put a minute on the timesheet, strongest first.
fn Account.candidates(self) -> List<Entry> {
  claim every entry in result { @supports(entry) }
  claim every later in 0..result.size {
    every earlier in 0..later { rank(result[earlier].use) <= rank(result[later].use) }
  }

  claim every _, call_out in @call_outs {
    any entry in result { entry.span == call_out.work and entry.use is :worked }
  }

  claim every _, call_out in @call_outs {
    any entry in result { entry.span == call_out.paid and entry.use is :call_out }
  }

  claim every release in @releases {
    any entry in result {
      entry.span == release.span and entry.use == :released(release.notice)
    }
  }

  claim @has_filled_time(result)

  var entries = @filled_time()
  for session, call_out in @call_outs {
    entries.push(Entry { span: call_out.work, session, use: :worked })
    entries.push(Entry { span: call_out.paid, session, use: :call_out })
  }

  for release in @releases {
    Release { session, span, notice } = release
    entries.push(Entry { span, session, use: :released(notice) })
  }

  entries.sort_by(entry => rank(entry.use))
  entries
}

spec fn Account.is_timesheet(self, entries: [Entry]) -> Bool {
  is_in_order(entries) and @is_all_in(entries) and every entry in entries {
    @supports(entry) and @shows_work(entry) and @is_fair_fee(entry)
  }
}

fn Account.timesheet(self) -> List<Entry> {
  claim @is_timesheet(result)

  resolve(@candidates())
}

// The travel rule: a trip that was called off too late is paid for, whatever other work there is,
// unless the club has another call-out at that time, or has shortened one that was.
pub spec fn Account.owes_for(self, late: LateTrip) -> Bool {
  late.stand_ins.is_empty()
    and every _, call_out in @call_outs { not call_out.paid.overlaps(late.call_out.paid) }
}

// Whether the trip is one that's owed, under its own session and the time that its work was due.
pub spec fn Account.supports_trip(self, trip: Trip) -> Bool {
  if not trip.is_wasted { return @work(trip.session)?.start == trip.due }
  any late in @late_trips {
    @owes_for(late) and late.session == trip.session and late.call_out.work.start == trip.due
  }
}

// Whether these are just the trips that are owed: one for each call-out, and each wasted one.
pub spec fn Account.is_travel(self, trips: [Trip]) -> Bool {
  trips.size == @fares()
    and (every trip in trips { @supports_trip(trip) })
    and (every session, call_out in @call_outs {
      trips.has(Trip { session, due: call_out.work.start, is_wasted: false })
    })
    and every late in @late_trips {
      if @owes_for(late) {
        trips.has(Trip { session: late.session, due: late.call_out.work.start, is_wasted: true })
      }
    }
}

fn Account.trips(self) -> List<Trip> {
  claim @is_travel(result)
  claim every index in 1..result.size { result[index - 1].due <= result[index].due }

  made = @call_outs.map((session, call_out) => Trip {
    session,
    due: call_out.work.start,
    is_wasted: false,
  })

  wasted = @late_trips
    .filter(trip => trip.is_wasted(@call_outs))
    .map(trip => Trip { session: trip.session, due: trip.call_out.work.start, is_wasted: true })

  (made + wasted).sorted_by(trip => trip.due)
}

pub spec fn Account.is_settled_by(self, statement: Statement) -> Bool {
  @is_timesheet(statement.lines.map(line => line.entry))
    and @is_travel(statement.trips)
    and adds_up(@terms, statement)
}

pub fn Account.statement(self) -> Statement {
  claim @is_settled_by(result)
  claim result.owed.units == @pence_owed() by { is_paid_by_the_minute(self, result) }

  price(@terms, @timesheet(), @trips())
}

// The harm: a late trip that's on record has no fare. Its own is on the statement, or else there's
// one for the session that took its place. The next two proofs say that it stays on record.
pub proof fn every_late_trip_has_a_fare(account: Account, statement: Statement) {
  require account.is_settled_by(statement)
  claim every late in account.late_trips {
    any trip in statement.trips {
      if trip.is_wasted {
        trip.session == late.session and trip.due == late.call_out.work.start
      } else {
        account.call_outs.get(trip.session) is some(call_out)
          and late.is_replaced_by(trip.session, call_out)
      }
    }
  }
}

// The harm to either side: news of one session disturbs a trip whose place another has. That trip
// would be paid on top of the other's fare, or be forgotten when the other is called off. Only a
// newer late trip at the same time may succeed it.
pub proof fn other_sessions_keep_their_trips(
  before: Account,
  after: Account,
  session: Str,
  work: Span?,
  told: Minute,
) {
  require after.follows_news(before, session, work, told)
  claim every late in before.late_trips {
    every other, call_out in before.call_outs {
      if other != session and late.is_replaced_by(other, call_out) {
        any kept in after.late_trips {
          (kept.is_same_as(late) and kept.is_replaced_by(other, call_out))
            or (before.is_too_late_for(kept, session, told) and late.is_during(kept.call_out))
        }
      }
    }
  }
}

// The harm to an interpreter: a late trip is struck off for nothing. It can only give way to the
// session's own late trip, or to one that has just become payable.
pub proof fn no_trip_is_dropped_for_nothing(
  before: Account,
  after: Account,
  session: Str,
  work: Span?,
  told: Minute,
) {
  require after.follows_news(before, session, work, told)
  claim every late in before.late_trips {
    any kept in after.late_trips {
      kept.is_same_as(late)
        or before.is_too_late_for(kept, session, told)
        or (after.owes_for(kept)
          and any was in before.late_trips { was.is_same_as(kept) and not before.owes_for(was) })
    }
  }
}

// Whether this is the trip to one of the account's sessions, and it's too late to call that off.
spec fn Account.is_too_late_for(self, trip: LateTrip, session: Str, told: Minute) -> Bool {
  trip.session == session
    and @call_outs.get(session) == trip.call_out
    and trip.call_out.work.start - told < @terms.travel_notice
}

// The harm to either side: a wasted fare is lost, or one is paid for no reason. Whatever else is
// booked, news adds one if it calls off a call-out too late, and leaves all the others as they are.
pub proof fn each_late_trip_is_paid_once(
  before: Account,
  after: Account,
  session: Str,
  work: Span?,
  told: Minute,
) {
  require after.follows_news(before, session, work, told)
  claim every trip: Trip {
    is_new = before.call_outs.get(session) is some(was)
      and not was.goes_on_as(after.call_outs.get(session))
      and was.work.start - told < before.terms.travel_notice
      and trip == Trip { session, due: was.work.start, is_wasted: true }
    if trip.is_wasted {
      after.statement().trips.count_of(trip)
        == before.statement().trips.count_of(trip) + Int(is_new)
    }
  }
}
