// All of one interpreter's dealings with the club, across its sessions. This file records them, and
// its parts read the record.
part account_clashes
part account_statement, account_statement_rules, account_statement_proof
part account_cost, account_comparison

import ./call_out { CallOut, Release, keeps_the_past }
import ./commitment { Commitment, clashing_spans }
import ./news { News }
import ./problem { Problem }
import ./pull_out { PullOut, is_part_of, standing_parts, stands_at, stands_for }
import ./span { Minute, Span, last_minute }
import ./statement { Line, Statement, Trip, adds_up, exact_fee, price }
import ./terms { Terms }
import ./timesheet { Entry, Use, covers, is_in_order, is_won, resolve }

pub type Account {
  pub readonly terms: Terms,
  pub readonly call_outs: Map<Text, CallOut> = Map(),  // by session
  pub readonly releases: List<Release> = [],
  pub readonly pull_outs: List<PullOut> = [],
  pub readonly other_work: List<Span> = [],    // for other clients
  pub readonly wasted_trips: List<Trip> = [],  // in the order that they were called off
}
  claim every _, call_out in @call_outs {
    call_out.paid.minutes() == max(@terms.in_whole_blocks(call_out.work), @terms.minimum_call_out)
  }

  claim every trip in @wasted_trips { trip.is_wasted }

  // Nobody is credited with more notice than they had of any minute that they lost.
  claim every release in @releases { release.notice <= max(0, release.span.start - release.told) }

pub spec fn Account.is_new(self, terms: Terms) -> Bool {
  @terms == terms
    and @call_outs.is_empty()
    and @releases.is_empty()
    and @pull_outs.is_empty()
    and @other_work.is_empty()
    and @wasted_trips.is_empty()
}

pub fn Account.new(take terms: Terms) -> Account {
  claim result.is_new(old terms)

  Account { terms }
}

// Returns when the interpreter works in this session, if they do.
pub fn Account.work(self, session: Str) -> Span? { @call_outs.get(session)?.work }

// Whether the terms, the other work and every other session's call-out are as they were.
spec fn Account.differs_only_in(self, before: Account, session: Str) -> Bool {
  @terms == before.terms
    and @other_work == before.other_work
    and @call_outs.size - Int(@call_outs.has(session))
      == before.call_outs.size - Int(before.call_outs.has(session))
    and every other: Text {
      other == session or @call_outs.get(other) == before.call_outs.get(other)
    }
}

// Whether this is what `before` becomes when a session that the interpreter had no part in is
// booked with `work` for them, or with none.
pub spec fn Account.follows_booking(self, before: Account, session: Str, work: Span?) -> Bool {
  if work is some(span) and not before.terms.can_bill(span) { return false }
  @differs_only_in(before, session)
    and not before.call_outs.has(session)
    and @call_outs.get(session) == work.map(span => CallOut.new(span, before.terms))
    and @releases == before.releases
    and @pull_outs == before.pull_outs
    and @wasted_trips == before.wasted_trips
}

pub fn Account.book(edit self, session: Str, work: Span) {
  require not @call_outs.has(session)
  claim @follows_booking(old self, session, work)

  @call_outs[session] = CallOut.new(work, @terms)
}

// Whether this is what `before` becomes when the interpreter learns that their part in a session
// is now `work`, or that they have none.
pub spec fn Account.follows_news(
  self,
  before: Account,
  session: Str,
  work: Span?,
  news: News,
) -> Bool {
  was = before.call_outs.get(session) else return @follows_booking(before, session, work)
  if not @differs_only_in(before, session) or @pull_outs != before.pull_outs { return false }
  if work is some(span) and not before.terms.can_bill(span) { return false }

  // Earlier releases and wasted trips stand as they were, and each release keeps its notice.
  now = @call_outs.get(session)
  notice = if news is :told(told) { was.work.start - told } else { 0 }
  is_wasted = was.is_called_off(now) and notice < before.terms.travel_notice
  trip = Trip { session, due: was.work.start, is_wasted }
  now == work.map(span => was.moved_to(span, before.terms))
    and before.releases.is_prefix_of(@releases)
    and was.gives_up(@releases[before.releases.size..], session, now, news)
    and @wasted_trips == if is_wasted { before.wasted_trips + [trip] } else { before.wasted_trips }
}

// Gives the interpreter new times for a session that they're booked for, or none to call them off.
pub fn Account.change(edit self, session: Str, work: Span?, news: News) {
  require @work(session) is some(span)
    and (news is not :told(told) or keeps_the_past(span, work, told))
  claim @follows_news(old self, session, work, news)

  before = @call_outs.get(session) else panic("the interpreter is booked for the session")
  after = work.map(span => before.moved_to(span, @terms))
  @releases.append(before.releases(session, after, news))
  if after is some(next) { @call_outs[session] = next } else { _ = @call_outs.swap_remove(session) }

  notice = news.notice_of(before.work.start)
  if not before.goes_on_as(after) and notice < @terms.travel_notice {
    @wasted_trips.push(Trip { session, due: before.work.start, is_wasted: true })
  }
}

// Whether this is what `before` becomes when the interpreter pulls out of a session at `told`. The
// call-out is gone, with no release and no wasted trip.
pub spec fn Account.follows_pull_out(self, before: Account, session: Str, told: Minute) -> Bool {
  @differs_only_in(before, session)
    and not @call_outs.has(session)
    and @releases == before.releases
    and @wasted_trips == before.wasted_trips
    and before.work(session) is some(span)
    and @pull_outs == before.pull_outs + [PullOut { session, span, told }]
}

pub fn Account.pull_out(edit self, session: Str, told: Minute) {
  require @call_outs.has(session)
  claim @follows_pull_out(old self, session, told)

  call_out = @call_outs.swap_remove(session) else panic("the interpreter is booked for the session")
  @pull_outs.push(PullOut { session, span: call_out.work, told })
}

pub spec fn Account.follows_other_work(self, before: Account, job: Span) -> Bool {
  identical(self, Account { ..before, other_work: @other_work })
    and @other_work == before.other_work + [job]
}

pub fn Account.add_other_work(edit self, job: Span) {
  claim @follows_other_work(old self, job)

  @other_work.push(job)
}
