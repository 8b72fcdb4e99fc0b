// The club's bookings, and all that has happened to them. This is where a user of the library
// starts: make a Diary, tell it what happened with `after`, and ask for its `bill`.
part diary_rules

import unicode
import ./account { Account }
import ./news { News }
import ./problem { Problem }
import ./session { Session, has_no_repeats, interpreters_needed }
import ./span { Minute, Minutes, Span }
import ./statement { Statement }
import ./terms { Pounds, Terms }

pub data Interpreter { name: Text, terms: Terms }

pub type Event =
  | book(Booking)
  | change(Change)
  | cancel(Cancellation)
  | held(Held)
  | other_work(OtherWork)

pub data Booking { session: Text, span: Span, team: List<Text> }

// Moves, shortens or lengthens a session. With no team, the same people stay, apart from those who
// pulled out or, if nobody did, a second interpreter who is no longer needed.
pub data Change {
  session: Text,
  told: Minute,
  span: Span,
  team: List<Text>? = none,
  pulled_out: List<Text> = [],
}

pub data Cancellation { session: Text, told: Minute, pulled_out: List<Text> = [] }

// How a session really went. With no team, everyone who didn't pull out was there throughout.
pub data Held { session: Text, span: Span, team: List<Text>? = none, pulled_out: List<Text> = [] }

// Work for another client. More work for the club is just another Booking.
pub data OtherWork { interpreter: Text, span: Span }

pub data Payment { interpreter: Text, statement: Statement }

// A session that was held with one interpreter, though it ran for longer than the limit.
pub data Warning { session: Text, span: Span }

// Every interpreter has a payment, in the order that they were listed, even if it's of nothing.
pub data Bill { payments: List<Payment>, total: Pounds, warnings: List<Warning> }

pub type Diary {
  pub readonly solo_limit: Minutes,
  pub readonly sessions: Map<Text, Session>,
  pub readonly accounts: Map<Text, Account>,
}
  // No session has fewer interpreters than its length requires, unless it was held with one.
  claim every _, session in @sessions { session.may_be_recorded(@solo_limit) }
  claim every _, session in @sessions {
    every member in session.team { @accounts.has(member) }
  }

  // Each account has the times of just those sessions whose team its interpreter is in.
  claim every interpreter, account in @accounts {
    every name: Text {
      account.work(name) == work_for(interpreter, @sessions.get(name))
    }
  }

fn work_for(interpreter: Str, session: Session?) -> Span? {
  claim (result is not none) == (session is some(booked) and booked.team.has(interpreter))
  claim result is none or result == session?.span

  if session is some(booked) and booked.team.has(interpreter) { booked.span } else { none }
}

// A session that's longer than `solo_limit` needs two interpreters.
pub fn Diary.new(solo_limit: Minutes, interpreters: [Interpreter]) -> Diary fails Problem {
  claim if succeeds {
    result.solo_limit == solo_limit and result.sessions.is_empty()
  }

  // Each interpreter has an empty account, on their own terms.
  claim if succeeds {
    result.accounts.keys() == interpreters.map(interpreter => interpreter.name)
      and every interpreter in interpreters {
        result.accounts.get(interpreter.name) is some(account) and account.is_new(interpreter.terms)
      }
  }

  claim succeeds == (every index, interpreter in interpreters {
    interpreter.terms.has_falling_bands() and every other in interpreters[..index] {
      unicode.name_key(other.name) != unicode.name_key(interpreter.name)
    }
  })

  var accounts = Map<Text, Account>(), keys = Set<Text>()
  for interpreter in interpreters {
    Interpreter { name, terms } = interpreter

    // If one person could be listed as both "Ben" and "ben", they could pass for a pair.
    if not keys.add(unicode.name_key(name)) { fail :same_interpreter(name) }
    if terms.has_conflicting_bands() { fail :conflicting_bands(name) }
    accounts[name] = Account.new(terms)
  }

  Diary { solo_limit, sessions: Map(), accounts }
}

// Returns the diary as it is after these events, in order. This one doesn't change, and is copied
// only if the caller uses it again. Clashes are looked for only at the end, so that two sessions
// can swap places.
pub fn Diary.after(take self, events: [Event]) -> Diary fails Problem {
  claim if succeeds { result.solo_limit == old @solo_limit }
  claim if succeeds { result.follows(old self, events) and result.has_no_clash() }
  claim if fails { (old self).refuses(events) }

  var diary = self
  for index, event in events {
    invariant diary.follows(old self, events[..index])

    diary.record(event)
  }

  for interpreter, account in diary.accounts { account.check_clashes(interpreter) }
  diary
}

fn Diary.record(edit self, event: Event) fails Problem {
  claim @solo_limit == old @solo_limit
  claim succeeds == (old self).allows(event)
  claim if succeeds { @follows_event(old self, event) }

  match event {
    :book(booking) => @book(booking)
    :change(change) => @change(change)
    :cancel(cancellation) => @cancel(cancellation)
    :held(held) => @record_held(held)
    :other_work(job) => @add_other_work(job)
  }
}

fn Diary.book(edit self, booking: Booking) fails Problem {
  claim @solo_limit == old @solo_limit
  claim succeeds == (old self).allows(:book(booking))
  claim if succeeds { @follows_event(old self, :book(booking)) }

  Booking { session: name, span, team } = booking
  if @sessions.has(name) { fail :same_session(name) }
  session = Session { span, team }
  if @team_problem(name, session) is some(problem) { fail problem }
  for interpreter, edit account in @accounts {
    invariant every other, kept in @accounts {
      (old @accounts).get(other) is some(was)
        and if _rest.has(other) {
          identical(kept, was)
        } else {
          kept.follows_booking(was, name, work_for(other, session))
        }
    }

    if team.has(interpreter) { account.book(name, span) }
  }

  @sessions[name] = session
}

fn Diary.change(edit self, change: Change) fails Problem {
  Change { session: name, told, span, team, pulled_out } = change
  before = @open_session(name)
  staying = if pulled_out.is_empty() {
    before.team_for(span, told, @solo_limit)
  } else {
    before.team_without(pulled_out)
  }

  after = Session { span, team: team else staying, last_told: told }
  before.check_pull_outs(name, pulled_out, after)
  before.check_timing(name, span, told)
  team_problem = @team_problem(name, after)
  if before.changes_team_after_start(after, told) {
    // This refusal comes before any other about the team. It has the advice to split the session
    // only if someone left partway, and the change has no other mistake.
    has_left_partway = not pulled_out.is_empty() and told < before.span.end
    if has_left_partway and team_problem is none { fail :left_partway(name) }
    fail :in_the_past(name)
  }

  if team_problem is some(problem) { fail problem }
  @put(name, after, :told(told), pulled_out)
}

fn Diary.cancel(edit self, cancellation: Cancellation) fails Problem {
  Cancellation { session: name, told, pulled_out } = cancellation
  before = @open_session(name)
  before.check_pull_outs(name, pulled_out, none)
  before.check_timing(name, none, told)
  @put(name, none, :told(told), pulled_out)
}

fn Diary.record_held(edit self, held: Held) fails Problem {
  Held { session: name, span, team, pulled_out } = held
  before = @open_session(name)
  after = Session { span, team: team else before.team_without(pulled_out), is_held: true }
  before.check_pull_outs(name, pulled_out, after)
  if not span.overlaps(before.span) { fail :no_overlap(name) }
  if @team_problem(name, after) is some(problem) { fail problem }
  @put(name, after, :held(span.end), pulled_out)
}

fn Diary.add_other_work(edit self, job: OtherWork) fails Problem {
  edit account = @accounts.get(job.interpreter) else fail :unknown_interpreter(job.interpreter)
  account.add_other_work(job.span)
}

// Returns a session that can still be changed, canceled or recorded as held.
fn Diary.open_session(self, name: Str) -> Session fails Problem {
  claim succeeds == (@sessions.get(name) is some(session) and not session.is_held)
  claim if succeeds { @sessions.get(name) == result }

  session = @sessions.get(name) else fail :unknown_session(name)
  if session.is_held { fail :already_held(name) }
  session
}

// Returns the first reason why the session's team can't do it, if there is one.
fn Diary.team_problem(self, name: Str, session: Session) -> Problem? {
  claim (result is none) == @can_staff(session)

  for member in session.team {
    account = @accounts.get(member) else return :unknown_interpreter(member)
    if not account.terms.can_bill(session.span) { return :too_long(name, member) }
  }

  session.team_problem(name, @solo_limit)
}

// Replaces or removes a session, and tells each interpreter what that means for them.
fn Diary.put(edit self, name: Str, session: Session?, news: News, pulled_out: [Text]) {
  proved require if session is some(next) {
    next.may_be_recorded(@solo_limit) and every member in next.team { @accounts.has(member) }
  }

  proved require every member in pulled_out {
    work_for(member, @sessions.get(name)) is not none and work_for(member, session) is none
  }

  claim @solo_limit == old @solo_limit and @accounts.keys() == (old @accounts).keys()
  claim @follows_news(old self, name, session, news, pulled_out)

  for interpreter, edit account in @accounts {
    invariant every other, kept in @accounts {
      (old @accounts).get(other) is some(was)
        and if _rest.has(other) {
          identical(kept, was)
        } else if pulled_out.has(other) {
          kept.follows_pull_out(was, name, news.when_told())
        } else {
          kept.follows_news(was, name, work_for(other, session), news)
        }
    }

    invariant every other, kept in @accounts {
      every any_name: Text {
        is_done = any_name == name and not _rest.has(other)
        kept.work(any_name)
          == work_for(other, if is_done { session } else { @sessions.get(any_name) })
      }
    }

    work = work_for(interpreter, session)
    if pulled_out.has(interpreter) {
      account.pull_out(name, news.when_told())
    } else if account.call_outs.has(name) {
      account.change(name, work, news)
    } else if work is some(span) {
      account.book(name, span)
    }
  }

  if session is some(next) { @sessions[name] = next } else { _ = @sessions.swap_remove(name) }
}

// Returns what each interpreter is owed if the sessions that are still booked go ahead.
pub fn Diary.bill(self) -> Bill fails Problem {
  claim if succeeds {
    @is_settled_by(result) and result.total.units == @pence_owed()
  }

  claim fails == @is_too_much()

  var payments = List<Payment>(), total: Pounds = 0
  for index, interpreter in @accounts.keys() {
    invariant total.units == @accounts.keys()[..index].sum(name => @pence_owed_to(name))

    statement = @accounts[interpreter].statement()
    total = total.checked_add(statement.owed) else fail :too_much
    payments.push(Payment { interpreter, statement })
  }

  Bill { payments, total, warnings: @warnings() }
}

fn Diary.warnings(self) -> List<Warning> {
  claim @is_warned_by(result)

  var warnings = List<Warning>()
  for name, session in @sessions {
    if session.team.size < interpreters_needed(session.span, @solo_limit) {
      warnings.push(Warning { session: name, span: session.span })
    }
  }

  warnings.sort_by(warning => (warning.span.start, warning.session[..]))
  warnings
}

// Whether every session with too few interpreters has a warning, and every warning is true.
pub spec fn Diary.is_warned_by(self, warnings: [Warning]) -> Bool {
  (every name, session in @sessions {
    session.is_staffed(@solo_limit) or warnings.has(Warning { session: name, span: session.span })
  })
    and every warning in warnings {
      @sessions.get(warning.session) is some(session)
        and session.is_held
        and session.team.size == 1
        and session.span == warning.span
        and warning.span.minutes() > @solo_limit
    }
}

pub spec fn Diary.is_settled_by(self, bill: Bill) -> Bool {
  bill.payments.map(payment => payment.interpreter) == @accounts.keys()
    and @is_warned_by(bill.warnings)
    and bill.total.units == bill.payments.sum(payment => payment.statement.owed.units)
    and every payment in bill.payments {
      @accounts.get(payment.interpreter) is some(account)
        and account.is_settled_by(payment.statement)
        and payment.statement.owed.units == account.pence_owed()
    }
}

pub spec fn Diary.pence_owed_to(self, interpreter: Str) -> Int {
  claim result >= 0

  if @accounts.get(interpreter) is some(account) { account.pence_owed() } else { 0 }
}

pub spec fn Diary.pence_owed(self) -> Int { @accounts.keys().sum(name => @pence_owed_to(name)) }

pub spec fn Diary.is_too_much(self) -> Bool { @pence_owed() > Int.max_value() }
