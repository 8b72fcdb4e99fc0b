// Says which events a diary accepts, and all that each one does. The claims in diary.stet use these
// terms, and none of this is ever run.
part of diary

// Whether this is what `before` becomes after all of these events, each of them valid in its turn.
pub spec fn Diary.follows(self, before: Diary, events: [Event]) -> Bool {
  last = events.last() else return identical(self, before)
  any previous: Diary {
    previous.follows(before, events[..events.size - 1])
      and previous.allows(last)
      and @follows_event(previous, last)
  }
}

// Whether there's a reason to refuse these events: one isn't valid in its turn, or they end in a
// clash.
pub spec fn Diary.refuses(self, events: [Event]) -> Bool {
  any reached: Diary {
    (any index, event in events {
      reached.follows(self, events[..index]) and not reached.allows(event)
    }) or (reached.follows(self, events) and not reached.has_no_clash())
  }
}

pub spec fn Diary.has_no_clash(self) -> Bool {
  every _, account in @accounts { account.has_no_clash() }
}

// Whether the event is a valid one to come next. Clashes are another matter.
pub spec fn Diary.allows(self, event: Event) -> Bool {
  match event {
    :book(Booking { session, span, team }) =>
      not @sessions.has(session) and @can_staff(Session { span, team })
    :change(change) => @sessions.get(change.session) is some(was)
      and not was.is_held
      and was.can_lose(change.pulled_out, @changed(was, change))
      and was.can_become(@changed(was, change), change.told)
      and @can_staff(@changed(was, change))
    :cancel(Cancellation { session, told, pulled_out }) => @sessions.get(session) is some(was)
      and not was.is_held
      and was.can_lose(pulled_out, none)
      and was.can_become(none, told)
    :held(held) => @sessions.get(held.session) is some(was)
      and not was.is_held
      and was.can_lose(held.pulled_out, as_held(was, held))
      and was.span.overlaps(held.span)
      and @can_staff(as_held(was, held))
    :other_work(job) => @accounts.has(job.interpreter)
  }
}

spec fn Diary.can_staff(self, session: Session) -> Bool {
  session.may_be_recorded(@solo_limit)
    and has_no_repeats(session.team)
    and every member in session.team {
      @accounts.get(member) is some(account) and account.terms.can_bill(session.span)
    }
}

// The session that a change asks for.
spec fn Diary.changed(self, was: Session, change: Change) -> Session {
  Change { told, span, team, pulled_out, .. } = change
  staying = if pulled_out.is_empty() {
    was.team_for(span, told, @solo_limit)
  } else {
    was.team_without(pulled_out)
  }

  Session { span, team: team else staying, last_told: told }
}

// The session as it really went. Nobody is released just because it turned out to be short.
spec fn as_held(was: Session, held: Held) -> Session {
  Session { span: held.span, team: held.team else was.team_without(held.pulled_out), is_held: true }
}

// Whether this is what `before` becomes after the event.
pub spec fn Diary.follows_event(self, before: Diary, event: Event) -> Bool {
  @solo_limit == before.solo_limit and @accounts.keys() == before.accounts.keys() and match event {
    :book(Booking { session, span, team }) =>
      @follows_booking(before, session, Session { span, team })
    :change(change) => before.sessions.get(change.session) is some(was)
      and @follows_news(
        before,
        change.session,
        before.changed(was, change),
        :told(change.told),
        change.pulled_out,
      )
    :cancel(Cancellation { session, told, pulled_out }) =>
      @follows_news(before, session, none, :told(told), pulled_out)
    :held(held) => before.sessions.get(held.session) is some(was)
      and @follows_news(
        before,
        held.session,
        as_held(was, held),
        :held(held.span.end),
        held.pulled_out,
      )
    :other_work(job) => @follows_other_work(before, job)
  }
}

// Whether the named session is now as given, and all the others are as they were.
spec fn Diary.sets_only(self, before: Diary, name: Str, session: Session?) -> Bool {
  @sessions.get(name) == session and every other: Text {
    other == name or @sessions.get(other) == before.sessions.get(other)
  }
}

// Whether only the named session differs, and each of its team is booked for it.
spec fn Diary.follows_booking(self, before: Diary, name: Str, session: Session) -> Bool {
  @sets_only(before, name, session) and every interpreter, account in @accounts {
    before.accounts.get(interpreter) is some(was)
      and account.follows_booking(was, name, work_for(interpreter, session))
  }
}

// Whether only the named session differs, and each interpreter either pulled out or learned of
// their part in it.
spec fn Diary.follows_news(
  self,
  before: Diary,
  name: Str,
  session: Session?,
  news: News,
  pulled_out: [Text],
) -> Bool {
  @sets_only(before, name, session) and every interpreter, account in @accounts {
    before.accounts.get(interpreter) is some(was)
      and if pulled_out.has(interpreter) {
        account.follows_pull_out(was, name, news.when_told())
      } else {
        account.follows_news(was, name, work_for(interpreter, session), news)
      }
  }
}

// Whether the job is in its interpreter's account, and nothing else differs.
spec fn Diary.follows_other_work(self, before: Diary, job: OtherWork) -> Bool {
  identical(@sessions, before.sessions) and every interpreter, account in @accounts {
    before.accounts.get(interpreter) is some(was)
      and if interpreter == job.interpreter {
        account.follows_other_work(was, job.span)
      } else {
        identical(account, was)
      }
  }
}

pub spec fn Event.session(self) -> Text? {
  match self {
    :book(booking) => booking.session
    :change(change) => change.session
    :cancel(cancellation) => cancellation.session
    :held(held) => held.session
    :other_work(_) => none
  }
}

pub spec fn Event.pulled_out(self) -> [Text] {
  match self {
    :change(change) => change.pulled_out
    :cancel(cancellation) => cancellation.pulled_out
    :held(held) => held.pulled_out
    :book(_) | :other_work(_) => []
  }
}

// How the interpreters learn of an event that alters a booked session.
pub spec fn Event.news(self) -> News? {
  match self {
    :change(change) => :told(change.told)
    :cancel(cancellation) => :told(cancellation.told)
    :held(held) => :held(held.span.end)
    :book(_) | :other_work(_) => none
  }
}
