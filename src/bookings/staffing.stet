// Proves that only a `held` event can leave a session with too few interpreters, and that it's
// final. None of this is ever run.
import ./alternatives { Alternative, compare }
import ./diary { Diary, Event }

// The harm to the club's members: a plan leaves one interpreter to do a long session alone.
pub proof fn no_plan_leaves_too_few(diary: Diary, events: [Event]) {
  require every event in events { event is not :held(_) }
  claim if diary.after(events) returns planned {
    every name, session in planned.sessions {
      session.is_staffed(diary.solo_limit) or diary.sessions.get(name) == session
    }
  }

  if diary.after(events) returns planned { holds_nothing_new(diary, planned, events) }
}

// So an alternative that's priced has just the warnings that there are already.
pub proof fn no_alternative_leaves_too_few(diary: Diary, alternatives: [Alternative]) {
  claim if compare(diary, alternatives) returns comparison {
    every quote in comparison.quotes {
      if quote.outcome is :priced(bill, _) { diary.is_warned_by(bill.warnings) }
    }
  }

  prove every alternative in alternatives {
    every changed: Diary {
      events = alternative.events
      if changed.follows(diary, events) and every event in events { event is not :held(_) } {
        has_the_same_held(diary, changed)
      }
    }
  } by {
    holds_nothing_new(diary, changed, alternative.events)
  }
}

spec fn has_the_same_held(before: Diary, after: Diary) -> Bool {
  after.solo_limit == before.solo_limit
    and keeps_what_was_held(before, after)
    and keeps_what_was_held(after, before)
}

pub spec fn keeps_what_was_held(before: Diary, after: Diary) -> Bool {
  every name, session in before.sessions {
    if session.is_held { after.sessions.get(name) == session }
  }
}

proof fn holds_nothing_new(before: Diary, after: Diary, events: [Event]) {
  require after.follows(before, events), every event in events { event is not :held(_) }
  claim has_the_same_held(before, after)

  if events.last() is some(last) {
    rest = events[..events.size - 1]
    prove every previous: Diary {
      if previous.follows(before, rest)
          and previous.allows(last)
          and after.follows_event(previous, last) {
        has_the_same_held(before, after)
      }
    } by {
      holds_nothing_new(before, previous, rest)
      a_held_session_is_final(previous, after, last)
    }
  }
}

pub proof fn a_held_session_is_final(before: Diary, after: Diary, event: Event) {
  require before.allows(event), after.follows_event(before, event)
  claim keeps_what_was_held(before, after)
}
