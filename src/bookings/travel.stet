// Keeps the trips that were called off too late. Whether one is paid for isn't settled until the
// bill, since a call-out that takes its place may be called off too.
import ./call_out { CallOut }

pub data LateTrip {
  session: Text,
  call_out: CallOut,
  stand_in: Text? = none,  // a session that took its place, and was then shortened to miss it
}

pub spec fn LateTrip.is_same_as(self, other: LateTrip) -> Bool {
  @session == other.session and @call_out == other.call_out
}

pub fn LateTrip.is_during(self, call_out: CallOut) -> Bool {
  @call_out.paid.overlaps(call_out.paid)
}

// Whether this session's call-out has taken the trip's place, so that one fare pays for both.
pub fn LateTrip.is_replaced_by(self, session: Str, call_out: CallOut) -> Bool {
  claim result == (@call_out.paid.overlaps(call_out.paid) or @stand_in == session)

  @is_during(call_out) or @stand_in == session
}

pub spec fn are_apart(trips: [LateTrip]) -> Bool {
  every later in 0..trips.size {
    every earlier in 0..later {
      not trips[earlier].call_out.paid.overlaps(trips[later].call_out.paid)
    }
  }
}

// Whether `after` is what the late trips become when a session's call-out goes from `was` to `now`.
pub spec fn follows_change(
  before: [LateTrip],
  after: [LateTrip],
  session: Str,
  was: CallOut,
  now: CallOut?,
  is_late: Bool,
) -> Bool {
  if now is some(next) and next.paid.overlaps(was.paid) {
    if was.work.contains(next.work) {
      follows_shortening(before, after, session, was, next)
    } else {
      after == before
    }
  } else {
    follows_call_off(before, after, session, was, is_late)
  }
}

pub spec fn follows_shortening(
  before: [LateTrip],
  after: [LateTrip],
  session: Str,
  was: CallOut,
  now: CallOut,
) -> Bool {
  after.size == before.size and every index, trip in before {
    is_missed = trip.call_out.paid.overlaps(was.paid) and not trip.call_out.paid.overlaps(now.paid)
    after[index] == if is_missed { LateTrip { ..trip, stand_in: session } } else { trip }
  }
}

pub spec fn follows_call_off(
  before: [LateTrip],
  after: [LateTrip],
  session: Str,
  was: CallOut,
  is_late: Bool,
) -> Bool {
  others = before.filter(trip => not trip.is_replaced_by(session, was))
  if is_late {
    return after == others + [LateTrip { session, call_out: was }]
  }

  first = before.first_where(trip => trip.is_replaced_by(session, was)) else return after == before
  after == others + [LateTrip { ..first, stand_in: none }]
}

// A session that's shortened goes on standing in for the trips that it now misses. If their fares
// came back, the shorter session could cost more.
pub fn shorten(edit trips: List<LateTrip>, session: Str, before: CallOut, after: CallOut) {
  claim follows_shortening(old trips, trips, session, before, after)
  claim if are_apart(old trips) { are_apart(trips) }

  for edit trip in trips {
    if trip.is_during(before) and not trip.is_during(after) { trip.stand_in = session }
  }
}

// A call-out that's called off leaves one trip behind at most, or canceling could cost more. That's
// its own if it's too late, and otherwise the first one whose place it took.
pub fn call_off(edit trips: List<LateTrip>, session: Str, call_out: CallOut, is_late: Bool) {
  claim follows_call_off(old trips, trips, session, call_out, is_late)
  claim if are_apart(old trips) { are_apart(trips) }

  left = if is_late {
    some(LateTrip { session, call_out })
  } else {
    trips
      .first_where(trip => trip.is_replaced_by(session, call_out))
      .map(trip => LateTrip { ..trip, stand_in: none })
  }

  trips.retain(trip => not trip.is_replaced_by(session, call_out))
  if left is some(trip) { trips.push(trip) }
}
