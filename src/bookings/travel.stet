// Keeps the trips that were called off too late. Whether one is paid for isn't settled until the
// bill, since a call-out that takes its place may be called off too.
import ./call_out { CallOut }

pub data LateTrip {
  session: Text,
  call_out: CallOut,
  stand_ins: List<Text> = [],  // sessions that took its place, and were then shortened to miss it
}

pub spec fn LateTrip.is_same_as(self, other: LateTrip) -> Bool {
  @session == other.session and @call_out == other.call_out
}

pub fn LateTrip.is_during(self, call_out: CallOut) -> Bool {
  @call_out.paid.overlaps(call_out.paid)
}

// Whether this session's call-out has taken the trip's place, so that one fare pays for both.
pub fn LateTrip.is_replaced_by(self, session: Str, call_out: CallOut) -> Bool {
  claim result == (@call_out.paid.overlaps(call_out.paid) or @stand_ins.has(session))

  @is_during(call_out) or @stand_ins.has(session)
}

// A late trip is wasted unless a call-out has taken its place, since that has a fare of its own.
pub fn LateTrip.is_wasted(self, booked: Map<Text, CallOut>) -> Bool {
  claim result
    == (@stand_ins.is_empty()
      and every _, call_out in booked { not call_out.paid.overlaps(@call_out.paid) })

  @stand_ins.is_empty() and not booked.any((_, call_out) => @is_during(call_out))
}

// Whether this call-out, which has been called off, was the last to have the trip's place.
pub fn LateTrip.is_freed(
  self,
  session: Str,
  call_out: CallOut,
  booked: Map<Text, CallOut>,
) -> Bool {
  claim result
    == (@is_replaced_by(session, call_out)
      and (every other in @stand_ins { other == session })
      and every _, other in booked { not other.paid.overlaps(@call_out.paid) })

  @is_replaced_by(session, call_out) and @without(session).is_wasted(booked)
}

// Returns the same trip, with this session no longer standing in for it.
pub fn LateTrip.without(self, session: Str) -> LateTrip {
  claim result.is_same_as(self)
  claim every other: Text {
    result.stand_ins.has(other) == (other != session and @stand_ins.has(other))
  }

  LateTrip { ..self, stand_ins: @stand_ins.filter(other => other != session) }
}

pub spec fn are_apart(trips: [LateTrip]) -> Bool {
  every later in 0..trips.size {
    every earlier in 0..later {
      not trips[earlier].call_out.paid.overlaps(trips[later].call_out.paid)
    }
  }
}

// Whether `after` is what the late trips become when a session's call-out goes from `was` to `now`.
pub spec fn follows_change(
  before: [LateTrip],
  after: [LateTrip],
  session: Str,
  was: CallOut,
  now: CallOut?,
  is_late: Bool,
  booked: Map<Text, CallOut>,
) -> Bool {
  if now is some(next) and next.paid.overlaps(was.paid) {
    if was.work.contains(next.work) {
      follows_shortening(before, after, session, was, next)
    } else {
      after == before
    }
  } else {
    follows_call_off(before, after, session, was, is_late, booked)
  }
}

pub spec fn follows_shortening(
  before: [LateTrip],
  after: [LateTrip],
  session: Str,
  was: CallOut,
  now: CallOut,
) -> Bool {
  after.size == before.size and every index, trip in before {
    is_missed = trip.call_out.paid.overlaps(was.paid) and not trip.call_out.paid.overlaps(now.paid)
    after[index].is_same_as(trip)
      and after[index].stand_ins
        == if is_missed { trip.stand_ins + [session] } else { trip.stand_ins }
  }
}

pub spec fn follows_call_off(
  before: [LateTrip],
  after: [LateTrip],
  session: Str,
  was: CallOut,
  is_late: Bool,
  booked: Map<Text, CallOut>,
) -> Bool {
  others = before
    .filter(
      trip => not trip.is_freed(session, was, booked) and not (is_late and trip.is_during(was))
    )
    .map(trip => trip.without(session))
  if is_late {
    return after == others + [LateTrip { session, call_out: was }]
  }

  first =
    before.first_where(trip => trip.is_freed(session, was, booked)) else return after == others
  after == others + [first.without(session)]
}

// A session that's shortened goes on standing in for the trips that it now misses. If their fares
// came back, the shorter session could cost more.
pub fn shorten(edit trips: List<LateTrip>, session: Str, before: CallOut, after: CallOut) {
  claim follows_shortening(old trips, trips, session, before, after)
  claim if are_apart(old trips) { are_apart(trips) }

  for edit trip in trips {
    if trip.is_during(before) and not trip.is_during(after) { trip.stand_ins.push(session) }
  }
}

// A call-out that's called off leaves one trip behind at most, or canceling could cost more. That's
// its own if it's too late, and otherwise the first one that it frees. `booked` is what's left.
pub fn call_off(
  edit trips: List<LateTrip>,
  session: Str,
  call_out: CallOut,
  is_late: Bool,
  booked: Map<Text, CallOut>,
) {
  claim follows_call_off(old trips, trips, session, call_out, is_late, booked)
  claim if are_apart(old trips) { are_apart(trips) }

  left = if is_late {
    some(LateTrip { session, call_out })
  } else {
    trips
      .first_where(trip => trip.is_freed(session, call_out, booked))
      .map(trip => trip.without(session))
  }

  // An earlier trip at the same time as its own is the same journey.
  trips = trips
    .filter(
      trip => not trip.is_freed(session, call_out, booked)
        and not (is_late and trip.is_during(call_out))
    )
    .map(trip => trip.without(session))
  if left is some(trip) { trips.push(trip) }
}
