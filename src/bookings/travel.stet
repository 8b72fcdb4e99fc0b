// Keeps the trips that were called off too late. Whether one is paid for isn't settled until the
// bill, since a call-out that takes its place may be called off too.
import ./call_out { CallOut }

pub data LateTrip {
  session: Text,
  call_out: CallOut,
  stand_in: Text? = none,  // a session that took its place, and was then shortened to miss it
}

pub fn LateTrip.is_during(self, call_out: CallOut) -> Bool {
  @call_out.paid.overlaps(call_out.paid)
}

// Whether this session's call-out has taken the trip's place, so that one fare pays for both.
pub fn LateTrip.is_replaced_by(self, session: Str, call_out: CallOut) -> Bool {
  @is_during(call_out) or @stand_in == session
}

// A session that's shortened goes on standing in for the trips that it now misses. If their fares
// came back, the shorter session could cost more.
pub fn shorten(edit trips: List<LateTrip>, session: Str, before: CallOut, after: CallOut) {
  for edit trip in trips {
    if trip.is_during(before) and not trip.is_during(after) { trip.stand_in = session }
  }
}

// A call-out that's called off leaves one trip behind at most, or canceling could cost more. That's
// its own if it's too late, and otherwise the first one whose place it took.
pub fn call_off(edit trips: List<LateTrip>, session: Str, call_out: CallOut, is_late: Bool) {
  left = if is_late {
    some(LateTrip { session, call_out })
  } else {
    trips
      .first_where(trip => trip.is_replaced_by(session, call_out))
      .map(trip => LateTrip { ..trip, stand_in: none })
  }

  trips.retain(trip => not trip.is_replaced_by(session, call_out))
  if left is some(trip) { trips.push(trip) }
}
