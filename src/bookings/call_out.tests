import ./samples { at, hour, hours, usual_terms }

const usual = usual_terms()
const minimum = usual.minimum_call_out

fn booked(from: Int, to: Int) -> CallOut { CallOut.new(hours(from, to), usual) }

// Returns each released span with its notice in hours, for a change that's made at midnight.
fn released(before: CallOut, work: Span?) -> List<(Span, Int)> {
  after = work.map(span => before.moved_to(span, usual))
  before.releases("AGM", after, :told(at(0))).map(release => (release.span, release.notice / hour))
}

test "a short session is made up to the minimum" {
  expect booked(10, 11).paid == hours(10, 12)
  expect booked(10, 13).paid == hours(10, 13)

  last = Span { start: last_minute - 1, end: last_minute }
  expect CallOut.new(last, usual).paid == Span { start: last_minute - minimum, end: last_minute }
}

test "the minimum is made up from time that's already held" {
  expect booked(10, 13).moved_to(hours(10, 11), usual).paid == hours(10, 12)
  expect booked(10, 13).moved_to(hours(12, 13), usual).paid == hours(11, 13)
  expect booked(10, 13).moved_to(hours(14, 15), usual).paid == hours(14, 16)
}

test "work that starts as the call-out ends is a new booking" {
  expect booked(10, 13).moved_to(hours(13, 14), usual).paid == hours(13, 15)
  expect released(booked(10, 11), hours(12, 13)) == [(hours(10, 12), 10)]
}

test "work after the call-out is a new booking, even if the calendar's end makes the two overlap" {
  before = CallOut.new(Span { start: last_minute - 3 * hour, end: last_minute - hour }, usual)
  after = before.moved_to(Span { start: last_minute - hour, end: last_minute }, usual)
  expect after.paid.overlaps(before.paid) and not before.goes_on_as(after)
}

test "a last block that would run off the end of the calendar starts earlier" {
  work = Span { start: last_minute - 130, end: last_minute }
  expect CallOut.new(work, Terms { ..usual, billing_block: 60 }).paid
    == Span { start: last_minute - 180, end: last_minute }
}

test "trimming both ends releases two stretches, each with its own notice" {
  expect released(booked(9, 17), hours(11, 15)) == [(hours(9, 11), 9), (hours(15, 17), 15)]
}

test "a move releases only what isn't kept" {
  expect released(booked(10, 13), hours(11, 14)) == [(hours(10, 11), 10)]
  expect released(booked(10, 13), hours(9, 14)).is_empty()
  expect released(booked(10, 11), hours(9, 10)) == [(hours(10, 11), 10)]
}

test "a visit that's called off releases the whole minimum call-out" {
  expect released(booked(10, 11), each(none, some(hours(34, 35)))) == [(hours(10, 12), 10)]

  late_start = booked(10, 13).moved_to(hours(12, 13), usual)
  expect released(late_start, none) == [(hours(11, 13), 11)]
}

test "minutes that have passed can't be changed" {
  expect keeps_the_past(hours(10, 13), none, at(10))
  expect keeps_the_past(hours(10, 13), hours(10, 11), at(11))
  expect keeps_the_past(hours(10, 13), hours(10, 14), at(13))
  expect not keeps_the_past(hours(10, 13), none, at(10) + 1)
  expect not keeps_the_past(hours(10, 13), hours(10, 11), at(12))
  expect not keeps_the_past(hours(10, 13), hours(12, 13), at(11))
  expect not keeps_the_past(hours(10, 13), hours(8, 13), at(9))
  expect not keeps_the_past(hours(10, 13), hours(10, 15), at(14))
}
