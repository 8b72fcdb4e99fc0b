// Holds finished bills to the travel rules in NOTES.md. Unlike the model, it keeps no list of the
// trips that are owed. It only notes what happened to the call-outs, and then reads the bill.
import ./diary { Diary, Interpreter }
import ./samples { at, book, cancel, change, hour, hours, other_work, usual_terms }
import ./span { Span }
import ./statement { Trip }

// The travel notice is three hours, and the meetings start from 0 to 8. So every change to the
// class is in time, and one to the others is too late if they start before 3.
table Meeting | told: Int {
  agm         | 0
  class       | -9
  quiz        | 0
}

type Start = Int where 0 <= it <= 8
type Length = Int where 1 <= it <= 5
type Step = set(Meeting, Start, Length) | cancel(Meeting) | other_work(Start, Length)

data Visit { session: Text, call_out: CallOut }

data History {
  diary: Diary,
  held: List<Span> = [],       // every call-out that there has been
  shortened: List<Span> = [],  // those that were then shortened
  late: List<Visit> = [],      // those that were then called off too late
}

fn History.new() -> History {
  History { diary: Diary.new(5 * hour, [Interpreter { name: "Ailsa", terms: usual_terms() }]) }
}

fn History.call_outs(self) -> Map<Text, CallOut> { @diary.accounts["Ailsa"].call_outs }

// A step that the diary refuses is left out. The model checks which those are.
fn History.take_step(edit self, step: Step) {
  before = @call_outs()
  event = match step {
    :set(meeting, from, length) if before.has(meeting.name) =>
      change(meeting.name, hours(from, from + length), at(meeting.told))
    :set(meeting, from, length) => book(meeting.name, hours(from, from + length), ["Ailsa"])
    :cancel(meeting) => cancel(meeting.name, at(meeting.told))
    :other_work(from, length) => other_work("Ailsa", hours(from, from + length))
  }

  @diary = @diary.after([event]) catch _ { return }
  after = @call_outs()
  for _, call_out in after { _ = @held.push_unique(call_out.paid) }
  for session, was in before {
    told = at((Meeting.from_name(session) else panic("it's named after one")).told)
    if after.get(session) is some(now) and now.paid.overlaps(was.paid) {
      if now.work != was.work and was.work.contains(now.work) { @shortened.push(was.paid) }
    } else if was.work.start - told < 3 * hour {
      @late.push(Visit { session, call_out: was })
    }
  }
}

// Widens a span to take in every call-out that there has been at that time, directly or through
// others. Nothing outside that can be a reason not to pay for a trip.
fn History.around(self, span: Span) -> Span {
  var whole = span
  while @held.first_where(it => it.overlaps(whole) and not whole.contains(it)) is some(more) {
    whole = Span { start: min(whole.start, more.start), end: max(whole.end, more.end) }
  }

  whole
}

fn Visit.trip(self, is_wasted: Bool) -> Trip {
  Trip { session: @session, due: @call_out.work.start, is_wasted }
}

fn History.check_bill(self) {
  trips = @diary.bill().payments[0].statement.trips
  booked = @call_outs().map((session, call_out) => Visit { session, call_out })
  expect trips.filter(trip => not trip.is_wasted)
    == booked.map(visit => visit.trip(false)).sorted_by(trip => trip.due)

  // Only a trip that was called off too late is paid as wasted, and not if there's a call-out then.
  unused =
    @late.filter(visit => not booked.any(it => it.call_out.paid.overlaps(visit.call_out.paid)))
  for trip in trips.filter(it => it.is_wasted) {
    expect unused.any(visit => visit.trip(true) == trip)
    expect trips.count(other => other.due == trip.due) == 1
  }

  for visit in @late {
    around = @around(visit.call_out.paid)

    // Whatever happens afterward, nobody who was called off too late is left with no fare.
    expect trips.any(trip => around.has(trip.due))

    // It's that very trip, unless it may count as one with another, or a shortening has a part.
    is_plain = @late.count(other => other.call_out.paid.overlaps(around)) == 1
      and not @shortened.any(span => span.overlaps(around))
    if is_plain { expect trips.has(visit.trip(true)) == unused.has(visit) }
  }
}

test "a bill has the trips that the rules call for" (steps: List<Step>) {
  var history = History.new()
  for step in steps {
    history.take_step(step)
    history.check_bill()
  }
}

// Generated histories seldom book the time of a trip again and then give it up.
test "so does the bill after every three steps in a small world" {
  var steps = Meeting.all.map(meeting => Step.cancel(meeting))
  for meeting in Meeting.all {
    for (from, length) in [(0, 1), (1, 4), (2, 1), (3, 2)] {
      steps.push(:set(meeting, from, length))
    }
  }

  var start = History.new()
  start.take_step(:set(:agm, 0, 1))
  start.take_step(each(Step.cancel(:agm), :set(:agm, 2, 1), :set(:class, 1, 4)))
  start.check_every_future(steps, 3)
}

fn History.check_every_future(self, steps: [Step], depth: Int) {
  @check_bill()
  if depth == 0 { return }
  for step in steps {
    var next = self
    next.take_step(step)
    next.check_every_future(steps, depth - 1)
  }
}
