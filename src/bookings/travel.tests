// Holds finished bills to the rule for fares in NOTES.md. It only notes what happened to the
// call-outs, and then reads the bill.
import ./call_out { CallOut }
import ./diary { Diary, Interpreter }
import ./samples { at, book, cancel, change, hour, hours, other_work, usual_terms }
import ./statement { Trip }

// The travel notice is three hours, and the meetings start from 0 to 8. So every change to the
// class is in time, and one to the others is too late if they start before 3.
table Meeting | told: Int {
  agm         | 0
  class       | -9
  quiz        | 0
}

type Start = Int where 0 <= it <= 8
type Length = Int where 1 <= it <= 5
type Step = set(Meeting, Start, Length) | cancel(Meeting) | other_work(Start, Length)

// `wasted` has a trip for each time that a call-out was called off too late.
data History { diary: Diary, wasted: List<Trip> = [] }

fn History.new() -> History {
  History { diary: Diary.new(5 * hour, [Interpreter { name: "Ailsa", terms: usual_terms() }]) }
}

fn History.call_outs(self) -> Map<Text, CallOut> { @diary.accounts["Ailsa"].call_outs }

// A step that the diary refuses is left out. The model checks which those are.
fn History.take_step(edit self, step: Step) {
  before = @call_outs()
  event = match step {
    :set(meeting, from, length) if before.has(meeting.name) =>
      change(meeting.name, hours(from, from + length), at(meeting.told))
    :set(meeting, from, length) => book(meeting.name, hours(from, from + length), ["Ailsa"])
    :cancel(meeting) => cancel(meeting.name, at(meeting.told))
    :other_work(from, length) => other_work("Ailsa", hours(from, from + length))
  }

  @diary = @diary.after([event]) catch _ { return }
  after = @call_outs()
  for session, was in before {
    told = at((Meeting.from_name(session) else panic("it's named after one")).told)
    goes_on = after.get(session) is some(now)
      and now.work.start < was.paid.end
      and now.paid.overlaps(was.paid)
    if not goes_on and was.work.start - told < 3 * hour {
      @wasted.push(Trip { session, due: was.work.start, is_wasted: true })
    }
  }
}

fn History.check_bill(self) {
  made = @diary.sessions.map((session, booked) => Trip {
    session,
    due: booked.span.start,
    is_wasted: false,
  })

  expect @diary.bill().payments[0].statement.trips
    == (@wasted + made).sorted_by(trip => (trip.due, trip.is_wasted))
}

test "a bill has the trips that the rules call for" (steps: List<Step>) {
  var history = History.new()
  for step in steps {
    history.take_step(step)
    history.check_bill()
  }
}

// Generated histories seldom book the time of a trip again and then give it up.
test "so does the bill after every three steps in a small world" {
  var steps = Meeting.all.map(meeting => Step.cancel(meeting))
  for meeting in Meeting.all {
    for (from, length) in [(0, 1), (1, 4), (2, 1), (3, 2)] {
      steps.push(:set(meeting, from, length))
    }
  }

  var start = History.new()
  start.take_step(:set(:agm, 0, 1))
  start.take_step(each(Step.cancel(:agm), :set(:agm, 2, 1), :set(:class, 1, 4)))
  start.check_every_future(steps, 3)
}

fn History.check_every_future(self, steps: [Step], depth: Int) {
  @check_bill()
  if depth == 0 { return }
  for step in steps {
    var next = self
    next.take_step(step)
    next.check_every_future(steps, depth - 1)
  }
}
