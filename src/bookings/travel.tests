// Tests the rule for fares in NOTES.md, first by examples, and then on generated histories.
import ./account { Account }
import ./call_out { CallOut }
import ./diary { Diary, Interpreter }
import ./samples {
  agm_account, at, book, cancel, change, hour, hours, other_work, trips_wasted, usual_terms,
}
import ./statement { Trip }

// The class is at 11, so at 7:30 it's too late to call off the AGM, but not the class.
const half_past_seven = at(7) + 30
const wasted_agm = Trip { session: "AGM", due: at(10), is_wasted: true }

test "travel is still owed if the interpreter is called off too late" {
  var early = agm_account(10, 12), late = agm_account(10, 12)
  early.change("AGM", none, :told(at(7)))
  late.change("AGM", none, :told(at(7) + 1))
  expect trips_wasted(early).is_empty() and early.statement().owed == 120
  expect trips_wasted(late) == [true] and late.statement().owed == 130
}

test "a late move wastes the trip only if it's to a separate time" {
  var account = agm_account(10, 12)
  account.change("AGM", hours(11, 13), :told(at(9)))
  expect trips_wasted(account) == [false]
  account.change("AGM", hours(34, 36), :told(at(9)))
  expect trips_wasted(account) == [true, false]
}

test "a wasted trip is still paid if the club books that time again" {
  var account = agm_account(10, 12)
  account.change("AGM", none, :told(at(9)))
  account.book("Class", hours(11, 13))
  expect trips_wasted(account) == [true, false]
}

test "moving back and forth wastes a trip each time that it's too late" {
  var account = agm_account(10, 12)
  for from in [34, 10, 34] { account.change("AGM", hours(from, from + 2), :told(at(9))) }
  expect trips_wasted(account) == [true, true, false]
}

test "booking the time again and canceling it doesn't take away a wasted trip" {
  var account = agm_account(10, 12)
  account.change("AGM", none, :told(half_past_seven))
  account.book("Class", hours(11, 13))
  account.change(
    "Class",
    each(none, some(hours(12, 14)), some(hours(35, 37))),
    :told(half_past_seven),
  )
  expect account.statement().trips.filter(trip => trip.is_wasted) == [wasted_agm]
}

test "a wasted trip doesn't depend on which of two cancellations is listed first" {
  var account = agm_account(10, 11)
  account.book("Class", hours(11, 12))
  for session in each(["AGM", "Class"], ["Class", "AGM"]) {
    account.change(session, none, :told(half_past_seven))
  }

  expect account.statement().trips == [wasted_agm]
}

test "other work doesn't take away a wasted trip" {
  var account = agm_account(10, 12)
  account.change("AGM", none, :told(half_past_seven))
  account.add_other_work(hours(10, 12))
  expect account.statement().trips == [wasted_agm] and account.statement().owed == 10
}

test "shortening the session that came next doesn't take away a wasted trip" {
  var account = agm_account(10, 12)
  account.change("AGM", none, :told(half_past_seven))
  account.book("Class", hours(11, 17))
  account.change("Class", hours(15, 17), :told(half_past_seven))
  expect account.statement().trips
    == [wasted_agm, Trip { session: "Class", due: at(15), is_wasted: false }]
  account.change("Class", none, :told(half_past_seven))
  expect account.statement().trips == [wasted_agm]
}

test "trips at one time are listed with the one that's made first, and then as they were wasted" {
  var account = Account.new(usual_terms())
  for session in ["Quiz", "AGM", "Talk"] { account.book(session, hours(10, 12)) }
  account.change("Talk", none, :told(at(9)))
  account.change("Quiz", none, :told(at(8)))
  account.book("Class", hours(9, 10))
  account.change("Class", none, :told(at(9)))
  expect account.statement().trips.map(trip => trip.session) == ["Class", "AGM", "Talk", "Quiz"]
}

// The travel notice is three hours, and the meetings start from 0 to 8. So every change to the
// class is in time, and one to the others is too late if they start before 3.
table Meeting | told: Int {
  agm         | 0
  class       | -9
  quiz        | 0
}

type Start = Int where 0 <= it <= 8
type Length = Int where 1 <= it <= 5
type Step = set(Meeting, Start, Length) | cancel(Meeting) | other_work(Start, Length)

// This only notes what happened to the call-outs, and then reads the bill. `wasted` has a trip for
// each time that a call-out was called off too late.
data History { diary: Diary, wasted: List<Trip> = [] }

fn History.new() -> History {
  History { diary: Diary.new(5 * hour, [Interpreter { name: "Ailsa", terms: usual_terms() }]) }
}

fn History.call_outs(self) -> Map<Text, CallOut> { @diary.accounts["Ailsa"].call_outs }

// A step that the diary refuses is left out. The model checks which those are.
fn History.take_step(edit self, step: Step) {
  before = @call_outs()
  event = match step {
    :set(meeting, from, length) if before.has(meeting.name) =>
      change(meeting.name, hours(from, from + length), at(meeting.told))
    :set(meeting, from, length) => book(meeting.name, hours(from, from + length), ["Ailsa"])
    :cancel(meeting) => cancel(meeting.name, at(meeting.told))
    :other_work(from, length) => other_work("Ailsa", hours(from, from + length))
  }

  @diary = @diary.after([event]) catch _ { return }
  after = @call_outs()
  for session, was in before {
    told = at((Meeting.from_name(session) else panic("it's named after one")).told)
    goes_on = after.get(session) is some(now)
      and now.work.start < was.paid.end
      and now.paid.overlaps(was.paid)
    if not goes_on and was.work.start - told < 3 * hour {
      @wasted.push(Trip { session, due: was.work.start, is_wasted: true })
    }
  }
}

fn History.check_bill(self) {
  made = @diary.sessions.map((session, booked) => Trip {
    session,
    due: booked.span.start,
    is_wasted: false,
  })

  expect @diary.bill().payments[0].statement.trips
    == (@wasted + made).sorted_by(trip => (trip.due, trip.is_wasted))
}

test "a bill has the trips that the rules call for" (steps: List<Step>) {
  var history = History.new()
  for step in steps {
    history.take_step(step)
    history.check_bill()
  }
}

// Generated histories seldom book the time of a trip again and then give it up.
test "a bill has the right trips after every three steps in a small world" {
  var steps = Meeting.all.map(meeting => Step.cancel(meeting))
  for meeting in Meeting.all {
    for (from, length) in [(0, 1), (1, 4), (2, 1), (3, 2)] {
      steps.push(:set(meeting, from, length))
    }
  }

  var start = History.new()
  start.take_step(:set(:agm, 0, 1))
  start.take_step(each(Step.cancel(:agm), :set(:agm, 2, 1), :set(:class, 1, 4)))
  start.check_every_future(steps, 3)
}

fn History.check_every_future(self, steps: [Step], depth: Int) {
  @check_bill()
  if depth == 0 { return }
  for step in steps {
    var next = self
    next.take_step(step)
    next.check_every_future(steps, depth - 1)
  }
}
