// Runs generated histories through the library and through a model that looks at one hour at a
// time, which is written from NOTES.md and calls nothing of the library's.
import ./diary { Diary, Event, Interpreter }
import ./samples { at, book, cancel, change, hour, hours, other_work }
import ./span { Span }
import ./terms { NoticeBand, Percent, Price, Terms }

// Everything happens within a day or so, so that sessions often meet.
type Start = Int where 0 <= it <= 12
type Length = Int where 1 <= it <= 5
type Wait = Int where 0 <= it <= 4
type Meeting = agm | class | quiz
type Person = ailsa | ben | cara

table Team    | people: List<Person> {
  ailsa_ben   | [:ailsa, :ben]
  ben_cara    | [:ben, :cara]
  ailsa_alone | [:ailsa]
  cara_alone  | [:cara]
  everyone    | [:cara, :ailsa, :ben]
}

// `set` books the meeting if it isn't booked, and otherwise changes it.
type Step =
  | set(Meeting, Start, Length, Team?)
  | set_end(Meeting, Length)
  | cancel(Meeting)
  | other_work(Person, Start, Length)
  | wait(Wait)

const solo_hours = 3
const first_told = -8

// Under 4 hours' notice costs the whole fee, and under 12 half. Under 5 wastes a trip.
table pay_scale(person: Person) -> (Int, Int, Int) {  // pounds an hour, minimum hours, fare
  :ailsa => (40, 2, 7)
  :ben   => (50, 3, 11)
  :cara  => (60, 0, 13)
}

fn interpreter(person: Person) -> Interpreter {
  (rate, minimum, fare) = pay_scale(person)
  terms = Terms {
    hourly_rate: Price.units(rate * 100),
    notice: [
      NoticeBand { under: 12 * hour, percent: 50 },
      NoticeBand { under: 4 * hour, percent: 100 },
    ],
    minimum_call_out: minimum * hour,
    travel: Price.units(fare * 100),
    travel_notice: 5 * hour,
  }

  Interpreter { name: person.name, terms }
}

fn each_hour(from: Int, length: Int) -> List<Int> { List.filled_by(length, index => from + index) }

data Plan { hours: List<Int>, team: List<Person> }

// A trip that was called off too late.
data Journey { person: Person, hours: List<Int>, stand_in: Meeting? = none }

fn meet(some_hours: [Int], others: [Int]) -> Bool { some_hours.any(it => others.has(it)) }

type Model {
  now: Int = first_told,
  plans: Map<Meeting, Plan> = Map(),
  held: Map<(Person, Meeting), List<Int>> = Map(),
  released: List<(Person, Int, Int)> = [],  // the hour, and its notice
  late: List<Journey> = [],
  elsewhere: List<(Person, Int)> = [],
}

fn Model.holds(self, person: Person, hours: [Int]) -> Bool {
  @held.any((key, held) => key.0 == person and meet(held, hours))
}

fn Model.work(self, person: Person, meeting: Meeting) -> List<Int> {
  if @plans.get(meeting) is some(plan) and plan.team.has(person) { plan.hours } else { [] }
}

// Tries each place for the call-out, latest first, and keeps the first that reuses the most time.
fn hours_to_hold(work: [Int], minimum: Int, held: [Int]) -> List<Int> {
  if work.is_empty() { return [] }
  length = max(work.size, minimum)
  var best = each_hour(work[0], length)
  for early in 0..=length - work.size {
    tried = each_hour(work[0] - early, length)
    if tried.count(it => held.has(it)) > best.count(it => held.has(it)) { best = tried }
  }

  best
}

fn Model.replan(edit self, meeting: Meeting, plan: Plan?) {
  before = self
  if plan is some(next) { @plans[meeting] = next } else { _ = @plans.swap_remove(meeting) }
  for person in Person.all {
    old_work = before.work(person, meeting)
    old_held = before.held.get((person, meeting)) else []
    work = @work(person, meeting)
    held = hours_to_hold(work, pay_scale(person).1, old_held)
    @held[(person, meeting)] = held

    if meet(old_held, held) {
      lost = old_work.filter(it => not work.has(it))
      for lost_hour in lost {
        var first = lost_hour
        while lost.has(first - 1) { first -= 1 }
        @released.push((person, lost_hour, first - @now))
      }

      is_shortened = work.all(it => old_work.has(it))
      for edit trip in @late {
        is_missed = meet(trip.hours, old_held) and not meet(trip.hours, held)
        if trip.person == person and is_shortened and is_missed { trip.stand_in = meeting }
      }
    } else if old_work.first() is some(due) {
      for lost_hour in old_held { @released.push((person, lost_hour, due - @now)) }

      replaced = @late.filter(trip => {
        trip.person == person and (meet(trip.hours, old_held) or trip.stand_in == meeting)
      })

      @late.retain(trip => not replaced.has(trip))
      if due - @now < 5 {
        @late.push(Journey { person, hours: old_held })
      } else if replaced.first() is some(trip) {
        @late.push(Journey { person, hours: trip.hours })
      }
    }
  }
}

fn Model.may_replan(self, meeting: Meeting, plan: Plan?) -> Bool {
  if plan is some(next) and next.hours.size > solo_hours and next.team.size < 2 { return false }
  was = @plans.get(meeting) else return plan is not none

  // Nobody's past changes, and a meeting that has begun keeps its team and can't start again.
  is_over = was.hours.all(it => it + 1 < @now)
  var after = self
  after.replan(meeting, plan)
  not is_over and Person.all.all(person => {
    @work(person, meeting).filter(it => it < @now)
      == after.work(person, meeting).filter(it => it < @now)
  })
}

fn Model.has_clash(self) -> Bool {
  Person.all.any(person => {
    work = Meeting.all.flat_map(meeting => @work(person, meeting))
    work.any(it => work.count(other => other == it) > 1 or @elsewhere.has((person, it)))
  })
}

fn Model.pence_owed(self, person: Person) -> Int {
  (rate, _, fare) = pay_scale(person)
  var pence = 0
  for each in -5..25 {
    notices = @released.filter(it => it.0 == person and it.1 == each).map(it => it.2)
    if @holds(person, [each]) {
      pence += rate * 100
    } else if not @elsewhere.has((person, each)) and notices.min() is some(notice) {
      pence += rate * if notice < 4 { 100 } else if notice < 12 { 50 } else { 0 }
    }
  }

  wasted =
    @late.count(it => it.person == person and it.stand_in is none and not @holds(person, it.hours))
  trips = @plans.count((_, plan) => plan.team.has(person)) + wasted
  pence + trips * fare * 100
}

fn names(people: [Person]) -> List<Text> { people.map(person => "{person.name}") }

// Takes a step, and returns it as an event, with whether the library should accept it.
fn Model.take_step(edit self, step: Step) -> (Event, Bool)? {
  match step {
    :wait(wait) => {
      @now += wait
      none
    }
    :other_work(person, from, length) => {
      for each in each_hour(from, length) { @elsewhere.push((person, each)) }
      (other_work(person.name, hours(from, from + length)), true)
    }
    :cancel(meeting) => {
      is_allowed = @may_replan(meeting, none)
      @replan(meeting, none)
      (cancel(meeting.name, at(@now)), is_allowed)
    }
    :set_end(meeting, length) => @set(meeting, (try @plans.get(meeting)).hours[0], length, none)
    :set(meeting, from, length, team) => @set(meeting, from, length, team)
  }
}

fn Model.set(edit self, meeting: Meeting, from: Int, length: Int, named: Team?) -> (Event, Bool) {
  was = @plans.get(meeting)
  var team = (named else :ailsa_ben).people
  if named is none and was is some(plan) {
    team = plan.team
    if length <= solo_hours < plan.hours.size and @now <= plan.hours[0] { _ = team.pop() }
  }

  span = hours(from, from + length)
  event = if was is none {
    book(meeting.name, span, names(team))
  } else {
    change(meeting.name, span, at(@now), named.map(it => names(it.people)))
  }

  plan = Plan { hours: each_hour(from, length), team }
  is_allowed = @may_replan(meeting, plan)
  @replan(meeting, plan)
  (event, is_allowed)
}

// Checks each step against the model, leaves out those that are refused, and returns the outcome.
fn replay(steps: [Step]) -> (Diary, Model) {
  var diary = Diary.new(solo_hours * hour, Person.all.map(interpreter)), model = Model {}
  for step in steps {
    var next = model
    if next.take_step(step) is some((event, is_allowed)) {
      should_succeed = is_allowed and not next.has_clash()
      diary = diary.after([event]) catch _ {
        expect not should_succeed
        continue
      }

      expect should_succeed
    }

    model = next
    expect diary.bill().payments.map(payment => payment.statement.owed.units)
      == Person.all.map(person => model.pence_owed(person))
  }

  (diary, model)
}

test "the library accepts, refuses and pays what the model does" (steps: List<Step>) {
  _ = replay(steps)
}

// Generated histories seldom change a meeting just as it begins, or move one away and back again.
test "every two changes to a booking agree with the model" {
  var changes: List<Step> = [:cancel(:agm), :set(:class, 5, 1, :ailsa_alone)]
  for from in [2, 4, 5, 7, 12] {
    for length in [1, 3, 4] { changes.push(:set(:agm, from, length, none)) }
  }

  // The meeting starts at 4, which is 12 hours after the first step.
  booking = Step.set(:agm, 4, each(1, 4), :ailsa_ben)
  waits = List.filled(each(0, 1, 7, 8, 9, 12, 13), Step.wait(1))
  for first in changes {
    for second in changes { _ = replay([booking] + waits + [first, second]) }
  }
}

test "canceling or shortening never costs more than going ahead" (
  steps: List<Step>,
  late_start: Percent,
  early_end: Percent,
) {
  (diary, model) = replay(steps)
  before = diary.bill()
  for name, session in diary.sessions {
    told = at(model.now)
    start = session.span.start + (session.span.minutes() - 1) * late_start / 100
    end = session.span.end - (session.span.end - start - 1) * early_end / 100
    for event in [cancel(name, told), change(name, Span { start, end }, told)] {
      after = diary.after([event]) catch :in_the_past(_) {
        expect told > session.span.start
        continue
      }

      for index, payment in after.bill().payments {
        expect payment.statement.owed <= before.payments[index].statement.owed
      }
    }
  }
}
