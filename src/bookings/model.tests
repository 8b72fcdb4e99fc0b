// Runs generated histories through the library and through a model that looks at one slot of time
// after another, which is written from README.md and NOTES.md and calls nothing of the library's.
// A slot is an hour in the fixed clubs, and a minute in the generated ones.
import ./diary { Bill, Diary, Event, Interpreter, Warning }
import ./samples { at, book, cancel, change, held, hour, other_work }
import ./span { Minute, Span }
import ./statement { Statement, Trip }
import ./terms { NoticeBand, Percent, Price, Terms }
import ./timesheet { Use }

// Everything happens within a few slots, so that sessions often meet.
type Start = Int where 0 <= it <= 12
type Length = Int where 1 <= it <= 5
type Wait = Int where 0 <= it <= 4
type Meeting = agm | class | quiz
type Person = ailsa | ben | cara

table Team    | people: List<Person> {
  ailsa_ben   | [:ailsa, :ben]
  ben_cara    | [:ben, :cara]
  ailsa_alone | [:ailsa]
  cara_alone  | [:cara]
  everyone    | [:cara, :ailsa, :ben]
}

// `set` books the meeting if it isn't booked, and otherwise changes it.
pub type Step =
  | set(Meeting, Start, Length, Team?)
  | set_end(Meeting, Length)
  | cancel(Meeting)
  | pull_out(Meeting, Team, Start, Length, Team?)  // with the new times and team
  | pull_out_and_cancel(Meeting, Team)
  | held(Meeting, Start, Length, Team?, Team?)  // with the real team, and who pulled out
  | other_work(Person, Start, Length)
  | wait(Wait)

const first_told = -8

type Notice = Int where 0 <= it <= 20
type Limit = Int where 0 <= it <= 5

// An interpreter's terms, with lengths of time in slots.
data Scale {
  rate: Price,
  bands: List<(Notice, Percent)>,
  minimum: Limit,
  fare: Price,
  travel_notice: Notice,
  block: Length? = none,  // With none, they bill by the minute.
}

fn Scale.rounded(self, slots: Int) -> Int {
  block = @block else return slots
  var rounded = 0
  while rounded < slots { rounded += block }
  rounded
}

pub data Club { slot_minutes: Int, solo_limit: Limit, scales: List<Scale> }

// Under 4 hours' notice costs the whole fee, and under 12 half. Under 5 wastes a trip.
pub fn hourly_club() -> Club {
  ailsa = Scale { rate: 40, bands: [(12, 50), (4, 100)], minimum: 2, fare: 7, travel_notice: 5 }
  ben = Scale { ..ailsa, rate: 50, minimum: 3, fare: 11 }
  cara = Scale { ..ailsa, rate: 60, minimum: 0, fare: 13 }
  Club { slot_minutes: hour, solo_limit: 3, scales: [ailsa, ben, cara] }
}

// Ailsa's minimum is a whole block, Ben's isn't, and Cara has none.
pub fn block_club() -> Club {
  var club = hourly_club()
  for index, block in [2, 2, 3] { club.scales[index].block = block }
  club
}

pub data DrawnClub { solo_limit: Limit, scales: [Scale; 3] }

// The library refuses bands that conflict, so each is kept only if it agrees with those before it.
pub fn DrawnClub.club(self) -> Club {
  scales = @scales.map(scale => {
    var bands = List<(Notice, Percent)>()
    for (under, percent) in scale.bands {
      agrees = bands.all(it => if it.0 < under {
        it.1 >= percent
      } else {
        it.0 > under and it.1 <= percent
      })

      if agrees { bands.push((under, percent)) }
    }

    Scale { ..scale, bands }
  })

  Club { slot_minutes: 1, solo_limit: @solo_limit, scales }
}

fn Club.scale(self, person: Person) -> Scale { @scales[Int(person)] }

pub fn Club.time(self, slot: Int) -> Minute { at(0) + slot * @slot_minutes }

fn Club.span(self, from: Int, length: Int) -> Span {
  Span { start: @time(from), end: @time(from + length) }
}

fn Club.interpreter(self, person: Person) -> Interpreter {
  scale = @scale(person)
  terms = Terms {
    hourly_rate: scale.rate,
    notice: scale.bands.map(((under, percent)) => NoticeBand {
      under: under * @slot_minutes,
      percent,
    }),
    minimum_call_out: scale.minimum * @slot_minutes,
    travel: scale.fare,
    travel_notice: scale.travel_notice * @slot_minutes,
    billing_block: scale.block.map(block => block * @slot_minutes) else 1,
  }

  Interpreter { name: person.name, terms }
}

fn each_slot(from: Int, length: Int) -> List<Int> { List.filled_by(length, index => from + index) }

data Plan { slots: List<Int>, team: List<Person>, is_held: Bool = false }

// A trip that was called off too late.
data Journey { person: Person, meeting: Meeting, due: Int }

data Loss { person: Person, meeting: Meeting, slot: Int, notice: Int, told: Int }

// A slot of work that was pulled out of.
data Absence { person: Person, meeting: Meeting, slot: Int, told: Int }

fn meet(slots: [Int], others: [Int]) -> Bool { slots.any(it => others.has(it)) }

pub type Model {
  club: Club,
  pub readonly now: Int = first_told,
  plans: Map<Meeting, Plan> = Map(),
  call_outs: Map<(Person, Meeting), List<Int>> = Map(),  // the slots that each one is kept for
  released: List<Loss> = [],
  absences: List<Absence> = [],
  late: List<Journey> = [],
  elsewhere: List<(Person, Int)> = [],
  pub readonly events: List<Event> = [],  // those that were accepted
}

fn Model.work(self, person: Person, meeting: Meeting) -> List<Int> {
  if @plans.get(meeting) is some(plan) and plan.team.has(person) { plan.slots } else { [] }
}

// Tries each place for the call-out, latest first, and keeps the first that reuses the most time.
fn slots_of_minimum(work: [Int], minimum: Int, reusable: [Int]) -> List<Int> {
  if work.is_empty() { return [] }
  length = max(work.size, minimum)
  var best = each_slot(work[0], length)
  for early in 0..=length - work.size {
    tried = each_slot(work[0] - early, length)
    if tried.count(it => reusable.has(it)) > best.count(it => reusable.has(it)) { best = tried }
  }

  best
}

// Blocks run on from the start of the work, but stay inside the old call-out if they fit there.
fn slots_of_blocks(work: [Int], rounded: Int, old_call_out: [Int]) -> List<Int> {
  var slots = each_slot(work[0], rounded)
  if work.all(it => old_call_out.has(it)) and rounded <= old_call_out.size {
    while not old_call_out.has(slots[rounded - 1]) { slots = slots.map(it => it - 1) }
  }

  slots
}

fn Model.replan(edit self, meeting: Meeting, plan: Plan?, leavers: [Person]) {
  before = self
  ended = if plan is some(next) and next.is_held { next.slots[0] + next.slots.size } else { none }
  told = ended else @now
  if plan is some(next) { @plans[meeting] = next } else { _ = @plans.swap_remove(meeting) }
  for person in Person.all {
    old_work = before.work(person, meeting)
    old_call_out = before.call_outs.get((person, meeting)) else []
    work = @work(person, meeting)
    is_past_it = work.all(slot => old_call_out.all(it => it < slot))
    scale = @club.scale(person)
    rounded = scale.rounded(work.size)
    call_out = if rounded > scale.minimum {
      slots_of_blocks(work, rounded, old_call_out)
    } else {
      slots_of_minimum(work, scale.minimum, if is_past_it { [] } else { old_call_out })
    }

    @call_outs[(person, meeting)] = call_out

    if leavers.has(person) {
      for slot in old_work { @absences.push(Absence { person, meeting, slot, told }) }
      continue
    }

    is_called_off = not meet(old_call_out, call_out)
    lost = old_call_out.filter(it => is_called_off or (old_work.has(it) and not work.has(it)))
    for lost_slot in lost {
      var first = lost_slot
      while lost.has(first - 1) { first -= 1 }
      notice = if ended is none and told < first { first - told } else { 0 }
      @released.push(Loss { person, meeting, slot: lost_slot, notice, told })
    }

    if is_called_off and old_work.first() is some(due) {
      notice = if ended is none { due - told } else { 0 }
      if notice < scale.travel_notice { @late.push(Journey { person, meeting, due }) }
    }
  }
}

fn Model.may_leave(self, meeting: Meeting, plan: Plan?, leavers: [Person]) -> Bool {
  leavers.all(person => {
    not @work(person, meeting).is_empty() and not (plan is some(next) and next.team.has(person))
  })
}

fn Model.may_replan(self, meeting: Meeting, plan: Plan?, leavers: [Person]) -> Bool {
  if not @may_leave(meeting, plan, leavers) { return false }
  if @plans.get(meeting) is some(was) and was.is_held { return false }
  if plan is some(real) and real.is_held {
    return not real.team.is_empty()
      and @plans.get(meeting) is some(was)
      and meet(was.slots, real.slots)
  }

  if plan is some(next) and next.team.size < 1 + Int(next.slots.size > @club.solo_limit) {
    return false
  }

  was = @plans.get(meeting) else return plan is not none

  // Nobody's past changes, and a meeting that has begun keeps its team and can't start again.
  is_over = was.slots.all(it => it + 1 < @now)
  var after = self
  after.replan(meeting, plan, leavers)
  not is_over and Person.all.all(person => {
    @work(person, meeting).filter(it => it < @now)
      == after.work(person, meeting).filter(it => it < @now)
  })
}

fn Model.has_clash(self) -> Bool {
  Person.all.any(person => {
    work = Meeting.all.flat_map(meeting => @work(person, meeting))
    work.any(it => work.count(other => other == it) > 1 or @elsewhere.has((person, it)))
  })
}

// How a slot is paid. If it was released or pulled out of in several meetings alike, its line may
// name any of them.
data Charge { use: Use, percent: Int, meetings: List<Meeting> }

fn Model.charge(self, person: Person, slot: Int) -> Charge? {
  working = Meeting.all.filter(meeting => @work(person, meeting).has(slot))
  if not working.is_empty() {
    return Charge { use: :worked, percent: 100, meetings: working }
  }

  keeping = Meeting.all
    .filter(meeting => (@call_outs.get((person, meeting)) else []).has(slot))
    .sorted_by(meeting => @work(person, meeting)[0])
  scale = @club.scale(person)
  rounding = keeping.filter(meeting => scale.rounded(@work(person, meeting).size) > scale.minimum)
  if not rounding.is_empty() {
    return Charge { use: :rounded_up, percent: 100, meetings: [rounding[0]] }
  }

  if not keeping.is_empty() {
    return Charge { use: :call_out, percent: 100, meetings: [keeping[0]] }
  }

  absences = @absences.filter(it => it.person == person and it.slot == slot)
  losses = @released.filter(loss => {
    loss.person == person and loss.slot == slot and absences.all(it => loss.told > it.told)
  })

  if losses.is_empty() and not absences.is_empty() {
    return Charge { use: :pulled_out, percent: 0, meetings: absences.map(it => it.meeting) }
  }

  notice = try losses.map(loss => loss.notice).min()
  if @elsewhere.has((person, slot)) {
    return Charge { use: :filled, percent: 0, meetings: losses.map(loss => loss.meeting) }
  }

  fitting = scale.bands.filter(band => notice < band.0)
  Charge {
    use: :released(notice * @club.slot_minutes),
    percent: fitting.min_by(band => band.0).map(band => band.1) else 0,
    meetings: losses.filter(loss => loss.notice == notice).map(loss => loss.meeting),
  }
}

fn Model.trips(self, person: Person) -> List<Trip> {
  made = Meeting.all.filter_map(meeting => {
    Trip {
      session: meeting.name,
      due: @club.time(try @work(person, meeting).first()),
      is_wasted: false,
    }
  })

  wasted = @late
    .filter(it => it.person == person)
    .map(it => Trip { session: it.meeting.name, due: @club.time(it.due), is_wasted: true })
  (made + wasted).sorted_by(trip => trip.due)
}

fn Model.warnings(self) -> List<Warning> {
  var warnings = List<Warning>()
  for from in 0..=12 {
    // The meetings are declared in order of name.
    for meeting in Meeting.all {
      plan = @plans.get(meeting) else continue
      if plan.slots[0] == from and plan.team.size == 1 and plan.slots.size > @club.solo_limit {
        warnings.push(Warning { session: meeting.name, span: @club.span(from, plan.slots.size) })
      }
    }
  }

  warnings
}

fn Model.check_statement(self, person: Person, statement: Statement) {
  var minutes = 0, percent_minutes = 0
  for slot in -5..25 {
    charge = @charge(person, slot) else continue
    span = @club.span(slot, 1)
    expect statement.lines.any(line => {
      line.entry.span.start <= span.start
        and span.end <= line.entry.span.end
        and line.entry.use == charge.use
        and line.percent == charge.percent
        and charge.meetings.any(meeting => meeting.name == line.entry.session)
    })

    minutes += @club.slot_minutes
    percent_minutes += @club.slot_minutes * charge.percent
  }

  // So the lines have no other time.
  expect statement.lines.sum(line => line.entry.span.end - line.entry.span.start) == minutes

  scale = @club.scale(person)
  trips = @trips(person)
  fees = percent_minutes.mul_div(scale.rate.units, 60 * 100, :half_up) else panic("it's small")
  expect statement.trips == trips and statement.fare == scale.fare
  expect statement.owed.units == fees + trips.size * scale.fare.units
}

fn names(people: [Person]) -> List<Text> { people.map(person => "{person.name}") }

// Takes a step, and returns it as an event, with whether the library should accept it.
fn Model.take_step(edit self, step: Step) -> (Event, Bool)? {
  match step {
    :wait(wait) => {
      @now += wait
      none
    }
    :other_work(person, from, length) => {
      for each in each_slot(from, length) { @elsewhere.push((person, each)) }
      (other_work(person.name, @club.span(from, length)), true)
    }
    :cancel(meeting) => @cancel(meeting, [])
    :pull_out_and_cancel(meeting, leavers) => @cancel(meeting, leavers.people)
    :pull_out(meeting, leavers, from, length, team) => {
      if not @plans.has(meeting) { return none }
      @set(meeting, from, length, team, leavers.people)
    }
    :held(meeting, from, length, named, absent) => {
      leavers = absent.map(it => it.people) else []
      came = (try @plans.get(meeting)).team.filter(person => not leavers.has(person))
      team = named.map(it => it.people) else came
      plan = Plan { slots: each_slot(from, length), team, is_held: true }
      is_allowed = @may_replan(meeting, plan, leavers)
      @replan(meeting, plan, leavers)
      span = @club.span(from, length)
      (held(meeting.name, span, named.map(it => names(it.people)), names(leavers)), is_allowed)
    }
    :set_end(meeting, length) => @set(meeting, (try @plans.get(meeting)).slots[0], length, none)
    :set(meeting, from, length, team) => @set(meeting, from, length, team)
  }
}

fn Model.cancel(edit self, meeting: Meeting, leavers: [Person]) -> (Event, Bool) {
  is_allowed = @may_replan(meeting, none, leavers)
  @replan(meeting, none, leavers)
  (cancel(meeting.name, @club.time(@now), names(leavers)), is_allowed)
}

fn Model.set(
  edit self,
  meeting: Meeting,
  from: Int,
  length: Int,
  named: Team?,
  leavers: [Person] = [],
) -> (Event, Bool) {
  was = @plans.get(meeting)
  var team = (named else :ailsa_ben).people
  if named is none and was is some(plan) {
    team = plan.team.filter(person => not leavers.has(person))
    needs_fewer = length <= @club.solo_limit < plan.slots.size
    if leavers.is_empty() and needs_fewer and @now <= plan.slots[0] { _ = team.pop() }
  }

  span = @club.span(from, length)
  event = if was is none {
    book(meeting.name, span, names(team))
  } else {
    change(meeting.name, span, @club.time(@now), named.map(it => names(it.people)), names(leavers))
  }

  plan = Plan { slots: each_slot(from, length), team }
  is_allowed = @may_replan(meeting, plan, leavers)
  @replan(meeting, plan, leavers)
  (event, is_allowed)
}

// Checks each step against the model, leaves out those that are refused, and returns the outcome.
pub fn replay(club: Club, steps: [Step]) -> (Diary, Model) {
  interpreters = Person.all.map(person => club.interpreter(person))
  var diary = Diary.new(club.solo_limit * club.slot_minutes, interpreters), model = Model { club }
  for step in steps {
    var next = model
    if next.take_step(step) is some((event, is_allowed)) {
      should_succeed = is_allowed and not next.has_clash()
      diary = diary.after([event]) catch _ {
        expect not should_succeed
        continue
      }

      expect should_succeed
      next.events.push(event)
    }

    model = next
    Bill { payments, warnings, .. } = diary.bill()
    expect warnings == model.warnings()
    expect payments.map(payment => payment.interpreter) == names(Person.all)
    for person in Person.all {
      model.check_statement(person, payments[Int(person)].statement)
    }
  }

  (diary, model)
}

test "the library accepts, refuses and pays what the model does" (steps: List<Step>) {
  _ = replay(each(hourly_club(), block_club()), steps)
}

test "the library agrees with the model to the minute, on any terms" (
  drawn: DrawnClub,
  steps: List<Step>,
) {
  _ = replay(drawn.club(), steps)
}

// Generated histories seldom change a meeting just as it begins, or move one away and back again.
test "every two changes to a booking agree with the model" {
  var changes: List<Step> = [:cancel(:agm), :set(:class, 5, 1, :ailsa_alone)]
  for from in [2, 4, 5, 7, 12] {
    for length in [1, 3, 4] { changes.push(:set(:agm, from, length, none)) }
  }

  // The meeting starts at 4, which is 12 hours after the first step.
  booking = Step.set(:agm, 4, each(1, 4), :ailsa_ben)
  waits = List.filled(each(0, 1, 7, 8, 9, 12, 13), Step.wait(1))
  for first in changes {
    for second in changes {
      _ = replay(hourly_club(), [booking] + waits + [first, second])
    }
  }
}

// Generated histories seldom trim a meeting twice, so that its blocks move back and then on again.
test "every two changes to a booking in blocks agree with the model" {
  var changes: List<Step> = [:cancel(:agm), :pull_out_and_cancel(:agm, :ailsa_alone)]
  for from in [1, 4, 5, 6, 9] {
    for length in [1, 3, 4] { changes.push(:set(:agm, from, length, :everyone)) }
  }

  booking = Step.set(:agm, 4, each(3, 4, 5), :everyone)
  for first in changes {
    for second in changes + [Step.held(:agm, 5, 3, none, none)] {
      _ = replay(block_club(), [booking, first, second])
    }
  }
}

// Generated histories seldom have three call-outs that overlap, or cancel a session that was booked
// before them.
test "short meetings in a row agree with the model, in any order" {
  club = each(hourly_club(), block_club())
  bookings = Meeting.all.map(meeting => Step.set(meeting, each(4, 5, 6, 12), 1, :everyone))
  _ = replay(club, bookings + [each(Step.cancel(:agm), :set(:agm, 7, 1, none))])
}

// Generated histories seldom pull out of time that's also released.
test "every three steps around a pull-out agree with the model" {
  steps: List<Step> = [
    :set(:agm, 5, 1, :ailsa_alone),
    :set(:class, 3, 3, :ailsa_alone),
    :cancel(:agm),
    :cancel(:class),
    :pull_out_and_cancel(:class, :ailsa_alone),
    :pull_out(:agm, :ailsa_alone, 4, 2, none),
    :other_work(:ailsa, 5, 2),
    :wait(1),
  ]

  start = [Step.set(:agm, 4, 4, :ailsa_ben), each(Step.cancel(:agm), :set(:agm, 7, 1, :ailsa_ben))]
  for first in steps {
    for second in steps {
      for third in steps {
        _ = replay(
          hourly_club(),
          start + [Step.set(:class, 5, 1, :ailsa_alone), first, second, third],
        )
      }
    }
  }
}

// Generated histories seldom record real times that overlap the booked ones.
test "every way that a session can go agrees with the model" {
  booking = Step.set(:agm, 4, each(1, 4), :ailsa_ben)
  absent = each(none, some(Team.ailsa_alone), some(Team.ailsa_ben))

  // The class has time that the meeting had, and is given up just as that ends, or an hour later.
  waits = List.filled(each(13, 14), Step.wait(1))
  class = [
    Step.set(:class, 7, 1, :ailsa_alone),
    each(Step.cancel(:class), :pull_out_and_cancel(:class, :ailsa_alone)),
  ]
  for team in [none, some(Team.cara_alone), some(Team.ben_cara), some(Team.everyone)] {
    for from in 2..=8 {
      for length in [1, 2, 4] {
        _ = replay(
          hourly_club(),
          [booking, Step.held(:agm, from, length, team, absent)] + waits + class,
        )
      }
    }
  }
}
