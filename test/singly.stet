// Gives the library ten years of daily meetings one event at a time, as a program that calls it
// directly might. That has to be quick for every kind of event, in any order of days, and for those
// that are refused.
import error
import random
import /src/bookings/diary {
  Booking, Cancellation, Change, Diary, Event, Held, Interpreter, OtherWork,
}
import /src/bookings/span { Span }
import /src/bookings/terms { NoticeBand, Terms }

// A history should take a few seconds at most. The rest is to allow for a slow machine.
const time_limit = 30s
const pair: List<Text> = ["Ailsa", "Ben"]

fn hours(day: Int, from: Int, to: Int) -> Span {
  Span { start: (day * 24 + from) * 60, end: (day * 24 + to) * 60 }
}

fn book(session: Str, day: Int) -> Event {
  :book(Booking { session, span: hours(day, 10, 14), team: pair })
}

fn shortened(day: Int) -> List<Event> {
  session = "Day {day}"
  [
    book(session, day),
    :change(Change { session, told: hours(day, 8, 9).start, span: hours(day, 10, 13) }),
  ]
}

// Other work may overlap itself, which is no clash.
fn varied(day: Int) -> List<Event> {
  session = "Day {day}"
  job = Event.other_work(OtherWork { interpreter: "Ben", span: hours(day, 14, 16) })
  match day % 3 {
    0 => [book(session, day), :cancel(Cancellation { session, told: 0, pulled_out: ["Ben"] })]
    1 => [book(session, day), :held(Held { session, span: hours(day, 11, 14) })]
    else => [job, job, book(session, day)]
  }
}

fn check_time(start: MonotonicTime, history: Str, index: Int) {
  if Clock.monotonic() - start > time_limit {
    fail error.other("{history}: only {index + 1} events in {time_limit}")
  }
}

fn give_singly(history: Str, events: [Event]) -> Diary {
  terms = Terms { hourly_rate: 60, notice: [NoticeBand { under: 600, percent: 50 }], travel: 10 }
  var diary = Diary.new(120, pair.map(name => Interpreter { name, terms }))
  together = diary.after(events).bill()
  start = Clock.monotonic()
  for index, event in events {
    diary = diary.after([event])
    check_time(start, history, index)
  }

  if diary.bill() != together { fail error.other("{history}: the bills differ") }
  diary
}

fn refuse_singly(diary: Diary, days: [Int]) {
  start = Clock.monotonic()
  for index, day in days {
    check_time(start, "refused", index)
    _ = (copy diary).after([book("Clash", day)]) catch problem {
      if problem == :double_booked("Ailsa", "Day {day}", "Clash") { continue }
      fail problem
    }

    fail error.other("a clash on day {day} was accepted")
  }
}

fn main() {
  var days = List.filled_by(3650, day => day), rng = random.new(1)
  diary = give_singly("shortened", days.flat_map(day => shortened(day)))
  rng.shuffle(edit days)
  _ = give_singly("varied", days.flat_map(day => varied(day)))
  refuse_singly(diary, days)
}
