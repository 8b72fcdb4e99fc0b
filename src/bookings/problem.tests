// The coordinator has only these words to find a mistake by, so each comes from a real refusal.
import ./diary { Diary, Event, Interpreter }
import ./samples { at, book, cancel, change, club, day, held, hours, other_work, usual_terms }
import ./span { Span, last_minute }
import ./terms { NoticeBand, Terms }

// Returns why these events are refused, when Ailsa and Ben are booked for the AGM from 10 to 14.
fn reason(events: [Event]) -> Text {
  diary = club().after([book("AGM", hours(10, 14), ["Ailsa", "Ben"])])
  _ = diary.after(events) catch problem { return "{problem}" }
  "accepted"
}

test "a refused event is explained, with the names that it's about" {
  expect reason([other_work("Dan", hours(8, 9))]) == "there's no interpreter called Dan"
  expect reason([book("AGM", hours(8, 9), ["Cara"])]) == "there are two sessions called AGM"
  expect reason([cancel("Quiz", at(0))]) == "no session called Quiz is booked"
  expect reason([book("Quiz", hours(8, 9), [])]) == "Quiz needs 1 interpreter"
  expect reason([change("AGM", hours(10, 14), at(0), ["Ben"])]) == "AGM needs 2 interpreters"
  expect reason([change("AGM", hours(10, 14), at(0), ["Ben", "Ben"])])
    == "Ben is in the team for AGM twice"
  expect reason([change("AGM", hours(10, 13), at(1)), cancel("AGM", at(0))])
    == "the changes to AGM aren't in the order that they were told"
  expect reason([cancel("AGM", at(11))])
    == "the change to AGM would alter time that has already passed"
  expect reason([book("Quiz", hours(13, 15), ["Ben"])]) == "Ben can't do both AGM and Quiz"
  expect reason([other_work("Ben", hours(13, 15))]) == "Ben has other work during AGM"
}

test "a pull-out has to be in the team, be listed once and not stay" {
  stranger = each("Cara", "Dan")
  expect reason([cancel("AGM", at(0), pulled_out: [stranger])])
    == "{stranger} isn't in the team for AGM, so can't pull out"
  expect reason([cancel("AGM", at(0), pulled_out: ["Ben", "Ailsa", "Ben"])])
    == "Ben is listed twice as pulling out of AGM"
  expect reason([change("AGM", hours(10, 14), at(0), ["Ailsa", "Ben"], pulled_out: ["Ben"])])
    == "Ben can't both pull out of AGM and be in its team"
}

fn gives_advice(event: Event) -> Bool { reason([event]).contains("book the rest") }

test "a change is given advice just when a pull-out partway through is its only mistake" {
  told = each(at(9), at(10), at(10) + 1, at(12), at(14) - 1, at(14), at(15))
  span = hours(each(10, 11), each(12, 14, 15))
  cover = each("Cara", "Dan", "Ailsa")
  leaver = each("Ben", "Cara")
  is_partway = at(10) < told < at(14)
  is_right_otherwise = span.start == at(10) and told <= span.end and leaver == "Ben"
  expect gives_advice(change("AGM", span, told, ["Ailsa", cover], [leaver]))
    == (is_partway and is_right_otherwise and cover == "Cara")
  expect gives_advice(change("AGM", span, told, pulled_out: [leaver]))
    == (is_partway and is_right_otherwise and span == hours(10, 12))
  expect not gives_advice(change("AGM", span, told, ["Ailsa", cover]))
  expect not gives_advice(cancel("AGM", told, [leaver]))
}

test "a pull-out partway through that has another mistake is refused without advice" {
  expect reason([change("AGM", hours(10, 14), at(12), pulled_out: ["Ben"])])
    == "the change to AGM would alter time that has already passed"
  expect reason([
    change("AGM", hours(10, 13), at(12)),
    change("AGM", hours(10, 13), at(11), ["Ailsa", "Cara"], ["Ben"]),
  ]) == "the changes to AGM aren't in the order that they were told"
}

// At £1 a minute, with a minimum of two hours and a fare of £10.
test "whenever someone leaves, splitting the session pays them for their own part" {
  left = each(at(10) + 1..at(14))
  rest = Span { start: left, end: at(14) }
  diary = club().after([
    book("AGM", hours(10, 14), ["Ailsa", "Ben"]),
    change("AGM", Span { start: at(10), end: left }, left),
    book("Rest", rest, ["Ailsa", "Ben"]),
    change("Rest", rest, left, ["Ailsa", "Cara"], pulled_out: ["Ben"]),
  ])

  expect diary.bill().payments[1].statement.owed.units == 100 * (max(left - at(10), 120) + 10)
}

test "a held session has to overlap its booking, have somebody and come last" {
  expect reason([held("AGM", each(hours(8, 10), hours(14, 16)))])
    == "the real times of AGM don't overlap the booked ones"
  expect reason([held("AGM", hours(10, 11), pulled_out: ["Ailsa", "Ben"])])
    == "AGM needs 1 interpreter"
  expect reason([held("AGM", hours(10, 11), ["Ben"], pulled_out: ["Ben"])])
    == "Ben can't both pull out of AGM and be in its team"
  expect reason([held("AGM", hours(10, 14)), cancel("AGM", at(0))])
    == "AGM is already recorded as held, which is final"
}

test "a session is refused if its blocks are longer than the calendar, and not if they just fit" {
  ben = Interpreter { name: "Ben", terms: Terms { ..usual_terms(), billing_block: 1439 } }
  longest = last_minute - last_minute % 1439
  diary =
    Diary.new(last_minute, [ben]).after([book("AGM", Span { start: 0, end: longest }, ["Ben"])])
  span = Span { start: 0, end: longest + 1 }
  event = each(book("Quiz", span, ["Ben"]), change("AGM", span, 0), held("AGM", span))
  expect diary.after([event]) fails :too_long(_, "Ben")
  expect "{Problem.too_long("AGM", "Ben")}" == "AGM is too long to round up to Ben's billing blocks"
}

fn reason_for_list(interpreters: [Interpreter]) -> Text {
  _ = Diary.new(0, interpreters) catch problem { return "{problem}" }
  "accepted"
}

test "a refused list of interpreters is explained, with the name that it's about" {
  var ben = Interpreter { name: "Ben", terms: usual_terms() }
  expect reason_for_list([ben, ben]) == "there are two interpreters called Ben"
  ben.terms.notice.push(NoticeBand { under: day, percent: 10 })
  expect reason_for_list([ben]) == "Ben's notice bands conflict: less notice can't cost less"
}

expect "{Problem.too_much}" == "the total is too large to work out"
