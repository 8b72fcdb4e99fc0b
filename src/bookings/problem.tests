// The coordinator has only these words to find a mistake by, so each comes from a real refusal.
import ./diary { Diary, Event, Interpreter }
import ./samples { at, book, cancel, change, club, day, held, hours, other_work, usual_terms }
import ./span { Span, last_minute }
import ./terms { NoticeBand, Terms }

// Returns why these events are refused, when Ailsa and Ben are booked for the AGM from 10 to 14.
fn reason(events: [Event]) -> Text {
  diary = club().after([book("AGM", hours(10, 14), ["Ailsa", "Ben"])])
  _ = diary.after(events) catch problem { return "{problem}" }
  "accepted"
}

test "a refused event is explained, with the names that it's about" {
  expect reason([other_work("Dan", hours(8, 9))]) == "there's no interpreter called Dan"
  expect reason([book("AGM", hours(8, 9), ["Cara"])]) == "there are two sessions called AGM"
  expect reason([cancel("Quiz", at(0))]) == "no session called Quiz is booked"
  expect reason([book("Quiz", hours(8, 9), [])]) == "Quiz needs 1 interpreter"
  expect reason([change("AGM", hours(10, 14), at(0), ["Ben"])]) == "AGM needs 2 interpreters"
  expect reason([change("AGM", hours(10, 14), at(0), ["Ben", "Ben"])])
    == "Ben is in the team for AGM twice"
  expect reason([change("AGM", hours(10, 13), at(1)), cancel("AGM", at(0))])
    == "the changes to AGM aren't in the order that they were told"
  expect reason([cancel("AGM", at(11))])
    == "the change to AGM would alter time that has already passed"
  expect reason([book("Quiz", hours(13, 15), ["Ben"])]) == "Ben can't do both AGM and Quiz"
  expect reason([other_work("Ben", hours(13, 15))]) == "Ben has other work during AGM"
}

test "a pull-out has to be in the team, be listed once and not stay" {
  stranger = each("Cara", "Dan")
  expect reason([cancel("AGM", at(0), pulled_out: [stranger])])
    == "{stranger} isn't in the team for AGM, so can't pull out"
  expect reason([cancel("AGM", at(0), pulled_out: ["Ben", "Ailsa", "Ben"])])
    == "Ben is listed twice as pulling out of AGM"
  expect reason([change("AGM", hours(10, 14), at(0), ["Ailsa", "Ben"], pulled_out: ["Ben"])])
    == "Ben can't both pull out of AGM and be in its team"
}

test "a held session has to overlap its booking, have somebody and come last" {
  expect reason([held("AGM", each(hours(8, 10), hours(14, 16)))])
    == "the real times of AGM don't overlap the booked ones"
  expect reason([held("AGM", hours(10, 11), pulled_out: ["Ailsa", "Ben"])])
    == "AGM needs 1 interpreter"
  expect reason([held("AGM", hours(10, 11), ["Ben"], pulled_out: ["Ben"])])
    == "Ben can't both pull out of AGM and be in its team"
  expect reason([held("AGM", hours(10, 14)), cancel("AGM", at(0))])
    == "AGM is already recorded as held, which is final"
}

test "a session is refused if its blocks are longer than the calendar, and not if they just fit" {
  ben = Interpreter { name: "Ben", terms: Terms { ..usual_terms(), billing_block: 1439 } }
  longest = last_minute - last_minute % 1439
  diary =
    Diary.new(last_minute, [ben]).after([book("AGM", Span { start: 0, end: longest }, ["Ben"])])
  span = Span { start: 0, end: longest + 1 }
  event = each(book("Quiz", span, ["Ben"]), change("AGM", span, 0), held("AGM", span))
  expect diary.after([event]) fails :too_long(_, "Ben")
  expect "{Problem.too_long("AGM", "Ben")}" == "AGM is too long to round up to Ben's billing blocks"
}

fn reason_for_list(interpreters: [Interpreter]) -> Text {
  _ = Diary.new(0, interpreters) catch problem { return "{problem}" }
  "accepted"
}

test "so is a refused list of interpreters" {
  var ben = Interpreter { name: "Ben", terms: usual_terms() }
  expect reason_for_list([ben, ben]) == "there are two interpreters called Ben"
  ben.terms.notice.push(NoticeBand { under: day, percent: 10 })
  expect reason_for_list([ben]) == "Ben's notice bands conflict: less notice can't cost less"
}

expect "{Problem.too_much}" == "the total is too large to work out"
