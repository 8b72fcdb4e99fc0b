import ./samples {
  at, book, cancel, change, club, day, held, hours, other_work, usual_terms, yesterday,
}
import ./span { last_minute }
import ./terms { NoticeBand }

// Ailsa and Ben are booked for four hours, at £250 each.
fn agm() -> Diary { club().after([book("AGM", hours(10, 14), ["Ailsa", "Ben"])]) }

// What Ailsa, Ben and Cara are owed.
fn Diary.owed(self) -> List<Pounds> { @bill().payments.map(payment => payment.statement.owed) }

test "a session that goes ahead is paid in full" {
  expect agm().owed() == [250, 250, 0] and agm().bill().total == 500
}

test "a cancellation is charged by its notice" {
  expect agm().after([cancel("AGM", yesterday)]).owed() == [240, 240, 0]
  expect agm().after([cancel("AGM", at(10) - 7 * day)]).owed() == [120, 120, 0]
  expect agm().after([cancel("AGM", at(10) - 14 * day)]).owed() == [0, 0, 0]
}

test "shortening releases the second interpreter, unless both are named" {
  told = at(0) - 10 * day
  expect agm().after([change("AGM", hours(10, 12), told)]).owed() == [190, 120, 0]
  expect agm().after([change("AGM", hours(10, 12), told, ["Ben"])]).owed() == [120, 190, 0]
  expect agm().after([change("AGM", hours(10, 12), told, ["Ailsa", "Ben"])]).owed() == [190, 190, 0]
}

test "a stand-in is paid, and so is the one that they replace" {
  swapped = agm().after([change("AGM", hours(10, 14), yesterday, ["Ailsa", "Cara"])])
  expect swapped.owed() == [250, 240, 250]
}

test "other work reduces only that interpreter's fee" {
  diary = agm().after([cancel("AGM", yesterday), other_work("Ben", hours(9, 13))])
  expect diary.owed() == [240, 60, 0]
}

test "no change leaves a long session with one interpreter" {
  expect agm().after([change("AGM", hours(10, 13), yesterday, ["Ben"])]) fails :too_few("AGM", 2)
  expect club().after([book("AGM", hours(10, 13), ["Ben"])]) fails :too_few("AGM", 2)

  shortened = agm().after([change("AGM", hours(10, 12), yesterday)])
  expect shortened.after([change("AGM", hours(10, 13), yesterday)]) fails :too_few("AGM", 2)
}

test "a meeting that ends early pays both interpreters for the rest" {
  expect agm().after([change("AGM", hours(10, 11), at(11))]).owed() == [250, 250, 0]
  expect agm().after([cancel("AGM", at(11))]) fails :in_the_past("AGM")
}

test "a new team after the start is refused as altering the past, whatever else is wrong with it" {
  team: List<Text> = each(["Ailsa"], ["Ailsa", "Cara"], ["Ailsa", "Dan"], ["Ailsa", "Ailsa"], [])
  expect agm().after([change("AGM", hours(10, 12), at(11), team)]) fails :in_the_past("AGM")
}

test "one session's changes have to be in the order that they were told" {
  shortened = agm().after([change("AGM", hours(10, 13), yesterday)])
  too_early = each(cancel("AGM", yesterday - 1), change("AGM", hours(10, 12), yesterday - 1))
  expect shortened.after([too_early]) fails :out_of_order("AGM")
  expect shortened.after([cancel("AGM", yesterday)]) succeeds

  // It's the latest change that counts, and not the first.
  twice = shortened.after([change("AGM", hours(10, 12), at(0))])
  expect twice.after([cancel("AGM", at(0) - 1)]) fails :out_of_order("AGM")
}

test "changes to different sessions needn't be in the order that they were told" {
  diary = agm().after([book("Class", hours(16, 18), ["Ailsa"])])
  expect diary.after([cancel("AGM", at(0)), cancel("Class", yesterday)]).bill()
    == diary.after([cancel("Class", yesterday), cancel("AGM", at(0))]).bill()
}

test "names have to be known, and not used twice" {
  expect agm().after([book("AGM", hours(16, 17), ["Cara"])]) fails :same_session("AGM")
  expect agm().after([book("Class", hours(16, 17), ["Dan"])]) fails :unknown_interpreter("Dan")
  expect agm().after([other_work("Dan", hours(16, 17))]) fails :unknown_interpreter("Dan")
  expect agm().after([change("Class", hours(16, 17), 0)]) fails :unknown_session("Class")
  expect agm().after([cancel("AGM", 0), cancel("AGM", 0)]) fails :unknown_session("AGM")
}

test "the list of interpreters is checked" {
  ben = Interpreter { name: "Ben", terms: usual_terms() }
  expect Diary.new(0, [ben, Interpreter { ..ben, name: "ben " }]) fails :same_interpreter("ben ")

  var mistyped = ben
  mistyped.terms.notice.push(NoticeBand { under: day, percent: 10 })
  expect Diary.new(0, [mistyped]) fails :conflicting_bands("Ben")
}

test "a total that's too large is refused" {
  terms = Terms { hourly_rate: 100_000, notice: [], minimum_call_out: last_minute }
  everyone = List.filled_by(13_200, number => Interpreter { name: "{number}", terms })
  booking = book("AGM", hours(10, 11), everyone.map(interpreter => interpreter.name))
  expect Diary.new(0, everyone).after([booking]).bill() fails :too_much
}

test "an interpreter can't be in two sessions at once" {
  expect agm().after([book("Class", hours(13, 15), ["Ben"])]) fails :double_booked(
    "Ben",
    "AGM",
    "Class",
  )
  expect agm().after([book("Class", hours(14, 16), ["Ben"])]).owed() == [250, 380, 0]
}

test "a session can't be moved back over other work" {
  moved = agm().after([change("AGM", hours(34, 38), yesterday), other_work("Ben", hours(9, 11))])
  expect moved.after([change("AGM", hours(10, 14), yesterday)]) fails :busy_elsewhere("Ben", "AGM")
  expect agm().after([other_work("Ben", hours(9, 11))]) fails :busy_elsewhere("Ben", "AGM")
}

test "two sessions can swap places, at no cost but a trip that's called off too late" {
  diary = agm().after([book("Class", hours(34, 38), ["Ailsa", "Ben"])])
  (told, fare) = each((at(7), Pounds(0)), (at(9), Pounds(10)))
  swapped = diary.after([change("AGM", hours(34, 38), told), change("Class", hours(10, 14), told)])
  expect swapped.owed() == [500 + fare, 500 + fare, 0] and diary.owed() == [500, 500, 0]
}

test "whoever pulls out is paid nothing, and their cover as for a new booking" {
  covered = change("AGM", hours(10, 14), at(9), ["Ailsa", "Cara"], pulled_out: ["Ben"])
  expect agm().after([covered]).owed() == [250, 0, 250]
  expect agm().after([cancel("AGM", at(9), pulled_out: ["Ben"])]).owed() == [250, 0, 0]
}

test "if someone pulls out and no team is named, everyone else stays" {
  three = club().after([book("AGM", hours(10, 14), ["Ailsa", "Ben", "Cara"])])
  shortened = three.after([change("AGM", hours(10, 12), yesterday, pulled_out: ["Ailsa"])])
  expect shortened.sessions["AGM"].team == ["Ben", "Cara"]
}

test "a change with a pull-out still needs enough interpreters, and can't alter the past" {
  expect agm().after([change("AGM", hours(10, 14), yesterday, pulled_out: ["Ben"])]) fails :too_few(
    "AGM",
    2,
  )
  expect agm()
    .after([change("AGM", hours(10, 11), yesterday, pulled_out: ["Ben", "Ailsa"])]) fails :too_few(
      "AGM",
      1,
    )
  expect agm()
    .after([change("AGM", hours(10, 12), at(11), pulled_out: ["Ben"])]) fails :left_partway("AGM")
}

test "a pull-out is compared with a release by when each was told, and not as they're listed" {
  (told, owed) = each((at(0), Pounds(0)), (at(0) + 1, Pounds(120)))
  class = [book("Class", hours(10, 12), ["Ben"]), cancel("Class", at(0), pulled_out: ["Ben"])]
  quiz = [book("Quiz", hours(10, 12), ["Ben"]), cancel("Quiz", told)]
  expect club().after(each(class[..] + quiz, quiz[..] + class)).owed() == [0, owed, 0]
}

test "a session that's held for less time keeps its pair, and one that overruns pays for it" {
  expect agm().after([held("AGM", hours(11, 12))]).owed() == [250, 250, 0]
  expect agm().after([held("AGM", hours(9, 15))]).owed() == [370, 370, 0]
}

test "how a session went can be recorded whenever its last change was told" {
  lengthened = agm().after([change("AGM", hours(10, 15), at(14))])
  expect lengthened.after([held("AGM", hours(10, 13))]).owed() == [310, 310, 0]
}

test "a held session is final, and still can't clash" {
  diary = agm().after([held("AGM", hours(10, 14))])
  again = each(
    held("AGM", hours(10, 14)),
    change("AGM", hours(10, 14), at(0)),
    cancel("AGM", at(0), ["Cara"]),
  )
  expect diary.after([again]) fails :already_held("AGM")
  expect diary.after([book("AGM", hours(16, 17), ["Ben"])]) fails :same_session("AGM")
  expect agm()
    .after([other_work("Ben", hours(14, 16)), held("AGM", hours(10, 15))]) fails :busy_elsewhere(
      "Ben",
      "AGM",
    )
}

test "what a held session releases counts as told at its end" {
  (told, owed) = each((at(12), Pounds(190)), (at(12) - 1, Pounds(250)))
  class = [book("Class", hours(13, 14), ["Ben"]), cancel("Class", told, pulled_out: ["Ben"])]
  expect agm().after([held("AGM", hours(10, 12))] + class[..]).owed() == [250, owed, 0]
}

test "a pull-out from a held session counts as told at its end" {
  (told, owed) = each((at(12), Pounds(70)), (at(12) + 1, Pounds(130)))
  class = [book("Class", hours(13, 14), ["Ben"]), cancel("Class", told)]
  absent = held("AGM", hours(10, 12), pulled_out: ["Ben"])
  expect agm().after(class[..] + [absent]).owed() == [250, owed, 0]
}

test "one interpreter who's held a minute past the limit is paid as usual, with a warning" {
  quiz = club().after([book("Quiz", hours(18, 20), ["Ben"])])
  expect quiz.after([held("Quiz", hours(18, 20))]).bill().warnings.is_empty()

  span = Span { start: at(18), end: at(20) + 1 }
  overrun = quiz.after([held("Quiz", span)])
  expect overrun.owed() == [0, 131, 0]
  expect overrun.bill().warnings == [Warning { session: "Quiz", span }]
  expect quiz.after([held("Quiz", span, ["Ben", "Cara"])]).bill().warnings.is_empty()
  expect quiz.after([held("Quiz", span, [])]) fails :too_few("Quiz", 1)
  expect quiz.after([held("Quiz", span, ["Ben", "Ben"])]) fails :twice_in_team("Quiz", "Ben")
  expect quiz.after([change("Quiz", span, at(20))]) fails :too_few("Quiz", 2)
}

test "warnings are in order of real start, and then of name" {
  diary = club().after([
    book("class", hours(10, 12), ["Ailsa"]),
    book("Quiz", hours(11, 12), ["Ben"]),
    book("Talk", hours(11, 12), ["Cara"]),
    held("class", hours(10, 13)),
    held("Quiz", hours(10, 14)),
    held("Talk", hours(9, 15)),
  ])

  expect diary.bill().warnings.map(warning => warning.session) == ["Talk", "Quiz", "class"]
}
