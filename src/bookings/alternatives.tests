import ./samples { at, book, cancel, change, club, day, held, hours }

test "each alternative is priced by itself, against the diary as it stands" {
  told = at(0) - 10 * day
  diary = club().after([book("AGM", hours(10, 14), ["Ailsa", "Ben"])])
  comparison = compare(diary, [
    Alternative { name: "cancel", events: [cancel("AGM", told)] },
    Alternative { name: "alone", events: [change("AGM", hours(10, 14), told, ["Ben"])] },
    Alternative { name: "next day", events: [change("AGM", hours(34, 38), told)] },
    Alternative { name: "nothing", events: [] },
  ])

  expect comparison.current.total == 500
  expect comparison.quotes.map(quote => quote.name) == ["cancel", "alone", "next day", "nothing"]
  expect comparison.quotes[0].outcome is :priced(bill, extra)
    and bill.total == 240
    and extra == -260
  expect comparison.quotes[1].outcome == :refused(:too_few("AGM", 2))
  expect comparison.quotes[2].outcome is :priced(bill, extra) and bill.total == 740 and extra == 240
  expect comparison.quotes[3].outcome == :priced(comparison.current, 0)
}

test "an alternative can't record a session as held, or change one that was" {
  diary = club().after([book("AGM", hours(10, 14), ["Ailsa", "Ben"]), held("AGM", hours(10, 13))])
  comparison = compare(diary, [
    Alternative { name: "held", events: [cancel("Quiz", at(0)), held("AGM", hours(10, 12))] },
    Alternative { name: "cancel", events: [cancel("AGM", at(0))] },
  ])

  expect comparison.quotes[0].outcome == :refused(:held_in_alternative)
  expect comparison.quotes[1].outcome == :refused(:already_held("AGM"))
}
