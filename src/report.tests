import ./bookings/alternatives { Alternative, compare }
import ./bookings/diary { Diary }
import ./bookings/samples { at, book, cancel, change, club, hours, other_work }

// The samples' day is in 1970, when Glasgow's clocks were an hour ahead of UTC all year.
fn report(diary: Diary, alternatives: [Alternative] = []) -> Text {
  write(compare(diary, alternatives), Clocks.new())
}

test "each kind of line and trip has its own words, session and time" {
  diary = club().after([
    book("AGM", hours(9, 11), ["Ailsa"]),
    book("Class", hours(13, 14), ["Ailsa"]),
    cancel("AGM", at(8)),
    other_work("Ailsa", hours(10, 12)),
  ])

  expect report(diary) == """
    As things stand: £200.00
      Ailsa is owed £200.00
        Sat 11 Apr 1970 10:00 to 11:00  AGM    released, 1h notice   1h  100%  £60.00
        Sat 11 Apr 1970 11:00 to 12:00  AGM    released, and filled  1h    0%   £0.00
        Sat 11 Apr 1970 14:00 to 15:00  Class  working               1h  100%  £60.00
        Sat 11 Apr 1970 15:00 to 16:00  Class  minimum call-out      1h  100%  £60.00
        Sat 11 Apr 1970 10:00           AGM    wasted travel                   £10.00
        Sat 11 Apr 1970 14:00           Class  travel                          £10.00
      Ben is owed £0.00
      Cara is owed £0.00

    """
}

test "an alternative shows each statement that it changes, even if the sum is the same" {
  diary = club().after([book("AGM", hours(9, 11), ["Ailsa"]), book("Class", hours(9, 11), ["Ben"])])
  text = report(diary, [
    Alternative { name: "Nothing", events: [] },
    Alternative { name: "Too late", events: [cancel("Class", at(8))] },
    Alternative { name: "Swap", events: [change("AGM", hours(9, 11), at(0), ["Cara"])] },
  ])

  expect text.cut_text("\n\n").1 == """
    Nothing: £260.00, the same

    Too late: £260.00, the same
      Ben is owed £130.00
        Sat 11 Apr 1970 10:00 to 12:00  Class  released, 1h notice  2h  100%  £120.00
        Sat 11 Apr 1970 10:00           Class  wasted travel                   £10.00

    Swap: £380.00, £120.00 more
      Ailsa is owed £120.00
        Sat 11 Apr 1970 10:00 to 12:00  AGM  released, 9h notice  2h  100%  £120.00
      Cara is owed £130.00
        Sat 11 Apr 1970 10:00 to 12:00  AGM  working  2h  100%  £120.00
        Sat 11 Apr 1970 10:00           AGM  travel              £10.00

    """
}
