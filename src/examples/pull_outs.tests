// The club's examples of interpreters who pull out before a session begins.
import server/scenarios
import ../main { refusal, report_on, run_on }
import ./club_file { ailsa, alternative, ben, book, cancel, cara, change, club_file, held }

const agm = book("AGM", "10:00", "14:00", ["Ailsa", "Ben"])

test "each way to cope with a pull-out is priced, or isn't possible" {
  told = "09:00"
  file = club_file(
    [ailsa, ben, cara],
    [agm],
    [
      alternative("Cara covers", [
        change("AGM", "10:00", "14:00", told, team: ["Cara", "Ben"], pulled_out: ["Ailsa"]),
      ]),
      alternative("Finish at noon", [change("AGM", "10:00", "12:00", told, pulled_out: ["Ailsa"])]),
      alternative("Cancel", [cancel("AGM", told, pulled_out: ["Ailsa"])]),
      alternative("Ben alone", [change("AGM", "10:00", "14:00", told, pulled_out: ["Ailsa"])]),
      alternative("Ben alone anyway", [held("AGM", "10:00", "14:00", pulled_out: ["Ailsa"])]),
    ],
  )

  expect report_on(file) == """
    As things stand: £379.30
      Ailsa is owed £204.50
        Sat 13 Mar 2027 10:00 to 14:00  AGM  working  4h  100%  £192.00
        Sat 13 Mar 2027 10:00           AGM  travel              £12.50
      Ben is owed £174.80
        Sat 13 Mar 2027 10:00 to 14:00  AGM  working  4h  100%  £168.00
        Sat 13 Mar 2027 10:00           AGM  travel               £6.80
      Cara is owed £0.00

    Cara covers: £363.80, £15.50 less
      Ailsa is owed £0.00
        Sat 13 Mar 2027 10:00 to 14:00  AGM  pulled out  4h  0%  £0.00
      Cara is owed £189.00
        Sat 13 Mar 2027 10:00 to 14:00  AGM  working  4h  100%  £180.00
        Sat 13 Mar 2027 10:00           AGM  travel               £9.00

    Finish at noon: £174.80, £204.50 less
      Ailsa is owed £0.00
        Sat 13 Mar 2027 10:00 to 14:00  AGM  pulled out  4h  0%  £0.00
      Ben is owed £174.80
        Sat 13 Mar 2027 10:00 to 12:00  AGM  working              2h  100%  £84.00
        Sat 13 Mar 2027 12:00 to 14:00  AGM  released, 3h notice  2h  100%  £84.00
        Sat 13 Mar 2027 10:00           AGM  travel                          £6.80

    Cancel: £168.00, £211.30 less
      Ailsa is owed £0.00
        Sat 13 Mar 2027 10:00 to 14:00  AGM  pulled out  4h  0%  £0.00
      Ben is owed £168.00
        Sat 13 Mar 2027 10:00 to 14:00  AGM  released, 1h notice  4h  100%  £168.00

    Ben alone: not possible, as AGM needs 2 interpreters

    Ben alone anyway: not possible, as only what has happened can be recorded as held

    """
}

test "a pull-out loses a fee that was told before it, and not one that's told after" {
  file = club_file(
    [ben],
    [
      book("Class", "10:00", "11:00", ["Ben"]),
      cancel("Class", told: "2027-03-12 18:00", pulled_out: ["Ben"]),
      book("Quiz", "10:00", "12:00", ["Ben"]),
      cancel("Quiz", told: "2027-03-12 09:00"),
    ],
    [
      alternative("Book him again, then cancel", [
        book("Talk", "10:30", "11:00", ["Ben"]),
        cancel("Talk", told: "08:30"),
      ]),
    ],
  )

  expect report_on(file) == """
    As things stand: £42.00
      Ben is owed £42.00
        Sat 13 Mar 2027 10:00 to 11:00  Class  pulled out              1h    0%   £0.00
        Sat 13 Mar 2027 11:00 to 12:00  Quiz   released, 1d 1h notice  1h  100%  £42.00

    Book him again, then cancel: £84.00, £42.00 more
      Ben is owed £84.00
        Sat 13 Mar 2027 10:00 to 10:30  Class  pulled out           30m    0%   £0.00
        Sat 13 Mar 2027 10:30 to 12:30  Talk   released, 2h notice   2h  100%  £84.00

    """
}

test "someone who pulls out can't be named in the team" with scenarios {
  both = change("AGM", "10:00", "14:00", "2027-03-12 09:00", ["Ailsa", "Ben"], pulled_out: ["Ben"])
  expect run_on(club_file([ailsa, ben], [agm, both]))
    == refusal("Ben can't both pull out of AGM and be in its team")
}
