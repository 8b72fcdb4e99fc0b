// The club's examples of how much notice a released stretch had, and what that costs.
import server/scenarios
import ../main { refusal, report_on, run_on }
import ./club_file {
  Band, Interpreter, ailsa, alternative, ben, book, cancel, change, club_file, in_blocks,
  other_work,
}

test "trimming both ends gives each stretch its own notice, and other work takes a fee away" {
  file = club_file(
    [ailsa, ben],
    [
      book("AGM", "09:00", "17:00", ["Ailsa", "Ben"]),
      change("AGM", "11:00", "15:00", told: "2027-03-06 12:00"),
      other_work("Ben", "16:00", "18:00"),
    ],
  )

  expect report_on(file) == """
    As things stand: £586.30
      Ailsa is owed £348.50
        Sat 13 Mar 2027 09:00 to 11:00  AGM  released, 6d 21h notice  2h  100%   £96.00
        Sat 13 Mar 2027 11:00 to 15:00  AGM  working                  4h  100%  £192.00
        Sat 13 Mar 2027 15:00 to 17:00  AGM  released, 7d 3h notice   2h   50%   £48.00
        Sat 13 Mar 2027 11:00           AGM  travel                              £12.50
      Ben is owed £237.80
        Sat 13 Mar 2027 09:00 to 11:00  AGM  released, 6d 21h notice  2h   50%   £42.00
        Sat 13 Mar 2027 11:00 to 15:00  AGM  working                  4h  100%  £168.00
        Sat 13 Mar 2027 15:00 to 16:00  AGM  released, 7d 3h notice   1h   50%   £21.00
        Sat 13 Mar 2027 16:00 to 17:00  AGM  released, and filled     1h    0%    £0.00
        Sat 13 Mar 2027 11:00           AGM  travel                               £6.80

    """
}

test "notice runs to the start of a stretch that begins with the minimum" {
  file = club_file(
    [ben],
    [
      book("Quiz", "19:00", "21:00", ["Ben"]),
      change("Quiz", "20:30", "21:00", told: "2027-02-01 09:00"),
      cancel("Quiz", told: "2027-03-11 20:00"),
    ],
  )

  expect report_on(file) == """
    As things stand: £84.00
      Ben is owed £84.00
        Sat 13 Mar 2027 19:00 to 21:00  Quiz  released, 1d 23h notice  2h  100%  £84.00

    """
}

test "notice runs to the start of a stretch that begins with rounded-up time" {
  file = club_file(
    [ailsa, in_blocks(ben, 60)],
    [
      book("AGM", "10:00", "13:00", ["Ben", "Ailsa"]),
      change("AGM", "10:50", "13:00", told: "2027-02-01 09:00"),
      change("AGM", "15:00", "17:00", told: "2027-03-11 10:30"),
    ],
  )

  expect report_on(file) == """
    As things stand: £360.80
      Ailsa is owed £144.00
        Sat 13 Mar 2027 10:00 to 13:00  AGM  released, 1d 23h 30m notice  3h  100%  £144.00
      Ben is owed £216.80
        Sat 13 Mar 2027 10:00 to 13:00  AGM  released, 1d 23h 30m notice  3h  100%  £126.00
        Sat 13 Mar 2027 15:00 to 17:00  AGM  working                      2h  100%   £84.00
        Sat 13 Mar 2027 15:00           AGM  travel                                   £6.80

    """
}

test "there's no notice once the stretch has begun, but travel notice runs until the work" {
  file = club_file(
    [ailsa],
    [
      book("Talk", "18:00", "20:00", ["Ailsa"]),
      change("Talk", "19:30", "20:00", told: "2027-02-01 09:00"),
    ],
    [
      alternative("A week ahead", [cancel("Talk", told: "2027-03-06 18:00")]),
      alternative("An hour later", [cancel("Talk", told: "2027-03-06 19:00")]),
      alternative("That afternoon", [cancel("Talk", told: "16:00")]),
      alternative("That evening", [cancel("Talk", told: "18:30")]),
    ],
  )

  expect report_on(file) == """
    As things stand: £156.50
      Ailsa is owed £156.50
        Sat 13 Mar 2027 18:00 to 19:30  Talk  minimum call-out  1h 30m  100%  £72.00
        Sat 13 Mar 2027 19:30 to 20:00  Talk  working              30m  100%  £24.00
        Sat 13 Mar 2027 20:00 to 21:00  Talk  minimum call-out      1h  100%  £48.00
        Sat 13 Mar 2027 19:30           Talk  travel                          £12.50

    A week ahead: £72.00, £84.50 less
      Ailsa is owed £72.00
        Sat 13 Mar 2027 18:00 to 21:00  Talk  released, 7d notice  3h  50%  £72.00

    An hour later: £144.00, £12.50 less
      Ailsa is owed £144.00
        Sat 13 Mar 2027 18:00 to 21:00  Talk  released, 6d 23h notice  3h  100%  £144.00

    That afternoon: £144.00, £12.50 less
      Ailsa is owed £144.00
        Sat 13 Mar 2027 18:00 to 21:00  Talk  released, 2h notice  3h  100%  £144.00

    That evening: £156.50, the same
      Ailsa is owed £156.50
        Sat 13 Mar 2027 18:00 to 21:00  Talk  released, 0m notice  3h  100%  £144.00
        Sat 13 Mar 2027 19:30           Talk  wasted travel                   £12.50

    """
}

test "a minute that's released from two sessions is charged once, by the shorter notice" {
  file = club_file(
    [ailsa],
    [
      book("Class", "10:00", "12:00", ["Ailsa"]),
      cancel("Class", told: "2027-03-03 10:00"),
      book("Quiz", "12:00", "13:00", ["Ailsa"]),
      cancel("Quiz", told: "2027-03-12 12:00"),
    ],
  )

  expect report_on(file) == """
    As things stand: £192.00
      Ailsa is owed £192.00
        Sat 13 Mar 2027 10:00 to 12:00  Class  released, 10d notice  2h   50%   £48.00
        Sat 13 Mar 2027 12:00 to 15:00  Quiz   released, 1d notice   3h  100%  £144.00

    """
}

test "bands under which less notice would cost less are refused" with scenarios {
  notice = [Band { under_hours: 48, percent: 50 }, Band { under_hours: 336, percent: 100 }]
  file = club_file([Interpreter { ..ben, notice }], [book("Quiz", "19:00", "21:00", ["Ben"])])
  expect run_on(file) == refusal("Ben's notice bands conflict: less notice can't cost less")
}
