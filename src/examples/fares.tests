// The club's examples of fares, and of trips that are called off too late.
import ../main { report_on }
import ./club_file { Interpreter, ailsa, alternative, book, cancel, club_file }

const ailsa_from_afar = Interpreter { ..ailsa, travel_notice_hours: 24 }

test "three late cancellations are three fares, whichever is listed first" {
  told = "09:30"
  file = club_file(
    [ailsa_from_afar],
    [
      book("Class", "10:00", "11:00", ["Ailsa"]),
      book("Quiz", "12:00", "13:00", ["Ailsa"]),
      book("Talk", "14:00", "15:00", ["Ailsa"]),
    ],
    [
      alternative("In order", [cancel("Class", told), cancel("Quiz", told), cancel("Talk", told)]),
      alternative("Middle first", [
        cancel("Quiz", told),
        cancel("Class", told),
        cancel("Talk", told),
      ]),
    ],
  )

  expect report_on(file) == """
    As things stand: £373.50
      Ailsa is owed £373.50
        Sat 13 Mar 2027 10:00 to 11:00  Class  working           1h  100%  £48.00
        Sat 13 Mar 2027 11:00 to 12:00  Class  minimum call-out  1h  100%  £48.00
        Sat 13 Mar 2027 12:00 to 13:00  Quiz   working           1h  100%  £48.00
        Sat 13 Mar 2027 13:00 to 14:00  Quiz   minimum call-out  1h  100%  £48.00
        Sat 13 Mar 2027 14:00 to 15:00  Talk   working           1h  100%  £48.00
        Sat 13 Mar 2027 15:00 to 17:00  Talk   minimum call-out  2h  100%  £96.00
        Sat 13 Mar 2027 10:00           Class  travel                      £12.50
        Sat 13 Mar 2027 12:00           Quiz   travel                      £12.50
        Sat 13 Mar 2027 14:00           Talk   travel                      £12.50

    In order: £373.50, the same
      Ailsa is owed £373.50
        Sat 13 Mar 2027 10:00 to 13:00  Class  released, 30m notice     3h  100%  £144.00
        Sat 13 Mar 2027 13:00 to 15:00  Quiz   released, 2h 30m notice  2h  100%   £96.00
        Sat 13 Mar 2027 15:00 to 17:00  Talk   released, 4h 30m notice  2h  100%   £96.00
        Sat 13 Mar 2027 10:00           Class  wasted travel                       £12.50
        Sat 13 Mar 2027 12:00           Quiz   wasted travel                       £12.50
        Sat 13 Mar 2027 14:00           Talk   wasted travel                       £12.50

    Middle first: £373.50, the same
      Ailsa is owed £373.50
        Sat 13 Mar 2027 10:00 to 13:00  Class  released, 30m notice     3h  100%  £144.00
        Sat 13 Mar 2027 13:00 to 15:00  Quiz   released, 2h 30m notice  2h  100%   £96.00
        Sat 13 Mar 2027 15:00 to 17:00  Talk   released, 4h 30m notice  2h  100%   £96.00
        Sat 13 Mar 2027 10:00           Class  wasted travel                       £12.50
        Sat 13 Mar 2027 12:00           Quiz   wasted travel                       £12.50
        Sat 13 Mar 2027 14:00           Talk   wasted travel                       £12.50

    """
}

test "a session that's booked across two wasted trips takes neither fare away" {
  file = club_file(
    [ailsa_from_afar],
    [
      book("Class", "10:00", "11:00", ["Ailsa"]),
      book("Talk", "14:00", "15:00", ["Ailsa"]),
      cancel("Class", told: "2027-03-12 16:00"),
      cancel("Talk", told: "2027-03-12 16:00"),
      book("AGM", "10:00", "16:00", ["Ailsa"]),
    ],
    [alternative("Cancel the AGM", [cancel("AGM", told: "2027-03-12 17:00")])],
    solo_limit: 600,
  )

  expect report_on(file) == """
    As things stand: £373.50
      Ailsa is owed £373.50
        Sat 13 Mar 2027 10:00 to 16:00  AGM    working               6h  100%  £288.00
        Sat 13 Mar 2027 16:00 to 17:00  Talk   released, 22h notice  1h  100%   £48.00
        Sat 13 Mar 2027 10:00           AGM    travel                           £12.50
        Sat 13 Mar 2027 10:00           Class  wasted travel                    £12.50
        Sat 13 Mar 2027 14:00           Talk   wasted travel                    £12.50

    Cancel the AGM: £373.50, the same
      Ailsa is owed £373.50
        Sat 13 Mar 2027 10:00 to 16:00  AGM    released, 17h notice  6h  100%  £288.00
        Sat 13 Mar 2027 16:00 to 17:00  Talk   released, 22h notice  1h  100%   £48.00
        Sat 13 Mar 2027 10:00           Class  wasted travel                    £12.50
        Sat 13 Mar 2027 10:00           AGM    wasted travel                    £12.50
        Sat 13 Mar 2027 14:00           Talk   wasted travel                    £12.50

    """
}

test "a new session at the same time has its own fare, on top of one that was wasted" {
  quiz = book("Quiz", "10:00", "12:00", ["Ailsa"])
  file = club_file(
    [ailsa],
    [book("Class", "10:00", "12:00", ["Ailsa"])],
    [
      alternative("Quiz, told at 07:00", [cancel("Class", told: "07:00"), quiz]),
      alternative("Quiz, told at 07:01", [cancel("Class", told: "07:01"), quiz]),
    ],
  )

  expect report_on(file) == """
    As things stand: £156.50
      Ailsa is owed £156.50
        Sat 13 Mar 2027 10:00 to 12:00  Class  working           2h  100%  £96.00
        Sat 13 Mar 2027 12:00 to 13:00  Class  minimum call-out  1h  100%  £48.00
        Sat 13 Mar 2027 10:00           Class  travel                      £12.50

    Quiz, told at 07:00: £156.50, the same
      Ailsa is owed £156.50
        Sat 13 Mar 2027 10:00 to 12:00  Quiz  working           2h  100%  £96.00
        Sat 13 Mar 2027 12:00 to 13:00  Quiz  minimum call-out  1h  100%  £48.00
        Sat 13 Mar 2027 10:00           Quiz  travel                      £12.50

    Quiz, told at 07:01: £169.00, £12.50 more
      Ailsa is owed £169.00
        Sat 13 Mar 2027 10:00 to 12:00  Quiz   working           2h  100%  £96.00
        Sat 13 Mar 2027 12:00 to 13:00  Quiz   minimum call-out  1h  100%  £48.00
        Sat 13 Mar 2027 10:00           Quiz   travel                      £12.50
        Sat 13 Mar 2027 10:00           Class  wasted travel               £12.50

    """
}
