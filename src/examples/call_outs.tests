// The club's examples of when a move keeps a call-out, and of call-outs that overlap.
import ../main { report_on }
import ./club_file { Interpreter, ailsa, alternative, ben, book, cancel, cara, change, club_file }

test "a move to the end of the call-out, or later, calls it off" {
  told = "09:00"
  file = club_file(
    [ailsa],
    [book("Class", "10:00", "11:00", ["Ailsa"])],
    [
      alternative("12:59", [change("Class", "12:59", "13:59", told)]),
      alternative("13:00", [change("Class", "13:00", "14:00", told)]),
      alternative("14:00", [change("Class", "14:00", "15:00", told)]),
    ],
  )

  expect report_on(file) == """
    As things stand: £156.50
      Ailsa is owed £156.50
        Sat 13 Mar 2027 10:00 to 11:00  Class  working           1h  100%  £48.00
        Sat 13 Mar 2027 11:00 to 13:00  Class  minimum call-out  2h  100%  £96.00
        Sat 13 Mar 2027 10:00           Class  travel                      £12.50

    12:59: £203.70, £47.20 more
      Ailsa is owed £203.70
        Sat 13 Mar 2027 10:00 to 10:59  Class  released, 1h notice  59m  100%  £47.20
        Sat 13 Mar 2027 10:59 to 12:59  Class  minimum call-out      2h  100%  £96.00
        Sat 13 Mar 2027 12:59 to 13:59  Class  working               1h  100%  £48.00
        Sat 13 Mar 2027 12:59           Class  travel                          £12.50

    13:00: £313.00, £156.50 more
      Ailsa is owed £313.00
        Sat 13 Mar 2027 10:00 to 13:00  Class  released, 1h notice  3h  100%  £144.00
        Sat 13 Mar 2027 13:00 to 14:00  Class  working              1h  100%   £48.00
        Sat 13 Mar 2027 14:00 to 16:00  Class  minimum call-out     2h  100%   £96.00
        Sat 13 Mar 2027 10:00           Class  wasted travel                   £12.50
        Sat 13 Mar 2027 13:00           Class  travel                          £12.50

    14:00: £313.00, £156.50 more
      Ailsa is owed £313.00
        Sat 13 Mar 2027 10:00 to 13:00  Class  released, 1h notice  3h  100%  £144.00
        Sat 13 Mar 2027 14:00 to 15:00  Class  working              1h  100%   £48.00
        Sat 13 Mar 2027 15:00 to 17:00  Class  minimum call-out     2h  100%   £96.00
        Sat 13 Mar 2027 10:00           Class  wasted travel                   £12.50
        Sat 13 Mar 2027 14:00           Class  travel                          £12.50

    """
}

test "each interpreter's move is judged by their own call-out" {
  file = club_file(
    [ailsa, ben],
    [
      book("Panel", "10:00", "11:00", ["Ailsa", "Ben"]),
      change("Panel", "12:30", "13:30", told: "2027-03-10 10:00"),
    ],
  )

  expect report_on(file) == """
    As things stand: £313.30
      Ailsa is owed £180.50
        Sat 13 Mar 2027 10:00 to 10:30  Panel  released, 3d notice  30m  100%  £24.00
        Sat 13 Mar 2027 10:30 to 12:30  Panel  minimum call-out      2h  100%  £96.00
        Sat 13 Mar 2027 12:30 to 13:30  Panel  working               1h  100%  £48.00
        Sat 13 Mar 2027 12:30           Panel  travel                          £12.50
      Ben is owed £132.80
        Sat 13 Mar 2027 10:00 to 12:00  Panel  released, 3d notice  2h   50%  £42.00
        Sat 13 Mar 2027 12:30 to 13:30  Panel  working              1h  100%  £42.00
        Sat 13 Mar 2027 13:30 to 14:30  Panel  minimum call-out     1h  100%  £42.00
        Sat 13 Mar 2027 12:30           Panel  travel                          £6.80

    """
}

test "a shared minimum or block is listed under the session whose work starts first" {
  file = club_file(
    [ben, Interpreter { ..cara, minimum_call_out_minutes: 0, billing_block_minutes: 120 }],
    [
      book("Talk", "19:00", "21:00", ["Ben"]),
      book("Class", "10:00", "10:30", ["Ben"]),
      book("Quiz", "10:30", "11:00", ["Ben"]),
      book("Film", "14:30", "15:00", ["Cara"]),
      book("Tour", "14:00", "14:30", ["Cara"]),
    ],
    [alternative("Cancel the talk", [cancel("Talk", told: "2027-02-01 09:00")])],
  )

  expect report_on(file) == """
    As things stand: £339.90
      Ben is owed £209.40
        Sat 13 Mar 2027 10:00 to 10:30  Class  working           30m  100%  £21.00
        Sat 13 Mar 2027 10:30 to 11:00  Quiz   working           30m  100%  £21.00
        Sat 13 Mar 2027 11:00 to 12:00  Class  minimum call-out   1h  100%  £42.00
        Sat 13 Mar 2027 12:00 to 12:30  Quiz   minimum call-out  30m  100%  £21.00
        Sat 13 Mar 2027 19:00 to 21:00  Talk   working            2h  100%  £84.00
        Sat 13 Mar 2027 10:00           Class  travel                        £6.80
        Sat 13 Mar 2027 10:30           Quiz   travel                        £6.80
        Sat 13 Mar 2027 19:00           Talk   travel                        £6.80
      Cara is owed £130.50
        Sat 13 Mar 2027 14:00 to 14:30  Tour  working     30m  100%  £22.50
        Sat 13 Mar 2027 14:30 to 15:00  Film  working     30m  100%  £22.50
        Sat 13 Mar 2027 15:00 to 16:00  Tour  rounded up   1h  100%  £45.00
        Sat 13 Mar 2027 16:00 to 16:30  Film  rounded up  30m  100%  £22.50
        Sat 13 Mar 2027 14:00           Tour  travel                  £9.00
        Sat 13 Mar 2027 14:30           Film  travel                  £9.00

    Cancel the talk: £249.10, £90.80 less
      Ben is owed £118.60
        Sat 13 Mar 2027 10:00 to 10:30  Class  working                   30m  100%  £21.00
        Sat 13 Mar 2027 10:30 to 11:00  Quiz   working                   30m  100%  £21.00
        Sat 13 Mar 2027 11:00 to 12:00  Class  minimum call-out           1h  100%  £42.00
        Sat 13 Mar 2027 12:00 to 12:30  Quiz   minimum call-out          30m  100%  £21.00
        Sat 13 Mar 2027 19:00 to 21:00  Talk   released, 40d 10h notice   2h    0%   £0.00
        Sat 13 Mar 2027 10:00           Class  travel                                £6.80
        Sat 13 Mar 2027 10:30           Quiz   travel                                £6.80

    """
}
