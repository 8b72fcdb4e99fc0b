// The club's examples of interpreters who bill in blocks.
import server/scenarios
import ../main { refusal, report_on, run_on }
import ./club_file {
  Interpreter, ailsa, alternative, ben, book, cancel, cara, change, club_file, held, in_blocks,
  other_work,
}

test "only the interpreter who bills in blocks is rounded up" {
  file = club_file([ailsa, in_blocks(ben, 30)], [book("AGM", "10:05", "13:15", ["Ailsa", "Ben"])])

  expect report_on(file) == """
    As things stand: £318.30
      Ailsa is owed £164.50
        Sat 13 Mar 2027 10:05 to 13:15  AGM  working  3h 10m  100%  £152.00
        Sat 13 Mar 2027 10:05           AGM  travel                  £12.50
      Ben is owed £153.80
        Sat 13 Mar 2027 10:05 to 13:15  AGM  working     3h 10m  100%  £133.00
        Sat 13 Mar 2027 13:15 to 13:35  AGM  rounded up     20m  100%   £14.00
        Sat 13 Mar 2027 10:05           AGM  travel                      £6.80

    """
}

test "the minimum applies unless the blocks are longer, and they need no second interpreter" {
  file = club_file(
    [in_blocks(ailsa, 120), in_blocks(ben, 30), in_blocks(cara, 45)],
    [book("Class", "10:00", "11:40", ["Ailsa", "Ben"]), book("Quiz", "19:00", "20:40", ["Cara"])],
  )

  expect report_on(file) == """
    As things stand: £357.55
      Ailsa is owed £156.50
        Sat 13 Mar 2027 10:00 to 11:40  Class  working           1h 40m  100%  £80.00
        Sat 13 Mar 2027 11:40 to 13:00  Class  minimum call-out  1h 20m  100%  £64.00
        Sat 13 Mar 2027 10:00           Class  travel                          £12.50
      Ben is owed £90.80
        Sat 13 Mar 2027 10:00 to 11:40  Class  working           1h 40m  100%  £70.00
        Sat 13 Mar 2027 11:40 to 12:00  Class  minimum call-out     20m  100%  £14.00
        Sat 13 Mar 2027 10:00           Class  travel                           £6.80
      Cara is owed £110.25
        Sat 13 Mar 2027 19:00 to 20:40  Quiz  working     1h 40m  100%  £75.00
        Sat 13 Mar 2027 20:40 to 21:15  Quiz  rounded up     35m  100%  £26.25
        Sat 13 Mar 2027 19:00           Quiz  travel                     £9.00

    """
}

test "other work may overlap the extra minutes" {
  job = other_work("Cara", "21:00", "22:00")
  file = club_file([in_blocks(cara, 45)], [book("Quiz", "19:00", "20:40", ["Cara"]), job])

  expect report_on(file) == """
    As things stand: £110.25
      Cara is owed £110.25
        Sat 13 Mar 2027 19:00 to 20:40  Quiz  working     1h 40m  100%  £75.00
        Sat 13 Mar 2027 20:40 to 21:15  Quiz  rounded up     35m  100%  £26.25
        Sat 13 Mar 2027 19:00           Quiz  travel                     £9.00

    """
}

test "an overrun is rounded up, and its warning has the real length" {
  file = club_file(
    [in_blocks(ben, 30)],
    [book("Quiz", "19:00", "21:00", ["Ben"]), held("Quiz", "19:00", "21:10")],
  )

  expect report_on(file) == """
    As things stand: £111.80
      Warning: Quiz ran for 2h 10m with one interpreter
      Ben is owed £111.80
        Sat 13 Mar 2027 19:00 to 21:10  Quiz  working     2h 10m  100%  £91.00
        Sat 13 Mar 2027 21:10 to 21:30  Quiz  rounded up     20m  100%  £14.00
        Sat 13 Mar 2027 19:00           Quiz  travel                     £6.80

    """
}

test "a cancellation's fee includes the extra minutes, but a pull-out gets nothing for them" {
  file = club_file(
    [in_blocks(ben, 30), in_blocks(cara, 60)],
    [
      book("AGM", "10:00", "13:10", ["Ben", "Cara"]),
      cancel("AGM", told: "2027-03-10 10:00", pulled_out: ["Cara"]),
    ],
  )

  expect report_on(file) == """
    As things stand: £73.50
      Ben is owed £73.50
        Sat 13 Mar 2027 10:00 to 13:30  AGM  released, 3d notice  3h 30m  50%  £73.50
      Cara is owed £0.00
        Sat 13 Mar 2027 10:00 to 13:10  AGM  pulled out  3h 10m  0%  £0.00

    """
}

test "the old extra minutes have no fee when a session is shortened" {
  file = club_file(
    [in_blocks(ben, 30), cara],
    [book("AGM", "10:00", "13:10", ["Ben", "Cara"])],
    [alternative("Finish at noon", [change("AGM", "10:00", "12:00", told: "2027-03-12 12:00")])],
  )

  expect report_on(file) == """
    As things stand: £305.30
      Ben is owed £153.80
        Sat 13 Mar 2027 10:00 to 13:10  AGM  working     3h 10m  100%  £133.00
        Sat 13 Mar 2027 13:10 to 13:30  AGM  rounded up     20m  100%   £14.00
        Sat 13 Mar 2027 10:00           AGM  travel                      £6.80
      Cara is owed £151.50
        Sat 13 Mar 2027 10:00 to 13:10  AGM  working  3h 10m  100%  £142.50
        Sat 13 Mar 2027 10:00           AGM  travel                   £9.00

    Finish at noon: £282.30, £23.00 less
      Ben is owed £139.80
        Sat 13 Mar 2027 10:00 to 12:00  AGM  working                  2h  100%  £84.00
        Sat 13 Mar 2027 12:00 to 13:10  AGM  released, 1d notice  1h 10m  100%  £49.00
        Sat 13 Mar 2027 10:00           AGM  travel                              £6.80
      Cara is owed £142.50
        Sat 13 Mar 2027 10:00 to 13:10  AGM  released, 22h notice  3h 10m  100%  £142.50

    """
}

test "blocks stay inside the old call-out when a later start is partly undone" {
  file = club_file(
    [ailsa, in_blocks(ben, 60)],
    [
      book("AGM", "10:00", "14:00", ["Ailsa", "Ben"]),
      change("AGM", "10:30", "14:00", told: "2027-03-12 12:00"),
      held("AGM", "10:15", "14:00"),
    ],
  )

  expect report_on(file) == """
    As things stand: £379.30
      Ailsa is owed £204.50
        Sat 13 Mar 2027 10:00 to 10:15  AGM  released, 22h notice     15m  100%   £12.00
        Sat 13 Mar 2027 10:15 to 14:00  AGM  working               3h 45m  100%  £180.00
        Sat 13 Mar 2027 10:15           AGM  travel                               £12.50
      Ben is owed £174.80
        Sat 13 Mar 2027 10:00 to 10:15  AGM  rounded up     15m  100%   £10.50
        Sat 13 Mar 2027 10:15 to 14:00  AGM  working     3h 45m  100%  £157.50
        Sat 13 Mar 2027 10:15           AGM  travel                      £6.80

    """
}

test "blocks run on only if the work leaves the old call-out, or they don't fit in it" {
  told = "2027-03-12 12:00"
  file = club_file(
    [in_blocks(ben, 60), in_blocks(Interpreter { ..cara, minimum_call_out_minutes: 150 }, 60)],
    [book("Class", "10:00", "12:10", ["Ben"]), book("Quiz", "10:00", "11:00", ["Cara"])],
    [
      alternative("Inside", [change("Class", "10:30", "12:40", told)]),
      alternative("Past the end", [change("Class", "10:51", "13:01", told)]),
      alternative("Too long to fit", [change("Quiz", "10:20", "12:30", told)]),
    ],
    solo_limit: 240,
  )

  expect report_on(file) == """
    As things stand: £254.30
      Ben is owed £132.80
        Sat 13 Mar 2027 10:00 to 12:10  Class  working     2h 10m  100%  £91.00
        Sat 13 Mar 2027 12:10 to 13:00  Class  rounded up     50m  100%  £35.00
        Sat 13 Mar 2027 10:00           Class  travel                     £6.80
      Cara is owed £121.50
        Sat 13 Mar 2027 10:00 to 11:00  Quiz  working               1h  100%  £45.00
        Sat 13 Mar 2027 11:00 to 12:30  Quiz  minimum call-out  1h 30m  100%  £67.50
        Sat 13 Mar 2027 10:00           Quiz  travel                           £9.00

    Inside: £254.30, the same
      Ben is owed £132.80
        Sat 13 Mar 2027 10:00 to 10:30  Class  rounded up     30m  100%  £21.00
        Sat 13 Mar 2027 10:30 to 12:40  Class  working     2h 10m  100%  £91.00
        Sat 13 Mar 2027 12:40 to 13:00  Class  rounded up     20m  100%  £14.00
        Sat 13 Mar 2027 10:30           Class  travel                     £6.80

    Past the end: £290.00, £35.70 more
      Ben is owed £168.50
        Sat 13 Mar 2027 10:00 to 10:51  Class  released, 22h notice     51m  100%  £35.70
        Sat 13 Mar 2027 10:51 to 13:01  Class  working               2h 10m  100%  £91.00
        Sat 13 Mar 2027 13:01 to 13:51  Class  rounded up               50m  100%  £35.00
        Sat 13 Mar 2027 10:51           Class  travel                               £6.80

    Too long to fit: £291.80, £37.50 more
      Cara is owed £159.00
        Sat 13 Mar 2027 10:00 to 10:20  Quiz  released, 22h notice     20m  100%  £15.00
        Sat 13 Mar 2027 10:20 to 12:30  Quiz  working               2h 10m  100%  £97.50
        Sat 13 Mar 2027 12:30 to 13:20  Quiz  rounded up               50m  100%  £37.50
        Sat 13 Mar 2027 10:20           Quiz  travel                               £9.00

    """
}

test "a block of no minutes is a mistake that names its field" with scenarios {
  file = club_file([in_blocks(ben, 0)], [book("Quiz", "19:00", "21:00", ["Ben"])])
  expect run_on(file) == refusal(`"interpreters[0].billing_block_minutes": must be 1 to 1440`)
}
