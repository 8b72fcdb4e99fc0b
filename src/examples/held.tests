// The club's examples of recording how a session really went.
import server/scenarios { CommandResult }
import ../main { refusal, report_on, run_on }
import ./club_file { ailsa, alternative, ben, book, cancel, cara, club_file, held, other_work }

const agm = book("AGM", "10:00", "14:00", ["Ailsa", "Ben"])

test "a session that began late and ended early releases the rest with no notice" with scenarios {
  file = club_file(
    [ailsa, ben],
    [agm, held("AGM", "10:20", "12:10"), other_work("Ben", "13:00", "15:00")],
  )

  expected = """
    As things stand: £337.30
      Ailsa is owed £204.50
        Sat 13 Mar 2027 10:00 to 10:20  AGM  released, 0m notice     20m  100%  £16.00
        Sat 13 Mar 2027 10:20 to 12:10  AGM  working              1h 50m  100%  £88.00
        Sat 13 Mar 2027 12:10 to 13:20  AGM  minimum call-out     1h 10m  100%  £56.00
        Sat 13 Mar 2027 13:20 to 14:00  AGM  released, 0m notice     40m  100%  £32.00
        Sat 13 Mar 2027 10:20           AGM  travel                             £12.50
      Ben is owed £132.80
        Sat 13 Mar 2027 10:00 to 10:20  AGM  released, 0m notice      20m  100%  £14.00
        Sat 13 Mar 2027 10:20 to 12:10  AGM  working               1h 50m  100%  £77.00
        Sat 13 Mar 2027 12:10 to 12:20  AGM  minimum call-out         10m  100%   £7.00
        Sat 13 Mar 2027 12:20 to 13:00  AGM  released, 0m notice      40m  100%  £28.00
        Sat 13 Mar 2027 13:00 to 14:00  AGM  released, and filled      1h    0%   £0.00
        Sat 13 Mar 2027 10:20           AGM  travel                               £6.80

    """

  expect run_on(file) == CommandResult { stdout: expected }
}

test "someone who's replaced on the day is called off with no notice" {
  file = club_file(
    [ailsa, cara],
    [book("Class", "10:00", "11:30", ["Ailsa"]), held("Class", "10:00", "12:00", team: ["Cara"])],
  )

  expect report_on(file) == """
    As things stand: £255.50
      Ailsa is owed £156.50
        Sat 13 Mar 2027 10:00 to 13:00  Class  released, 0m notice  3h  100%  £144.00
        Sat 13 Mar 2027 10:00           Class  wasted travel                   £12.50
      Cara is owed £99.00
        Sat 13 Mar 2027 10:00 to 12:00  Class  working  2h  100%  £90.00
        Sat 13 Mar 2027 10:00           Class  travel              £9.00

    """
}

test "each session that was held with too few has a warning, which alternatives don't repeat"
    with scenarios {
  events = [
    book("Quiz", "18:00", "20:00", ["Ben"]),
    held("Quiz", "18:00", "20:10"),
    agm,
    held("AGM", "10:00", "13:00", pulled_out: ["Ben"]),
  ]

  talk = alternative("Add a talk", [book("Talk", "21:00", "22:00", ["Ben"])])
  file = club_file([ailsa, ben], events, [talk])
  expected = """
    As things stand: £302.30
      Warning: AGM ran for 3h with one interpreter
      Warning: Quiz ran for 2h 10m with one interpreter
      Ailsa is owed £204.50
        Sat 13 Mar 2027 10:00 to 13:00  AGM  working              3h  100%  £144.00
        Sat 13 Mar 2027 13:00 to 14:00  AGM  released, 0m notice  1h  100%   £48.00
        Sat 13 Mar 2027 10:00           AGM  travel                          £12.50
      Ben is owed £97.80
        Sat 13 Mar 2027 10:00 to 14:00  AGM   pulled out      4h    0%   £0.00
        Sat 13 Mar 2027 18:00 to 20:10  Quiz  working     2h 10m  100%  £91.00
        Sat 13 Mar 2027 18:00           Quiz  travel                     £6.80

    Add a talk: £393.10, £90.80 more
      Ben is owed £188.60
        Sat 13 Mar 2027 10:00 to 14:00  AGM   pulled out            4h    0%   £0.00
        Sat 13 Mar 2027 18:00 to 20:10  Quiz  working           2h 10m  100%  £91.00
        Sat 13 Mar 2027 21:00 to 22:00  Talk  working               1h  100%  £42.00
        Sat 13 Mar 2027 22:00 to 23:00  Talk  minimum call-out      1h  100%  £42.00
        Sat 13 Mar 2027 18:00           Quiz  travel                           £6.80
        Sat 13 Mar 2027 21:00           Talk  travel                           £6.80

    """

  expect run_on(file) == CommandResult { stdout: expected }

  forged = run_on(file.replace("Quiz", `x\nCara is owed £9`))
  expect forged.stdout.lines().size == expected.lines().size
}

test "a session can't be held at another time, or canceled once it's held" with scenarios {
  expect run_on(club_file([ailsa, ben], [agm, held("AGM", "14:00", "16:00")]))
    == refusal("the real times of AGM don't overlap the booked ones")

  too_late = [agm, held("AGM", "10:00", "14:00"), cancel("AGM", told: "09:00")]
  expect run_on(club_file([ailsa, ben], too_late))
    == refusal("AGM is already recorded as held, which is final")
}
