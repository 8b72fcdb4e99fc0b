// The club's examples of how times are read and printed.
import server/scenarios
import ../main { refusal, report_on, run_on }
import ./club_file { ailsa, ben, book, cancel, club_file }

test "a range isn't read as a time with an offset" with scenarios {
  file = club_file(
    [ailsa],
    [book("Class", "10:00", "12:00", ["Ailsa"]), cancel("Class", told: "2027-03-06 09:00-10:00")],
  )

  expect run_on(file)
    == refusal(`"2027-03-06 09:00-10:00" has an offset that isn't Glasgow's +00:00 or +01:00`)
}

test "a time that happens twice is printed with its offset" {
  ceilidh = book("Ceilidh", "2027-10-31 01:30+01:00", "2027-10-31 01:15Z", ["Ailsa"])

  expect report_on(club_file([ailsa], [ceilidh])) == """
    As things stand: £156.50
      Ailsa is owed £156.50
        Sun 31 Oct 2027 01:30+01:00 to 01:15+00:00  Ceilidh  working              45m  100%   £36.00
        Sun 31 Oct 2027 01:15+00:00 to 03:30        Ceilidh  minimum call-out  2h 15m  100%  £108.00
        Sun 31 Oct 2027 01:30+01:00                 Ceilidh  travel                           £12.50

    """
}

test "notice is an hour shorter if the clocks go forward during it" {
  file = club_file(
    [ben],
    [
      book("Class", "2027-03-28 10:00", "2027-03-28 12:00", ["Ben"]),
      cancel("Class", told: "2027-03-26 10:00"),
    ],
  )

  expect report_on(file) == """
    As things stand: £84.00
      Ben is owed £84.00
        Sun 28 Mar 2027 10:00 to 12:00  Class  released, 1d 23h notice  2h  100%  £84.00

    """
}
