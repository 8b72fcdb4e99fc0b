// The club's examples of an interpreter who would be in two places at once.
import ../main { report_on }
import ./club_file { alternative, ben, book, change, club_file, other_work }

test "two sessions can swap places, but neither can move onto the other or onto other work" {
  told = "2027-03-12 09:00"
  later_class = change("Class", "14:00", "16:00", told)
  file = club_file(
    [ben],
    [
      book("Class", "10:00", "12:00", ["Ben"]),
      book("Quiz", "14:00", "16:00", ["Ben"]),
      other_work("Ben", "18:00", "20:00"),
    ],
    [
      alternative("Swap", [later_class, change("Quiz", "10:00", "12:00", told)]),
      alternative("Later class", [later_class]),
      alternative("Later quiz", [change("Quiz", "17:00", "19:00", told)]),
    ],
  )

  expect report_on(file) == """
    As things stand: £181.60
      Ben is owed £181.60
        Sat 13 Mar 2027 10:00 to 12:00  Class  working  2h  100%  £84.00
        Sat 13 Mar 2027 14:00 to 16:00  Quiz   working  2h  100%  £84.00
        Sat 13 Mar 2027 10:00           Class  travel              £6.80
        Sat 13 Mar 2027 14:00           Quiz   travel              £6.80

    Swap: £181.60, the same
      Ben is owed £181.60
        Sat 13 Mar 2027 10:00 to 12:00  Quiz   working  2h  100%  £84.00
        Sat 13 Mar 2027 14:00 to 16:00  Class  working  2h  100%  £84.00
        Sat 13 Mar 2027 10:00           Quiz   travel              £6.80
        Sat 13 Mar 2027 14:00           Class  travel              £6.80

    Later class: not possible, as Ben can't do both Class and Quiz

    Later quiz: not possible, as Ben has other work during Quiz

    """
}
