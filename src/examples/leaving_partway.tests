// The club's examples of an interpreter who leaves partway. Ailsa and Ben are booked until 16:00,
// and he's taken ill.
import server/scenarios
import ../main { refusal, report_on, run_on }
import ./club_file { Event, ailsa, ben, book, cara, change, club_file, held }

const agm = book("AGM", "10:00", "16:00", ["Ailsa", "Ben"])

fn cara_for_ben(event: Event) -> Event {
  Event { ..event, team: ["Ailsa", "Cara"], pulled_out: ["Ben"] }
}

test "a pull-out partway through is refused with advice" with scenarios {
  takeover = cara_for_ben(change("AGM", "10:00", "16:00", told: "13:00"))
  expect run_on(club_file([ailsa, ben, cara], [agm, takeover])) == refusal(
    "the change to AGM would alter time that has already passed. If someone left partway, end "
      + "the session then, book the rest for the same team, and have them pull out of that"
  )
}

test "splitting the session pays each interpreter for their own part" {
  file = club_file(
    [ailsa, ben, cara],
    [
      agm,
      change("AGM", "10:00", "13:00", told: "13:00"),
      book("Rest", "13:00", "16:00", ["Ailsa", "Ben"]),
      cara_for_ben(change("Rest", "13:00", "16:00", told: "13:00")),
    ],
  )

  expect report_on(file) == """
    As things stand: £589.80
      Ailsa is owed £313.00
        Sat 13 Mar 2027 10:00 to 13:00  AGM   working  3h  100%  £144.00
        Sat 13 Mar 2027 13:00 to 16:00  Rest  working  3h  100%  £144.00
        Sat 13 Mar 2027 10:00           AGM   travel              £12.50
        Sat 13 Mar 2027 13:00           Rest  travel              £12.50
      Ben is owed £132.80
        Sat 13 Mar 2027 10:00 to 13:00  AGM   working     3h  100%  £126.00
        Sat 13 Mar 2027 13:00 to 16:00  Rest  pulled out  3h    0%    £0.00
        Sat 13 Mar 2027 10:00           AGM   travel                  £6.80
      Cara is owed £144.00
        Sat 13 Mar 2027 13:00 to 16:00  Rest  working  3h  100%  £135.00
        Sat 13 Mar 2027 13:00           Rest  travel               £9.00

    """
}

test "a pull-out from a held session means that they did none of it" {
  file = club_file([ailsa, ben, cara], [agm, cara_for_ben(held("AGM", "10:00", "16:00"))])
  expect report_on(file).lines().has("  Ben is owed £0.00")
}
