// The club's examples of an interpreter who leaves partway. Ailsa and Ben are booked until 16:00,
// and he's taken ill.
import server/scenarios
import ../main { refusal, report_on, run_on }
import ./club_file { Event, ailsa, alternative, ben, book, cara, change, club_file, held }

const agm = book("AGM", "10:00", "16:00", ["Ailsa", "Ben"])

fn cara_for_ben(event: Event) -> Event {
  Event { ..event, team: ["Ailsa", "Cara"], pulled_out: ["Ben"] }
}

test "a pull-out partway through is refused with advice" with scenarios {
  takeover = cara_for_ben(change("AGM", "10:00", "16:00", told: "13:00"))
  expect run_on(club_file([ailsa, ben, cara], [agm, takeover])) == refusal(
    "the change to AGM would alter time that has already passed. If someone left partway, end "
      + "the session then, book the rest for the same team, and have them pull out of that"
  )
}

test "splitting the session pays each interpreter for their own part" {
  file = club_file(
    [ailsa, ben, cara],
    [
      agm,
      change("AGM", "10:00", "13:00", told: "13:00"),
      book("Rest", "13:00", "16:00", ["Ailsa", "Ben"]),
      cara_for_ben(change("Rest", "13:00", "16:00", told: "13:00")),
    ],
  )

  expect report_on(file) == """
    As things stand: £589.80
      Ailsa is owed £313.00
        Sat 13 Mar 2027 10:00 to 13:00  AGM   working  3h  100%  £144.00
        Sat 13 Mar 2027 13:00 to 16:00  Rest  working  3h  100%  £144.00
        Sat 13 Mar 2027 10:00           AGM   travel              £12.50
        Sat 13 Mar 2027 13:00           Rest  travel              £12.50
      Ben is owed £132.80
        Sat 13 Mar 2027 10:00 to 13:00  AGM   working     3h  100%  £126.00
        Sat 13 Mar 2027 13:00 to 16:00  Rest  pulled out  3h    0%    £0.00
        Sat 13 Mar 2027 10:00           AGM   travel                  £6.80
      Cara is owed £144.00
        Sat 13 Mar 2027 13:00 to 16:00  Rest  working  3h  100%  £135.00
        Sat 13 Mar 2027 13:00           Rest  travel               £9.00

    """
}

test "a pull-out partway with no cover gets no advice, but splitting the session still works" {
  told = "15:00"
  file = club_file(
    [ailsa, ben, cara],
    [agm],
    [
      alternative("No cover", [change("AGM", "10:00", "16:00", told, pulled_out: ["Ben"])]),
      alternative("Cara covers", [cara_for_ben(change("AGM", "10:00", "16:00", told))]),
      alternative("Split", [
        change("AGM", "10:00", "15:00", told),
        book("Rest", "15:00", "16:00", ["Ailsa", "Ben"]),
        change("Rest", "15:00", "16:00", told, pulled_out: ["Ben"]),
      ]),
    ],
  )

  expect report_on(file) == """
    As things stand: £559.30
      Ailsa is owed £300.50
        Sat 13 Mar 2027 10:00 to 16:00  AGM  working  6h  100%  £288.00
        Sat 13 Mar 2027 10:00           AGM  travel              £12.50
      Ben is owed £258.80
        Sat 13 Mar 2027 10:00 to 16:00  AGM  working  6h  100%  £252.00
        Sat 13 Mar 2027 10:00           AGM  travel               £6.80
      Cara is owed £0.00

    No cover: not possible, as the change to AGM would alter time that has already passed

    Cara covers: not possible, as the change to AGM would alter time that has already passed. If someone left partway, end the session then, book the rest for the same team, and have them pull out of that

    Split: £625.80, £66.50 more
      Ailsa is owed £409.00
        Sat 13 Mar 2027 10:00 to 15:00  AGM   working           5h  100%  £240.00
        Sat 13 Mar 2027 15:00 to 16:00  Rest  working           1h  100%   £48.00
        Sat 13 Mar 2027 16:00 to 18:00  Rest  minimum call-out  2h  100%   £96.00
        Sat 13 Mar 2027 10:00           AGM   travel                       £12.50
        Sat 13 Mar 2027 15:00           Rest  travel                       £12.50
      Ben is owed £216.80
        Sat 13 Mar 2027 10:00 to 15:00  AGM   working     5h  100%  £210.00
        Sat 13 Mar 2027 15:00 to 16:00  Rest  pulled out  1h    0%    £0.00
        Sat 13 Mar 2027 10:00           AGM   travel                  £6.80

    """
}

test "if the rest is too long for one interpreter, the pull-out goes on a held for it"
    with scenarios {
  split = [
    agm,
    change("AGM", "10:00", "13:00", told: "13:00"),
    book("Rest", "13:00", "16:00", ["Ailsa", "Ben"]),
  ]

  planned = change("Rest", "13:00", "16:00", told: "13:00", pulled_out: ["Ben"])
  expect run_on(club_file([ailsa, ben], split + [planned])) == refusal("Rest needs 2 interpreters")

  file = club_file([ailsa, ben], split + [held("Rest", "13:00", "16:00", pulled_out: ["Ben"])])
  expect report_on(file) == """
    As things stand: £445.80
      Warning: Rest ran for 3h with one interpreter
      Ailsa is owed £313.00
        Sat 13 Mar 2027 10:00 to 13:00  AGM   working  3h  100%  £144.00
        Sat 13 Mar 2027 13:00 to 16:00  Rest  working  3h  100%  £144.00
        Sat 13 Mar 2027 10:00           AGM   travel              £12.50
        Sat 13 Mar 2027 13:00           Rest  travel              £12.50
      Ben is owed £132.80
        Sat 13 Mar 2027 10:00 to 13:00  AGM   working     3h  100%  £126.00
        Sat 13 Mar 2027 13:00 to 16:00  Rest  pulled out  3h    0%    £0.00
        Sat 13 Mar 2027 10:00           AGM   travel                  £6.80

    """
}

test "a pull-out from a held session means that they did none of it" {
  file = club_file([ailsa, ben, cara], [agm, cara_for_ben(held("AGM", "10:00", "16:00"))])
  expect report_on(file).lines().has("  Ben is owed £0.00")
}
