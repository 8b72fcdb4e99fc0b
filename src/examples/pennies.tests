// The club's examples of fees that aren't a whole number of pence.
import ../main { report_on }
import ./club_file { Band, Interpreter, book, change, club_file }

test "a line may be a penny from its own price, so that the lines add up" {
  dee = Interpreter {
    name: "Dee",
    hourly_rate: 40,
    notice: [Band { under_hours: 24, percent: 50 }],
  }

  file = club_file(
    [dee],
    [book("Talk", "10:00", "10:40", ["Dee"]), change("Talk", "10:10", "10:30", told: "09:00")],
  )

  expect report_on(file) == """
    As things stand: £20.00
      Dee is owed £20.00
        Sat 13 Mar 2027 10:00 to 10:10  Talk  released, 1h notice      10m   50%   £3.33
        Sat 13 Mar 2027 10:10 to 10:30  Talk  working                  20m  100%  £13.34
        Sat 13 Mar 2027 10:30 to 10:40  Talk  released, 1h 30m notice  10m   50%   £3.33
        Sat 13 Mar 2027 10:10           Talk  travel                               £0.00

    """
}
