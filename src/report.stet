// Writes a comparison out for the coordinator to read.
import printf
import unicode
import ./bookings/alternatives { Comparison, Quote }
import ./bookings/diary { Bill, Payment, Warning }
import ./bookings/span { Minutes }
import ./bookings/statement { Line, Trip }
import ./bookings/terms { Pounds }
import ./bookings/timesheet { Use }
import ./glasgow { Clocks }

pub fn write(comparison: Comparison, clocks: Clocks) -> Text {
  var text = heading("As things stand: {money(comparison.current.total)}")
  for warning in comparison.current.warnings { text.add(write_warning(warning)) }
  for payment in comparison.current.payments { text.add(write_payment(payment, clocks)) }
  for quote in comparison.quotes {
    text.add("\n" + write_quote(quote, comparison.current, clocks))
  }

  text
}

fn write_warning(warning: Warning) -> Text {
  duration = length(warning.span.minutes())
  "  " + heading("Warning: {warning.session} ran for {duration} with one interpreter")
}

// Only the interpreters whom the alternative affects are shown again.
fn write_quote(quote: Quote, current: Bill, clocks: Clocks) -> Text {
  match quote.outcome {
    :refused(problem) => heading("{quote.name}: not possible, as {problem}")
    :priced(bill, extra) => {
      var text = heading("{quote.name}: {money(bill.total)}, {difference(extra)}")
      for index, payment in bill.payments {
        if payment != current.payments[index] { text.add(write_payment(payment, clocks)) }
      }

      text
    }
  }
}

fn write_payment(payment: Payment, clocks: Clocks) -> Text {
  statement = payment.statement
  rows = statement.lines.map(line => time_row(line, clocks))
    + statement.trips.map(trip => trip_row(trip, statement.fare, clocks))
  var text = "  " + heading("{payment.interpreter} is owed {money(statement.owed)}")
  for row in unicode.format_table(rows, [:left, :left, :left, :right, :right, :right]).lines() {
    text.add("    {row}\n")
  }

  text
}

fn time_row(line: Line, clocks: Clocks) -> List<Text> {
  entry = line.entry
  [
    clocks.show_span(entry.span),
    entry.session,
    describe(entry.use),
    length(entry.span.minutes()),
    "{line.percent}%",
    money(line.amount),
  ]
}

fn trip_row(trip: Trip, fare: Pounds, clocks: Clocks) -> List<Text> {
  reason = if trip.is_wasted { "wasted travel" } else { "travel" }
  [clocks.show(trip.due), trip.session, reason, "", "", money(fare)]
}

fn describe(use: Use) -> Text {
  match use {
    :worked => "working"
    :call_out => "minimum call-out"
    :rounded_up => "rounded up"
    :filled => "released, and filled"
    :released(notice) => "released, {length(notice)} notice"
    :pulled_out => "pulled out"
  }
}

// Names come from the file, so they mustn't be able to forge a line or drive the terminal.
fn heading(text: Str) -> Text { "{printf.replace_control_chars(text)}\n" }

fn difference(extra: Pounds) -> Text {
  if extra == 0 { return "the same" }
  "{money(extra.abs())} {if extra < 0 { "less" } else { "more" }}"
}

fn money(amount: Pounds) -> Text { "£{amount.text().with_commas()}" }

fn length(minutes: Minutes) -> Text {
  if minutes == 0 { return "0m" }
  parts = [(minutes / (24 * 60), "d"), (minutes / 60 % 24, "h"), (minutes % 60, "m")]
  parts.filter(part => part.0 > 0).map(((count, unit)) => "{count}{unit}").join(" ")
}

expect [0, 59, 60, 1441, 1530].map(minutes => length(minutes))
  == ["0m", "59m", "1h", "1d 1m", "1d 1h 30m"]

expect difference(0) == "the same" and difference(1234.5) == "£1,234.50 more"
