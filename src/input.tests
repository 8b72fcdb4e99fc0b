import ./bookings/samples { hour }

const demo: [u8] = embed "../demo/club.json"

// Reads the demo's file, with one piece of it rewritten.
fn read_demo(piece: Str = "AGM", replacement: Str = "AGM") -> Input {
  read(demo.replace(piece, replacement), Clocks.new())
}

test "every field reaches the library, in its units" {
  input = read_demo()
  expect input.diary.solo_limit == 120
  expect input.diary.accounts["Ailsa"].terms == Terms {
    hourly_rate: 48,
    notice: [
      NoticeBand { under: 168 * hour, percent: 100 },
      NoticeBand { under: 336 * hour, percent: 50 },
    ],
    minimum_call_out: 180,
    travel: 12.5,
    travel_notice: 3 * hour,
  }

  expect input.diary.sessions["AGM"].span.minutes() == 4 * hour
  expect input.alternatives[1].events
    == [:cancel(Cancellation { session: "AGM", told: Clocks.new().read("2027-03-10 09:00") })]
}

test "terms that are left out cost nothing, but the notice bands can't be left out" {
  ben = `{"name": "Ben", "hourly_rate": 9, "notice": []}`
  source = `{"solo_limit_minutes": 0, "events": [], "interpreters": [` + ben + "]}"
  input = read(source, Clocks.new())
  expect input.diary.accounts["Ben"].terms
    == Terms { hourly_rate: 9, notice: [], minimum_call_out: 0, travel: 0, travel_notice: 0 }
  expect input.alternatives.is_empty()
  expect read(source.replace(`, "notice": []`, ""), Clocks.new()) fails json.Error { .. }
}

test "a misspelled field is refused" {
  expect read_demo(`"travel":`, `"travle":`) fails json.Error { .. }
  expect read_demo(`"team": ["Ailsa"]`, `"teem": ["Ailsa"]`) fails json.Error { .. }
}

test "a held session has no `told`, and a booking has no pull-outs" {
  expect read_demo(`"type": "change"`, `"type": "held"`) fails json.Error { .. }
  expect read_demo(`"type": "book"`, `"type": "book", "pulled_out": []`) fails json.Error { .. }
}

test "a value that's out of range is refused" {
  expect read_demo("48.00", each("-1", "48.005", "100000.01")) fails json.Error {
    path: "interpreters[0].hourly_rate",
    ..,
  }

  expect read_demo(`"percent": 50`, `"percent": 101`) fails json.Error {
    path: "interpreters[0].notice[1].percent",
    ..,
  }

  expect read_demo(`"name": "Ben"`, `"name": " "`) fails json.Error {
    path: "interpreters[1].name",
    ..,
  }

  expect read_demo("16:00", each("10:00", "09:00")) fails Backward { .. }
}

fn read_block(written: Str) -> Int {
  input = read_demo(`"name": "Ben"`, `"name": "Ben", "billing_block_minutes": ` + written)
  input.diary.accounts["Ben"].terms.billing_block
}

test "a billing block is a whole number from 1 to 1440, and 1 if it's left out" {
  expect read_demo().diary.accounts["Ben"].terms.billing_block == 1
  expect read_block("1") == 1 and read_block("1440") == 1440

  wrong = each("0", "-30", "1441", "7.5", `"30"`, "null", "true", "[30]", "99999999999999999999")
  expect read_block(wrong) fails json.Error { path: "interpreters[1].billing_block_minutes", .. }
}

test "a damaged file is read or refused, and never causes a panic" (position: u16, byte: u8) {
  var damaged = copy demo
  damaged[Int(position) % demo.size] = byte
  _ = read(damaged, Clocks.new()).diary.bill() catch _ { return }
}
