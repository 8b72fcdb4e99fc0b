import ./samples { day, usual_terms }

test "notice of exactly a band's length is outside that band" {
  terms = usual_terms()
  expect terms.fee_percent(0) == 100
  expect terms.fee_percent(7 * day - 1) == 100
  expect terms.fee_percent(7 * day) == 50
  expect terms.fee_percent(14 * day - 1) == 50
  expect terms.fee_percent(14 * day) == 0
}

test "the order of the bands doesn't matter" (notice: Minutes) {
  terms = usual_terms()
  reversed = Terms { ..terms, notice: terms.notice.reversed() }
  expect reversed.fee_percent(notice) == terms.fee_percent(notice)
}

expect Terms { hourly_rate: 60, notice: [] }.fee_percent(0) == 0

test "bands conflict if shorter notice is cheaper, or one length has two prices" {
  expect not usual_terms().has_conflicting_bands()

  var terms = usual_terms()
  terms.notice.push(NoticeBand { under: each(day, 7 * day), percent: 75 })
  expect terms.has_conflicting_bands()
}

test "work is rounded up to whole blocks, but the minimum isn't" {
  terms = Terms { ..usual_terms(), billing_block: 45 }
  work = [1, 90, 91, 135, 136].map(minutes => Span { start: 7, end: 7 + minutes })
  expect work.map(it => terms.in_whole_blocks(it)) == [45, 90, 135, 135, 180]
  expect work.map(it => terms.call_out_minutes(it)) == [120, 120, 135, 135, 180]
}
