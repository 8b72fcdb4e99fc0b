# Interpreter booking changes

A library that prices canceled, shortened and moved sign language interpreter bookings, and a small command that drives it. Given each interpreter's terms and what has happened to the bookings, it says what each is owed, and what each proposed alternative would cost. NOTES.md has the pricing rules.

## The command

    stet build
    tmp/main demo/club.json

That prints [demo/club.txt](demo/club.txt), which has a statement for each interpreter, and then each alternative with the statements that it would change:

    Finish at noon: £357.50, £90.80 less
      Ailsa is owed £252.50
        Sat 13 Mar 2027 10:00 to 12:00  AGM  working                  2h  100%  £96.00
        Sat 13 Mar 2027 12:00 to 13:00  AGM  minimum call-out         1h  100%  £48.00
        Sat 13 Mar 2027 13:00 to 14:00  AGM  released, 3d 3h notice   1h  100%  £48.00
        Sat 13 Mar 2027 14:00 to 16:00  AGM  released, 12d 5h notice  2h   50%  £48.00
        Sat 13 Mar 2027 10:00           AGM  travel                             £12.50

With no file, it reads standard input. It exits with 1 for a mistake in the file, 2 if it can't read the file or its arguments, and 3 if it can't write. An alternative that isn't possible is reported with the reason, and isn't an error.

Start your own file from [demo/club.json](demo/club.json). Fields in brackets may be left out.

| Field | What it holds |
|-|-|
| `solo_limit_minutes` | A session that's longer than this needs two interpreters. |
| `interpreters` | For each: `name`, `hourly_rate` in pounds, `notice`, [`minimum_call_out_minutes`], [`billing_block_minutes`], [`travel`] in pounds for each session, and [`travel_notice_hours`], under which a trip that's called off is still paid for. |
| `notice` | Bands such as `{"under_hours": 168, "percent": 100}`: with less than a week's notice, the whole fee is owed. The shortest band that fits applies, and if none does there's no fee. |
| `billing_block_minutes` | A whole number from 1 to 1440, or 1 if it's left out. The interpreter's work in each session is rounded up to whole blocks of this length. |
| `events` | What has happened, in order. Each has one of the types below. |
| [`alternatives`] | For each: a `name`, and the further `events` that are proposed. |

| An event's `type` | Its fields |
|-|-|
| `book` | `session`, a name that no other booked session has, `from`, `to` and `team` |
| `change` | `session`, `told`, the new `from` and `to`, [`team`] and [`pulled_out`] |
| `cancel` | `session`, `told` and [`pulled_out`] |
| `held` | `session`, the real `from` and `to`, [`team`] and [`pulled_out`] |
| `other_work` | `interpreter`, `from` and `to`, for work with another client |

`told` is when the interpreters heard. Times such as `2027-03-13 10:00` are Glasgow's. One may end in either of Glasgow's offsets, `+00:00` (or `Z`) or `+01:00`, in any season. Any other offset is a mistake, even `-00:00`, so a range such as `09:00-10:00` or `23:00-00:00` is refused. A time that happens twice, as the clocks go back in October, needs its offset, and the report prints it with one, as in `01:30+01:00 to 01:15+00:00`.

**Blocks are counted from the start of the work,** and not by the clock. If the whole blocks are no longer than the interpreter's minimum call-out, the minimum applies. Otherwise the session is paid as if it ran on to the end of its last block, as here with half-hour blocks:

    Sat 13 Mar 2027 10:05 to 13:15  AGM  working     3h 10m  100%  £133.00
    Sat 13 Mar 2027 13:15 to 13:35  AGM  rounded up     20m  100%   £14.00

The extra minutes are part of the call-out, so they have a fee if it's called off. They aren't work, so they don't count towards needing two interpreters, and other work may overlap them. After a `change` or a `held`, if the new work lies within the old call-out and its blocks are no longer than that, they stay inside it, and the minutes that don't fit after the work are listed just before it.

**A later start can leave a minimum or extra minutes before the work.** So a neighboring session or an overrun can change the pay from what booking those times directly gives. Say that the demo's Ben has 19:00 to 21:00 shortened to start at 20:30, too early for any fee. His minimum stays at 19:00 to 21:00. Before travel:
- With a class from 18:30 to 20:30, he's owed £105, where booking both directly pays £168. With one from 21:00 to 23:00, it's the other way round.
- If he also lost 21:00 to 23:00 at short notice, he's owed £168. An overrun until 22:00 moves his minimum later, and lowers that to £126.

**Enter one piece of news as one event,** since splitting it can underpay. Notice runs to the start of each stretch that an event releases. At £60 an hour, with the whole fee due under 24 hours, canceling 10:00 to 16:00 with 23 hours' notice costs £360. Shortening it to start at 11:00, and canceling that in the same minute, pays only £60.

**Record a replacement meeting as a `change`** to the one that it replaces. If you cancel the old one too late and book the new one, the club pays a wasted fare and a new one, though the interpreter may make just one journey. A change avoids that for an interpreter who stays in the team, as long as the session starts before their old call-out ends and their new call-out overlaps it.

**List anyone who withdrew or didn't come in `pulled_out`,** and name any cover in `team`. With no `team`, everyone else stays. Whoever pulls out gets nothing for that call-out. They also lose any fee for those minutes of work, from any session, if its release was told at or before their pull-out. Someone who can't make a time that the club moved to hasn't pulled out: just leave them out of the `team`, and they're paid by their notice.

**If someone leaves partway, split the session.** No event can give one person their own times. A `change` with their pull-out is refused once the session has begun, and `pulled_out` on a `held` means that they did none of it, so it pays them nothing. Instead, end the session when they left, book the rest for the same team, and have them pull out of that at the same time. Here Ailsa and Ben were booked from 10:00 to 16:00, and Cara takes over from him at 13:00:

```json
{"type": "change", "session": "AGM", "told": "2027-03-13 13:00", "from": "2027-03-13 10:00", "to": "2027-03-13 13:00"},
{"type": "book", "session": "Rest", "from": "2027-03-13 13:00", "to": "2027-03-13 16:00", "team": ["Ailsa", "Ben"]},
{"type": "change", "session": "Rest", "told": "2027-03-13 13:00", "from": "2027-03-13 13:00", "to": "2027-03-13 16:00",
 "team": ["Ailsa", "Cara"], "pulled_out": ["Ben"]}
```

On the demo's terms, that pays Ben £132.80 for his three hours and his fare. Each part has its own fare and its own minimum, so Ailsa gets two fares, and a short part is made up to the minimum.

Splitting the session works with no cover too: leave out the last `team`. If the rest is too long for one interpreter, that `change` is refused, so put the pull-out on a `held` for the rest instead.

**Record how a session really went as `held`.** It's priced as a change with no notice, and its times have to overlap the booked ones. It's final, and can't be part of an alternative. A session that never began is a `cancel`, told at its start. One person's late arrival can't be recorded, since the whole team has the session's times.

Only a held session may have one interpreter for longer than the limit. They're paid as usual and the exit code is 0, but the report has a warning:

    As things stand: £97.80
      Warning: Quiz ran for 2h 10m with one interpreter

## The library
It's in src/bookings/, and reads no file or clock. Start from diary.stet and alternatives.stet. Times are whole minutes since 1970 (UTC), an interpreter's block is `Terms.billing_block`, and the warnings are in each `Bill`. In a file in src/:

```stet
import ./bookings/alternatives { Alternative, compare }
import ./bookings/diary { Booking, Cancellation, Diary, Interpreter }
import ./bookings/span { Span }
import ./bookings/terms { NoticeBand, Terms }

test "canceling a day ahead saves half" {
  terms = Terms { hourly_rate: 48, notice: [NoticeBand { under: 7 * 24 * 60, percent: 50 }] }
  span = Span { start: 30_000_000, end: 30_000_090 }
  diary = Diary.new(solo_limit: 120, interpreters: [Interpreter { name: "Ailsa", terms }])
    .after([:book(Booking { session: "Quiz", span, team: ["Ailsa"] })])

  cancellation = Cancellation { session: "Quiz", told: span.start - 24 * 60 }
  comparison = compare(diary, [Alternative { name: "Cancel", events: [:cancel(cancellation)] }])
  expect comparison.current.payments[0].statement.owed == 72
  expect comparison.quotes[0].outcome is :priced(_, extra) and extra == -36
}
```

Ten years of daily meetings take about half a second. The time grows with the square of one interpreter's bookings, so a hundred years take a minute. Each alternative takes about as long again. Giving those ten years to `after` one event at a time takes about a second in all, or a few if you keep the diary from before each call, since that has to be copied.

## What's proved
These hold of the library, for any terms and any history. An interpreter's *call-out* is the time that they're kept for one session: the work, and whatever makes up their minimum or their last block. Their *account* is the record of their call-outs, released time, pull-outs, wasted trips and other work.

**From events to accounts** (diary.stet, in the terms of diary_rules.stet)
- Each interpreter starts with an empty account on their own terms, and those never change.
- Events are applied in order. Each changes only what it names, and reaches each interpreter's account with its own times, `told` and other work.
- A list of events is refused if one of them isn't valid in its turn, or if it leaves an interpreter in two sessions at once, or in one during their recorded other work. It's refused for no other reason. Among the events that aren't valid are:
  - a change that was told before that session's last one, or would alter time that has passed
  - a pull-out by someone who isn't in the team, is listed twice or stays in it
  - a `held` that doesn't overlap the booked times
  - a session whose whole blocks are longer than the calendar, which ends in 9999.
- Every session has an interpreter. One that's over the limit has two different ones, unless it was held with just one. Then it has a warning on the bill, and no other session does.
- No event changes a session that's been held, and no booking, change or alternative leaves a session with too few (staffing.stet).
- Every call-out is exactly as long as the interpreter's minimum or their work rounded up to whole blocks, whichever is longer.
- Blocks that are longer than the minimum run on from the start of the work. They start earlier only by as much as keeps them inside the calendar or, if the new work lies within the old call-out and they're no longer than it, inside that.
- When an interpreter's part in a session changes, just the work that's given up is released, or the whole call-out if they're called off or moved clear of it.
- A released stretch's notice runs from when they were told to its own start, even if it begins with minimum or rounded-up time. There's none if that start has passed. A `held` gives no notice, and counts as told at its end.
- Whoever pulls out loses that call-out, and gets no new fee or wasted trip for it. An earlier fee for the part of it that wasn't work still stands.
- A move to start at or after the end of an interpreter's call-out pays them just what canceling and booking again would. After any other change, a minimum call-out that applies reuses as much as it can of the time that was held.
- A change, a cancellation or a `held` adds a wasted trip if it calls off an interpreter's call-out with less than their travel notice, which runs until their work was due, and nothing else adds or removes one.

**From an account to its statement** (account.stet and account_cost.stet)
- No minute is on an interpreter's statement twice, and no cancellation fee is charged for a minute that they work for the club, that makes up a minimum call-out or a block, or that's filled with their recorded other work.
- Every minute that an interpreter is booked for is listed as work and paid at their full rate. The rest of their call-out is paid at that rate too, as "rounded up" if its blocks are longer than the minimum, and otherwise as the minimum.
- A minute that's in two call-outs is paid once, as work if it's worked in either. So sessions that are close together can pay less than their minimums or blocks add up to.
- If it's worked in neither, it's listed as "rounded up" rather than as a minimum, and between two of a kind, under the session whose work starts first.
- With blocks of one minute, a call-out is as long as its work or the minimum, and nothing is listed as rounded up.
- Every released minute that's left empty is charged at their terms for its notice, or for the shortest if it was released twice. A release doesn't count for minutes of work that they pulled out of, if it was told at or before the pull-out. More notice never means a higher percentage.
- Work that they pulled out of is listed as that, at 0%, unless it's booked again, makes up a minimum call-out or a block, or has a release that still counts.
- Each line names a session that its minutes belong to: the one that they're worked in, kept for, released from or pulled out of.
- A statement has a trip for each session that's booked, one for each time that a trip was wasted, and no other. Each has its own session and the time that its work was due.
- What each interpreter is owed is the exact sum for their minutes, to the nearest penny, and their fare for each of those trips. The total is the sum of those, and is refused only if it's too large to hold.

**The order of events** (event_order.stet)
- Two lists of the same events, in which each session's own are in the same order, pay every interpreter the same. It's only tested that both are accepted if one is.

**Choosing between alternatives** (alternatives.stet and savings.stet)
- Each alternative's price is the whole bill for the diary after just its own events, and its difference is from the current total. One with a `held` is always refused. Any other is refused only if its events would be, or its total is too large.
- Canceling or shortening a session, or recording it as held within its booked times, never costs more than going ahead, in all or for any one interpreter. That's so even if someone pulls out, as long as nobody is added to the team, not even as cover.
- After any change or `held`, an interpreter whose new work lies within their old call-out, and whose new call-out is no longer, stays inside the old one and is never owed more than before.
- Pulling out never raises what that interpreter is owed. Nor does it pay them more than if the club had called them off at that time.

## Where the proofs stop
- They begin at the library's `Interpreter` and `Event` values, and end at its `Bill` and `Comparison`.
- They're about calls that return. Nothing proves that a call can't panic, or how long it takes.
- They say when something is refused, but not which reason is given, except for a `held` in an alternative.
- If a minute that isn't in a call-out was released from several sessions, or pulled out of in several, they don't always say which one its line names.
- Whether two interpreters' names count as the same is left to Stet's `unicode.name_key`.
- Code that uses an `Account` or a `CallOut` directly is checked at run time, and panics if it books a session twice, changes or pulls out of one that isn't booked, gives one blocks that are longer than the calendar, or changes time that has passed without `is_held`.

## What's only tested
- That the proved rules are the ones in NOTES.md. A separate model checks every line, trip and warning of generated histories, to the minute and on generated terms.
- The reason that's given for a refusal and any advice with it, the order of a statement's trips, and that warnings are in order and listed once.
- Reading the file, Glasgow's clock changes, the printed report and the exit codes.
- That a file with no blocks prints what it did before there were any.
- That the built program prices ten years of daily meetings, with and without pull-outs or blocks, and that the library takes them quickly one event at a time.
