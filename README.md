# Interpreter booking changes

A deaf club's meetings often move or shrink after their sign language interpreters are booked. This program tells the club's coordinator what each interpreter is then owed, and what each proposed alternative would cost. It's a library, with a small command that drives it.

## Pricing a change
Write each interpreter's terms, and what has happened to the bookings, in one file. Here Ben was booked for a three-hour quiz. It has been cut to an hour, and the club is thinking of canceling it. Save this as quiz.json:

```json
{
  "solo_limit_minutes": 180,
  "interpreters": [
    {"name": "Ben", "hourly_rate": 42, "minimum_call_out_minutes": 120, "travel": 6.80,
     "notice": [{"under_hours": 48, "percent": 100}, {"under_hours": 336, "percent": 50}]}
  ],
  "events": [
    {"type": "book", "session": "Quiz", "team": ["Ben"],
     "from": "2027-03-13 18:00", "to": "2027-03-13 21:00"},
    {"type": "change", "session": "Quiz", "told": "2027-03-08 20:00",
     "from": "2027-03-13 18:00", "to": "2027-03-13 19:00"}
  ],
  "alternatives": [
    {"name": "Cancel", "events": [{"type": "cancel", "session": "Quiz", "told": "2027-03-10 18:00"}]}
  ]
}
```

Build the command and run it:

    stet build
    tmp/main quiz.json

It prints this report:

```text
As things stand: £111.80
  Ben is owed £111.80
    Sat 13 Mar 2027 18:00 to 19:00  Quiz  working                  1h  100%  £42.00
    Sat 13 Mar 2027 19:00 to 20:00  Quiz  minimum call-out         1h  100%  £42.00
    Sat 13 Mar 2027 20:00 to 21:00  Quiz  released, 4d 23h notice  1h   50%  £21.00
    Sat 13 Mar 2027 18:00           Quiz  travel                              £6.80

Cancel: £63.00, £48.80 less
  Ben is owed £63.00
    Sat 13 Mar 2027 18:00 to 20:00  Quiz  released, 3d notice      2h  50%  £42.00
    Sat 13 Mar 2027 20:00 to 21:00  Quiz  released, 4d 23h notice  1h  50%  £21.00
```

Ben works for one hour, but is paid for two, which is his minimum. The time that an interpreter is kept and paid in full for one session is their *call-out*. The third hour is *released*, and its fee depends on how much notice he had. Under each alternative, the report shows just the interpreters whose statements would change.

[demo/club.json](demo/club.json) is a larger file, with two interpreters, and [demo/club.txt](demo/club.txt) is its report.

With no file, the command reads standard input. It exits with 1 for a mistake in the file, 2 if it can't read the file or its arguments, and 3 if it can't write. An alternative that isn't possible is reported with the reason, and isn't an error.

## The file
Fields in brackets may be left out.

| Field | What it holds |
|-|-|
| `solo_limit_minutes` | A session that's longer than this needs two interpreters throughout. |
| `interpreters` | Each has a `name`, an `hourly_rate` in pounds, and the terms below. |
| `events` | These are what has happened, in order. Each has one of the types below. |
| [`alternatives`] | Each has a `name`, and the further `events` that are proposed. |

| An interpreter's term | What it holds |
|-|-|
| `notice` | These are bands such as `{"under_hours": 168, "percent": 100}`: with less than a week's notice, the whole fee is owed. The shortest band that fits applies, and if none does there's no fee. |
| [`minimum_call_out_minutes`] | A shorter session is paid as if it ran on to this length. |
| [`billing_block_minutes`] | Work is rounded up to whole blocks of this length, counted from its start, unless the minimum is at least as long. It's a whole number from 1 to 1440, or 1 if it's left out. |
| [`travel`] | This is the fare for each session, in pounds. |
| [`travel_notice_hours`] | A trip that's called off with less notice than this is still paid for. |

| An event's `type` | Its fields |
|-|-|
| `book` | `session`, a name that no other booked session has, `from`, `to` and `team` |
| `change` | `session`, `told`, the new `from` and `to`, [`team`] and [`pulled_out`] |
| `cancel` | `session`, `told` and [`pulled_out`] |
| `held` | `session`, the real `from` and `to`, [`team`] and [`pulled_out`] |
| `other_work` | `interpreter`, `from` and `to`, for work with another client |

`told` is when the interpreters heard. Times are Glasgow's. One may end in `+00:00` (or `Z`) or `+01:00` in any season, and a time that happens twice as the clocks go back has to. Any other offset is refused, so a range such as `09:00-10:00` can't be misread.

## Avoiding a wrong payment
**Enter one piece of news as one event,** since splitting it can underpay. Notice runs to the start of each stretch that an event releases. At £60 an hour, with the whole fee due under 24 hours, canceling 10:00 to 16:00 with 23 hours' notice costs £360. Shortening it to start at 11:00, and canceling that in the same minute, pays only £60.

**Record a replacement meeting as a `change`** to the one that it replaces. If you cancel the old one too late and book the new one, the club pays two fares for what may be one journey. A change avoids that for an interpreter who stays in the team, as long as the session starts before their old call-out ends and their new call-out overlaps it.

**List anyone who withdrew or didn't come in `pulled_out`,** and name any cover in `team`. With no `team`, everyone else stays. Whoever pulls out gets nothing for that call-out. They also lose any fee for those minutes of work, from any session, if its release was told at or before their pull-out. Someone who can't make a time that the club moved to hasn't pulled out, so just leave them out of the `team`, and they're paid by their notice.

**If someone leaves partway, split the session.** A `change` with their pull-out is refused once the session has begun, and `pulled_out` on a `held` means that they did none of it. Instead, end the session when they left, book the rest for the same team, and have them pull out of that. Here Ailsa and Ben were booked from 10:00 to 16:00, and Cara takes over from him at 13:00:

```json
{"type": "change", "session": "AGM", "told": "2027-03-13 13:00", "from": "2027-03-13 10:00", "to": "2027-03-13 13:00"},
{"type": "book", "session": "Rest", "from": "2027-03-13 13:00", "to": "2027-03-13 16:00", "team": ["Ailsa", "Ben"]},
{"type": "change", "session": "Rest", "told": "2027-03-13 13:00", "from": "2027-03-13 13:00", "to": "2027-03-13 16:00",
 "team": ["Ailsa", "Cara"], "pulled_out": ["Ben"]}
```

Each part has its own fare and its own minimum, so Ailsa gets two fares. Splitting the session works with no cover too: leave out the last `team`. If the rest is too long for one interpreter, that `change` is refused, so put the pull-out on a `held` for the rest instead.

**Record how a session really went as `held`.** It's priced as a change with no notice, and its times have to overlap the booked ones. It's final, and can't be part of an alternative. Only a held session may have one interpreter for longer than the limit, and then they're paid as usual and the report has a warning. A session that never began is a `cancel`, told at its start. One person's late arrival can't be recorded.

**Check the pay after a later start.** The minimum or the rounded-up minutes can stay before the work, so a neighboring session or an overrun can change the pay. Say that Ben has 19:00 to 21:00 shortened to start at 20:30, too early for any fee. His call-out stays at 19:00 to 21:00. Before travel:
- With a class from 18:30 to 20:30, he's owed £105, where booking both directly pays £168. With one from 21:00 to 23:00, it's the other way round.
- If he also lost 21:00 to 23:00 at short notice, he's owed £168. An overrun until 22:00 moves his minimum later, and lowers that to £126.

[NOTES.md](NOTES.md) has the finer pricing rules.

## The library
The library is in src/bookings/, and reads no file or clock. Start from diary.stet and alternatives.stet. Its times are whole minutes since 1970 (UTC). It isn't a package, so import it from a file in src/:

```stet
import ./bookings/alternatives { Alternative, compare }
import ./bookings/diary { Booking, Cancellation, Diary, Interpreter }
import ./bookings/span { Span }
import ./bookings/terms { NoticeBand, Terms }

test "canceling a day ahead saves half" {
  terms = Terms { hourly_rate: 48, notice: [NoticeBand { under: 7 * 24 * 60, percent: 50 }] }
  span = Span { start: 30_000_000, end: 30_000_090 }
  diary = Diary.new(solo_limit: 120, interpreters: [Interpreter { name: "Ailsa", terms }])
    .after([:book(Booking { session: "Quiz", span, team: ["Ailsa"] })])

  cancellation = Cancellation { session: "Quiz", told: span.start - 24 * 60 }
  comparison = compare(diary, [Alternative { name: "Cancel", events: [:cancel(cancellation)] }])
  expect comparison.current.payments[0].statement.owed == 72
  expect comparison.quotes[0].outcome is :priced(_, extra) and extra == -36
}
```

Ten years of daily meetings take about half a second, and each alternative takes about as long again. The time grows with the square of one interpreter's bookings, so a hundred years take a minute.

## What's proved
These are proved of the library, for any terms and any history:
- No minute is paid twice. Every call-out is as long as the minimum or the work in whole blocks, whichever is longer, and all of it is paid at the full rate.
- Each released stretch is charged by its own notice, and a minute that's released twice by the shorter one. There's no fee for a minute that's in a call-out, is filled with recorded other work or was lost by pulling out.
- An interpreter gets one fare for each session that they're booked for, one for each trip that's called off too late, and no other.
- Each interpreter is owed the sum of those, to the nearest penny. An alternative's price is the whole bill after just its own events.
- No booking, change or alternative leaves a session with too few interpreters, and every session that was held with too few has a warning. Nobody is booked to work in two places at once.
- A list of events is refused only if it ends in such a clash, or one of them breaks a rule in src/bookings/diary_rules.stet.
- Canceling or shortening a session never costs more than going ahead, as long as nobody is added to its team. An interpreter is never owed more after pulling out, or if their new work lies within their old call-out and needs one that's no longer.
- Listing different sessions' events in another order changes nobody's pay.

The proofs are about calls that return, so they don't rule out a panic. `stet prove --list-claims` prints their exact terms.

## What's only tested
- The command is only tested: reading the file, Glasgow's clock changes, the printed report and the exit codes.
- So are the reason and any advice that come with a refusal, the order of trips and warnings, and that events which are accepted in one order of sessions are accepted in another.
- A separate model, written from the rules here and in NOTES.md, checks every line, trip and warning of generated histories. That tests that the proved rules are the intended ones.
- Scripts price ten years of daily meetings with the built program, and check that the library takes them quickly one event at a time.

`stet prove --thorough` checks the proofs, and `stet test --thorough --scripts` runs the tests.
