# Reviews

## 7 January 2027, at 02da05b
One bug, and some named gaps for the owner to decide. Times are on Sat 13 March 2027 unless they have a date.

### What was tried
- 20,000 random histories over the spring clock change, with blocks, minimums, pull-outs, `held` and other work, against a new minute-by-minute model. Each was also run with its last events as an alternative. Every sum agreed. The model counts notice as the program does, so it says nothing about the bug below.
- Odd times and offsets, repeated, misplaced and out-of-range fields, control characters in names, a file cut short, a link, a folder, a full disk, the report as input, and README.md's library example. Nothing panicked or was mispriced.
- The largest rate, block and session are priced exactly. Ten years of daily meetings for two people, each with a change, other work and a `held`, take 2 s, or 18 s with ten alternatives.

### Bug: a stretch that begins before the work is credited with too much notice
This is the demo's Ben. His quiz is shortened from its start, so he's still held from 19:00, and then it's canceled.

```json
{"solo_limit_minutes": 120,
 "interpreters": [{"name": "Ben", "hourly_rate": 42, "minimum_call_out_minutes": 120,
   "notice": [{"under_hours": 48, "percent": 100}, {"under_hours": 336, "percent": 50}]}],
 "events": [
  {"type": "book", "session": "Quiz", "from": "2027-03-13 19:00", "to": "2027-03-13 21:00", "team": ["Ben"]},
  {"type": "change", "session": "Quiz", "told": "2027-02-01 09:00", "from": "2027-03-13 20:30", "to": "2027-03-13 21:00"},
  {"type": "cancel", "session": "Quiz", "told": "2027-03-11 20:00"}]}
```

**The right answer is £84.00.** The cancellation releases 19:00 to 21:00, and was told 47 hours before 19:00, which is in his 100% band. NOTES.md says that notice "runs to the stretch's start", as the owner's ticket in e8c80f3 settled, and README.md that it "runs to the start of each stretch that an event releases". Without the `change`, the same stretch with the same `told` does pay £84.00.

**The program pays £42.00,** and prints a notice that runs to 20:30:

    Sat 13 Mar 2027 19:00 to 21:00  Quiz  released, 2d 30m notice  2h  50%  £42.00

Blocks do it too. For an interpreter at £60 with hour blocks, no minimum and the same bands, shorten 10:00-13:00 to 10:50-13:00 on 1 February, and cancel it on 11 March at 10:30. That releases 10:00 to 13:00 with "2d 20m notice" and pays £90. It's 47h 30m, and £180.

README.md's list of what's proved does describe this behavior ("until its work would have begun"), so the two disagree. If the owner prefers it, NOTES.md's rule has to say so.

### For the owner to decide
Each of these follows NOTES.md or README.md, but could hurt someone. The rate is £60 an hour, with the bands above.

1. **A later start can lose the whole of the rounding** (question 1 in NOTES.md). With hour blocks, shorten 10:00-13:00 to 10:50-13:00 on 1 February, when there's no fee, and book a class for 09:50-10:50. The ticket pays until 13:50, £240 in all, and so does the program if those times are booked directly. After the change it pays **£190, with no "rounded up" line**, so the coordinator is again short of the invoice. NOTES.md only warns that the minutes are listed earlier and lose their fee.
   - It can overpay too. With the class at 13:00-14:00, the ticket gives £190 and the program £240.
   - It loses a fee where the ticket's answer would have kept rule 6. Shortening 10:00-14:00 to 11:40-14:00 at 50% is £230 by the ticket, against £240 for going ahead. The program pays £210.
   - One minute can be worth £50. For 10:00-13:00, `held` 10:50-13:00 pays £180, and `held` 10:50-13:01 pays £230.
2. **Sessions in a row get less than their blocks or minimums,** since no minute is paid twice. With hour blocks, 10:00-10:40 and 10:40-11:20 pay £100, where an invoice for two blocks is £120. With a two-hour minimum, two half hours in a row pay £150 and not £240.
3. **Someone who pulls out can still be paid for most of the lost call-out.** With a three-hour minimum, shorten 10:00-16:00 to 10:00-10:30 at 08:00, and have them pull out at 09:00. They get £330, of which £150 is for 10:30 to 13:00, inside the call-out that they left. Likewise with hour blocks, 10:00-13:00 shortened to end at 12:10 leaves them £50 for the extra minutes, though the ticket says that they get nothing for those.
4. **A true overrun can't be recorded if it runs into other work.** Book 10:00-12:00, with other work from 12:00, and record it as `held` until 12:10. The whole file is refused until the other work's times are edited. The message says why.

These also behave as documented, and the owner's tickets have settled them: splitting one piece of news in two underpays (£60 for £360), and canceling and booking again pays two fares for one journey.

## 7 January 2027, a second review, at 416778b
No new bug. **The bug above is still there:** its file still pays £42.00. There are five more gaps for the owner. Times are on Sat 13 March 2027 unless they have a date.

### What was tried
This review has no model of the rules. It compares the program with itself, and with its older builds.

- 5,000 random files with no blocks print just what the build from before blocks does (6125c89). Another 5,000, with no pull-outs or `held` either, match the build from before those (0b84566).
- 5,000 random histories over the October clock change, with four interpreters, teams of up to three, odd rates, fares and reused session names. In each, the printed lines add up to what's owed, and each line's times give its length.
- Each of those pays the same when it's moved to January, when its sessions are listed in another order (which is always accepted), when other work is listed twice, and when its sessions are `held` as booked. In those with no pull-out, earlier news never cost more. An overrun did sometimes pay less (gap 2).
- Zone tags, leap seconds, week dates, a byte-order mark, UTF-16, Latin-1, a file given twice, JSON nested a million deep, rates with exponents, a slow pipe, closed input and output, and another time zone. Each was read correctly or refused.
- 200 interpreters in 18,250 changed sessions, a year of meetings with 365 alternatives, 1,000 releases of one hour, and 3,650 pull-outs each take under 2 s.

### For the owner to decide
Gaps 2 and 3 start from the quiz in the bug above, without its `cancel`. Ben charges £42 an hour with a two-hour minimum. His 19:00-21:00 is shortened to 20:30-21:00 on 1 February, when there's no fee, so his call-out stays at 19:00-21:00.

1. **There's no plain way to record someone who leaves partway, and two natural entries give wrong pay without a warning.** Ailsa and Ben are booked for 10:00-16:00, and all three here charge £60 an hour, with the bands above. Ben falls ill at 13:00 and Cara takes over, so each of those two has worked for £180. README.md warns only about arriving late.
   - A `change` told at 13:00, with Ben in `pulled_out`, is refused for altering time that has passed.
   - A `held` with Ben in `pulled_out` and Cara in `team` pays **Ben £0 and Cara £360**.
   - Ending the session at 13:00, and booking the rest for Ailsa and Cara, pays **Ben £360**, half of it as a fee.
   - It takes three events to pay £180 each: end it at 13:00, book the rest for Ailsa and Ben, and have him pull out of that at 13:00. Ailsa then gets two fares.
2. **Working longer can lower someone's pay.** Ben also had a social at 21:00-23:00, canceled at 09:00 that day, so he's owed £168. Record the quiz as `held` until 22:00, and he's owed **£126** for an hour's more work. His minimum slides later, and 19:00-20:00 drops from "minimum call-out" at 100% to "released, 40d 10h notice" at 0%.
   - A `change` told at 20:50 does the same, though that hour is over. It follows "Time that just made up the old minimum has no fee" in NOTES.md, but sits badly with "A change can't alter minutes that have passed".
   - Blocks do it too. In all, an overrun of up to 20 minutes lowered someone's pay in 22 of the 5,000 histories.
3. **A later start can lose the whole of a minimum's top-up.** This is the first review's gap 1, but it needs no blocks, so answering question 1 in NOTES.md won't settle it. Book Ben for a class at 18:30-20:30. He's owed **£105, with no "minimum call-out" line**, where the same two sessions booked directly pay £168. With the class at 21:00-23:00 it's the other way round: £168, against £105.
4. **A caller that gives the library one event at a time waits minutes for what README.md says takes half a second.** Take ten years of daily meetings for one pair, each booked and then shortened. One call of `Diary.after` and a `bill` take 0.5 s. A call for each event gives the same total in **112 s**. Three years take 3 s that way, and one year 0.1 s, so a small club wouldn't notice. The command isn't affected.
5. **Canceling one session can move money between two others on the statement.** Book Ben for a talk on 20 March, then a class at 10:00-10:30, and then a quiz at 10:30-11:00. The class's lines come to £63 and the quiz's to £42. Cancel the talk, and they're £21 and £84. What he's owed for the day is the same, so this matters only if the club charges each session to its own budget. README.md says that such ties aren't settled.
