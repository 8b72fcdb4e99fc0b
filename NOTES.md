# Notes

## Rules that must always hold
1. The club never pays both a cancellation fee and a working fee for the same interpreter's minute. No minute is paid twice in any other way either.
2. No booking, change or alternative leaves a session with fewer interpreters than its length requires, and every session that was held with too few has a warning.
3. Each released stretch is charged by the notice from when it was told to its own start, apart from a `held`, which gives none, and minutes whose fee the interpreter lost by pulling out.
4. An interpreter is paid in full for every minute that they work, and for their minimum call-out.
5. The club pays no fee for released time that's filled with other work.
6. Canceling or shortening a session never costs more than going ahead with it.
7. Nobody is booked to be in two places at once.
8. An interpreter gets one fare for each session that they're booked for, one for each trip that's called off too late, and no other.
9. What anyone is owed never depends on the order in which different sessions' events are listed.
10. Pulling out never raises what that interpreter is owed.
11. Every call-out is exactly as long as the interpreter's minimum or their work rounded up to whole blocks, whichever is longer.
12. Blocks of one minute change nothing: a file in which nobody has a longer one is priced to the minute, and has no "rounded up" line.
13. An interpreter whose new work lies within their old call-out, and whose new call-out is no longer, is never owed more than before.

## Other rules
**Notice**
- Notice is the time that really passes, weekends and holidays included, from when the interpreter is told until the released stretch would have begun. It runs to the stretch's start, and not to each of its minutes, because interpreters' terms are written that way.
- That's so even if the stretch begins with minimum or rounded-up time. If they're told after its start, the notice is "0m".
- A stretch is an unbroken run of minutes that one change releases from one interpreter. Trimming both ends of a session makes two.
- Notice of exactly a band's length is outside that band.
- Terms under which less notice would cost less are refused as a mistake.
- If a minute is released, booked again and released again, it's charged once, by the shorter notice. A release that's lost to a pull-out doesn't count.
- A released minute that's filled with other work costs the club nothing, whatever the other client pays.

**Minimum call-outs**
- A short session is paid as if it ran on to the minimum.
- If a session is moved to start at or after the end of an interpreter's call-out, that call-out is called off, and their new one is as for a new booking. Each interpreter is judged by their own call-out.
- After any other change, the minimum is made up first from time that the session was already holding, even if that's before its new start. If the session has moved so much earlier that the old and new call-outs can't overlap, the old one is called off.
- The fee for a call-out that's called off is on the whole of it, and not just its work.
- If it isn't called off, only the work that's given up is released. Time that just made up the old minimum has no fee, since the new one is paid in full.
- Two sessions in a row are two visits. Each has its own travel and its own minimum call-out, though a minute that's in both call-outs is paid once.
- A minute that makes up several sessions' minimums, or several sessions' blocks, is listed under the one whose work starts first.
- Other work never reduces a minimum call-out, and may overlap the part that isn't worked.

**Billing blocks**
- An interpreter's work in each session, at its latest times, is rounded up to whole blocks, which are counted from its start.
- If that's no longer than their minimum call-out, the minimum applies. The minimum is never rounded, and nor is a fee.
- Otherwise the session is paid as if it ran on to the end of its last block, and all the extra minutes are "rounded up", at 100%.
- After a change or a `held`, if the new work lies within the interpreter's old call-out and its blocks are no longer than that, the new call-out stays inside the old one. Extra minutes that don't fit after the work go just before it, whatever the notice.
- The extra minutes are part of the call-out, so they count in whether it's called off, and in the fee if it is. After any other change, the old ones have no fee.
- They aren't work. They don't count towards needing two interpreters, and other work may overlap them without reducing them.
- One that's worked in another session is paid once, as work. One that also makes up another session's minimum is paid once, as "rounded up".

**Teams**
- The rule for two people is one rule for the whole club: a session that's longer than the limit needs two throughout.
- It's about one session at a time, so one interpreter can be booked for several in a row with no break.
- A session with one interpreter that has begun can't be changed to run past the limit, even with a second one named. An overrun is recorded as `held`.
- If a change names no team, has no pull-out, and takes a session from needing two interpreters to needing one, the last in its team is released. To keep both, or release the other, name the team.
- A change that makes a session too long for its team is refused. Nobody is called back automatically.
- Two interpreters whose names differ only in case or in spaces at the ends are refused. Elsewhere, names have to match exactly.

**Travel**
- Each time that a call-out is called off with less than the interpreter's travel notice, one wasted fare is owed, whatever else is booked, shortened or canceled before or after, and even if they find other work. So one journey is sometimes paid twice. The notice runs until their work was due.
- Trips are listed by time. At the same time, "travel" comes first, and then wasted trips in the order of their events.

**Changes**
- A change can't alter minutes that have passed. Once a session has begun, it keeps its team and only its end can move. Once it's over, it can only be recorded as `held`.
- One session's changes have to be listed in the order that they were told.
- Different sessions' events can be listed in any order, whenever they were told.
- Clashes are looked for after a whole list of events, so two sessions can swap places.

**Pulling out**
- Whoever pulls out has to be in the session's team, be listed once, and not be in the event's team. With no team named, everyone else stays. Cover is paid as a new booking.
- A change with a pull-out that's told after the session's start and before its end is refused. The message advises booking the rest, unless the change has another mistake, such as a new start or too few left in the team.
- They get nothing for that call-out: no fee, minimum, extra minutes, fare or wasted fare. Their booked work is listed as "pulled out", at 0%, wherever no other line has those minutes.
- They also lose any fee for those minutes of work, from any session and whatever its notice, if its release was told at or before the pull-out. A release that's told later counts as usual.
- A lost release is listed as "pulled out" even if it had no fee anyway.
- All their other fees and wasted fares stand. That includes a fee for time that only made up the lost call-out's minimum or its last block, even from the same session.

**How a session went**
- `held` is priced as a change to its times and team, but whatever it releases or calls off has no notice. So someone who's called off by it gets a wasted fare, unless their travel notice is 0.
- When releases are compared with pull-outs, it counts as told at its end.
- It may alter time that has passed, whenever the session's last change was told. Its times have to share a minute with the booked ones, and it needs at least one interpreter.
- With no team named, everyone who didn't pull out was there throughout, however short it turned out.
- It's final, and no alternative may have one.
- It alone may have one interpreter for longer than the limit. They're paid as usual, and the session has a warning. Warnings are in order of start and then of name, by character code, so "Quiz" comes before "class".

**Money and time**
- Each interpreter's fees are added up exactly and rounded once, with half a penny going up. A line may be a penny from its own rounded price, so that the lines add up.
- A rate or a fare can be up to £100,000, and times run from 1970 to 9999, which keeps the arithmetic exact.
- A call-out that would run off the end of that calendar starts earlier instead. A session is refused if its whole blocks are longer than the calendar itself.
- A local time that's skipped or repeated when the clocks change is refused, unless it has an offset.
- `-00:00` is a wrong offset however it's spelled, so the range "23:00-00:00" is refused.
- An ending that isn't an offset at all, as in "22:00-24:00" or "09:00 - 10:00", is refused as not being a time.

**The library**
- It's imported from this project's src/. It isn't a package, so `stet add` refuses it.
