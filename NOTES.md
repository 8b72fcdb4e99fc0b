# Notes

## Rules that must always hold
1. No minute of an interpreter's is paid twice, so the club never pays both a cancellation fee and a working fee for one. Nor does it pay a fee for released time that's filled with other work, whatever the other client pays.
2. No booking, change or alternative leaves a session with fewer interpreters than its length requires, and every session that was held with too few has a warning.
3. Each released stretch is charged by the notice from when it was told to its own start, apart from a `held`, which gives none, and minutes whose fee the interpreter lost by pulling out.
4. Every call-out is exactly as long as the interpreter's minimum or their work rounded up to whole blocks, whichever is longer, and all of it is paid in full. With blocks of one minute, nothing is "rounded up".
5. Canceling or shortening a session never costs more than going ahead with it. Nor is an interpreter owed more after pulling out, or if their new work lies within their old call-out and their new call-out is no longer.
6. Nobody is booked to be in two places at once.
7. An interpreter gets one fare for each session that they're booked for, one for each trip that's called off too late, and no other.
8. What anyone is owed never depends on the order in which different sessions' events are listed.

## Other rules
**Notice**
- Notice is the time that really passes, weekends and holidays included. It runs to a stretch's start even if that's minimum or rounded-up time, and is "0m" once that start has passed.
- A stretch is an unbroken run of minutes that one change releases from one interpreter. Trimming both ends of a session makes two.
- Terms under which less notice would cost less are refused as a mistake.

**Call-outs**
- A call-out is called off if its interpreter is no longer needed, if the session moves to start at or after its end, or if it moves so much earlier that the old and new call-outs can't overlap. Each interpreter is judged by their own call-out.
- The fee for one that's called off is on the whole of it, and any new one is as for a new booking. Otherwise only the work that's given up is released, and the old minimum or rounded-up time has no fee.
- After a change that doesn't call it off, the minimum is made up first from the old call-out, even if that's before the new start.
- Blocks run on from the new start, unless the new work lies within the old call-out and its blocks are no longer than that. Then they stay inside it, and minutes that don't fit after the work go just before it, whatever the notice.
- Neither a minimum nor a fee is rounded up to blocks. If the blocks are longer than the minimum, all the extra minutes are "rounded up".
- Minimum and rounded-up time isn't work. It doesn't count towards needing two interpreters, and other work may overlap it without reducing it.
- Two sessions in a row are two visits, each with its own call-out. A minute that's in both is listed as work if it's worked in either, or else as "rounded up" rather than as a minimum. Between two of a kind, it's listed under the session whose work starts first.

**Teams**
- The limit for one interpreter is about one session at a time, so they can be booked for several in a row with no break.
- If a change names no team, has no pull-out, and takes a session that hasn't begun from needing two interpreters to needing one, the last in its team is released. To keep both, or release the other, name the team.
- Nobody is called back automatically, so a change that makes a session too long for its team is refused.
- Two interpreters whose names differ only in case or in spaces at the ends are refused. Elsewhere, names have to match exactly.

**Travel**
- Travel notice runs until the work was due. A wasted fare stands whatever else is booked, shortened or canceled, and even if the interpreter finds other work.
- Trips are listed by time. At the same time, "travel" comes first, and then wasted trips in the order of their events.

**Changes**
- A change can't alter minutes that have passed. Once a session has begun, it keeps its team and only its end can move, so one interpreter's overrun past the limit has to be recorded as `held`. Once it's over, only a `held` can alter it.
- One session's changes have to be listed in the order that they were told. Different sessions' events can be listed in any order.
- Clashes are looked for after a whole list of events, so two sessions can swap places.

**Pulling out**
- Whoever pulls out has to be in the session's team, be listed once, and not be in the event's team. Cover is paid as a new booking.
- The refusal of a pull-out that's told after the session's start and before its end advises splitting the session, unless the change has another mistake, such as a new start or too few left in the team.
- Their booked work is listed as "pulled out", at 0%, wherever no other line has those minutes. So is a release that they lost, even if it had no fee anyway.
- A release that they lost doesn't count as the shorter notice of a minute that's released twice.
- All their other fees and wasted fares stand. That includes a fee for time that only made up the lost call-out's minimum or its last block, even from the same session.

**How a session went**
- Someone who's called off by a `held` gets a wasted fare, unless their travel notice is 0.
- When releases are compared with pull-outs, a `held` counts as told at its end.
- It's accepted whenever the session's last change was told, and needs at least one interpreter.
- With no team named, everyone who didn't pull out was there throughout, however short it turned out.
- A warning doesn't change the exit code. Warnings are in order of start and then of name, by character code, so "Quiz" comes before "class".

**Money and time**
- Each interpreter's fees are added up exactly and rounded once, with half a penny going up. A line may be a penny from its own rounded price, so that the lines add up.
- A rate or a fare can be up to £100,000, and times run from 1970 to 9999, which keeps the arithmetic exact. A total that's too large to hold is refused.
- A call-out that would run off the end of that calendar starts earlier instead. A session is refused if its whole blocks are longer than the calendar itself.
- A local time that's skipped as the clocks go forward is refused, unless it has an offset. One that happens twice is printed with its offset.
- `-00:00` is a wrong offset however it's spelled, so the range "23:00-00:00" is refused. An ending that isn't an offset at all, as in "22:00-24:00" or "09:00 - 10:00", is refused as not being a time.
