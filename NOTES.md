# Notes

## Open questions
SPEC.md is a brief, so these were decided without the club. All but the last change what somebody is paid.

1. **Is the rule for two people the club's, or each interpreter's?** It's taken to be one rule for the whole club: a session longer than a given number of minutes needs two throughout.
2. **Does other work cancel the fee if it pays less?** It does here. A released minute that's filled costs the club nothing, whatever the other client pays.
3. **Is notice counted in working days?** No. It's the time that really passes, weekends and holidays included, from when the interpreter is told until the released stretch would have begun.
4. **Do two sessions in a row make one visit?** No. Each has its own travel and its own minimum call-out, though a minute that's in both call-outs is paid once.
5. **Does a wasted trip's fare come back when the session that took its place shrinks?** Not here. Say that a 10:00 meeting is called off too late, a class is booked for 11:00 to 17:00 instead, and the class is then cut to start at 15:00. The interpreter may make two journeys, but a second fare could make the shorter class cost more, which rule 6 forbids. So rule 6 wins, as the last two lines under Travel say. For the same reason, an interpreter with two wasted trips loses one fare for good if a session is booked across both and then canceled.
6. **Should every trip that's called off too late be paid?** Here it isn't if the club has another call-out at that time, so fares can depend on the order in which different sessions' events are listed. Take one-hour sessions at 10:00, 11:00 and 12:00 with a two-hour minimum, all canceled too late at once. That's two fares if the middle one is listed first, and otherwise one. Paying for every late trip would end this and question 5, but would sometimes pay twice for one journey.
7. **Is a stretch's notice counted to its start, or to each of its minutes?** To its start, so one piece of news can be made cheaper by entering it as two. At £60 an hour, with the whole fee due under 24 hours, canceling 10:00 to 16:00 with 23 hours' notice costs £360. Shortening it to start at 11:00, and canceling that in the same minute, costs £60. Counting to each minute would make both £60, and joining what's released at one time would make both £360.
8. **How far can a session move and still be the same visit?** Here, for as long as its minimum can be stretched back to touch the old one. With a three-hour minimum, moving 10:00 to 11:00 at the last moment to start at 14:30 pays four hours and one fare, and nothing for 11:00 to 12:30, which was held. Moving it to 15:00 pays six hours and two fares. The club might rather treat both as called off.
9. **Does the rule for two people cover overruns, and sessions in a row?** Here it's about one session at a time. One interpreter can be booked for three two-hour sessions with no break under a two-hour limit. But a session with one interpreter that has begun can't be recorded as running past the limit, even with a second one named. The extra time has to be a new session, with its own minimum and fare.
10. **Does the library have to work in other projects?** Here it's imported from this project's src/, and `stet add` refuses it. Making it a package would move files, but change no price.

## Rules that must always hold
1. The club never pays both a cancellation fee and a working fee for the same interpreter's minute. No minute is paid twice in any other way either.
2. A change never leaves a session with fewer interpreters than its length requires.
3. Each released stretch is charged by the notice given for that stretch.
4. An interpreter is paid in full for every minute that they work, and for their minimum call-out.
5. The club pays no fee for released time that's filled with other work.
6. Canceling or shortening a session never costs more than going ahead with it.
7. Nobody is booked to be in two places at once.

## Other rules
**Notice**
- A stretch is an unbroken run of minutes that one change releases from one interpreter. Trimming both ends of a session makes two.
- Notice of exactly a band's length is outside that band.
- Terms under which less notice would cost less are refused as a mistake.
- If a minute is released, booked again and released again, it's charged once, by the shorter notice.

**Minimum call-outs**
- A short session is paid as if it ran on to the minimum. After a change, the minimum is made up first from time that the session was already holding, even if that's before its new start.
- If an interpreter is called off, or moved so far that the old and new call-outs don't overlap, the fee is on the whole old call-out, and not just its work.
- If the call-outs do overlap, only the work that's given up is released. Time that just made up the old minimum has no fee, since the new one is paid in full.
- Other work never reduces a minimum call-out, and may overlap the part that isn't worked.

**Teams**
- If a change names no team, and takes a session from needing two interpreters to needing one, the last in its team is released. To keep both, or release the other, name the team.
- A change that makes a session too long for its team is refused. Nobody is called back automatically.
- Two interpreters whose names differ only in case or in spaces at the ends are refused. Elsewhere, names have to match exactly.

**Travel**
- A trip that's called off with less than the interpreter's travel notice is paid in full, even if they find other work, unless the club has another call-out for them at that time. If that one is then called off in good time, or moved off it, the trip is paid after all.
- Two trips that are called off too late, and whose call-outs overlap, are one journey. Only the one that was called off last is paid.
- If several call-outs have taken a trip's place, it isn't paid until the last of them has gone.
- A call-out that's called off leaves one fare at most: its own if it's too late, and otherwise that of the first trip whose place it alone had. Any other such trip is never paid.
- A call-out that has taken a trip's place keeps it when it's shortened, even if their times no longer meet, until it's called off.

**Changes**
- A change can't alter minutes that have passed. Once a session has begun, it keeps its team and only its end can move. Once it's over, it can't change.
- One session's changes have to be listed in the order that they were told.
- Different sessions' events are taken in the order that they're listed, whenever they were told. That can change a fare, but never a fee for time.
- Clashes are looked for after a whole list of events, so two sessions can swap places.

**Money and time**
- Each interpreter's fees are added up exactly and rounded once, with half a penny going up. A line may be a penny from its own rounded price, so that the lines add up.
- A rate or a fare can be up to £100,000, and times run from 1970 to 9999, which keeps the arithmetic exact.
- A local time that's skipped or repeated when the clocks change is refused, unless it has an offset.
