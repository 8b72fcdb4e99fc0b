#!/usr/bin/env python3
# Prices three histories of ten years of daily meetings with the built program, $PROGRAM, and checks
# each report's totals and warnings.
import datetime, difflib, json, os, subprocess, sys

DAYS = range(3650)
PAIR = ["Ailsa", "Ben"]

# £60 an hour is £1 a minute, so a day's pay is easy to work out.
TERMS = {"hourly_rate": 60, "notice": [{"under_hours": 168, "percent": 50}], "travel": 10}


def at(day, time):
    return f"{datetime.date(2027, 1, 1) + datetime.timedelta(day)} {time}Z"


def event(kind, day, start, end, **fields):
    return {"type": kind, "from": at(day, start), "to": at(day, end), **fields}


def cancel(session, day, told):
    return {"type": "cancel", "session": session, "told": at(day, told)}


def check(events_on, expected, own_terms={}, alternatives=[]):
    club = {
        "solo_limit_minutes": 120,
        "interpreters": [{"name": name, **TERMS, **own_terms.get(name, {})} for name in PAIR],
        "events": [each for day in DAYS for each in events_on(day, f"Day {day}")],
        "alternatives": alternatives,
    }
    with open("club.json", "w") as file:
        json.dump(club, file)

    report = subprocess.check_output([os.environ["PROGRAM"], "club.json"], encoding="utf-8")
    headings = [line for line in report.splitlines() if not line.startswith("    ")]
    if headings != expected:
        difference = difflib.unified_diff(expected, headings, "expected", "printed", lineterm="")
        sys.exit("\n".join([f"{events_on.__name__}: the report is wrong", *difference]))


# Each meeting is shortened, and Ben partly fills the time that he's released from.
def shortened(day, meeting):
    return [
        event("book", day, "10:00", "14:00", session=meeting, team=PAIR),
        event("change", day, "10:00", "12:00", session=meeting, told=at(day, "08:00")),
        event("other_work", day, "13:00", "15:00", interpreter="Ben"),
    ]


# Each day, Ailsa is owed 120 + 60 + 10, and Ben 90. Closing saves half of her work, and her fare.
check(
    shortened,
    alternatives=[{"name": "Close", "events": [cancel(f"Day {day}", day, "09:00") for day in DAYS]}],
    expected=[
        "As things stand: £1,022,000.00",
        "  Ailsa is owed £693,500.00",
        "  Ben is owed £328,500.00",
        "",
        "Close: £766,500.00, £255,500.00 less",
        "  Ailsa is owed £438,000.00",
    ],
)


# Each meeting starts ten minutes late.
def late_start(day, meeting):
    return [
        event("book", day, "10:00", "13:00", session=meeting, team=PAIR),
        event("held", day, "10:10", "13:00", session=meeting),
    ]


# Each day, Ailsa is owed 180 + 10 and Ben 1,440 + 10, just as if the meeting had started on time.
check(
    late_start,
    own_terms={"Ailsa": {"billing_block_minutes": 60}, "Ben": {"billing_block_minutes": 1440}},
    expected=[
        "As things stand: £5,986,000.00",
        "  Ailsa is owed £693,500.00",
        "  Ben is owed £5,292,500.00",
    ],
)


# A class is canceled and a meeting takes its time, but Ben doesn't come, and Ailsa does it alone.
def ben_absent(day, meeting):
    return [
        event("book", day, "13:00", "15:00", session=f"Class {day}", team=["Ben"]),
        cancel(f"Class {day}", day, "08:00"),
        event("book", day, "10:00", "14:00", session=meeting, team=PAIR),
        event("held", day, "10:00", "13:00", session=meeting, pulled_out=["Ben"]),
    ]


# Each day, Ailsa is owed 180 + 30 + 10. Ben keeps the 30 for the last hour of the class.
check(
    ben_absent,
    expected=[
        "As things stand: £912,500.00",
        *[f"  Warning: Day {day} ran for 3h with one interpreter" for day in DAYS],
        "  Ailsa is owed £803,000.00",
        "  Ben is owed £109,500.00",
    ],
)
