#!/bin/sh
# Prices ten years of daily meetings with the built program, $PROGRAM. Both interpreters bill in
# blocks, and each meeting starts ten minutes late.
set -eu

python3 - > blocks.json <<'END'
import datetime, json

def at(day, time):
    return f"{datetime.date(2027, 1, 1) + datetime.timedelta(day)} {time}Z"

terms = {"hourly_rate": 60, "notice": [{"under_hours": 168, "percent": 50}], "travel": 10}
events = []
for day in range(3650):
    meeting = {"session": f"Day {day}", "to": at(day, "13:00")}
    events += [
        {"type": "book", **meeting, "from": at(day, "10:00"), "team": ["Ailsa", "Ben"]},
        {"type": "held", **meeting, "from": at(day, "10:10")},
    ]

print(json.dumps({
    "solo_limit_minutes": 120,
    "interpreters": [
        {"name": "Ailsa", **terms, "billing_block_minutes": 60},
        {"name": "Ben", **terms, "billing_block_minutes": 1440},
    ],
    "events": events,
}))
END

"$PROGRAM" blocks.json > blocks_report

# Each day, Ailsa is owed 180 + 10 and Ben 1,440 + 10, just as if the meeting had started on time.
cat > blocks_expected <<'END'
As things stand: £5,986,000.00
  Ailsa is owed £693,500.00
  Ben is owed £5,292,500.00
END
grep -v '^    ' blocks_report | diff blocks_expected -
