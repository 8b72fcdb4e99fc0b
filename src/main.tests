// These tests run the real main on a simulated machine.
import server/scenarios { CommandResult, run_command }

const demo: [u8] = embed "../demo/club.json"
const demo_report: [u8] = embed "../demo/club.txt"

fn with_demo(scene: fn()) {
  scenarios.run(main, autostart: false, files: [("club.json", demo.utf8_lossy())], scene)
}

// Runs the command on the demo's file, with one piece of it rewritten.
fn run_edited(piece: Str, replacement: Str) -> CommandResult {
  run_command("", input: demo.utf8_lossy().replace(piece, replacement))
}

// Runs the command on a file that's given as its standard input.
pub fn run_on(file: Str) -> CommandResult {
  var result = CommandResult {}
  scenarios.run(main, autostart: false, () => { result = run_command("", input: file) })
  result
}

// Returns what the command would print for a file, without starting a machine.
pub fn report_on(file: Str) -> Text { price(file) }

pub fn refusal(message: Str) -> CommandResult {
  CommandResult { exit_code: 1, stderr: "bookings: {message}\n" }
}

test "the demo is priced from a file or from standard input" with scenarios {
  with_demo(() => {
    expected = CommandResult { stdout: demo_report.utf8_lossy() }
    expect run_command("club.json") == expected
    expect run_command("-", input: demo.utf8_lossy()) == expected
  })
}

test "a mistake in the file is explained, and nothing is priced" with scenarios {
  with_demo(() => {
    expect run_edited(`["Ailsa", "Ben"]`, `["Ailsa"]`) == refusal("AGM needs 2 interpreters")
    expect run_edited("15:00", "13:00") == refusal("Ben has other work during AGM")
    expect run_edited("2027-03-01 09:00", "March")
      == refusal(`"March" isn't a time such as 2027-03-09 18:30`)
    expect run_edited(`"percent": 50`, `"percent": 150`)
      == refusal(`"interpreters[0].notice[1].percent": must be 0 to 100`)
  })
}

// The alternative that cancels the AGM is told on the 10th, and the diary's last change on the 1st.
test "an alternative that was told at an impossible time says why" with scenarios {
  with_demo(() => {
    cancel = `"cancel", "session": "AGM", "told": `
    told_at = cancel + `"2027-03-10 09:00"`
    expect run_edited(told_at, cancel + `"2027-03-01 08:59"`).stdout
      .lines()
      .has("Cancel: not possible, as the changes to AGM aren't in the order that they were told")
    expect run_edited(told_at, cancel + `"2027-03-13 10:01"`).stdout
      .lines()
      .has("Cancel: not possible, as the change to AGM would alter time that has already passed")
  })
}

test "a file that can't be read has its own exit code" with scenarios {
  with_demo(() => {
    expect run_command("missing")
      == CommandResult { exit_code: 2, stderr: "bookings: \"missing\": no such file or folder\n" }
  })
}

test "a name can't add a line to the report" with scenarios {
  with_demo(() => {
    forged = run_edited(each("Ben", "AGM", "Cancel"), `x\nCara is owed £9`).stdout
    expect forged.lines().size == demo_report.utf8_lossy().lines().size
  })
}

// The rest are the club's own examples. These helpers put a session on 13 March 2027.

// Ailsa's terms are the demo's, apart from her travel notice.
fn ailsa(travel_notice_hours: Int) -> Text {
  """
    \{"name": "Ailsa", "hourly_rate": 48, "minimum_call_out_minutes": 180,
     "notice": [\{"under_hours": 168, "percent": 100}, \{"under_hours": 336, "percent": 50}],
     "travel": 12.5, "travel_notice_hours": {travel_notice_hours}}
    """
}

const ben = """
  \{"name": "Ben", "hourly_rate": 42, "minimum_call_out_minutes": 120, "travel": 6.8,
   "notice": [\{"under_hours": 48, "percent": 100}, \{"under_hours": 336, "percent": 50}]}
  """

const cara = """
  \{"name": "Cara", "hourly_rate": 45, "minimum_call_out_minutes": 120, "travel": 9,
   "notice": [\{"under_hours": 72, "percent": 100}], "travel_notice_hours": 2}
  """

fn times(from: Str, to: Str) -> Text {
  "\"from\": \"2027-03-13 {from}\", \"to\": \"2027-03-13 {to}\""
}

fn book(session: Str, from: Str, to: Str, team: Str = `["Ailsa"]`) -> Text {
  "\{\"type\": \"book\", \"session\": \"{session}\", {times(from, to)}, \"team\": {team}}"
}

fn cancel(session: Str, told: Str) -> Text {
  "\{\"type\": \"cancel\", \"session\": \"{session}\", \"told\": \"{told}\"}"
}

fn change(session: Str, from: Str, to: Str, told: Str) -> Text {
  "\{\"type\": \"change\", \"session\": \"{session}\", {times(from, to)}, \"told\": \"{told}\"}"
}

fn held(session: Str, from: Str, to: Str) -> Text {
  "\{\"type\": \"held\", \"session\": \"{session}\", {times(from, to)}}"
}

// Adds fields to an event or an interpreter.
fn plus(object: Str, fields: Str) -> Text { "{object.trim_suffix("}")}, {fields}}" }

fn alternative(name: Str, events: [Text]) -> Text {
  "\{\"name\": \"{name}\", \"events\": [{events.join(", ")}]}"
}

fn club_file(
  interpreters: [Text],
  events: [Text],
  alternatives: [Text] = [],
  solo_limit: Int = 120,
) -> Text {
  """
    \{"solo_limit_minutes": {solo_limit}, "interpreters": [{interpreters.join(", ")}],
     "events": [{events.join(", ")}], "alternatives": [{alternatives.join(", ")}]}
    """
}

test "a pull-out loses a fee that was told before it, and not one that's told after" {
  file = club_file(
    [ben],
    [
      book("Class", "10:00", "11:00", team: `["Ben"]`),
      plus(cancel("Class", "2027-03-12 18:00"), `"pulled_out": ["Ben"]`),
      book("Quiz", "10:00", "12:00", team: `["Ben"]`),
      cancel("Quiz", "2027-03-12 09:00"),
    ],
    [
      alternative("Book him again, then cancel", [
        book("Talk", "10:30", "11:00", team: `["Ben"]`),
        cancel("Talk", "2027-03-13 08:30"),
      ]),
    ],
  )

  expect price(file) == """
    As things stand: £42.00
      Ben is owed £42.00
        Sat 13 Mar 2027 10:00 to 11:00  Class  pulled out              1h    0%   £0.00
        Sat 13 Mar 2027 11:00 to 12:00  Quiz   released, 1d 1h notice  1h  100%  £42.00

    Book him again, then cancel: £84.00, £42.00 more
      Ben is owed £84.00
        Sat 13 Mar 2027 10:00 to 10:30  Class  pulled out           30m    0%   £0.00
        Sat 13 Mar 2027 10:30 to 12:30  Talk   released, 2h notice   2h  100%  £84.00

    """
}

// Runs the command on a booking of Ailsa and Ben for the AGM, from 10:00 to 14:00, and these
// events.
fn run_after_agm(events: [Text]) -> CommandResult {
  agm = book("AGM", "10:00", "14:00", team: `["Ailsa", "Ben"]`)
  run_command("", input: club_file([ailsa(travel_notice_hours: 3), ben], [agm] + events))
}

test "someone who pulls out can't be named in the team" with scenarios {
  unchanged = change("AGM", "10:00", "14:00", "2027-03-12 09:00")
  with_demo(() => {
    expect run_after_agm([plus(unchanged, `"team": ["Ailsa", "Ben"], "pulled_out": ["Ben"]`)])
      == refusal("Ben can't both pull out of AGM and be in its team")
  })
}

test "an empty list of pull-outs is the same as none" with scenarios {
  with_demo(() => {
    expect run_edited(`"told":`, `"pulled_out": [], "told":`)
      == CommandResult { stdout: demo_report.utf8_lossy() }
  })
}

test "each way to cope with a pull-out is priced, or isn't possible" {
  (told, ailsa_out) = ("2027-03-13 09:00", `"pulled_out": ["Ailsa"]`)
  without_ailsa = plus(change("AGM", "10:00", "14:00", told), ailsa_out)
  file = club_file(
    [ailsa(travel_notice_hours: 3), ben, cara],
    [book("AGM", "10:00", "14:00", team: `["Ailsa", "Ben"]`)],
    [
      alternative("Cara covers", [plus(without_ailsa, `"team": ["Cara", "Ben"]`)]),
      alternative("Finish at noon", [plus(change("AGM", "10:00", "12:00", told), ailsa_out)]),
      alternative("Cancel", [plus(cancel("AGM", told), ailsa_out)]),
      alternative("Ben alone", [without_ailsa]),
      alternative("Ben alone anyway", [plus(held("AGM", "10:00", "14:00"), ailsa_out)]),
    ],
  )

  expect price(file) == """
    As things stand: £379.30
      Ailsa is owed £204.50
        Sat 13 Mar 2027 10:00 to 14:00  AGM  working  4h  100%  £192.00
        Sat 13 Mar 2027 10:00           AGM  travel              £12.50
      Ben is owed £174.80
        Sat 13 Mar 2027 10:00 to 14:00  AGM  working  4h  100%  £168.00
        Sat 13 Mar 2027 10:00           AGM  travel               £6.80
      Cara is owed £0.00

    Cara covers: £363.80, £15.50 less
      Ailsa is owed £0.00
        Sat 13 Mar 2027 10:00 to 14:00  AGM  pulled out  4h  0%  £0.00
      Cara is owed £189.00
        Sat 13 Mar 2027 10:00 to 14:00  AGM  working  4h  100%  £180.00
        Sat 13 Mar 2027 10:00           AGM  travel               £9.00

    Finish at noon: £174.80, £204.50 less
      Ailsa is owed £0.00
        Sat 13 Mar 2027 10:00 to 14:00  AGM  pulled out  4h  0%  £0.00
      Ben is owed £174.80
        Sat 13 Mar 2027 10:00 to 12:00  AGM  working              2h  100%  £84.00
        Sat 13 Mar 2027 12:00 to 14:00  AGM  released, 3h notice  2h  100%  £84.00
        Sat 13 Mar 2027 10:00           AGM  travel                          £6.80

    Cancel: £168.00, £211.30 less
      Ailsa is owed £0.00
        Sat 13 Mar 2027 10:00 to 14:00  AGM  pulled out  4h  0%  £0.00
      Ben is owed £168.00
        Sat 13 Mar 2027 10:00 to 14:00  AGM  released, 1h notice  4h  100%  £168.00

    Ben alone: not possible, as AGM needs 2 interpreters

    Ben alone anyway: not possible, as only what has happened can be recorded as held

    """
}

test "a block of one minute is the same as none" with scenarios {
  with_demo(() => {
    expect run_edited(`"travel":`, `"billing_block_minutes": 1, "travel":`)
      == CommandResult { stdout: demo_report.utf8_lossy() }
  })
}

// Ailsa and Ben are booked from 10:00 to 16:00, and Cara takes over from him at 13:00.
fn with_ben_taken_ill(events: [Text]) -> Text {
  agm = book("AGM", "10:00", "16:00", team: `["Ailsa", "Ben"]`)
  club_file([ailsa(travel_notice_hours: 3), ben, cara], [agm] + events)
}

const taken_ill = "2027-03-13 13:00"
const cara_for_ben = `"team": ["Ailsa", "Cara"], "pulled_out": ["Ben"]`

test "a pull-out partway through is refused with advice" with scenarios {
  file = with_ben_taken_ill([plus(change("AGM", "10:00", "16:00", taken_ill), cara_for_ben)])
  with_demo(() => {
    expect run_command("", input: file) == refusal(
      "the change to AGM would alter time that has already passed. If someone left partway, end "
        + "the session then, book the rest for the same team, and have them pull out of that"
    )
  })
}

test "following that advice pays each of them for their own part" {
  file = with_ben_taken_ill([
    change("AGM", "10:00", "13:00", taken_ill),
    book("Rest", "13:00", "16:00", team: `["Ailsa", "Ben"]`),
    plus(change("Rest", "13:00", "16:00", taken_ill), cara_for_ben),
  ])

  expect price(file) == """
    As things stand: £589.80
      Ailsa is owed £313.00
        Sat 13 Mar 2027 10:00 to 13:00  AGM   working  3h  100%  £144.00
        Sat 13 Mar 2027 13:00 to 16:00  Rest  working  3h  100%  £144.00
        Sat 13 Mar 2027 10:00           AGM   travel              £12.50
        Sat 13 Mar 2027 13:00           Rest  travel              £12.50
      Ben is owed £132.80
        Sat 13 Mar 2027 10:00 to 13:00  AGM   working     3h  100%  £126.00
        Sat 13 Mar 2027 13:00 to 16:00  Rest  pulled out  3h    0%    £0.00
        Sat 13 Mar 2027 10:00           AGM   travel                  £6.80
      Cara is owed £144.00
        Sat 13 Mar 2027 13:00 to 16:00  Rest  working  3h  100%  £135.00
        Sat 13 Mar 2027 13:00           Rest  travel               £9.00

    """
}

test "a pull-out from a held session means that they did none of it" {
  file = with_ben_taken_ill([plus(held("AGM", "10:00", "16:00"), cara_for_ben)])
  expect price(file).lines().has("  Ben is owed £0.00")
}
