// These tests run the real main on a simulated machine. The club's examples of each rule are in
// examples/, and use the helpers here.
import server/scenarios { CommandResult, run_command }

const demo: [u8] = embed "../demo/club.json"
const demo_report: [u8] = embed "../demo/club.txt"
const readme: [u8] = embed "../README.md"

// Runs the command on a file that's given as its standard input.
pub fn run_on(file: Str) -> CommandResult {
  var result = CommandResult {}
  scenarios.run(main, autostart: false, () => { result = run_command("", input: file) })
  result
}

// Returns what the command would print for a file, without starting a machine.
pub fn report_on(file: Str) -> Text { price(file) }

pub fn refusal(message: Str) -> CommandResult {
  CommandResult { exit_code: 1, stderr: "bookings: {message}\n" }
}

// Runs the command on the demo's file, with one piece of it rewritten.
fn run_edited(piece: Str, replacement: Str) -> CommandResult {
  run_on(demo.utf8_lossy().replace(piece, replacement))
}

fn demo_result() -> CommandResult { CommandResult { stdout: demo_report.utf8_lossy() } }

// Returns the README's first block of code in this language.
fn readme_block(language: Str) -> Text {
  text = readme.utf8_lossy()
  rest = text.cut_text("```{language}\n").1 else panic("the README has such a block")
  rest.cut_text("```").0
}

test "the README's file prints the README's report" with scenarios {
  expect run_on(readme_block("json")) == CommandResult { stdout: readme_block("text") }
}

test "the demo is priced from a file or from standard input" with scenarios {
  scenarios.run(main, autostart: false, files: [("club.json", demo)], () => {
    expect run_command("club.json") == demo_result()
    expect run_command("-", input: demo) == demo_result()
  })
}

test "an empty list of pull-outs is the same as none" with scenarios {
  expect run_edited(`"told":`, `"pulled_out": [], "told":`) == demo_result()
}

test "a block of one minute is the same as none" with scenarios {
  expect run_edited(`"travel":`, `"billing_block_minutes": 1, "travel":`) == demo_result()
}

test "a file that can't be read has its own exit code" with scenarios {
  scenarios.run(main, autostart: false, () => {
    expect run_command("missing")
      == CommandResult { exit_code: 2, stderr: "bookings: \"missing\": no such file or folder\n" }
  })
}

test "a mistake in the file is explained, and nothing is priced" with scenarios {
  expect run_edited(`["Ailsa", "Ben"]`, `["Ailsa"]`) == refusal("AGM needs 2 interpreters")
  expect run_edited("15:00", "13:00") == refusal("Ben has other work during AGM")
  expect run_edited("2027-03-01 09:00", "March")
    == refusal(`"March" isn't a time such as 2027-03-09 18:30`)
  expect run_edited(`"percent": 50`, `"percent": 150`)
    == refusal(`"interpreters[0].notice[1].percent": must be 0 to 100`)
}

// The alternative that cancels the AGM is told on the 10th, and the diary's last change on the 1st.
test "an alternative that was told at an impossible time says why" with scenarios {
  cancel = `"cancel", "session": "AGM", "told": `
  told_at = cancel + `"2027-03-10 09:00"`
  expect run_edited(told_at, cancel + `"2027-03-01 08:59"`).stdout
    .lines()
    .has("Cancel: not possible, as the changes to AGM aren't in the order that they were told")
  expect run_edited(told_at, cancel + `"2027-03-13 10:01"`).stdout
    .lines()
    .has("Cancel: not possible, as the change to AGM would alter time that has already passed")
}

test "a name can't add a line to the report" with scenarios {
  forged = run_edited(each("Ben", "AGM", "Cancel"), `x\nCara is owed £9`).stdout
  expect forged.lines().size == demo_report.utf8_lossy().lines().size
}
