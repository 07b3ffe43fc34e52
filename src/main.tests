// Runs the real main on a simulated machine. The tests here are of refusals that the commands
// share. The rest are in src/commands, with a file for each command or rule, and use these helpers.
import server/scenarios { CommandResult, read_file, run_command, write_file }
import ./samples

pub fn with_tool(scene: fn()) {
  scenarios.run(main, autostart: false, () => {
    write_file("pair.json", samples.pair)
    write_file("refinery.json", samples.refinery)
    scene()
  })
}

// Writes plant.json, which is the pair with a furnace that's never full, and with these fields too.
pub fn write_pair(edits: [(Str, Str)] = [], fields: Str = "") {
  roomy = samples.roomy_pair([(`"crews"`, "{fields} \"crews\"")])
  write_file("plant.json", samples.edited(roomy, edits))
}

// The same, but with a bypass on both units and no shutdown.
pub fn write_bypassed_pair(edits: [(Str, Str)] = [], fields: Str = "") {
  bypassed = [("false", "true"), (`{"first": "2027-03-31", "last": "2027-04-03"}`, "")]
  write_pair(bypassed + edits, fields)
}

// Returns the plant file's field, given each blackout's first and last day in 2027.
pub fn blackouts(spans: [(Str, Str)]) -> Text {
  listed = spans.map(((first, last)) => "\{\"first\": \"2027-{first}\", \"last\": \"2027-{last}\"}")
  "\"blackouts\": [{listed.join(", ")}],"
}

// Writes a calendar file.
pub fn write_rows(name: Str, rows: Str, columns: Str = "unit,first_day") {
  write_file(name, "{columns}\n{rows}")
}

pub fn failure(exit_code: Int, message: Str) -> CommandResult {
  CommandResult { exit_code, stderr: "descale: {message}\n" }
}

test "a plant that's missing, wrong or too extreme gets a message and no report" with scenarios {
  with_tool(() => {
    expect run_command("balance x") == failure(2, `"x": no such file or folder`)

    write_file("x", samples.edited(samples.pair, [(`["B", "A"]`, `["B", "Z"]`)]))
    expect run_command("balance x") == failure(1, "x: hot_streams[0].route: no unit is named Z")

    write_file("x", samples.edited(samples.pair, [("320", "1e308")]))
    expect run_command("balance x")
      == failure(1, "the heat can't be balanced with numbers this extreme")

    write_file("x", samples.edited(samples.pair, [(`_per_mwh": 30`, `_per_mwh": 1e300`)]))
    expect run_command("plan x") == failure(1, "the costs are too large to count")
  })
}

test "a unit that's on a route twice is refused" with scenarios {
  with_tool(() => {
    write_file("x", samples.edited(samples.pair, [(`["B", "A"]`, `["B", "A", "B"]`)]))
    expect run_command("balance x")
      == failure(1, "x: B must be on the hot streams' routes once, but is there 2 times")
  })
}

test "an option that's given twice is a wrong command, even with the same value" with scenarios {
  (command, option, first, second) = each(
    ("plan plant.json --save out.csv", "--booked", "a.csv", "b.csv"),
    ("plan plant.json --save out.csv", "--budget", "9000", "8000"),
    ("plan plant.json --save out.csv", "--interval", "20", "30"),
    ("plan plant.json --save out.csv", "--trials", "0", "8"),
    ("plan plant.json --save out.csv", "--seed", "1", "2"),
    ("plan plant.json", "--save", "out.csv", "other.csv"),
    ("plan plant.json", "--daily", "out.csv", "other.csv"),
    ("assess plant.json b.csv --daily out.csv", "--booked", "a.csv", "b.csv"),
    ("assess plant.json b.csv --interval 20 --daily out.csv", "--budget", "9000", "8000"),
    ("assess plant.json b.csv --daily out.csv", "--interval", "20", "30"),
    ("assess plant.json b.csv", "--daily", "out.csv", "other.csv"),
  )
  with_tool(() => {
    write_pair()
    write_rows("a.csv", "A,2027-03-31\n")
    write_rows("b.csv", "B,2027-03-10\n")
    for again in [" {second}", " {first}", "={first}"] {
      refused = run_command("{command} {option} {first} {option}{again}")
      expect refused.exit_code == 2 and refused.stdout == ""
      expect refused.stderr.contains("{option} was given twice")
      expect read_file("out.csv") is none and read_file("other.csv") is none
    }
  })
}
