// These tests run the real main on a simulated machine.
import server/scenarios { CommandResult, run_command }

const example: [u8] = embed "../examples/shaft.json"
const example_report: [u8] = embed "../examples/shaft.txt"
const rerouted: [u8] = embed "../examples/rerouted.json"
const rerouted_report: [u8] = embed "../examples/rerouted.txt"
const measured: [u8] = embed "../examples/measured.json"
const measured_report: [u8] = embed "../examples/measured.txt"

fn example_text() -> Str { example.utf8() else panic("the example is UTF-8") }

fn with_tool(scene: fn()) {
  scenarios.run(main, autostart: false, files: [("shaft.json", example_text())], scene)
}

// Runs the command on the example with some text replaced, and returns why it's refused.
fn refusal(from: Str, to: Str) -> Text {
  ran = run_command("", input: example_text().replace(from, to))
  expect ran.exit_code == 1 and ran.stdout.is_empty()
  ran.stderr
}

test "the example is quoted from a file or from standard input" with scenarios {
  with_tool(() => {
    ran = run_command("--json shaft.json")
    expect ran == run_command("--json", input: example_text())

    quote = json.decode_strict<revision.Quote>(ran.stdout)
    expect quote.parts == revision.Tally { usable: 30, rework: 25, scrap: 13 }
    expect quote.replacements == revision.Replacements { charged: 10, free: 3 }
    expect quote.price.total == 640 and quote.price.minutes == 332.5
  })
}

test "the example's report" with scenarios {
  with_tool(() => {
    expect run_command("shaft.json").stdout.bytes == example_report
  })
}

test "the JSON says how many extra runs each operation gets" {
  job = example_text()
    .replace(`"leaves": 0.3`, `"leaves": 0.3, "max_removal": 5`)
    .replace(`"nominal": 40, "upper": -0.009`, `"nominal": 34, "upper": -0.009`)
  quote = json.parse(quote_for(job, as_json: true))
  rework = quote.at("groups").item(1).at("verdict")
  expect rework.at("operations").tree().json() == "[20,30]"
  expect rework.at("extra_runs").tree().json()
    == `[{"operation":20,"runs":2},{"operation":30,"runs":1}]`

  turning = quote.at("price").at("lines").item(1)
  expect turning.at("reworked").int() == 50 and turning.at("rework_runs").int() == 100
}

test "the report on the example that changes the route" {
  expect quote_for(rerouted, as_json: false).bytes == rerouted_report
}

test "the JSON says what a changed route means for each group and line" {
  quote = json.parse(quote_for(rerouted, as_json: true))
  groups = quote.at("groups")
  expect quote.at("unstarted").int() == 10
  expect groups.item(0).at("keeps").tree().json() == "[50]"
  expect groups.item(1).at("verdict").at("goes_back_for").tree().json() == "[25]"
  expect groups.item(2).at("verdict").at("ruled_out").tree().json()
    == `[{"operation":25,"name":"Mill"}]`

  lines = quote.at("price").at("lines")
  expect lines.item(2).at("planned_runs").int() == 70 and lines.item(2).at("saved_runs").int() == 0
  expect lines.item(5).at("planned_runs").int() == 0 and lines.item(5).at("saved_runs").int() == 20
}

test "the report and the JSON on the example with measured stock" {
  expect quote_for(measured, as_json: false).bytes == measured_report

  quote = json.parse(quote_for(measured, as_json: true))
  lean = quote.at("groups").item(1).at("verdict")
  expect lean.at("faults").item(0).at("misfit").at("size").tree().json()
    == `{"min":40.2840,"max":40.2939}`
  expect lean.at("faults").item(0).at("stock_needed").tree().json() == "0.1000"
  expect lean.at("is_worth_measuring").tree().json() == "false"
  expect quote.at("groups").item(2).at("verdict").at("is_worth_measuring").tree().json() == "true"
}

test "a bad job exits with 1, and says where the mistake is" with scenarios {
  with_tool(() => {
    expect refusal(`"after": 30`, `"after": 35`)
      == "change-quote: group 2: no operation has that number\n"
    expect refusal(`"rejects": 1`, `"reject": 1`).contains("groups[1]")
    expect refusal(`"good": 20`, `"good": -20`).contains("groups[1].good")
    expect refusal(`"part_cost": 12`, `"part_cost": 12.005`).contains("operations[1].part_cost")
    expect refusal("-0.025", "0.025").contains("the lower deviation is above the upper one")
    expect refusal("10.09", "10.01").contains("min is above max")
    expect refusal(`"good": 10`, `"good": 9000000000000000000`).contains("too large to add up")
  })
}

test "a negative nominal size exits with 1, even for a position" with scenarios {
  with_tool(() => {
    expect refusal(`"nominal": 25, "upper": 0.2`, `"nominal": -25, "upper": 0.2`)
      .contains("dimensions[2].new.nominal")
  })
}

test "a wrong hole exits with 1, and says where and why" with scenarios {
  with_tool(() => {
    expect refusal(`"name": "pitch"`, `"name": "pitch", "hole": "neck"`)
      == "change-quote: dimension pitch, hole neck: no dimension has that name\n"
    expect refusal(`"name": "pitch"`, `"name": "pitch", "hole": "journal"`)
      == "change-quote: dimension pitch, hole journal: a position's hole has to be an inner dimension\n"
    expect refusal(`"name": "journal"`, `"name": "journal", "hole": "bore"`)
      == "change-quote: dimension journal, hole bore: only a position can have a hole\n"
    expect refusal(`"nominal": 10.05`, `"nominal": 0`)
      == "change-quote: dimension bore: an inner size of 0 means that there's no hole, so its deviations have to be 0\n"
    expect refusal(
      "-0.2},\n     \"cuts\": [\{\"operation\": 30",
      `-0.2}, "hole": "bore", "cuts": [{"operation": 50`,
    )
      == "change-quote: dimension pitch, operation 50: a position's first cut can't come after the first cut of its hole\n"
  })
}

test "a wrong route or count of unstarted parts exits with 1, and says where and why"
    with scenarios {
  with_tool(() => {
    expect refusal(`"name": "Harden"`, `"name": "Harden", "route": "dropped"`)
      == "change-quote: operation 40: hardening can't be added or dropped\n"
    expect refusal(`"name": "Drill"`, `"name": "Drill", "route": "dropped"`)
      == "change-quote: dimension bore: no operation on the new drawing's route cuts it\n"
    expect refusal(`"name": "Drill"`, `"name": "Drill", "route": "new"`)
      .contains("operations[2].route")
    expect refusal(`"groups"`, `"unstarted": -1, "groups"`).contains("unstarted")
  })
}

test "a size that's measured before its first cut exits with 1, and says where and why"
    with scenarios {
  with_tool(() => {
    why = "its first cut is still ahead, so it can't be measured yet"
    expect refusal(`"after": 20`, `"after": 10, "measured": {"journal": {"min": 45, "max": 45}}`)
      == "change-quote: group 1, measured journal: {why}\n"
    expect refusal(`"after": 20`, `"after": 20, "measured": {"bore": {"min": 0, "max": 0}}`)
      == "change-quote: group 1, measured bore: {why}\n"
  })
}

test "a size that the old drawing couldn't have used exits with 1, and says where and why"
    with scenarios {
  with_tool(() => {
    expect refusal(`"after": 30`, `"after": 30, "measured": {"journal": {"min": 40, "max": 40}}`)
      == "change-quote: group 2, measured journal: parts that can't be finished to the old drawing are rejects, and can't be charged for\n"
    expect refusal(`"after": 30`, `"after": 30, "measured": {"journal": {"min": 41, "max": 41}}`)
      == "change-quote: group 2, measured journal: even the old drawing would need an extra run, which can't be charged for\n"
    expect refusal(
      `"after": 40`,
      `"after": 40, "measured": {"journal": {"min": 40.6, "max": 40.6}}`,
    )
      == "change-quote: group 3, measured journal: the cuts ahead can't take enough off for either drawing, and the shop's oversize can't be charged for\n"
  })
}

test "a file that can't be read exits with 2" with scenarios {
  with_tool(() => {
    expect run_command("x")
      == CommandResult { exit_code: 2, stderr: "change-quote: \"x\": no such file or folder\n" }
  })
}

test "an unknown option exits with 2, and prints no quote" with scenarios {
  with_tool(() => {
    ran = run_command("--xml shaft.json")
    expect ran.exit_code == 2 and ran.stdout.is_empty() and ran.stderr.contains("unknown option")
  })
}

// Changes one byte of the example, or truncates it there.
test "a damaged job is quoted or refused, and never panics" (position: u16, new_byte: u8?) {
  var input = copy example
  index = Int(position) % input.size
  if new_byte is some(byte) { input[index] = byte } else { input.truncate(index) }
  _ = quote_for(input, as_json: false) catch _ { return }
}
