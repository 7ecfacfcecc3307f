// These tests run the real main on a simulated machine.
import server/scenarios { CommandResult, run_command, start_command }

const one_basin = `
  {"stretches": [{"name": "creek", "capacity": [3], "travel_hours": 1}],
   "basins": [{"name": "Ash", "capacity": 10, "storage": 9, "outlet_limit": 4, "inflow": [6],
               "into": "creek", "travel_hours": 2}]}
  `

fn with_tool(scene: fn()) {
  scenarios.run(main, autostart: false, files: [("in", one_basin)], scene)
}

test "a scenario is read from a file or from standard input" with scenarios {
  with_tool(() => {
    from_file = run_command("in")
    expect from_file.exit_code == 0
    expect from_file.stdout.starts_with("Draft releases\nHour  Ash\n   0    3\n")
    expect run_command("", input: one_basin) == from_file
  })
}

test "--json prints the whole plan" with scenarios {
  stdout =
    `{"schedules":[{"basin":"Ash","steps":[{"inflow":6,"release":3,"spill":2,"storage":10}]}],`
      + `"spills":[{"hour":0,"basin":"Ash","volume":2}],`
      + `"floods":[{"hour":2,"stretch":"creek","volume":2}]}`
      + "\n"
  with_tool(() => { expect run_command("--json in") == CommandResult { stdout } })
}

test "a bad scenario exits with 1, and a file that can't be read with 2" with scenarios {
  with_tool(() => {
    expect run_command("", input: one_basin.replace("[6]", "[-6]")) == CommandResult {
      exit_code: 1,
      stderr: "drain: \"basins[0].inflow[0]\": can't be negative\n",
    }

    expect run_command("", input: one_basin.replace(`"into": "creek"`, `"into": "sea"`))
      == CommandResult { exit_code: 1, stderr: "drain: no stretch is named sea\n" }
    expect run_command("x")
      == CommandResult { exit_code: 2, stderr: "drain: \"x\": no such file or folder\n" }
  })
}

// Changes one byte of a valid input, or truncates the input there.
test "damaged input gets a plan or a refusal, and never a panic" (position: u16, new_byte: u8?) {
  var input = copy one_basin.bytes
  index = Int(position) % input.size
  if new_byte is some(byte) { input[index] = byte } else { input.truncate(index) }
  district = District(drain.read_scenario(input)) catch _ { return }
  expect drain.tables(district, drain.plan(district)).starts_with("Draft releases\n")
}

test "a reader that goes away ends the tool with 141" with scenarios {
  with_tool(() => {
    process = start_command("in")
    process.close_output()
    expect process.wait_for_exit(1m) == 141
  })
}
