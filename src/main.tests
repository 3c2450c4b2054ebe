// These tests run the real main on a simulated machine.
import server/scenarios { CommandResult, run_command, start_command, write_file }

const summer: Str = embed "../examples/summer.json"
const summer_plan: Str = embed "../test/examples/summer.txt"
const winter: Str = embed "../examples/winter.json"
const winter_plan: Str = embed "../test/examples/winter.txt"

// Each case is a job, NAME.json, and the page that it gets, NAME.txt.
const cases = embed "../test/cases/"

fn case_names() -> List<Text> {
  cases.filter_map(file => file.0.strip_suffix(".json").map(name => Text(name)))
}

fn case_file(name: Str) -> Text {
  (_, contents) = cases.first_where(file => file.0 == name) else panic("there's no {name}")
  contents.utf8() else panic("{name} isn't text")
}

fn with_tool(scene: fn()) {
  scenarios.run(main, autostart: false, files: [("summer.json", summer)], scene)
}

test "plans a job from a file or from standard input" with scenarios {
  with_tool(() => {
    expect run_command("summer.json") == CommandResult { stdout: summer_plan }
    expect run_command("", input: summer) == CommandResult { stdout: summer_plan }
  })
}

test "plans the winter example" with scenarios {
  with_tool(() => {
    expect run_command("", input: winter) == CommandResult { stdout: winter_plan }
  })
}

test "each job in test/cases gets its page and its exit code" with scenarios {
  set_time_limit(120s)
  name = each(case_names())
  page = case_file("{name}.txt")
  exit_code = if page.contains("\nLeft behind: nothing\n") { 0 } else { 1 }
  with_tool(() => {
    expect run_command("", input: case_file("{name}.json"))
      == CommandResult { exit_code, stdout: page }
  })
}

test "a job in a file that leaves pallets behind exits with 1" with scenarios {
  with_tool(() => {
    write_file("monday.json", case_file("no-overlap.json"))
    expect run_command("monday.json")
      == CommandResult { exit_code: 1, stdout: case_file("no-overlap.txt") }
  })
}

test "two names that look alike exit with 2" with scenarios {
  with_tool(() => {
    expect run_command("", input: summer.replace("milk", `frozen\u00a0fish`))
      == CommandResult { exit_code: 2, stderr: "reefer: \"goods\": has the same name twice\n" }
  })
}

test "a step of 0, or one that's finer than tenths, exits with 2" with scenarios {
  (step, complaint) =
    each(("0", "must be 0.1 to 5.0"), ("0.25", "must have at most 1 digits after the point"))
  job_text = case_file("tenths.json").replace(`_step_c": 0.1`, `_step_c": ` + step)
  with_tool(() => {
    expect run_command("", input: job_text)
      == CommandResult { exit_code: 2, stderr: "reefer: \"unit.thermostat_step_c\": {complaint}\n" }
  })
}

test "a heater of negative watts exits with 2" with scenarios {
  job_text = case_file("milk-in-frost.json").replace(`"heating_w": 3000`, `"heating_w": -3000`)
  with_tool(() => {
    expect run_command("", input: job_text) == CommandResult {
      exit_code: 2,
      stderr: "reefer: \"unit.evaporators[0].heating_w\": must be 0 to 1000000\n",
    }
  })
}

test "a plan that leaves pallets behind exits with 1" with scenarios {
  with_tool(() => {
    result = run_command("", input: summer.replace(`"pallets": 8`, `"pallets": 11`))
    expect result.exit_code == 1
    expect result.stdout.starts_with("Loaded 26 of 27 pallets, in 3 compartments.\n")
  })
}

test "the exit code is 1 whichever goods are left behind" with scenarios {
  range = each(`"min": -25, "max": -18`, `"min": 1, "max": 4`, `"min": 13, "max": 14.5`)
  with_tool(() => {
    result = run_command("", input: summer.replace(range, `"min": -80, "max": -60`))
    expect result.exit_code == 1
  })
}

test "input that can't be used exits with 2" with scenarios {
  with_tool(() => {
    expect run_command("x")
      == CommandResult { exit_code: 2, stderr: "reefer: \"x\": no such file or folder\n" }
    expect run_command("", input: summer.replace("13.4", "1340")) == CommandResult {
      exit_code: 2,
      stderr: "reefer: \"trailer.length_m\": must be 0.4 to 30.0\n",
    }
  })
}

test "a plan that can't be written exits with 3" with scenarios {
  with_tool(() => {
    process = start_command("summer.json")
    process.close_output()
    expect process.wait_for_exit(1m) == 3
  })
}
