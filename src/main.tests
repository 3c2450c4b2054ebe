// These tests run the real main on a simulated machine.
import server/scenarios { CommandResult, run_command, start_command }

const summer: Str = embed "../examples/summer.json"
const summer_plan: Str = embed "../test/summer.txt"
const winter: Str = embed "../examples/winter.json"
const winter_plan: Str = embed "../test/winter.txt"
const cases = embed "../test/cases/"

fn case_file(name: Str) -> Text {
  (_, contents) = cases.first_where(file => file.0 == name) else panic("there's no {name}")
  contents.utf8() else panic("{name} isn't text")
}

fn with_tool(scene: fn()) {
  scenarios.run(main, autostart: false, files: [("summer.json", summer)], scene)
}

test "plans a job from a file or from standard input" with scenarios {
  with_tool(() => {
    expect run_command("summer.json") == CommandResult { stdout: summer_plan }
    expect run_command("", input: summer) == CommandResult { stdout: summer_plan }
  })
}

test "plans the winter example" with scenarios {
  with_tool(() => {
    expect run_command("", input: winter) == CommandResult { stdout: winter_plan }
  })
}

test "prints the owner's cases for cold weather" with scenarios {
  (name, exit_code) = each(
    ("milk-in-frost", 0),
    ("one-heater", 0),
    ("weak-heater", 1),
    ("one-temperature", 0),
    ("produce-spares-heater", 1),
    ("no-heater", 1),
  )
  with_tool(() => {
    expect run_command("", input: case_file("{name}.json"))
      == CommandResult { exit_code, stdout: case_file("{name}.txt") }
  })
}

test "prints the owner's cases for the dial" with scenarios {
  (name, exit_code) = each(
    ("whole-degrees", 0),
    ("half-degrees", 0),
    ("dial-and-heaters", 0),
    ("two-degrees", 0),
    ("dial-costs-a-pallet", 1),
    ("tenths", 0),
    ("coarsest-dial", 1),
    ("overlap-off-the-dial", 1),
    ("heater-off-the-dial", 1),
  )
  with_tool(() => {
    expect run_command("", input: case_file("{name}.json"))
      == CommandResult { exit_code, stdout: case_file("{name}.txt") }
  })
}

test "prints the best plan for six kinds of goods with no heater" with scenarios {
  set_time_limit(120s)
  name = each("little-margin", "two-pallets-more", "every-slot")
  with_tool(() => {
    expect run_command("", input: case_file("{name}.json"))
      == CommandResult { exit_code: 1, stdout: case_file("{name}.txt") }
  })
}

test "a spare wall is used only if an evaporator of all zeros is listed for it" with scenarios {
  (name, exit_code) = each(("one-evaporator", 1), ("spare-wall", 0))
  with_tool(() => {
    expect run_command("", input: case_file("{name}.json"))
      == CommandResult { exit_code, stdout: case_file("{name}.txt") }
  })
}

test "a step of 0, or one that's finer than tenths, exits with 2" with scenarios {
  (step, complaint) =
    each(("0", "must be 0.1 to 5.0"), ("0.25", "must have at most 1 digits after the point"))
  job_text = case_file("tenths.json").replace(`_step_c": 0.1`, `_step_c": ` + step)
  with_tool(() => {
    expect run_command("", input: job_text)
      == CommandResult { exit_code: 2, stderr: "reefer: \"unit.thermostat_step_c\": {complaint}\n" }
  })
}

test "a heater of negative watts exits with 2" with scenarios {
  job_text = case_file("milk-in-frost.json").replace(`"heating_w": 3000`, `"heating_w": -3000`)
  with_tool(() => {
    expect run_command("", input: job_text) == CommandResult {
      exit_code: 2,
      stderr: "reefer: \"unit.evaporators[0].heating_w\": must be 0 to 1000000\n",
    }
  })
}

test "a plan that leaves pallets behind exits with 1" with scenarios {
  with_tool(() => {
    result = run_command("", input: summer.replace(`"pallets": 8`, `"pallets": 11`))
    expect result.exit_code == 1
    expect result.stdout.starts_with("Loaded 26 of 27 pallets, in 3 compartments.\n")
  })
}

test "it exits with 1 whichever goods are left behind" with scenarios {
  range = each(`"min": -25, "max": -18`, `"min": 1, "max": 4`, `"min": 13, "max": 14.5`)
  with_tool(() => {
    result = run_command("", input: summer.replace(range, `"min": -80, "max": -60`))
    expect result.exit_code == 1
  })
}

test "input that can't be used exits with 2" with scenarios {
  with_tool(() => {
    expect run_command("x")
      == CommandResult { exit_code: 2, stderr: "reefer: \"x\": no such file or folder\n" }
    expect run_command("", input: summer.replace("13.4", "1340")) == CommandResult {
      exit_code: 2,
      stderr: "reefer: \"trailer.length_m\": must be 0.4 to 30.0\n",
    }
  })
}

test "a plan that can't be written exits with 3" with scenarios {
  with_tool(() => {
    process = start_command("summer.json")
    process.close_output()
    expect process.wait_for_exit(1m) == 3
  })
}
