// These tests run the real main on a simulated machine.
import server/scenarios { CommandResult, run_command }

const summer: Str = embed "../examples/summer.json"

fn with_tool(scene: fn()) {
  scenarios.run(main, autostart: false, files: [("summer.json", summer)], scene)
}

test "reads a job from a file or from standard input" with scenarios {
  with_tool(() => {
    expect run_command("summer.json") == CommandResult { stdout: "24 pallets\n" }
    expect run_command("", input: summer) == run_command("summer.json")
  })
}

test "input that can't be used exits with 2" with scenarios {
  with_tool(() => {
    expect run_command("x")
      == CommandResult { exit_code: 2, stderr: "reefer: \"x\": no such file or folder\n" }
    expect run_command("", input: summer.replace("13.4", "1340")) == CommandResult {
      exit_code: 2,
      stderr: "reefer: \"trailer.length_m\": must be 0.4 to 30.0\n",
    }
  })
}
