// These tests run the real main on a simulated machine.
import server/scenarios { CommandResult, run_command }

const bracket: Str = embed "../examples/bracket.json"

fn with_tool(scene: fn()) {
  scenarios.run(main, autostart: false, files: [("bracket.json", bracket)], scene)
}

test "a job is read from a file or from standard input" with scenarios {
  with_tool(() => {
    expect run_command("bracket.json")
      == CommandResult { stdout: "Mounting bracket: 3 processes\n" }
    expect run_command("-", input: bracket) == run_command("bracket.json")
  })
}

test "a job that can't be used exits with 1, and a wrong command line with 2" with scenarios {
  with_tool(() => {
    expect run_command("x")
      == CommandResult { exit_code: 1, stderr: "breaks: \"x\": no such file or folder\n" }
    expect run_command("-", input: "[").exit_code == 1
    expect run_command("").exit_code == 2
  })
}
