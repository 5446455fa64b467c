// These tests run the real main on a simulated machine. Each command's own are in commands/.
import server/scenarios { CommandResult, run_command }
import ./job_text { bracket_json }

pub fn with_tool(scene: fn()) {
  scenarios.run(main, autostart: false, files: [("bracket.json", bracket_json)], scene)
}

test "a job that can't be used exits with 1, and a wrong command line with 2" with scenarios {
  with_tool(() => {
    expect run_command("order x 1")
      == CommandResult { exit_code: 1, stderr: "breaks: \"x\": no such file or folder\n" }
    expect run_command("order - 1", input: "[").exit_code == 1
    expect run_command("order bracket.json 0").exit_code == 2
    expect run_command("").exit_code == 2
  })
}
