// These tests run the real main on a simulated machine.
import server/scenarios { CommandResult, run_command }

const closet = `{"outline": [[0, 0], [1000, 0], [1000, 300], [0, 300]]}`

fn with_tool(scene: fn()) {
  scenarios.run(main, autostart: false, files: [("closet.json", closet)], scene)
}

test "the room comes from a file or from standard input" with scenarios {
  with_tool(() => {
    expect run_command("closet.json") == CommandResult { stdout: "Floor: 0.30 m²\n" }
    expect run_command("-", input: closet) == run_command("closet.json")
  })
}

test "a room that's missing or wrong is reported" with scenarios {
  with_tool(() => {
    expect run_command("x")
      == CommandResult { exit_code: 2, stderr: "tilenest: \"x\": no such file or folder\n" }
    expect run_command("-", input: `{"outline": []}`) == CommandResult {
      exit_code: 1,
      stderr: "tilenest: bad room: the outline needs three corners that aren't in line\n",
    }

    expect run_command("-", input: `{"outline": [[0]]}`).exit_code == 1
  })
}
