// These tests run the real main on a simulated machine.
import server/scenarios { CommandResult, run_command }

const closet = `{"outline": [[0, 0], [1000, 0], [1000, 300], [0, 300]]}`

const sizes = "--tile 300x300 --grout 0"

fn with_tool(scene: fn()) {
  scenarios.run(main, autostart: false, files: [("closet.json", closet)], scene)
}

test "the room comes from a file or from standard input" with scenarios {
  with_tool(() => {
    expect run_command("closet.json {sizes}") == CommandResult { stdout: "3 whole, 1 cut\n" }
    expect run_command("- {sizes}", input: closet) == run_command("closet.json {sizes}")
  })
}

test "a room that's missing or wrong is reported" with scenarios {
  with_tool(() => {
    expect run_command("x {sizes}")
      == CommandResult { exit_code: 2, stderr: "tilenest: \"x\": no such file or folder\n" }
    expect run_command("- {sizes}", input: `{"outline": []}`) == CommandResult {
      exit_code: 1,
      stderr: "tilenest: bad room: the outline needs three corners that aren't in line\n",
    }

    expect run_command("- {sizes}", input: `{"outline": [[0]]}`).exit_code == 1
  })
}

test "the grid's angle and starting point may be negative" with scenarios {
  with_tool(() => {
    expect run_command("closet.json {sizes} --angle -90 --start -100,0").stdout
      == "2 whole, 2 cut\n"
  })
}

test "a bad option is refused by name" with scenarios {
  (arguments, name) = each(
    ("--tile 300 --grout 0", "--tile"),
    ("--tile 0.3x0.3 --grout 0", "--tile"),
    ("--tile 300x100001 --grout 0", "--tile"),
    ("--tile 300x300", "--grout"),
    ("--tile 300x300 --grout -1", "--grout"),
    ("--tile 300x300 --grout nan", "--grout"),
    ("--tile 300x300 --grout 0 --angle inf", "--angle"),
    ("--tile 300x300 --grout 0 --start 1e9,0", "--start"),
  )
  with_tool(() => {
    refused = run_command("closet.json {arguments}")
    expect refused.exit_code == 2 and refused.stdout == "" and refused.stderr.contains(name)
  })
}
