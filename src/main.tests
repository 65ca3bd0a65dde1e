// Runs the whole program on a simulated machine. This file tests its command line, and each other
// subject has a file in end_to_end/.
import server/scenarios { CommandResult, run_command, write_file }
import ./end_to_end/samples { specific }
import ./helpers { example_conventions }

// A test that needs other conventions says what differs, as in `Conventions { ..usual, entry: … }`.
pub const usual = Conventions { ..example_conventions(), entry: "app" }

// Each file's path and text.
pub type Files = List<(Text, Text)>

// Plays a scene on a machine that has the conventions in team.json, and the files below src/.
pub fn with_portal(team: Conventions, files: Files, scene: fn()) {
  scenarios.run(main, autostart: false, () => {
    write_file("team.json", json.encode(team))
    for (name, text) in files { write_file("src/{name}", text) }
    scene()
  })
}

pub fn run_check() -> CommandResult { run_command("team.json src") }
pub fn ask(request: Str) -> CommandResult { run_command("team.json src --request '{request}'") }

test "wrong input exits with 2" with scenarios {
  (arguments, message) = each(
    ("team.json nowhere", `"nowhere": no such file or folder`),
    ("team.json src/other", "the conventions' entry isn't in the source"),
    ("src/other/empty.json src", "in the conventions: "),
  )
  with_portal(usual, [("app.py", "app = Portal()"), ("other/empty.json", `{}`)], () => {
    ran = run_command(arguments)
    expect ran.exit_code == 2
      and ran.stdout == ""
      and ran.stderr.starts_with("portal-routes: {message}")
  })
}

test "so does a wrong command line" with scenarios {
  with_portal(usual, [("app.py", "app = Portal()\n{specific}")], () => {
    expect run_command("team.json").exit_code == 2
  })
}
