// The command's tests are in command/, by subject, and their helpers are in command/example.tests.
// Only this file can see `main`, so they all run it from here.
import server/scenarios { CommandResult, run_command }

// Runs the real main on a new simulated machine, whose files c, s and d have these contents.
pub fn run_with_files(arguments: Str, c: Str, s: Str, d: Str) -> CommandResult {
  var result = CommandResult {}
  scenarios.run(main, autostart: false, files: [("c", c), ("s", s), ("d", d)], () => {
    result = run_command(arguments)
  })

  result
}
