// Runs the real main on a simulated machine, for the tests in this folder.
import server/scenarios { CommandResult, run_command, write_file }
import /src/main

// The machine has one short trace, in the file `in`.
pub fn with_tool(scene: fn()) {
  scenarios.run(main.main, autostart: false, files: [("in", "alloc 16 8 a\nfree 16\n")], scene)
}

// Returns what's printed for a trace whose lines are separated by semicolons.
pub fn output(arguments: Str, lines: Str = "", exit_code: Int = 0) -> Text {
  result = run_command(arguments, input: lines.replace(";", "\n"))
  expect result.exit_code == exit_code and result.stderr == ""
  result.stdout
}

// Saves a trace whose lines are separated by semicolons.
pub fn save_trace(name: Str, lines: Str) { write_file(name, lines.replace(";", "\n")) }

pub fn refusal(message: Str) -> CommandResult {
  CommandResult { exit_code: 1, stderr: "unread: {message}\n" }
}

// Returns the message for a command line that's refused before the bad line in its input.
pub fn usage_error(arguments: Str) -> Text {
  result = run_command(arguments, input: "oops")
  expect result.exit_code == 2 and result.stdout == ""
  result.stderr
}

// A header of 16 bytes, and then 100 records of 24, in a block that has room for more.
pub fn particles() -> Text {
  var lines = "alloc 1000 4096 particles; write 1000 16; read 1000 16;"
  for n in 0..100 {
    lines.add("write {1016 + 24 * n} 12; read {1016 + 24 * n} 8;")
  }

  lines
}
