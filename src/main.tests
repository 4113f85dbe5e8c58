// These tests run the real main on a simulated machine.
import server/scenarios { CommandResult, run_command, write_file }

fn with_tool(scene: fn()) {
  scenarios.run(main, autostart: false, files: [("in", "alloc 16 8 a\nfree 16\n")], scene)
}

fn refusal(message: Str) -> CommandResult {
  CommandResult { exit_code: 1, stderr: "unread: {message}\n" }
}

test "a trace comes from a file or from standard input" with scenarios {
  with_tool(() => {
    from_file = run_command("in")
    expect from_file == CommandResult { stdout: "2 events\n" }
    expect run_command("", input: "alloc 16 8 a\r\n\r\nfree 16") == from_file
    expect run_command("-", input: "# a comment\nalloc 16 8 a\nfree 16\n") == from_file
    expect run_command("x")
      == CommandResult { exit_code: 2, stderr: "unread: \"x\": no such file or folder\n" }
  })
}

test "a damaged trace is refused by line number, with no report" with scenarios {
  with_tool(() => {
    expect run_command("", input: "# a comment\nread 1 1\nalloc 16 8\n")
      == refusal("line 3: expected the name of a call site")
    expect run_command("", input: "alloc 16 8 a.c:1\nalloc 20 8 b.c:2\n")
      == refusal("line 2: this overlaps the live block at 0x10, from a.c:1")
    expect run_command("", input: "alloc 16 8 a.c:1\nfree 20\n")
      == refusal("line 2: this is inside the live block at 0x10, from a.c:1")
    write_file("latin", concat(["alloc 16 8 caf", [0xe9]]))
    expect run_command("latin") == refusal("line 1: the name of the call site isn't UTF-8")
  })
}
