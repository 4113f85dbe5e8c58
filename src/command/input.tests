// Where a trace comes from, how it may be written, and what's refused.
import server/scenarios { CommandResult, run_command, write_file }
import ./tool { output, refusal, save_trace, usage_error, with_tool }

test "a trace comes from a file or from standard input" with scenarios {
  with_tool(() => {
    from_file = run_command("in")
    expect from_file == CommandResult {
      stdout: """
        2 events, 1 block, 1 site

        Possible savings, in bytes
        #  at peak  in total  site  finding
        1        8         8  a     untouched blocks: 1 of 1

        """,
    }

    expect run_command("", input: "alloc 16 8 a\r\n\r\nfree 16") == from_file
    expect run_command("-", input: "# a comment\nalloc 16 8 a\nfree 16\n") == from_file
    expect run_command("x")
      == CommandResult { exit_code: 2, stderr: "unread: \"x\": no such file or folder\n" }
  })
}

test "standard input can't be named twice" with scenarios {
  with_tool(() => {
    expect usage_error("- in -").contains("standard input (-) can be read only once")
  })
}

test "a trace may have a byte-order mark, CR LF, tabs and padded numbers" with scenarios {
  with_tool(() => {
    write_file(
      "a.trace",
      "\u{feff}# from another system\r\n\r\n\talloc  0xaB0\t64  grow < main #3 \r\n"
        + "write 2736 0x14\r\n  # a note\r\nread 0x0AB0 008\r\nread 0xae0 0\r\nfree 0",
    )
    expect output("a.trace") == """
      5 events, 1 block, 1 site

      Possible savings, in bytes
      #  at peak  in total  site            finding
      1       44        44  grow < main #3  unused tail: shrink from 64 bytes to 20
      2       12        12  grow < main #3  unread bytes: 8..20

      """
  })
}

test "a damaged trace is refused by line number, with no report" with scenarios {
  with_tool(() => {
    expect run_command("", input: "# a comment\nread 1 1\nalloc 16 8\n")
      == refusal("line 3: expected the name of a call site")
    expect run_command("", input: "alloc 16 8 a.c:1\nalloc 20 8 b.c:2\n")
      == refusal("line 2: this overlaps the live block at 0x10, from a.c:1")
    expect run_command("", input: "alloc 16 8 a.c:1\nfree 20\n")
      == refusal("line 2: this is inside the live block at 0x10, from a.c:1")
    expect run_command("", input: "alloc 0x1000 64 a\nzero 0x1000 64\nzero 0x1000\n")
      == refusal("line 3: expected a size from 0 to 2^56, in decimal or after 0x")
    expect run_command("", input: "clear 16 8\n")
      == refusal("line 1: expected alloc, realloc, free, read, write, zero or copy")
    write_file("latin", concat(["alloc 16 8 caf", [0xe9]]))
    expect run_command("latin") == refusal("line 1: the name of the call site isn't UTF-8")
  })
}

test "the first bad line or unreadable file stops everything, and is named" with scenarios {
  with_tool(() => {
    save_trace("a.trace", "alloc 0x1000 64 a; read 0x1000 8")
    save_trace("b.trace", "# again; alloc 0x1000 64 a; free 0x1008")
    inside = refusal("b.trace line 3: this is inside the live block at 0x1000, from a")
    expect run_command("a.trace b.trace") == inside
    expect run_command("b.trace x") == inside
    expect run_command("a.trace x b.trace")
      == CommandResult { exit_code: 2, stderr: "unread: \"x\": no such file or folder\n" }
    expect run_command("a.trace - b.trace", input: "\nfree 1 2")
      == refusal("- line 2: expected the end of the line")
    save_trace("my run", "free 1 2")
    expect run_command("in './my run'") == refusal("./my run line 1: expected the end of the line")
  })
}
