// These tests run the real main on a simulated machine.
import server/scenarios { CommandResult, becomes_true, run_command, start_command }

fn with_tool(scene: fn()) { scenarios.run(main, autostart: false, scene) }

fn failure(message: Str, stdout: Str = "") -> CommandResult {
  CommandResult { exit_code: 2, stdout, stderr: "{message}\n" }
}

fn many_nodes(count: Size) -> Text { List.filled_by(count, i => "n{i}").join(" ") }

test "there are 2 to 64 distinct nodes" with scenarios {
  with_tool(() => {
    for arguments in ["", "ramp", "Ramp"] {
      expect run_command(arguments, input: "net") == failure("arguments: missing")
    }

    for arguments in ["ramp Shed", "ramp ''", "ramp shed ramp", "ramp --help", many_nodes(65)] {
      expect run_command(arguments, input: "net") == failure("arguments: malformed")
    }

    expect run_command(many_nodes(64), input: "tick n63")
      == CommandResult { stdout: "ticked n63\n" }
    expect run_command("ramp shed") == CommandResult {}
  })
}

test "a faulty line ends the run, and its number counts skipped lines" with scenarios {
  with_tool(() => {
    expect run_command("a b", input: "net\n\n # c\r\nnet 1\nnet\n")
      == failure("line 4: malformed", stdout: "net 0\n")
    expect run_command("a b", input: "tick") == failure("line 1: missing")
    expect run_command("a b", input: "\ntick c\n") == failure("line 2: unknown-node")
  })
}

test "lines end in LF or CR LF, and the last may have no end" with scenarios {
  with_tool(() => {
    expect run_command("a b", input: "net\r\n\r\nnet\nnet")
      == CommandResult { stdout: "net 0\n".repeat(3) }
    for input in ["net\r", "net\r\r\n", "net\rnet\n", "\u{feff}net\n"] {
      expect run_command("a b", input: input) == failure("line 1: malformed")
    }
  })
}

test "each answer is written before the next line is awaited" with scenarios {
  with_tool(() => {
    process = start_command("a b")
    process.type_text("net\n")
    expect becomes_true(1s, () => process.stdout() == "net 0\n")
    process.close_input()
    expect process.wait_for_exit(1s) == 0
  })
}
