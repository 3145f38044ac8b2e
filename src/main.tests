// These tests run the real main on a simulated machine.
import server/scenarios { CommandResult, becomes_true, run_command, start_command }

fn with_tool(scene: fn()) { scenarios.run(main, autostart: false, scene) }

fn failure(message: Str, stdout: Str = "") -> CommandResult {
  CommandResult { exit_code: 2, stdout, stderr: "{message}\n" }
}

fn many_nodes(count: Size) -> Text { List.filled_by(count, i => "n{i}").join(" ") }

test "there are 2 to 64 distinct nodes" with scenarios {
  with_tool(() => {
    for arguments in ["", "ramp", "Ramp"] {
      expect run_command(arguments, input: "net") == failure("arguments: missing")
    }

    for arguments in ["ramp Shed", "ramp ''", "ramp shed ramp", "ramp --help", many_nodes(65)] {
      expect run_command(arguments, input: "net") == failure("arguments: malformed")
    }

    expect run_command(many_nodes(64), input: "tick n63")
      == CommandResult { stdout: "ticked n63\n" }
    expect run_command("ramp shed") == CommandResult {}
  })
}

test "a faulty line ends the run, and its number counts skipped lines" with scenarios {
  with_tool(() => {
    expect run_command("a b", input: "net\n\n # c\r\nnet 1\nnet\n")
      == failure("line 4: malformed", stdout: "net 0\n")
    expect run_command("a b", input: "tick") == failure("line 1: missing")
    expect run_command("a b", input: "\ntick c\n") == failure("line 2: unknown-node")
  })
}

test "lines end in LF or CR LF, and the last may have no end" with scenarios {
  with_tool(() => {
    expect run_command("a b", input: "net\r\n\r\nnet\nnet")
      == CommandResult { stdout: "net 0\n".repeat(3) }
    for input in ["net\r", "net\r\r\n", "net\rnet\n", "\u{feff}net\n"] {
      expect run_command("a b", input: input) == failure("line 1: malformed")
    }
  })
}

test "a skipped line leaves the records and the messages as they were" with scenarios {
  with_tool(() => {
    expect run_command("a b", input: "add a C\n\noffer a C b\n# c\n \t\ndeliver 1\n").stdout
      == "added a C held 0\noffered a C frozen 1 b\nsend 1 a b OFFER C 1\nreceived b C pending 1 a\n"
  })
}

test "each answer is written before the next line is awaited" with scenarios {
  with_tool(() => {
    process = start_command("a b")
    process.type_text("net\n")
    expect becomes_true(1s, () => process.stdout() == "net 0\n")
    process.close_input()
    expect process.wait_for_exit(1s) == 0
  })
}

// The owner's examples follow. In a transcript, `> ` marks a line of input, and the rest is output.
fn expect_transcript(arguments: Str, transcript: Str, fault: Str? = none) {
  var input = "", stdout = ""
  for line in transcript.lines() {
    if line.strip_prefix("> ") is some(event) { input += "{event}\n" } else { stdout += "{line}\n" }
  }

  expected = if fault is some(message) {
    failure(message, stdout)
  } else {
    CommandResult { stdout }
  }

  with_tool(() => { expect run_command(arguments, input: input) == expected })
}

test "example: a handover" with scenarios {
  expect_transcript(
    "ramp shed",
    """
      > add ramp AKE12345LH
      added ramp AKE12345LH held 0
      > offer ramp AKE12345LH shed
      offered ramp AKE12345LH frozen 1 shed
      send 1 ramp shed OFFER AKE12345LH 1
      > deliver 1
      received shed AKE12345LH pending 1 ramp
      > audit AKE12345LH
      responsible AKE12345LH ramp
      > accept shed AKE12345LH 1
      accepted shed AKE12345LH held 1
      send 2 shed ramp ACCEPTED AKE12345LH 1
      > audit AKE12345LH
      responsible AKE12345LH shed
      > deliver 2
      released ramp AKE12345LH absent 1
      > move shed AKE12345LH
      movable shed AKE12345LH held 1
      > move ramp AKE12345LH
      no absent
      """,
  )
}

test "example: a lost ACCEPTED is replayed" with scenarios {
  expect_transcript(
    "ramp shed",
    """
      > add ramp C1
      added ramp C1 held 0
      > offer ramp C1 shed
      offered ramp C1 frozen 1 shed
      send 1 ramp shed OFFER C1 1
      > deliver 1
      received shed C1 pending 1 ramp
      > accept shed C1 1
      accepted shed C1 held 1
      send 2 shed ramp ACCEPTED C1 1
      > drop 2
      dropped 2
      > crash shed
      crashed shed
      > move ramp C1
      no frozen
      > tick ramp
      ticked ramp
      > tick ramp
      ticked ramp
      > tick ramp
      ticked ramp
      send 3 ramp shed OFFER C1 1
      > deliver 3
      no down
      > audit C1
      responsible C1 shed
      > restart shed
      restarted shed
      > deliver 3
      replayed shed C1 held 1
      send 4 shed ramp ACCEPTED C1 1
      > deliver 4
      released ramp C1 absent 1
      """,
  )
}

test "example: a CANCEL overtakes its OFFER" with scenarios {
  expect_transcript(
    "ramp shed",
    """
      > add ramp C1
      added ramp C1 held 0
      > offer ramp C1 shed
      offered ramp C1 frozen 1 shed
      send 1 ramp shed OFFER C1 1
      > cancel ramp C1 1
      cancelling ramp C1 recalling 1 shed
      send 2 ramp shed CANCEL C1 1
      > deliver 2
      withdrawn shed C1 absent 1
      send 3 shed ramp REFUSED C1 1
      > deliver 1
      replayed shed C1 absent 1
      send 4 shed ramp REFUSED C1 1
      > accept shed C1 1
      no decided
      > deliver 3
      returned ramp C1 held 1
      > offer ramp C1 shed
      offered ramp C1 frozen 2 shed
      send 5 ramp shed OFFER C1 2
      > deliver 4
      ignored ramp C1 frozen 2 shed
      """,
  )
}

test "example: an offer back overtakes the ACCEPTED" with scenarios {
  expect_transcript(
    "ramp shed",
    """
      > add ramp C1
      added ramp C1 held 0
      > offer ramp C1 shed
      offered ramp C1 frozen 1 shed
      send 1 ramp shed OFFER C1 1
      > deliver 1
      received shed C1 pending 1 ramp
      > accept shed C1 1
      accepted shed C1 held 1
      send 2 shed ramp ACCEPTED C1 1
      > offer shed C1 ramp
      offered shed C1 frozen 2 ramp
      send 3 shed ramp OFFER C1 2
      > deliver 3
      received ramp C1 pending 2 shed
      > deliver 2
      ignored ramp C1 pending 2 shed
      > audit C1
      responsible C1 shed
      > refuse ramp C1 2
      refused ramp C1 absent 2
      send 4 ramp shed REFUSED C1 2
      > deliver 4
      returned shed C1 held 2
      """,
  )
}

test "example: a restart resends, and a split holds messages up" with scenarios {
  expect_transcript(
    "ramp shed",
    """
      > add ramp C2
      added ramp C2 held 0
      > add ramp C10
      added ramp C10 held 0
      > offer ramp C2 shed
      offered ramp C2 frozen 1 shed
      send 1 ramp shed OFFER C2 1
      > offer ramp C10 shed
      offered ramp C10 frozen 1 shed
      send 2 ramp shed OFFER C10 1
      > cancel ramp C2 1
      cancelling ramp C2 recalling 1 shed
      send 3 ramp shed CANCEL C2 1
      > crash ramp
      crashed ramp
      > show ramp C2
      no down
      > restart ramp
      restarted ramp
      send 4 ramp shed OFFER C10 1
      send 5 ramp shed CANCEL C2 1
      > split shed ramp
      split shed ramp
      > deliver 1
      no split
      > drop 2
      dropped 2
      > net
      net 4
      flight 1 ramp shed OFFER C2 1
      flight 3 ramp shed CANCEL C2 1
      flight 4 ramp shed OFFER C10 1
      flight 5 ramp shed CANCEL C2 1
      > heal ramp shed
      healed ramp shed
      > deliver 1
      received shed C2 pending 1 ramp
      > deliver 5
      withdrawn shed C2 absent 1
      send 6 shed ramp REFUSED C2 1
      """,
  )
}

test "example: a decision is repeated after the container has moved on" with scenarios {
  expect_transcript(
    "ramp shed cold",
    """
      > add ramp C1
      added ramp C1 held 0
      > offer ramp C1 shed
      offered ramp C1 frozen 1 shed
      send 1 ramp shed OFFER C1 1
      > copy 1
      received shed C1 pending 1 ramp
      > deliver 1
      ignored shed C1 pending 1 ramp
      > accept shed C1 1
      accepted shed C1 held 1
      send 2 shed ramp ACCEPTED C1 1
      > offer shed C1 cold
      offered shed C1 frozen 2 cold
      send 3 shed cold OFFER C1 2
      > accept shed C1 1
      repeated shed C1 frozen 2 cold
      send 4 shed ramp ACCEPTED C1 1
      > cancel ramp C1 1
      cancelling ramp C1 recalling 1 shed
      send 5 ramp shed CANCEL C1 1
      > deliver 5
      replayed shed C1 frozen 2 cold
      send 6 shed ramp ACCEPTED C1 1
      > deliver 6
      released ramp C1 absent 1
      > audit C1
      responsible C1 shed
      """,
  )
}

test "example: refusals" with scenarios {
  expect_transcript(
    "ramp shed",
    """
      > audit C1
      no no-container
      > show shed C1
      state shed C1 absent 0
      > add ramp C1
      added ramp C1 held 0
      > add shed C1
      no exists
      > offer ramp C1 ramp
      no self
      > offer shed C1 ramp
      no absent
      > accept shed C1 1
      no no-offer
      > cancel ramp C1 1
      no no-offer
      > deliver 1
      no no-message
      > restart ramp
      no up
      > split ramp ramp
      no self
      > net
      net 0
      """,
  )
}

test "example: failures" with scenarios {
  with_tool(() => {
    expect run_command("ramp shed", input: "# start\n\nadd ramp C1\noffer ramp C1\nnet\n")
      == failure("line 4: missing", stdout: "added ramp C1 held 0\n")
    expect run_command("ramp shed", input: "deliver 01\n") == failure("line 1: malformed")
    expect run_command("ramp shed", input: "add dock C1\n") == failure("line 1: unknown-node")
    expect run_command("ramp") == failure("arguments: missing")
  })
}

test "example: a load is handed over" with scenarios {
  expect_transcript(
    "ramp shed",
    """
      > add ramp C2
      added ramp C2 held 0
      > add ramp C10
      added ramp C10 held 0
      > offer ramp C2 shed
      offered ramp C2 frozen 1 shed
      send 1 ramp shed OFFER C2 1
      > deliver 1
      received shed C2 pending 1 ramp
      > refuse shed C2 1
      refused shed C2 absent 1
      send 2 shed ramp REFUSED C2 1
      > deliver 2
      returned ramp C2 held 1
      > offer-load ramp T1 shed C2 C10
      load ramp T1 2
      offered ramp C10 frozen 1 shed
      offered ramp C2 frozen 2 shed
      send 3 ramp shed OFFER load T1 C10 1 C2 2
      > accept-load shed ramp T1
      no no-offer
      > net
      net 1
      flight 3 ramp shed OFFER load T1 C10 1 C2 2
      > copy 3
      load ramp T1 2
      received shed C10 pending 1 ramp
      received shed C2 pending 2 ramp
      > deliver 3
      load ramp T1 2
      ignored shed C10 pending 1 ramp
      ignored shed C2 pending 2 ramp
      > loads shed
      loads shed 1
      open ramp T1 shed pending C10 C2
      > audit C2
      responsible C2 ramp
      > accept-load shed ramp T1
      load ramp T1 2
      accepted shed C10 held 1
      accepted shed C2 held 2
      send 4 shed ramp ACCEPTED load T1 C10 1 C2 2
      > audit C2
      responsible C2 shed
      > audit C10
      responsible C10 shed
      > loads ramp
      loads ramp 1
      open ramp T1 shed frozen C10 C2
      > deliver 4
      load ramp T1 2
      released ramp C10 absent 1
      released ramp C2 absent 2
      > loads ramp
      loads ramp 0
      > move shed C10
      movable shed C10 held 1
      """,
  )
}

test "example: a load's refusals" with scenarios {
  expect_transcript(
    "ramp shed",
    """
      > add ramp C1
      added ramp C1 held 0
      > add ramp C2
      added ramp C2 held 0
      > add shed C3
      added shed C3 held 0
      > offer ramp C2 shed
      offered ramp C2 frozen 1 shed
      send 1 ramp shed OFFER C2 1
      > offer-load ramp T1 ramp C9
      no self
      > offer-load ramp T1 shed C1 C3 C2
      no absent C3
      > offer-load ramp T1 shed C1 C2 C1
      no frozen C2
      > offer-load ramp T1 shed C1 C1 C2
      no duplicate C1
      > show ramp C1
      state ramp C1 held 0
      > offer-load ramp T1 shed C1
      load ramp T1 1
      offered ramp C1 frozen 1 shed
      send 2 ramp shed OFFER load T1 C1 1
      > offer-load ramp T1 shed C9
      no exists
      > offer-load shed T1 ramp C3
      load shed T1 1
      offered shed C3 frozen 1 ramp
      send 3 shed ramp OFFER load T1 C3 1
      > deliver 2
      load ramp T1 1
      received shed C1 pending 1 ramp
      > loads shed
      loads shed 2
      open ramp T1 shed pending C1
      open shed T1 ramp frozen C3
      > accept-load shed shed T1
      no no-offer
      > cancel-load ramp T2
      no no-offer
      > crash ramp
      crashed ramp
      > offer-load ramp T1 ramp C1
      no down
      > loads ramp
      no down
      > offer-load shed T2 ramp
      """,
    fault: "line 20: missing",
  )
}

test "example: a load is withdrawn before its OFFER arrives" with scenarios {
  expect_transcript(
    "ramp shed",
    """
      > add ramp C1
      added ramp C1 held 0
      > add ramp C2
      added ramp C2 held 0
      > offer-load ramp T1 shed C1 C2
      load ramp T1 2
      offered ramp C1 frozen 1 shed
      offered ramp C2 frozen 1 shed
      send 1 ramp shed OFFER load T1 C1 1 C2 1
      > cancel-load ramp T1
      load ramp T1 2
      cancelling ramp C1 recalling 1 shed
      cancelling ramp C2 recalling 1 shed
      send 2 ramp shed CANCEL load T1 C1 1 C2 1
      > deliver 2
      load ramp T1 2
      withdrawn shed C1 absent 1
      withdrawn shed C2 absent 1
      send 3 shed ramp REFUSED load T1 C1 1 C2 1
      > deliver 1
      load ramp T1 2
      replayed shed C1 absent 1
      replayed shed C2 absent 1
      send 4 shed ramp REFUSED load T1 C1 1 C2 1
      > accept-load shed ramp T1
      no decided
      > refuse-load shed ramp T1
      load ramp T1 2
      repeated shed C1 absent 1
      repeated shed C2 absent 1
      send 5 shed ramp REFUSED load T1 C1 1 C2 1
      > deliver 3
      load ramp T1 2
      returned ramp C1 held 1
      returned ramp C2 held 1
      > cancel-load ramp T1
      no no-offer
      > crash ramp
      crashed ramp
      > restart ramp
      restarted ramp
      > offer-load ramp T1 shed C2
      no exists
      > offer-load ramp T2 shed C2
      load ramp T2 1
      offered ramp C2 frozen 2 shed
      send 6 ramp shed OFFER load T2 C2 2
      > deliver 4
      load ramp T1 2
      ignored ramp C1 held 1
      ignored ramp C2 frozen 2 shed
      """,
  )
}

test "example: a load's containers can't be decided alone" with scenarios {
  expect_transcript(
    "ramp shed",
    """
      > add ramp C1
      added ramp C1 held 0
      > add ramp C2
      added ramp C2 held 0
      > offer-load ramp T1 shed C1 C2
      load ramp T1 2
      offered ramp C1 frozen 1 shed
      offered ramp C2 frozen 1 shed
      send 1 ramp shed OFFER load T1 C1 1 C2 1
      > accept shed C1 1
      no no-offer
      > deliver 1
      load ramp T1 2
      received shed C1 pending 1 ramp
      received shed C2 pending 1 ramp
      > accept shed C1 1
      no in-load ramp T1
      > refuse shed C2 1
      no in-load ramp T1
      > cancel ramp C2 1
      no in-load ramp T1
      > cancel ramp C2 2
      no no-offer
      > refuse-load shed ramp T1
      load ramp T1 2
      refused shed C1 absent 1
      refused shed C2 absent 1
      send 2 shed ramp REFUSED load T1 C1 1 C2 1
      > refuse shed C1 1
      no in-load ramp T1
      > accept shed C1 1
      no decided
      > deliver 2
      load ramp T1 2
      returned ramp C1 held 1
      returned ramp C2 held 1
      > offer ramp C1 shed
      offered ramp C1 frozen 2 shed
      send 3 ramp shed OFFER C1 2
      > deliver 3
      received shed C1 pending 2 ramp
      > accept shed C1 2
      accepted shed C1 held 2
      send 4 shed ramp ACCEPTED C1 2
      > refuse shed C1 1
      no in-load ramp T1
      """,
  )
}

test "example: one container comes back before the ACCEPTED" with scenarios {
  expect_transcript(
    "ramp shed cold",
    """
      > add ramp C1
      added ramp C1 held 0
      > add ramp C2
      added ramp C2 held 0
      > offer-load ramp T1 shed C1 C2
      load ramp T1 2
      offered ramp C1 frozen 1 shed
      offered ramp C2 frozen 1 shed
      send 1 ramp shed OFFER load T1 C1 1 C2 1
      > deliver 1
      load ramp T1 2
      received shed C1 pending 1 ramp
      received shed C2 pending 1 ramp
      > accept-load shed ramp T1
      load ramp T1 2
      accepted shed C1 held 1
      accepted shed C2 held 1
      send 2 shed ramp ACCEPTED load T1 C1 1 C2 1
      > drop 2
      dropped 2
      > offer shed C1 ramp
      offered shed C1 frozen 2 ramp
      send 3 shed ramp OFFER C1 2
      > deliver 3
      received ramp C1 pending 2 shed
      > accept ramp C1 2
      accepted ramp C1 held 2
      send 4 ramp shed ACCEPTED C1 2
      > offer ramp C1 cold
      offered ramp C1 frozen 3 cold
      send 5 ramp cold OFFER C1 3
      > cancel-load ramp T1
      load ramp T1 2
      ignored ramp C1 frozen 3 cold
      cancelling ramp C2 recalling 1 shed
      send 6 ramp shed CANCEL load T1 C1 1 C2 1
      > loads ramp
      loads ramp 1
      open ramp T1 shed recalling C2
      > tick ramp
      ticked ramp
      > tick ramp
      ticked ramp
      > tick ramp
      ticked ramp
      send 7 ramp cold OFFER C1 3
      send 8 ramp shed CANCEL load T1 C1 1 C2 1
      > deliver 8
      load ramp T1 2
      replayed shed C1 frozen 2 ramp
      replayed shed C2 held 1
      send 9 shed ramp ACCEPTED load T1 C1 1 C2 1
      > deliver 9
      load ramp T1 2
      ignored ramp C1 frozen 3 cold
      released ramp C2 absent 1
      > audit C1
      responsible C1 ramp
      > audit C2
      responsible C2 shed
      """,
  )
}

test "example: a load's timer, and a crash" with scenarios {
  expect_transcript(
    "ramp shed cold",
    """
      > add ramp A
      added ramp A held 0
      > add ramp B
      added ramp B held 0
      > add ramp Z
      added ramp Z held 0
      > offer-load ramp T2 shed A
      load ramp T2 1
      offered ramp A frozen 1 shed
      send 1 ramp shed OFFER load T2 A 1
      > offer-load ramp T10 cold B
      load ramp T10 1
      offered ramp B frozen 1 cold
      send 2 ramp cold OFFER load T10 B 1
      > offer ramp Z shed
      offered ramp Z frozen 1 shed
      send 3 ramp shed OFFER Z 1
      > tick ramp
      ticked ramp
      > cancel-load ramp T10
      load ramp T10 1
      cancelling ramp B recalling 1 cold
      send 4 ramp cold CANCEL load T10 B 1
      > tick ramp
      ticked ramp
      > tick ramp
      ticked ramp
      send 5 ramp shed OFFER Z 1
      send 6 ramp shed OFFER load T2 A 1
      > tick ramp
      ticked ramp
      send 7 ramp cold CANCEL load T10 B 1
      > crash ramp
      crashed ramp
      > restart ramp
      restarted ramp
      send 8 ramp shed OFFER Z 1
      send 9 ramp cold CANCEL load T10 B 1
      send 10 ramp shed OFFER load T2 A 1
      > tick ramp
      ticked ramp
      > tick ramp
      ticked ramp
      > split ramp shed
      split ramp shed
      > deliver 10
      no split
      > heal ramp shed
      healed ramp shed
      > deliver 10
      load ramp T2 1
      received shed A pending 1 ramp
      > crash shed
      crashed shed
      > accept-load shed ramp T2
      no down
      > restart shed
      restarted shed
      > loads shed
      loads shed 1
      open ramp T2 shed pending A
      > accept-load cold ramp T2
      no no-offer
      > loads ramp
      loads ramp 2
      open ramp T10 cold recalling B
      open ramp T2 shed frozen A
      """,
  )
}

test "example: a whole load is offered back" with scenarios {
  expect_transcript(
    "ramp shed",
    """
      > add ramp C1
      added ramp C1 held 0
      > add ramp C2
      added ramp C2 held 0
      > offer-load ramp OUT shed C1 C2
      load ramp OUT 2
      offered ramp C1 frozen 1 shed
      offered ramp C2 frozen 1 shed
      send 1 ramp shed OFFER load OUT C1 1 C2 1
      > deliver 1
      load ramp OUT 2
      received shed C1 pending 1 ramp
      received shed C2 pending 1 ramp
      > accept-load shed ramp OUT
      load ramp OUT 2
      accepted shed C1 held 1
      accepted shed C2 held 1
      send 2 shed ramp ACCEPTED load OUT C1 1 C2 1
      > offer-load shed BACK ramp C2 C1
      load shed BACK 2
      offered shed C1 frozen 2 ramp
      offered shed C2 frozen 2 ramp
      send 3 shed ramp OFFER load BACK C1 2 C2 2
      > deliver 3
      load shed BACK 2
      received ramp C1 pending 2 shed
      received ramp C2 pending 2 shed
      > tick ramp
      ticked ramp
      > tick ramp
      ticked ramp
      > tick ramp
      ticked ramp
      > cancel-load ramp OUT
      no no-offer
      > loads ramp
      loads ramp 1
      open shed BACK ramp pending C1 C2
      > deliver 2
      load ramp OUT 2
      ignored ramp C1 pending 2 shed
      ignored ramp C2 pending 2 shed
      > cancel-load shed BACK
      load shed BACK 2
      cancelling shed C1 recalling 2 ramp
      cancelling shed C2 recalling 2 ramp
      send 4 shed ramp CANCEL load BACK C1 2 C2 2
      > deliver 4
      load shed BACK 2
      withdrawn ramp C1 absent 2
      withdrawn ramp C2 absent 2
      send 5 ramp shed REFUSED load BACK C1 2 C2 2
      > accept-load shed ramp OUT
      load ramp OUT 2
      repeated shed C1 recalling 2 ramp
      repeated shed C2 recalling 2 ramp
      send 6 shed ramp ACCEPTED load OUT C1 1 C2 1
      > loads ramp
      loads ramp 0
      """,
  )
}

test "example: a load has at most 100 containers" with scenarios {
  full = "offer-load ramp T1 shed " + List.filled_by(100, i => "C{i + 1}").join(" ")
  expect_transcript(
    "ramp shed",
    "> {full}\nno absent C1\n> {full} C101\n> net",
    fault: "line 2: malformed",
  )
}

test "example: a container departs" with scenarios {
  expect_transcript(
    "ramp shed",
    """
      > add shed AKE12345LH
      added shed AKE12345LH held 0
      > offer shed AKE12345LH ramp
      offered shed AKE12345LH frozen 1 ramp
      send 1 shed ramp OFFER AKE12345LH 1
      > deliver 1
      received ramp AKE12345LH pending 1 shed
      > accept ramp AKE12345LH 1
      accepted ramp AKE12345LH held 1
      send 2 ramp shed ACCEPTED AKE12345LH 1
      > deliver 2
      released shed AKE12345LH absent 1
      > depart ramp AKE12345LH
      departed ramp AKE12345LH absent 1
      > net
      net 0
      > audit AKE12345LH
      no departed
      > move ramp AKE12345LH
      no absent
      > offer ramp AKE12345LH shed
      no absent
      > offer-load ramp T1 shed AKE12345LH
      no absent AKE12345LH
      > depart ramp AKE12345LH
      no absent
      """,
  )
}

test "example: only a holder can record a departure" with scenarios {
  expect_transcript(
    "ramp shed",
    """
      > depart ramp C1
      no absent
      > audit C1
      no no-container
      > add ramp C1
      added ramp C1 held 0
      > depart shed C1
      no absent
      > offer ramp C1 shed
      offered ramp C1 frozen 1 shed
      send 1 ramp shed OFFER C1 1
      > depart ramp C1
      no frozen
      > deliver 1
      received shed C1 pending 1 ramp
      > depart shed C1
      no pending
      > cancel ramp C1 1
      cancelling ramp C1 recalling 1 shed
      send 2 ramp shed CANCEL C1 1
      > depart ramp C1
      no recalling
      > crash ramp
      crashed ramp
      > depart ramp C1
      no down
      > add shed C1
      no exists
      > audit C1
      responsible C1 ramp
      """,
  )
}

test "example: a container lands at another node" with scenarios {
  expect_transcript(
    "ramp shed import",
    """
      > add ramp C1
      added ramp C1 held 0
      > depart ramp C1
      departed ramp C1 absent 0
      > add import C1
      added import C1 held 0
      > add ramp C1
      no exists
      > audit C1
      responsible C1 import
      > move ramp C1
      no absent
      > move import C1
      movable import C1 held 0
      > offer import C1 shed
      offered import C1 frozen 1 shed
      send 1 import shed OFFER C1 1
      > deliver 1
      received shed C1 pending 1 import
      > accept shed C1 1
      accepted shed C1 held 1
      send 2 shed import ACCEPTED C1 1
      > deliver 2
      released import C1 absent 1
      > audit C1
      responsible C1 shed
      > depart shed C1
      departed shed C1 absent 1
      > audit C1
      no departed
      """,
  )
}

test "example: a crash doesn't undo a departure" with scenarios {
  expect_transcript(
    "ramp shed",
    """
      > add ramp C1
      added ramp C1 held 0
      > depart ramp C1
      departed ramp C1 absent 0
      > crash ramp
      crashed ramp
      > audit C1
      no departed
      > add ramp C1
      no down
      > restart ramp
      restarted ramp
      > show ramp C1
      state ramp C1 absent 0
      > audit C1
      no departed
      > add ramp C1
      added ramp C1 held 0
      > audit C1
      responsible C1 ramp
      > depart ramp C1
      departed ramp C1 absent 0
      > crash ramp
      crashed ramp
      > add shed C1
      added shed C1 held 0
      > audit C1
      responsible C1 shed
      """,
  )
}

test "example: one container of a load departs" with scenarios {
  expect_transcript(
    "ramp shed",
    """
      > add shed C1
      added shed C1 held 0
      > add ramp C2
      added ramp C2 held 0
      > depart ramp C2
      departed ramp C2 absent 0
      > add shed C2
      added shed C2 held 0
      > offer-load shed T1 ramp C2 C1
      load shed T1 2
      offered shed C1 frozen 1 ramp
      offered shed C2 frozen 1 ramp
      send 1 shed ramp OFFER load T1 C1 1 C2 1
      > depart shed C1
      no frozen
      > deliver 1
      load shed T1 2
      received ramp C1 pending 1 shed
      received ramp C2 pending 1 shed
      > depart ramp C1
      no pending
      > accept-load ramp shed T1
      load shed T1 2
      accepted ramp C1 held 1
      accepted ramp C2 held 1
      send 2 ramp shed ACCEPTED load T1 C1 1 C2 1
      > deliver 2
      load shed T1 2
      released shed C1 absent 1
      released shed C2 absent 1
      > depart ramp C1
      departed ramp C1 absent 1
      > audit C1
      no departed
      > audit C2
      responsible C2 ramp
      > move ramp C2
      movable ramp C2 held 1
      """,
  )
}

test "example: a departure from an unknown node" with scenarios {
  expect_transcript(
    "ramp shed",
    """
      > add ramp C1
      added ramp C1 held 0
      > depart gate C1
      > audit C1
      """,
    fault: "line 2: unknown-node",
  )
}

test "example: a landing ends a wait, and late messages don't answer the next offer"
    with scenarios {
  expect_transcript(
    "ramp shed",
    """
      > add shed C1
      added shed C1 held 0
      > offer shed C1 ramp
      offered shed C1 frozen 1 ramp
      send 1 shed ramp OFFER C1 1
      > copy 1
      received ramp C1 pending 1 shed
      > accept ramp C1 1
      accepted ramp C1 held 1
      send 2 ramp shed ACCEPTED C1 1
      > depart ramp C1
      departed ramp C1 absent 1
      > add shed C1
      added shed C1 held 1
      > tick shed
      ticked shed
      > tick shed
      ticked shed
      > tick shed
      ticked shed
      > offer shed C1 ramp
      offered shed C1 frozen 2 ramp
      send 3 shed ramp OFFER C1 2
      > deliver 2
      ignored shed C1 frozen 2 ramp
      > deliver 1
      replayed ramp C1 absent 1
      send 4 ramp shed ACCEPTED C1 1
      > deliver 3
      received ramp C1 pending 2 shed
      > audit C1
      responsible C1 shed
      """,
  )
}

test "example: a load's wait ends when its last container lands at the sender" with scenarios {
  expect_transcript(
    "ramp shed",
    """
      > add shed C1
      added shed C1 held 0
      > add shed C2
      added shed C2 held 0
      > offer-load shed T1 ramp C1 C2
      load shed T1 2
      offered shed C1 frozen 1 ramp
      offered shed C2 frozen 1 ramp
      send 1 shed ramp OFFER load T1 C1 1 C2 1
      > deliver 1
      load shed T1 2
      received ramp C1 pending 1 shed
      received ramp C2 pending 1 shed
      > accept-load ramp shed T1
      load shed T1 2
      accepted ramp C1 held 1
      accepted ramp C2 held 1
      send 2 ramp shed ACCEPTED load T1 C1 1 C2 1
      > depart ramp C1
      departed ramp C1 absent 1
      > add shed C1
      added shed C1 held 1
      > loads shed
      loads shed 1
      open shed T1 ramp frozen C2
      > tick shed
      ticked shed
      > tick shed
      ticked shed
      > tick shed
      ticked shed
      send 3 shed ramp OFFER load T1 C1 1 C2 1
      > depart ramp C2
      departed ramp C2 absent 1
      > add shed C2
      added shed C2 held 1
      > loads shed
      loads shed 0
      > cancel-load shed T1
      no no-offer
      > crash shed
      crashed shed
      > restart shed
      restarted shed
      > deliver 2
      load shed T1 2
      ignored shed C1 held 1
      ignored shed C2 held 1
      """,
  )
}

test "example: cancelling a load can't bring back a container that has flown" with scenarios {
  expect_transcript(
    "ramp shed",
    """
      > add shed C1
      added shed C1 held 0
      > add shed C2
      added shed C2 held 0
      > offer-load shed T1 ramp C1 C2
      load shed T1 2
      offered shed C1 frozen 1 ramp
      offered shed C2 frozen 1 ramp
      send 1 shed ramp OFFER load T1 C1 1 C2 1
      > deliver 1
      load shed T1 2
      received ramp C1 pending 1 shed
      received ramp C2 pending 1 shed
      > accept-load ramp shed T1
      load shed T1 2
      accepted ramp C1 held 1
      accepted ramp C2 held 1
      send 2 ramp shed ACCEPTED load T1 C1 1 C2 1
      > depart ramp C1
      departed ramp C1 absent 1
      > drop 2
      dropped 2
      > loads shed
      loads shed 1
      open shed T1 ramp frozen C1 C2
      > cancel-load shed T1
      load shed T1 2
      cancelling shed C1 recalling 1 ramp
      cancelling shed C2 recalling 1 ramp
      send 3 shed ramp CANCEL load T1 C1 1 C2 1
      > audit C1
      no departed
      > deliver 3
      load shed T1 2
      replayed ramp C1 absent 1
      replayed ramp C2 held 1
      send 4 ramp shed ACCEPTED load T1 C1 1 C2 1
      > loads ramp
      loads ramp 0
      > deliver 4
      load shed T1 2
      released shed C1 absent 1
      released shed C2 absent 1
      > audit C1
      no departed
      """,
  )
}

test "example: a refusal still stands where the container lands" with scenarios {
  expect_transcript(
    "ramp shed",
    """
      > add ramp C1
      added ramp C1 held 0
      > offer ramp C1 shed
      offered ramp C1 frozen 1 shed
      send 1 ramp shed OFFER C1 1
      > deliver 1
      received shed C1 pending 1 ramp
      > refuse shed C1 1
      refused shed C1 absent 1
      send 2 shed ramp REFUSED C1 1
      > copy 2
      returned ramp C1 held 1
      > depart ramp C1
      departed ramp C1 absent 1
      > add shed C1
      added shed C1 held 1
      > deliver 2
      ignored ramp C1 absent 1
      > accept shed C1 1
      no decided
      > refuse shed C1 1
      repeated shed C1 held 1
      send 3 shed ramp REFUSED C1 1
      > audit C1
      responsible C1 shed
      """,
  )
}

test "example: an offer back is cancelled before it arrives" with scenarios {
  expect_transcript(
    "ramp shed",
    """
      > add ramp C1
      added ramp C1 held 0
      > offer ramp C1 shed
      offered ramp C1 frozen 1 shed
      send 1 ramp shed OFFER C1 1
      > deliver 1
      received shed C1 pending 1 ramp
      > accept shed C1 1
      accepted shed C1 held 1
      send 2 shed ramp ACCEPTED C1 1
      > offer shed C1 ramp
      offered shed C1 frozen 2 ramp
      send 3 shed ramp OFFER C1 2
      > tick shed
      ticked shed
      > tick shed
      ticked shed
      > cancel shed C1 2
      cancelling shed C1 recalling 2 ramp
      send 4 shed ramp CANCEL C1 2
      > tick shed
      ticked shed
      > tick shed
      ticked shed
      > tick shed
      ticked shed
      send 5 shed ramp CANCEL C1 2
      > deliver 5
      withdrawn ramp C1 absent 2
      send 6 ramp shed REFUSED C1 2
      > tick ramp
      ticked ramp
      > tick ramp
      ticked ramp
      > tick ramp
      ticked ramp
      > deliver 6
      returned shed C1 held 2
      """,
  )
}

test "example: a load may have a container's name, and its sender has to be a node" with scenarios {
  expect_transcript(
    "ramp shed",
    """
      > add ramp C1
      added ramp C1 held 0
      > offer-load ramp C1 shed C1
      load ramp C1 1
      offered ramp C1 frozen 1 shed
      send 1 ramp shed OFFER load C1 C1 1
      > deliver 1
      load ramp C1 1
      received shed C1 pending 1 ramp
      > accept shed C1 1
      no in-load ramp C1
      > accept-load shed gate C1
      > net
      """,
    fault: "line 5: unknown-node",
  )
}

test "example: a last line that's cut short is acted on as it stands" with scenarios {
  with_tool(() => {
    input = " add\tramp  C1 \r\n\t# a comment\r\n\r\nadd ramp C12\r\ndepart ramp C1"
    stdout = "added ramp C1 held 0\nadded ramp C12 held 0\ndeparted ramp C1 absent 0\n"
    expect run_command("ramp shed", input: input) == CommandResult { stdout }
  })
}

test "example: a node is named twice" with scenarios {
  expect_transcript("ramp shed ramp", "> net", fault: "arguments: malformed")
}
