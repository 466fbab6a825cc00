// The part of a trace that `--from` and `--to` ask for.
import server/scenarios { CommandResult, run_command }
import /src/main { expect_refusal, page, refused, three_dabs, with_tool }

test "a span shows its own lines, and then its energy" with scenarios {
  stdout = """
    8000us spend 1000us x 72 mW = 72000 nJ (1 little at 224)
    9000us place stroke:ink on little.1, demand 128 (little.1 costs 27392 uW, big.0 costs 50944 uW)
    9000us spend 915us x 120 mW = 109800 nJ (2 little at 224)
    9915us done stroke:ink after 915us
    9915us spend 3085us x 72 mW = 222120 nJ (1 little at 224)
    13000us place stroke:ink on little.1, demand 128 (little.1 costs 27392 uW, big.0 costs 50944 uW)
    13000us spend 915us x 120 mW = 109800 nJ (2 little at 224)
    13915us done stroke:ink after 915us
    13915us spend 2085us x 72 mW = 150120 nJ (1 little at 224)
    16000us total 663840 nJ since 8000us

    """

  with_tool(() => {
    expect run_command("trace --from 8ms --to 16ms", input: page) == CommandResult { stdout }
  })
}

test "a span with no --from starts at 0, and leaves out what happens at --to" with scenarios {
  stdout = """
    0us place fill on little.0, demand 128 (little.0 costs 20736 uW, big.0 costs 50944 uW)
    0us spend 8000us x 50 mW = 400000 nJ (1 little at 160)
    8000us spend 1000us x 72 mW = 72000 nJ (1 little at 224)
    9000us place stroke:ink on little.1, demand 128 (little.1 costs 27392 uW, big.0 costs 50944 uW)
    9000us spend 915us x 120 mW = 109800 nJ (2 little at 224)
    9915us total 581800 nJ since 0us

    """

  with_tool(() => {
    expect run_command("trace --to 9915us", input: page) == CommandResult { stdout }
  })
}

test "a span shows what happens at --from, and ends no later than the run" with scenarios {
  stdout = """
    23112us done fill after 23112us
    23112us spend 6888us x 24 mW = 165312 nJ (idle)
    30000us total 165312 nJ since 23112us

    """

  with_tool(() => {
    expect run_command("trace --from 23112us --to 1h", input: page) == CommandResult { stdout }
  })
}

test "a span with no --to shows the run's last moment, and follows the hints" with scenarios {
  stdout = """
    5000us spend 1750us x 126 mW = 220500 nJ (1 big at 256)
    6750us done stroke:ink after 2750us
    6750us spend 1250us x 24 mW = 30000 nJ (idle)
    8000us place stroke:ink on little.0, demand 256 (little.0 costs 91392 uW, big.0 costs 130304 uW)
    8000us spend 2910us x 150 mW = 436500 nJ (1 little at 352)
    10910us done stroke:ink after 2910us
    10910us total 687000 nJ since 5000us

    """

  with_tool(() => {
    expect run_command("trace --boost 400 --boost-for 5ms --from 5ms", input: three_dabs)
      == CommandResult { stdout }
  })
}

test "a span of all of a baseline's run still says when it starts" with scenarios {
  stdout = """
    0us place fill on big.0, demand 128 (big.0 costs 180224 uW)
    0us spend 1000us x 1466 mW = 1466000 nJ (1 big at 1024)
    1000us done fill after 1000us
    1000us total 1466000 nJ since 0us

    """

  with_tool(() => {
    expect run_command("trace --policy flat-out --from 0s", input: "0s fill 1ms\n")
      == CommandResult { stdout }
  })
}

test "a span splits no line, and counts only its own part of an interval, as in README.md"
    with scenarios {
  stdout = """
    9000us place stroke:ink on little.1, demand 128 (little.1 costs 27392 uW, big.0 costs 50944 uW)
    9000us spend 915us x 120 mW = 109800 nJ (2 little at 224)
    9915us done stroke:ink after 915us
    9915us spend 3085us x 72 mW = 222120 nJ (1 little at 224)
    10000us total 151920 nJ since 8500us

    """

  with_tool(() => {
    expect run_command("trace --from 8500us --to 10ms", input: page) == CommandResult { stdout }
  })
}

test "a span inside one interval has no line, but has its energy" with scenarios {
  with_tool(() => {
    expect run_command("trace --from 1ms --to 3ms", input: page)
      == CommandResult { stdout: "3000us total {2000 * 50} nJ since 1000us\n" }
    expect run_command("trace --from 25ms --to 26ms", input: page)
      == CommandResult { stdout: "26000us total {1000 * 24} nJ since 25000us\n" }
    expect run_command("trace dab --chip small --from 1us --to 2us")
      == CommandResult { stdout: "2us total 10 nJ since 1us\n" }
  })
}

test "a span that starts after the run is over has only its total" with scenarios {
  with_tool(() => {
    expect run_command("trace --from 1s --to 2s", input: page)
      == CommandResult { stdout: "30000us total 0 nJ since 30000us\n" }
    expect run_command("trace --from 1us", input: "0s end")
      == CommandResult { stdout: "0us total 0 nJ since 0us\n" }
  })
}

test "the job that ends a run is in a span that has that moment, and no other" with scenarios {
  done = "1000us done fill after 1000us\n"
  with_tool(() => {
    for (span, stdout) in [
      ("--from 999us --to 1ms", "1000us total 1466 nJ since 999us\n"),
      ("--from 999us --to 1001us", "{done}1000us total 1466 nJ since 999us\n"),
      ("--from 1ms", "{done}1000us total 0 nJ since 1000us\n"),
      ("--from 1001us", "1000us total 0 nJ since 1000us\n"),
    ] {
      expect run_command("trace --policy flat-out {span}", input: "0s fill 1ms")
        == CommandResult { stdout }
    }
  })
}

test "--from and --to use their last values" with scenarios {
  with_tool(() => {
    expect run_command("trace --from 20ms --to 1ms --from 8ms --to 16ms", input: page)
      == run_command("trace --from 8ms --to 16ms", input: page)
  })
}

test "help explains --from and --to, which only trace takes" with scenarios {
  with_tool(() => {
    for option in ["--from", "--to"] {
      expect run_command("trace --help").stdout.contains("  {option} TIME  ")
      expect not run_command("compare --help").stdout.contains(option)
      expect_refusal("compare {option} 1ms", option)
    }
  })
}

test "--from and --to are refused unless they're times from 0s to 31 years" with scenarios {
  with_tool(() => {
    for option in ["--from", "--to"] {
      for value in ["", "soon", "5", "-1ns", "-1us", "1000000000.000001s", "999999999y"] {
        expect_refusal("trace {option}={value}", option)
      }

      expect run_command("trace dab {option} 1000000000s").exit_code == 0
    }
  })
}

test "--to is refused unless it's later than the span's start" with scenarios {
  with_tool(() => {
    expect run_command("trace --from 8ms --to 8ms", input: page)
      == refused(2, "--to must be later than 8ms, when the span starts")
    expect_refusal("trace --to 7999us --from 8ms", "--to")
    expect_refusal("trace --to 0s", "--to")
    expect_refusal("trace --to 500ns", "--to")
    expect run_command("trace --from 8.3331ms --to 8.3339ms", input: page)
      == refused(2, "--to must be later than 8.333ms, when the span starts")
  })
}

test "a mistake after the span is still refused" with scenarios {
  with_tool(() => {
    expect run_command("trace --to 8ms", input: "0s fill 5ms\n1s fil 5ms\n")
      == refused(1, "standard input:2: expected stroke, fill or autosave, not \"fil\"")
  })
}
