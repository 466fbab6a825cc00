// What `--help` prints.
import server/scenarios { CommandResult, run_command }
import /src/main { with_tool }

test "help lists the commands, and each has its own" with scenarios {
  stdout = """
    usage: biglittle COMMAND
    Simulates a drawing tablet's fast and frugal cores, and weighs late strokes against battery use.
      compare [SESSION]  report each policy's energy and stroke delay
      trace [SESSION]    list every placing and interval of one run
      sample             make up a colorist's session
      chip               print the built-in chip, to edit into your own
      -h, --help

    """

  with_tool(() => {
    expect run_command("--help") == CommandResult { stdout }
    for name in ["compare", "trace", "sample", "chip"] {
      expect run_command("{name} --help").stdout.starts_with("usage: biglittle {name}")
    }
  })
}

test "compare's help gives each option, with its range and its default" with scenarios {
  stdout = """
    usage: biglittle compare [options] [SESSION]
    report each policy's energy and stroke delay
      SESSION               the session, or else standard input
      --chip PATH           a chip to use in place of the built-in one
      --headroom PERCENT    spare speed to try, in place of 10, 25, 50 and 100 (1 to 1000) (can be repeated)
      --deadline TIME       how long a dab may take (8ms by default)
      --fill-deadline TIME  rule out a policy if any fill takes longer
      --allow-late PERCENT  the share of strokes that the best policy may have late (0 to 100) (2 by default)
      --floor KIND=SPEED    the least that a stroke, fill or autosave asks for (1 to 1024) (can be repeated)
      --cap KIND=SPEED      the most that it asks for, unless it's boosted (1 to 1024) (can be repeated)
      --boost SPEED         the least that a stroke asks for as the pen comes down (1 to 1024)
      --boost-for TIME      how long a boost lasts (16ms by default)
      -h, --help

    """

  with_tool(() => {
    expect run_command("compare --help") == CommandResult { stdout }
  })
}

test "help explains the hints and the fill deadline" with scenarios {
  with_tool(() => {
    for name in ["compare", "trace"] {
      help = run_command("{name} --help").stdout
      for option in [
        "--floor KIND=SPEED", "--cap KIND=SPEED", "--boost SPEED", "--boost-for TIME",
      ] {
        expect help.contains("  {option}  ")
      }

      expect help.contains("--fill-deadline TIME") == (name == "compare")
    }
  })
}
