// What `--help` prints.
import server/scenarios { CommandResult, run_command }
import /src/main { with_tool }

test "help lists the commands, and each has its own" with scenarios {
  stdout = """
    usage: biglittle COMMAND
    Simulates a drawing tablet's fast and frugal cores, and weighs late strokes against battery use.
      compare [SESSION]  report each policy's energy and stroke delay
      trace [SESSION]    list every placing and interval of one run
      sample             make up a colorist's session
      chip               print the built-in chip, to edit into your own
      -h, --help

    """

  with_tool(() => {
    expect run_command("--help") == CommandResult { stdout }
    for name in ["compare", "trace", "sample", "chip"] {
      expect run_command("{name} --help").stdout.starts_with("usage: biglittle {name}")
    }
  })
}

test "help explains the hints and the fill deadline" with scenarios {
  with_tool(() => {
    for name in ["compare", "trace"] {
      help = run_command("{name} --help").stdout
      for option in [
        "--floor KIND=SPEED", "--cap KIND=SPEED", "--boost SPEED", "--boost-for TIME",
      ] {
        expect help.contains("  {option}  ")
      }

      expect help.contains("--fill-deadline TIME") == (name == "compare")
    }
  })
}
