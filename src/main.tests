// These tests run the real main on a simulated machine.
import server/scenarios { CommandResult, run_command }

// Small enough to work by hand: 1ms of work is 4ms at 10 mW on one core, or 1ms at 100 mW on the
// other.
const small_chip = """
  battery 100 mWh
  base 46 mW
  cluster little 1 core idle 0 mW
  speed 256 busy 10 mW
  cluster big 1 core idle 0 mW
  speed 1024 busy 100 mW
  """

pub const one_dab = "0s stroke 1ms\n10ms end\n"

// README.md calls it page.txt.
pub const page = "0ms fill 5ms\n9ms stroke:ink 200us x 2 every 4ms\n30ms end\n"

pub const three_dabs = "0s stroke:ink 1ms x 3 every 4ms\n"

// The second stroke is much heavier than the first, so it's late unless it's boosted.
pub const smudge = """
  0s stroke:smudge 400us x 20 every 4ms
  200ms stroke:smudge 2400us x 20 every 4ms
  400ms fill 60ms
  1s end
  """

// Runs the scene on a machine that has two files: the chip `small`, and the session `dab`.
pub fn with_tool(scene: fn()) {
  scenarios.run(main, autostart: false, files: [("small", small_chip), ("dab", one_dab)], scene)
}

pub fn refused(exit_code: u8, message: Str) -> CommandResult {
  CommandResult { exit_code, stderr: "biglittle: {message}\n" }
}

// The session doesn't exist, so this also shows that options are refused before any file is read.
pub fn expect_refusal(command: Str, option: Str) {
  result = run_command("{command} missing")
  expect result.exit_code == 2 and result.stdout == "" and result.stderr.contains(option)
}

test "each energy row is followed by a hinted one, which competes in the verdict" with scenarios {
  stdout = """
    2 strokes (40 dabs), 1 fill and 0 autosaves.
    A stroke is late if any dab takes over 8ms.

                      energy    run  battery     late    mean   worst    worst    worst
    policy                nJ      s     life  strokes  dab ms  dab ms  fill ms  save ms
    energy +10%  138,457,200  1.000   11h12m        1  10.583  25.600   95.500        -
    hinted +10%  132,683,280  1.000   11h15m        0   2.826   4.418   95.500        -
    energy +25%  148,688,200  1.000   11h07m        1   8.332  22.223   89.250        -
    hinted +25%  150,004,324  1.000   11h06m        0   2.481   3.340   89.250        -
    frugal +25%   72,915,388  1.000   11h47m        1  18.729  53.231  158.770        -
    fast +25%    158,066,512  1.000   11h02m        1   3.737  11.734   76.500        -
    flat-out     191,272,000  1.000   10h46m        0   1.400   2.400   60.000        -

    Best: hinted +10%, the least energy with at most 0 late strokes.
    It spends 59,767,892 nJ more than frugal +25%, for 1 fewer late stroke.

    """

  with_tool(() => {
    expect run_command("compare --headroom 10 --headroom 25 --boost 512", input: smudge)
      == CommandResult { stdout }
  })
}

test "a session may come from standard input, and may be just an end" with scenarios {
  with_tool(() => {
    expect run_command("compare", input: one_dab) == run_command("compare dab")
    expect run_command("compare", input: "0s end").stdout.starts_with("0 strokes (0 dabs)")
  })
}

test "an empty session is refused, with its file's name" with scenarios {
  with_tool(() => {
    scenarios.write_file("page.txt", "# nothing drawn yet\r\n\n")
    for command in ["compare", "trace", "trace --from 1us"] {
      expect run_command(command, input: "") == refused(1, "standard input: the session is empty")
      expect run_command("{command} page.txt") == refused(1, "page.txt: the session is empty")
    }
  })
}

test "trace shows a request beside its demand, where a floor or a cap makes them differ"
    with scenarios {
  input = "0s fill 5ms\n10ms autosave:page 1ms\n"
  stdout = """
    0us place fill on little.0, demand 128 (little.0 costs 20736 uW, big.0 costs 50944 uW)
    0us spend 8000us x 50 mW = 400000 nJ (1 little at 160)
    8000us spend 2000us x 72 mW = 144000 nJ (1 little at 224)
    10000us place autosave:page on big.0, demand 128 as 320 (little.1 costs 179870 uW, big.0 costs 162880 uW)
    10000us spend 2462us x 284 mW = 699208 nJ (1 little at 224, 1 big at 416)
    12462us done autosave:page after 2462us
    12462us spend 3538us x 72 mW = 254736 nJ (1 little at 224)
    16000us spend 8000us x 72 mW = 576000 nJ (1 little at 224)
    24000us spend 1143us x 72 mW = 82296 nJ (1 little at 224)
    25143us done fill after 25143us
    25143us total 2156240 nJ

    """

  with_tool(() => {
    expect run_command("trace --floor autosave=320 --cap fill=150", input: input)
      == CommandResult { stdout }
  })
}

test "a boost covers a stroke's first dabs, and ends in the middle of one" with scenarios {
  stdout = """
    0us place stroke:ink on big.0, demand 128 as 400 (little.0 has room for 332, big.0 costs 265200 uW)
    0us spend 1778us x 406 mW = 721868 nJ (1 big at 576)
    1778us done stroke:ink after 1778us
    1778us spend 2222us x 24 mW = 53328 nJ (idle)
    4000us place stroke:ink on big.0, demand 128 as 400 (little.0 has room for 332, big.0 costs 265200 uW)
    4000us spend 1000us x 406 mW = 406000 nJ (1 big at 576)
    5000us spend 1750us x 126 mW = 220500 nJ (1 big at 256)
    6750us done stroke:ink after 2750us
    6750us spend 1250us x 24 mW = 30000 nJ (idle)
    8000us place stroke:ink on little.0, demand 256 (little.0 costs 91392 uW, big.0 costs 130304 uW)
    8000us spend 2910us x 150 mW = 436500 nJ (1 little at 352)
    10910us done stroke:ink after 2910us
    10910us total 1868196 nJ

    """

  with_tool(() => {
    expect run_command("trace --boost 400 --boost-for 5ms", input: three_dabs)
      == CommandResult { stdout }
  })
}

test "a boost is above the cap, and each stroke restarts it, even behind a backlog" with scenarios {
  input = "0s stroke 1ms\n3ms stroke 1ms\n4ms stroke 500us\n"
  stdout = """
    0us place stroke on little.0, demand 128 as 300 (little.0 costs 135300 uW, big.0 costs 152700 uW)
    0us spend 2000us x 212 mW = 424000 nJ (1 little at 416)
    2000us spend 1000us x 36 mW = 36000 nJ (1 little at 96)
    3000us spend 231us x 212 mW = 48972 nJ (1 little at 416)
    3231us done stroke after 3231us
    3231us spend 2462us x 212 mW = 521944 nJ (1 little at 416)
    5693us done stroke after 2693us
    5693us spend 307us x 212 mW = 65084 nJ (1 little at 416)
    6000us spend 2000us x 36 mW = 72000 nJ (1 little at 96)
    8000us spend 2000us x 36 mW = 72000 nJ (1 little at 96)
    10000us done stroke after 6000us
    10000us total 1240000 nJ

    """

  with_tool(() => {
    expect run_command("trace --boost 300 --boost-for 2ms --cap stroke=64", input: input)
      == CommandResult { stdout }
  })
}

test "a boost lasts 16ms unless it's given a time" with scenarios {
  input = "0s stroke 1us x 2 every 15999us\n1s stroke 1us x 2 every 16ms"
  with_tool(() => {
    placings = run_command("trace --boost 200", input: input).stdout
      .lines()
      .filter(line => line.contains(" place "))
    expect placings.map(line => line.contains(" as 200 ")) == [true, true, true, false]
  })
}

test "a reader that goes away ends the tool with 141" with scenarios {
  with_tool(() => {
    process = scenarios.start_command(each("trace dab", "--help"))
    process.close_output()
    expect process.wait_for_exit(1m) == 141
  })
}

test "compare reads what sample prints" with scenarios {
  with_tool(() => {
    result = run_command("compare", input: run_command("sample --minutes 1 --seed 5").stdout)
    expect result.exit_code == 0 and result.stdout.count(" 60.000 ") == 7
  })
}

test "sample follows its seed" with scenarios {
  with_tool(() => {
    expect run_command("sample --minutes 1 --seed 5") != run_command("sample --minutes 1 --seed 6")
  })
}

test "a boost leaves the sample no late stroke on 52 J, as in README.md" with scenarios {
  set_time_limit(120s)
  command = "compare --headroom 10 --headroom 100 --allow-late 0 --boost 400"
  stdout = """
    416 strokes (58,180 dabs), 126 fills and 20 autosaves.
    A stroke is late if any dab takes over 8ms.

                           energy      run  battery     late    mean    worst    worst    worst
    policy                     nJ        s     life  strokes  dab ms   dab ms  fill ms  save ms
    energy +10%    51,839,778,172  600.000   11h39m       32   3.103   23.157  121.532   11.968
    hinted +10%    52,122,551,234  600.000   11h39m        0   3.019    5.754  121.532   11.968
    energy +100%   77,092,345,334  600.000   11h17m        0   1.769    6.480  118.000    8.572
    hinted +100%   77,668,894,330  600.000   11h16m        0   1.744    2.893  118.000    8.572
    frugal +25%    41,559,422,542  600.000   11h49m       54  11.774  376.308  291.693    8.842
    fast +25%      61,777,571,634  600.000   11h30m        2   2.222    8.608  120.250    6.800
    flat-out      113,216,569,922  600.000   10h48m        0   0.943    2.768  118.000    2.279

    Best: hinted +10%, the least energy with at most 0 late strokes.
    It spends 10,563,128,692 nJ more than frugal +25%, for 54 fewer late strokes.

    """

  with_tool(() => {
    expect run_command(command, input: run_command("sample").stdout) == CommandResult { stdout }
  })
}

test "chip prints the built-in chip" with scenarios {
  with_tool(() => {
    expect run_command("chip") == CommandResult { stdout: chip.built_in }
  })
}

test "help lists the commands, and each has its own" with scenarios {
  stdout = """
    usage: biglittle COMMAND
    Simulates a drawing tablet's fast and frugal cores, and weighs late strokes against battery use.
      compare [SESSION]  report each policy's energy and stroke delay
      trace [SESSION]    list every placing and interval of one run
      sample             make up a colorist's session
      chip               print the built-in chip, to edit into your own
      -h, --help

    """

  with_tool(() => {
    expect run_command("--help") == CommandResult { stdout }
    for name in ["compare", "trace", "sample", "chip"] {
      expect run_command("{name} --help").stdout.starts_with("usage: biglittle {name}")
    }
  })
}

test "help explains the hints and the fill deadline" with scenarios {
  with_tool(() => {
    for name in ["compare", "trace"] {
      help = run_command("{name} --help").stdout
      for option in [
        "--floor KIND=SPEED", "--cap KIND=SPEED", "--boost SPEED", "--boost-for TIME",
      ] {
        expect help.contains("  {option}  ")
      }

      expect help.contains("--fill-deadline TIME") == (name == "compare")
    }
  })
}

test "a mistake in a file exits with 1, and says where it is" with scenarios {
  with_tool(() => {
    expect run_command("compare", input: "1s end\n2s end")
      == refused(1, "standard input:2: the end is given twice")
    scenarios.write_file("empty", "")
    expect run_command("compare dab --chip empty") == refused(1, "empty: the chip has no cluster")
    scenarios.write_file("binary", [u8(0xff)])
    expect run_command("compare binary") == refused(1, "binary: it isn't UTF-8")
  })
}

test "a CR alone ends a session's line, and its comment" with scenarios {
  stdout = """
    0 strokes (0 dabs), 1 fill and 0 autosaves.
    A stroke is late if any dab takes over 8ms.

                      energy    run  battery     late    mean   worst    worst    worst
    policy                nJ      s     life  strokes  dab ms  dab ms  fill ms  save ms
    energy +10%   25,160,960  1.000   12h14m        0       -       -   23.112        -
    energy +25%   25,160,960  1.000   12h14m        0       -       -   23.112        -
    energy +50%   25,731,598  1.000   12h14m        0       -       -   16.889        -
    energy +100%  26,507,598  1.000   12h13m        0       -       -   12.889        -
    frugal +25%   25,160,960  1.000   12h14m        0       -       -   23.112        -
    fast +25%     26,381,620  1.000   12h13m        0       -       -   15.385        -
    flat-out      31,210,000  1.000   12h10m        0       -       -    5.000        -

    Best: energy +10%, the least energy with at most 0 late strokes.

    """

  with_tool(() => {
    expect run_command("compare", input: "# page\r0s fill 5ms\r1s end\r")
      == CommandResult { stdout }
  })
}

test "a CR alone ends a chip's line, and its comment" with scenarios {
  mine = """
    # mine
    battery 1000 mWh
    base 100 mW # screen
    cluster a 2 cores idle 10 mW
    speed 256 busy 30 mW
    speed 1024 busy 110 mW

    """

  stdout = """
    1 stroke (1 dab), 0 fills and 0 autosaves.
    A stroke is late if any dab takes over 8ms.

                  energy    run  battery     late    mean   worst    worst    worst
    policy            nJ      s     life  strokes  dab ms  dab ms  fill ms  save ms
    energy +25%  160,000  0.004    7h08m        0   4.000   4.000        -        -
    frugal +25%  160,000  0.004    7h08m        0   4.000   4.000        -        -
    fast +25%    160,000  0.004    7h08m        0   4.000   4.000        -        -
    flat-out     180,000  0.004    6h53m        0   1.000   1.000        -        -

    Best: energy +25%, the least energy with at most 0 late strokes.

    """

  with_tool(() => {
    scenarios.write_file("mine", mine.replace("\n", "\r"))
    expect run_command("compare --chip mine --headroom 25", input: "0s stroke 1ms\n")
      == CommandResult { stdout }
  })
}

test "each kind of line ending counts once in a mistake's line number" with scenarios {
  with_tool(() => {
    expect run_command("compare", input: "# page\r\n0s fill 5ms # sky\r1s fil 5ms\n")
      == refused(1, "standard input:3: expected stroke, fill or autosave, not \"fil\"")
  })
}

test "a missing file or a bad option exits with 2" with scenarios {
  with_tool(() => {
    expect run_command("compare x") == refused(2, "\"x\": no such file or folder")
    for option in ["--headroom 0", "--deadline 0s", "--allow-late 101"] {
      expect run_command("compare dab {option}").exit_code == 2
    }
  })
}

test "a deadline is rounded down to a microsecond, and is used and shown that way" with scenarios {
  input = "0s stroke 16666us\n100ms stroke 16667us\n"
  stdout = """
    2 strokes (2 dabs), 0 fills and 0 autosaves.
    A stroke is late if any dab takes over 16.666ms.

                     energy    run  battery     late    mean   worst    worst    worst
    policy               nJ      s     life  strokes  dab ms  dab ms  fill ms  save ms
    energy +25%  28,148,044  0.141   10h43m        2  34.322  45.101        -        -
    frugal +25%  17,612,712  0.141   11h19m        2  46.564  52.101        -        -
    fast +25%    31,437,584  0.141   10h32m        2  28.354  33.166        -        -
    flat-out     51,450,834  0.141    9h35m        1  16.666  16.667        -        -

    Best: flat-out, the least energy with at most 1 late stroke.
    It spends 33,838,122 nJ more than frugal +25%, for 1 fewer late stroke.

    """

  with_tool(() => {
    expect run_command("compare --headroom 25 --deadline 16.6667ms --allow-late 50", input: input)
      == CommandResult { stdout }
  })
}

type DrawnMicros = Int where 0 <= it <= 20_000
type Nanos = Int where 0 <= it <= 999

// The options come from the help, so that one that's added later is tried too.
test "every option that takes a time does just what it would with that time rounded down" (
  drawn: DrawnMicros,
  nanos: Nanos,
) with scenarios {
  set_time_limit(120s)
  with_tool(() => {
    for command in ["compare", "trace"] {
      help = run_command("{command} --help").stdout
      options =
        help.lines().filter(line => line.contains(" TIME  ")).map(line => line.trim().cut(' ').0)
      expect options.size >= 3
      for option in options {
        start = "{command} dab --chip small --headroom 25 --boost 400 {option}"
        for micros in [0, Int(drawn), session.max_micros, session.max_micros + 1] {
          in_ms = "{micros / 1000}.{(micros % 1000).zero_pad(3)}{nanos.zero_pad(3)}ms"
          expect run_command("{start} {in_ms}") == run_command("{start} {micros}us")
        }
      }
    }
  })
}

test "a floor or a cap is refused unless it's a kind and a speed" with scenarios {
  with_tool(() => {
    for option in ["--floor", "--cap"] {
      for value in ["fill", "fill=", "=5", "fill=0", "fill=1025", "fill=1.5", "stroke:ink=5"] {
        expect_refusal("trace {option} {value}", option)
        expect_refusal("compare {option} {value}", option)
      }

      expect run_command("trace dab {option} stroke=1 {option} fill=1024").exit_code == 0
    }
  })
}

test "a kind has one floor and one cap, and the floor isn't above the cap" with scenarios {
  with_tool(() => {
    for kind in ["stroke", "fill", "autosave"] {
      for option in ["--floor", "--cap"] {
        expect run_command("trace dab {option} {kind}=5 {option} {kind}=5")
          == refused(2, "{option} was given twice for {kind}")
      }

      expect run_command("trace dab --cap {kind}=300 --floor {kind}=301")
        == refused(2, "--floor is above --cap for {kind}")
      expect run_command("trace dab --cap {kind}=300 --floor {kind}=300").exit_code == 0
    }

    expect_refusal("compare --floor fill=500 --cap fill=300", "--floor")
    expect run_command("trace dab --cap fill=300 --floor stroke=301").exit_code == 0
  })
}

test "a boost is refused unless it's a speed, and its time unless it's from 1us to 31 years"
    with scenarios {
  with_tool(() => {
    for speed in ["0", "1025", "1.5", "fill=5"] {
      expect_refusal("trace --boost {speed}", "--boost")
    }

    for span in ["0s", "500ns", "-1ms", "32y", "999999999y", "5"] {
      expect_refusal("trace --boost 400 --boost-for={span}", "--boost-for")
      expect_refusal("compare --boost 400 --boost-for={span}", "--boost-for")
    }

    expect run_command("trace dab --boost-for 16ms") == refused(2, "--boost-for needs --boost")
    expect_refusal("compare --cap fill=5 --boost-for 1ms", "--boost-for")
    for accepted in ["--boost 1 --boost-for 1us", "--boost 1024 --boost-for 31y"] {
      expect run_command("trace dab {accepted}").exit_code == 0
    }
  })
}

test "a baseline's trace takes no hint, even one that would change nothing" with scenarios {
  with_tool(() => {
    for name in ["frugal", "fast", "flat-out"] {
      for (option, value) in [("--floor", "fill=1"), ("--cap", "fill=1024"), ("--boost", "1")] {
        expect_refusal("trace --policy {name} {option} {value}", option)
      }
    }
  })
}
