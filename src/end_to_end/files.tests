// Where sessions and chips are read from, how their lines end, and how a mistake is reported.
import server/scenarios { CommandResult, run_command }
import /src/main { one_dab, refused, with_tool }

test "a session may come from standard input, and may be just an end" with scenarios {
  with_tool(() => {
    expect run_command("compare", input: one_dab) == run_command("compare dab")
    expect run_command("compare", input: "0s end").stdout.starts_with("0 strokes (0 dabs)")
  })
}

test "an empty session is refused, with its file's name" with scenarios {
  with_tool(() => {
    scenarios.write_file("page.txt", "# nothing drawn yet\r\n\n")
    for command in ["compare", "trace", "trace --from 1us"] {
      expect run_command(command, input: "") == refused(1, "standard input: the session is empty")
      expect run_command("{command} page.txt") == refused(1, "page.txt: the session is empty")
    }
  })
}

test "a mistake in a file exits with 1, and says where it is" with scenarios {
  with_tool(() => {
    expect run_command("compare", input: "1s end\n2s end")
      == refused(1, "standard input:2: the end is given twice")
    scenarios.write_file("empty", "")
    expect run_command("compare dab --chip empty") == refused(1, "empty: the chip has no cluster")
    scenarios.write_file("binary", [u8(0xff)])
    expect run_command("compare binary") == refused(1, "binary: it isn't UTF-8")
  })
}

test "of two lines that overlap, the one that starts later is the mistake" with scenarios {
  with_tool(() => {
    expect run_command("compare", input: "7999us stroke:ink 1ms\n0s stroke:ink 1ms x 3 every 4ms\n")
      == refused(1, "standard input:1: stroke:ink is still receiving the jobs of line 2")
  })
}

test "a mistake in a chip is given with that file's name and line" with scenarios {
  slowing = """
    battery 1000 mWh
    base 100 mW
    cluster a 2 cores idle 3 mW
    speed 512 busy 50 mW
    speed 256 busy 20 mW
    """

  with_tool(() => {
    scenarios.write_file("chip.txt", slowing)
    expect run_command("trace --chip chip.txt", input: "0s fill 1ms\n")
      == refused(1, "chip.txt:5: a cluster's speeds must go from slowest to fastest")
  })
}

test "a missing file or a bad option exits with 2" with scenarios {
  with_tool(() => {
    expect run_command("compare x") == refused(2, "\"x\": no such file or folder")
    for option in ["--headroom 0", "--deadline 0s", "--allow-late 101"] {
      expect run_command("compare dab {option}").exit_code == 2
    }
  })
}

test "a CR alone ends a session's line, and its comment" with scenarios {
  stdout = """
    0 strokes (0 dabs), 1 fill and 0 autosaves.
    A stroke is late if any dab takes over 8ms.

                      energy    run  battery     late    mean   worst    worst    worst
    policy                nJ      s     life  strokes  dab ms  dab ms  fill ms  save ms
    energy +10%   25,160,960  1.000   12h14m        0       -       -   23.112        -
    energy +25%   25,160,960  1.000   12h14m        0       -       -   23.112        -
    energy +50%   25,731,598  1.000   12h14m        0       -       -   16.889        -
    energy +100%  26,507,598  1.000   12h13m        0       -       -   12.889        -
    frugal +25%   25,160,960  1.000   12h14m        0       -       -   23.112        -
    fast +25%     26,381,620  1.000   12h13m        0       -       -   15.385        -
    flat-out      31,210,000  1.000   12h10m        0       -       -    5.000        -

    Best: energy +10%, the least energy with at most 0 late strokes.

    """

  with_tool(() => {
    expect run_command("compare", input: "# page\r0s fill 5ms\r1s end\r")
      == CommandResult { stdout }
  })
}

test "a CR alone ends a chip's line, and its comment" with scenarios {
  mine = """
    # mine
    battery 1000 mWh
    base 100 mW # screen
    cluster a 2 cores idle 10 mW
    speed 256 busy 30 mW
    speed 1024 busy 110 mW

    """

  stdout = """
    1 stroke (1 dab), 0 fills and 0 autosaves.
    A stroke is late if any dab takes over 8ms.

                  energy    run  battery     late    mean   worst    worst    worst
    policy            nJ      s     life  strokes  dab ms  dab ms  fill ms  save ms
    energy +25%  160,000  0.004    7h08m        0   4.000   4.000        -        -
    frugal +25%  160,000  0.004    7h08m        0   4.000   4.000        -        -
    fast +25%    160,000  0.004    7h08m        0   4.000   4.000        -        -
    flat-out     180,000  0.004    6h53m        0   1.000   1.000        -        -

    Best: energy +25%, the least energy with at most 0 late strokes.

    """

  with_tool(() => {
    scenarios.write_file("mine", mine.replace("\n", "\r"))
    expect run_command("compare --chip mine --headroom 25", input: "0s stroke 1ms\n")
      == CommandResult { stdout }
  })
}

test "each kind of line ending counts once in a mistake's line number" with scenarios {
  with_tool(() => {
    expect run_command("compare", input: "# page\r\n0s fill 5ms # sky\r1s fil 5ms\n")
      == refused(1, "standard input:3: expected stroke, fill or autosave, not \"fil\"")
  })
}
