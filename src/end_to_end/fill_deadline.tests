// The rows that `--fill-deadline` rules out of the verdict.
import server/scenarios { CommandResult, run_command }
import /src/main { expect_refusal, smudge, with_tool }

test "a row with a slow fill stays in the table, and is ruled out of the verdict" with scenarios {
  stdout = """
    2 strokes (40 dabs), 1 fill and 0 autosaves.
    A stroke is late if any dab takes over 8ms.

                       energy    run  battery     late    mean   worst    worst    worst
    policy                 nJ      s     life  strokes  dab ms  dab ms  fill ms  save ms
    energy +10%   138,457,200  1.000   11h12m        1  10.583  25.600   95.500        -
    hinted +10%    88,768,678  1.000   11h38m        0   2.826   4.418  183.273        -
    energy +100%  170,038,128  1.000   10h56m        1   2.817   9.423   69.250        -
    hinted +100%  147,498,952  1.000   11h07m        0   1.951   2.400   90.087        -
    frugal +25%    72,915,388  1.000   11h47m        1  18.729  53.231  158.770        -
    fast +25%     158,066,512  1.000   11h02m        1   3.737  11.734   76.500        -
    flat-out      191,272,000  1.000   10h46m        0   1.400   2.400   60.000        -

    Ruled out for a fill over 165ms: hinted +10%.
    Best: hinted +100%, the least energy with at most 0 late strokes.
    It spends 74,583,564 nJ more than frugal +25%, for 1 fewer late stroke.

    """

  with_tool(() => {
    expect run_command(
      "compare --headroom 10 --headroom 100 --boost 512 --cap fill=300 --fill-deadline 165ms",
      input: smudge,
    ) == CommandResult { stdout }
  })
}

test "if every row has a slow fill, the verdict says only that" with scenarios {
  input = "0s fill 60ms\n"
  stdout = """
    0 strokes (0 dabs), 1 fill and 0 autosaves.
    A stroke is late if any dab takes over 8ms.

                     energy    run  battery     late    mean   worst    worst    worst
    policy               nJ      s     life  strokes  dab ms  dab ms  fill ms  save ms
    energy +25%  79,546,500  0.384   10h39m        0       -       -   89.250        -
    hinted +25%  19,200,000  0.384   12h00m        0       -       -  384.000        -
    frugal +25%  35,784,760  0.384   11h35m        0       -       -  158.770        -
    fast +25%    84,009,000  0.384   10h34m        0       -       -   76.500        -
    flat-out     95,736,000  0.384   10h20m        0       -       -   60.000        -

    No policy has every fill within 59ms.

    """

  with_tool(() => {
    expect run_command("compare --headroom 25 --cap fill=100 --fill-deadline 59ms", input: input)
      == CommandResult { stdout }
  })
}

test "with no hints too, the whole verdict leaves out the rows with a slow fill" with scenarios {
  // The fill takes 4ms on the little core, and 1ms on the big one.
  command = "compare --chip small --headroom 25 --fill-deadline"
  with_tool(() => {
    expect run_command("{command} 3999us", input: "0s fill 1ms").stdout.lines().last_items(2) == [
      "Ruled out for a fill over 3.999ms: energy +25%, frugal +25%.",
      "Best: fast +25%, the least energy with at most 0 late strokes.",
    ]
    expect run_command("{command} 4ms", input: "0s fill 1ms")
      == run_command("compare --chip small --headroom 25", input: "0s fill 1ms")
    expect run_command("compare dab --fill-deadline 1us") == run_command("compare dab")
  })
}

test "the nearest is still set beside the most frugal row that isn't ruled out" with scenarios {
  input = "0s stroke 4ms x 5 every 8ms\n200ms stroke:ink 600us x 10 every 4ms\n300ms fill 50ms\n"
  stdout = """
    2 strokes (15 dabs), 1 fill and 0 autosaves.
    A stroke is late if any dab takes over 3ms.

                       energy    run  battery     late    mean   worst    worst    worst
    policy                 nJ      s     life  strokes  dab ms  dab ms  fill ms  save ms
    energy +10%    72,267,174  0.436   10h59m        2   9.652  25.334   88.875        -
    energy +25%    79,495,526  0.436   10h51m        2   8.773  22.770   82.625        -
    energy +50%    90,602,122  0.436   10h39m        1   4.984  14.546   69.125        -
    energy +100%  100,142,942  0.436   10h29m        1   3.457  11.112   62.125        -
    frugal +25%    41,545,488  0.436   11h34m        2  10.089  28.308  136.616        -
    fast +25%      89,378,784  0.436   10h40m        1   4.930  12.924   69.500        -
    flat-out      120,070,784  0.436   10h10m        1   1.733   4.000   50.000        -

    Ruled out for a fill over 100ms: frugal +25%.
    No policy has at most 0 late strokes. Nearest: flat-out.
    It spends 47,803,610 nJ more than energy +10%, for 1 fewer late stroke.

    """

  with_tool(() => {
    expect run_command("compare --deadline 3ms --fill-deadline 100ms", input: input)
      == CommandResult { stdout }
  })
}

test "the fill deadline times each job, and not a whole line, as in README.md" with scenarios {
  input = "0s fill 5ms x 100 every 8ms"
  with_tool(() => {
    expect run_command("compare --fill-deadline 150ms", input: input).stdout.lines().last_items(2)
      == [
        "Ruled out for a fill over 150ms: frugal +25%.",
        "Best: energy +10%, the least energy with at most 0 late strokes.",
      ]
  })
}

test "a fill deadline is refused unless it's a time above 0" with scenarios {
  with_tool(() => {
    for value in ["0s", "-1ms", "150"] {
      expect_refusal("compare --fill-deadline={value}", "--fill-deadline")
    }
  })
}
