// The row that `compare` names as the best or the nearest, and what that row spends.
import server/scenarios { CommandResult, run_command }
import /src/chip
import /src/main { with_tool }

test "the verdict follows the deadline, and the share of strokes that may be late" with scenarios {
  with_tool(() => {
    expect run_command("compare dab --chip small --deadline 3ms --allow-late 100").stdout
      .ends_with("\nBest: energy +10%, the least energy with at most 1 late stroke.\n")
    expect run_command("compare dab --chip small --deadline 999us").stdout.lines().last_items(2)
      == [
        "No policy has at most 0 late strokes. Nearest: fast +25%.",
        "It spends 60,000 nJ more than energy +10%, for a worst dab that's 3.000 ms shorter.",
      ]
  })
}

test "of the rows with the fewest late strokes, the nearest has the shortest worst dab"
    with scenarios {
  stdout = """
    1 stroke (50 dabs), 0 fills and 0 autosaves.
    A stroke is late if any dab takes over 2ms.

                       energy    run  battery     late     mean    worst    worst    worst
    policy                 nJ      s     life  strokes   dab ms   dab ms  fill ms  save ms
    energy +10%   198,575,800  0.380    8h42m        1   14.766   31.305        -        -
    energy +25%   209,237,892  0.380    8h34m        1   11.134   26.957        -        -
    energy +50%   214,739,392  0.380    8h30m        1    5.472   16.000        -        -
    energy +100%  219,389,892  0.380    8h26m        1    3.880   10.667        -        -
    frugal +25%    77,345,296  0.380   10h41m        1  101.336  184.308        -        -
    fast +25%     213,700,392  0.380    8h30m        1    5.518   15.305        -        -
    flat-out      225,427,392  0.380    8h22m        1    3.000    3.000        -        -

    No policy has at most 0 late strokes. Nearest: flat-out.
    It spends 148,082,096 nJ more than frugal +25%, for a worst dab that's 181.308 ms shorter.

    """

  with_tool(() => {
    expect run_command("compare --deadline 2ms", input: "0s stroke 3ms x 50 every 4ms\n")
      == CommandResult { stdout }
  })
}

test "the gain in the worst dab is written like the table's delays" with scenarios {
  with_tool(() => {
    expect run_command("compare --chip small", input: "0s stroke 1s").stdout
      .ends_with(" nJ more than frugal +25%, for a worst dab that's 3,000.000 ms shorter.\n")
  })
}

test "the verdict is the same with the big cluster first in the chip file" with scenarios {
  input = "0s fill:a 50ms\n0s fill:b 50ms\n39ms fill:c 100ms\n28ms stroke 3ms x 20 every 4ms\n"
  stdout = """
    1 stroke (20 dabs), 3 fills and 0 autosaves.
    A stroke is late if any dab takes over 8ms.

                      energy    run  battery     late    mean   worst    worst    worst
    policy                nJ      s     life  strokes  dab ms  dab ms  fill ms  save ms
    energy +25%  317,313,840  0.285    6h29m        0   5.076   7.385  144.532        -
    frugal +25%  124,768,836  0.285    9h09m        1  39.539  71.693  246.154        -
    fast +25%    355,068,434  0.285    6h08m        0   3.021   3.429  158.594        -
    flat-out     381,763,696  0.285    5h54m        0   3.000   3.000  121.000        -

    Best: energy +25%, the least energy with at most 0 late strokes.
    It spends 192,545,004 nJ more than frugal +25%, for 1 fewer late stroke.

    """

  [top, little, big] = chip.built_in.split_text("\n\n").list() else panic("it has two clusters")
  with_tool(() => {
    scenarios.write_file("big-first", [top, big, little].join("\n"))
    for option in ["", "--chip big-first"] {
      expect run_command("compare --headroom 25 {option}", input: input) == CommandResult { stdout }
    }
  })
}
