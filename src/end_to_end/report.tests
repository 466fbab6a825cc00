// The table that `compare` prints, and the time that its rows cover.
import server/scenarios { CommandResult, run_command }
import /src/main { with_tool }

test "compare sets each policy's energy beside its delays" with scenarios {
  stdout = """
    1 stroke (1 dab), 0 fills and 0 autosaves.
    A stroke is late if any dab takes over 3ms.

                   energy    run  battery     late    mean   worst    worst    worst
    policy             nJ      s     life  strokes  dab ms  dab ms  fill ms  save ms
    energy +25%    40,000  0.010    2h00m        1   4.000   4.000        -        -
    energy +200%  100,000  0.010    1h47m        0   1.000   1.000        -        -
    frugal +25%    40,000  0.010    2h00m        1   4.000   4.000        -        -
    fast +25%     100,000  0.010    1h47m        0   1.000   1.000        -        -
    flat-out      100,000  0.010    1h47m        0   1.000   1.000        -        -

    Best: energy +200%, the least energy with at most 0 late strokes.
    It spends 60,000 nJ more than energy +25%, for 1 fewer late stroke.

    """

  with_tool(() => {
    expect run_command("compare dab --chip small --deadline 3ms --headroom 25 --headroom 200")
      == CommandResult { stdout }
  })
}

test "the energy rows are in the order that their headrooms were given" with scenarios {
  input = """
    0s stroke:ink 300us x 10 every 4ms
    100ms stroke:smudge 2400us x 10 every 4ms
    200ms stroke:flat 900us x 10 every 4ms
    20ms fill 30ms
    90ms autosave 1500us x 6 every 8ms
    400ms end
    """

  stdout = """
    3 strokes (30 dabs), 1 fill and 1 autosave.
    A stroke is late if any dab takes over 8ms.

                       energy    run  battery     late    mean   worst    worst    worst
    policy                 nJ      s     life  strokes  dab ms  dab ms  fill ms  save ms
    energy +100%   83,656,206  0.400   10h38m        1   3.448  11.467   42.125    5.334
    energy +10%    51,539,754  0.400   11h17m        1   8.804  22.712   68.875    9.715
    frugal +25%    40,299,484  0.400   11h31m        1   7.353  24.497   87.385    4.718
    fast +25%      72,687,966  0.400   10h51m        1   5.070  13.956   49.500    6.000
    flat-out      117,750,000  0.400   10h02m        0   1.200   2.400   30.000    1.500

    Best: frugal +25%, the least energy with at most 1 late stroke.

    """

  with_tool(() => {
    expect run_command("compare --headroom 100 --headroom 10 --allow-late 50", input: input)
      == CommandResult { stdout }
  })
}

test "an autosave that's done in pieces is counted once" with scenarios {
  input = "0s autosave 1ms x 5 every 8ms\n0s fill 1ms\n1s fill 1ms\n0s stroke 1ms x 3 every 4ms"
  with_tool(() => {
    expect run_command("compare", input: input).stdout
      .starts_with("1 stroke (3 dabs), 2 fills and 1 autosave.\n")
  })
}

test "a policy isn't called best for having been billed for less time" with scenarios {
  stdout = """
    1 stroke (10 dabs), 0 fills and 0 autosaves.
    A stroke is late if any dab takes over 8ms.

                     energy    run  battery     late    mean   worst    worst    worst
    policy               nJ      s     life  strokes  dab ms  dab ms  fill ms  save ms
    energy +10%   1,416,960  0.039   12h08m        0   2.176   3.200        -        -
    energy +25%   1,440,000  0.039   12h07m        0   1.920   1.920        -        -
    energy +50%   1,503,744  0.039   12h06m        0   1.701   1.920        -        -
    energy +100%  1,645,504  0.039   12h04m        0   1.360   1.920        -        -
    frugal +25%   1,440,000  0.039   12h07m        0   1.920   1.920        -        -
    fast +25%     2,164,800  0.039   11h57m        0   1.200   1.200        -        -
    flat-out      5,266,800  0.039   11h14m        0   0.300   0.300        -        -

    Best: energy +10%, the least energy with at most 0 late strokes.

    """

  with_tool(() => {
    expect run_command("compare", input: "0s stroke 300us x 10 every 4ms\n")
      == CommandResult { stdout }
  })
}

test "with no end, each policy idles until the slowest is done" with scenarios {
  stdout = """
    0 strokes (0 dabs), 1 fill and 0 autosaves.
    A stroke is late if any dab takes over 8ms.

                     energy    run  battery     late    mean   worst    worst    worst
    policy               nJ      s     life  strokes  dab ms  dab ms  fill ms  save ms
    energy +10%     320,000  0.006   12h00m        0       -       -    6.400        -
    energy +25%     320,000  0.006   12h00m        0       -       -    6.400        -
    energy +50%     373,056  0.006   11h55m        0       -       -    4.572        -
    energy +100%    438,080  0.006   11h49m        0       -       -    3.556        -
    frugal +25%     320,000  0.006   12h00m        0       -       -    6.400        -
    fast +25%       561,600  0.006   11h38m        0       -       -    4.000        -
    flat-out      1,595,600  0.006   10h20m        0       -       -    1.000        -

    Best: energy +10%, the least energy with at most 0 late strokes.

    """

  with_tool(() => {
    expect run_command("compare", input: "0s fill 1ms\n") == CommandResult { stdout }
  })
}

test "a policy that's done before the end still waits for one that isn't" with scenarios {
  stdout = """
    0 strokes (0 dabs), 1 fill and 0 autosaves.
    A stroke is late if any dab takes over 8ms.

                        energy    run  battery     late    mean   worst      worst    worst
    policy                  nJ      s     life  strokes  dab ms  dab ms    fill ms  save ms
    energy +40%  2,991,731,696  4.934    8h18m        0       -       -  2,016.000        -
    frugal +25%  1,042,760,648  4.934   10h37m        0       -       -  4,934.154        -
    fast +25%    2,990,692,696  4.934    8h18m        0       -       -  2,016.500        -
    flat-out     3,002,419,696  4.934    8h17m        0       -       -  2,000.000        -

    Best: frugal +25%, the least energy with at most 0 late strokes.

    """

  with_tool(() => {
    expect run_command("compare --headroom 40", input: "0s fill 2s\n3s end\n")
      == CommandResult { stdout }
  })
}

test "with no options, the sample's report is the one in README.md" with scenarios {
  set_time_limit(120s)
  stdout = """
    416 strokes (58,180 dabs), 126 fills and 20 autosaves.
    A stroke is late if any dab takes over 8ms.

                           energy      run  battery     late    mean    worst    worst    worst
    policy                     nJ        s     life  strokes  dab ms   dab ms  fill ms  save ms
    energy +10%    51,839,778,172  600.000   11h39m       32   3.103   23.157  121.532   11.968
    energy +25%    56,116,442,248  600.000   11h35m        8   2.728   15.954  120.250   10.812
    energy +50%    63,583,789,258  600.000   11h29m        3   2.284    9.086  119.000   11.240
    energy +100%   77,092,345,334  600.000   11h17m        0   1.769    6.480  118.000    8.572
    frugal +25%    41,559,422,542  600.000   11h49m       54  11.774  376.308  291.693    8.842
    fast +25%      61,777,571,634  600.000   11h30m        2   2.222    8.608  120.250    6.800
    flat-out      113,216,569,922  600.000   10h48m        0   0.943    2.768  118.000    2.279

    Best: energy +25%, the least energy with at most 8 late strokes.
    It spends 14,557,019,706 nJ more than frugal +25%, for 46 fewer late strokes.

    """

  with_tool(() => {
    expect run_command("compare", input: run_command("sample").stdout) == CommandResult { stdout }
  })
}
