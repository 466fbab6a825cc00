// What floors, caps and boosts do to a report and to a trace, and which of them are refused.
import server/scenarios { CommandResult, run_command }
import /src/main { expect_refusal, refused, smudge, three_dabs, with_tool }

test "each energy row is followed by a hinted one, which competes in the verdict" with scenarios {
  stdout = """
    2 strokes (40 dabs), 1 fill and 0 autosaves.
    A stroke is late if any dab takes over 8ms.

                      energy    run  battery     late    mean   worst    worst    worst
    policy                nJ      s     life  strokes  dab ms  dab ms  fill ms  save ms
    energy +10%  138,457,200  1.000   11h12m        1  10.583  25.600   95.500        -
    hinted +10%  132,683,280  1.000   11h15m        0   2.826   4.418   95.500        -
    energy +25%  148,688,200  1.000   11h07m        1   8.332  22.223   89.250        -
    hinted +25%  150,004,324  1.000   11h06m        0   2.481   3.340   89.250        -
    frugal +25%   72,915,388  1.000   11h47m        1  18.729  53.231  158.770        -
    fast +25%    158,066,512  1.000   11h02m        1   3.737  11.734   76.500        -
    flat-out     191,272,000  1.000   10h46m        0   1.400   2.400   60.000        -

    Best: hinted +10%, the least energy with at most 0 late strokes.
    It spends 59,767,892 nJ more than frugal +25%, for 1 fewer late stroke.

    """

  with_tool(() => {
    expect run_command("compare --headroom 10 --headroom 25 --boost 512", input: smudge)
      == CommandResult { stdout }
  })
}

test "a boost leaves the sample no late stroke on 52 J, as in README.md" with scenarios {
  set_time_limit(120s)
  command = "compare --headroom 10 --headroom 100 --allow-late 0 --boost 400"
  stdout = """
    416 strokes (58,180 dabs), 126 fills and 20 autosaves.
    A stroke is late if any dab takes over 8ms.

                           energy      run  battery     late    mean    worst    worst    worst
    policy                     nJ        s     life  strokes  dab ms   dab ms  fill ms  save ms
    energy +10%    51,839,778,172  600.000   11h39m       32   3.103   23.157  121.532   11.968
    hinted +10%    52,122,551,234  600.000   11h39m        0   3.019    5.754  121.532   11.968
    energy +100%   77,092,345,334  600.000   11h17m        0   1.769    6.480  118.000    8.572
    hinted +100%   77,668,894,330  600.000   11h16m        0   1.744    2.893  118.000    8.572
    frugal +25%    41,559,422,542  600.000   11h49m       54  11.774  376.308  291.693    8.842
    fast +25%      61,777,571,634  600.000   11h30m        2   2.222    8.608  120.250    6.800
    flat-out      113,216,569,922  600.000   10h48m        0   0.943    2.768  118.000    2.279

    Best: hinted +10%, the least energy with at most 0 late strokes.
    It spends 10,563,128,692 nJ more than frugal +25%, for 54 fewer late strokes.

    """

  with_tool(() => {
    expect run_command(command, input: run_command("sample").stdout) == CommandResult { stdout }
  })
}

test "trace shows a request beside its demand, where a floor or a cap makes them differ"
    with scenarios {
  input = "0s fill 5ms\n10ms autosave:page 1ms\n"
  stdout = """
    0us place fill on little.0, demand 128 (little.0 costs 20736 uW, big.0 costs 50944 uW)
    0us spend 8000us x 50 mW = 400000 nJ (1 little at 160)
    8000us spend 2000us x 72 mW = 144000 nJ (1 little at 224)
    10000us place autosave:page on big.0, demand 128 as 320 (little.1 costs 179870 uW, big.0 costs 162880 uW)
    10000us spend 2462us x 284 mW = 699208 nJ (1 little at 224, 1 big at 416)
    12462us done autosave:page after 2462us
    12462us spend 3538us x 72 mW = 254736 nJ (1 little at 224)
    16000us spend 8000us x 72 mW = 576000 nJ (1 little at 224)
    24000us spend 1143us x 72 mW = 82296 nJ (1 little at 224)
    25143us done fill after 25143us
    25143us total 2156240 nJ

    """

  with_tool(() => {
    expect run_command("trace --floor autosave=320 --cap fill=150", input: input)
      == CommandResult { stdout }
  })
}

test "a boost covers a stroke's first dabs, and ends in the middle of one" with scenarios {
  stdout = """
    0us place stroke:ink on big.0, demand 128 as 400 (little.0 has room for 332, big.0 costs 265200 uW)
    0us spend 1778us x 406 mW = 721868 nJ (1 big at 576)
    1778us done stroke:ink after 1778us
    1778us spend 2222us x 24 mW = 53328 nJ (idle)
    4000us place stroke:ink on big.0, demand 128 as 400 (little.0 has room for 332, big.0 costs 265200 uW)
    4000us spend 1000us x 406 mW = 406000 nJ (1 big at 576)
    5000us spend 1750us x 126 mW = 220500 nJ (1 big at 256)
    6750us done stroke:ink after 2750us
    6750us spend 1250us x 24 mW = 30000 nJ (idle)
    8000us place stroke:ink on little.0, demand 256 (little.0 costs 91392 uW, big.0 costs 130304 uW)
    8000us spend 2910us x 150 mW = 436500 nJ (1 little at 352)
    10910us done stroke:ink after 2910us
    10910us total 1868196 nJ

    """

  with_tool(() => {
    expect run_command("trace --boost 400 --boost-for 5ms", input: three_dabs)
      == CommandResult { stdout }
  })
}

test "a boost is above the cap, and each stroke restarts it, even behind a backlog" with scenarios {
  input = "0s stroke 1ms\n3ms stroke 1ms\n4ms stroke 500us\n"
  stdout = """
    0us place stroke on little.0, demand 128 as 300 (little.0 costs 135300 uW, big.0 costs 152700 uW)
    0us spend 2000us x 212 mW = 424000 nJ (1 little at 416)
    2000us spend 1000us x 36 mW = 36000 nJ (1 little at 96)
    3000us spend 231us x 212 mW = 48972 nJ (1 little at 416)
    3231us done stroke after 3231us
    3231us spend 2462us x 212 mW = 521944 nJ (1 little at 416)
    5693us done stroke after 2693us
    5693us spend 307us x 212 mW = 65084 nJ (1 little at 416)
    6000us spend 2000us x 36 mW = 72000 nJ (1 little at 96)
    8000us spend 2000us x 36 mW = 72000 nJ (1 little at 96)
    10000us done stroke after 6000us
    10000us total 1240000 nJ

    """

  with_tool(() => {
    expect run_command("trace --boost 300 --boost-for 2ms --cap stroke=64", input: input)
      == CommandResult { stdout }
  })
}

test "a boost lasts 16ms unless it's given a time" with scenarios {
  input = "0s stroke 1us x 2 every 15999us\n1s stroke 1us x 2 every 16ms"
  with_tool(() => {
    placings = run_command("trace --boost 200", input: input).stdout
      .lines()
      .filter(line => line.contains(" place "))
    expect placings.map(line => line.contains(" as 200 ")) == [true, true, true, false]
  })
}

test "a floor or a cap is refused unless it's a kind and a speed" with scenarios {
  with_tool(() => {
    for option in ["--floor", "--cap"] {
      for value in ["fill", "fill=", "=5", "fill=0", "fill=1025", "fill=1.5", "stroke:ink=5"] {
        expect_refusal("trace {option} {value}", option)
        expect_refusal("compare {option} {value}", option)
      }

      expect run_command("trace dab {option} stroke=1 {option} fill=1024").exit_code == 0
    }
  })
}

test "a kind has one floor and one cap, and the floor isn't above the cap" with scenarios {
  with_tool(() => {
    for kind in ["stroke", "fill", "autosave"] {
      for option in ["--floor", "--cap"] {
        expect run_command("trace dab {option} {kind}=5 {option} {kind}=5")
          == refused(2, "{option} was given twice for {kind}")
      }

      expect run_command("trace dab --cap {kind}=300 --floor {kind}=301")
        == refused(2, "--floor is above --cap for {kind}")
      expect run_command("trace dab --cap {kind}=300 --floor {kind}=300").exit_code == 0
    }

    expect_refusal("compare --floor fill=500 --cap fill=300", "--floor")
    expect run_command("trace dab --cap fill=300 --floor stroke=301").exit_code == 0
  })
}

test "a boost is refused unless it's a speed, and its time unless it's from 1us to 31 years"
    with scenarios {
  with_tool(() => {
    for speed in ["0", "1025", "1.5", "fill=5"] {
      expect_refusal("trace --boost {speed}", "--boost")
    }

    for value in ["0s", "500ns", "-1ms", "32y", "999999999y", "5"] {
      expect_refusal("trace --boost 400 --boost-for={value}", "--boost-for")
      expect_refusal("compare --boost 400 --boost-for={value}", "--boost-for")
    }

    expect run_command("trace dab --boost-for 16ms") == refused(2, "--boost-for needs --boost")
    expect_refusal("compare --cap fill=5 --boost-for 1ms", "--boost-for")
    for accepted in ["--boost 1 --boost-for 1us", "--boost 1024 --boost-for 31y"] {
      expect run_command("trace dab {accepted}").exit_code == 0
    }
  })
}

test "a baseline's trace takes no hint, even one that would change nothing" with scenarios {
  with_tool(() => {
    for name in ["frugal", "fast", "flat-out"] {
      for (option, value) in [("--floor", "fill=1"), ("--cap", "fill=1024"), ("--boost", "1")] {
        expect_refusal("trace --policy {name} {option} {value}", option)
      }
    }
  })
}
