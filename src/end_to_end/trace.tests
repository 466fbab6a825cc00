// The lines that `trace` prints for a whole run.
import server/scenarios { CommandResult, run_command }
import /src/main { page, with_tool }

test "trace shows each placing with its reasons, and each interval with its bill" with scenarios {
  // The fill takes 16ms on the little core, but fills it in the first window and moves.
  stdout = """
    0us place fill on little.0, demand 128 (little.0 costs 4992 uW, big.0 costs 12416 uW)
    0us spend 8000us x 10 mW = 80000 nJ (1 little at 256)
    8000us place fill on big.0, demand 256 (little.0 has room for 204, big.0 costs 24832 uW)
    8000us spend 2000us x 100 mW = 200000 nJ (1 big at 1024)
    10000us done fill after 10000us
    10000us spend 5000us x 0 mW = 0 nJ (idle)
    15000us total 280000 nJ

    """

  with_tool(() => {
    expect run_command("trace --chip small", input: "0s fill 4ms\n15ms end")
      == CommandResult { stdout }
    expect run_command("trace dab --chip small --policy flat-out").stdout
      .starts_with("0us place stroke on big.0, demand 128 (big.0 costs 12416 uW)\n")
  })
}

test "trace names each core, counts the busy ones and gives each delay, as in README.md"
    with scenarios {
  stdout = """
    0us place fill on little.0, demand 128 (little.0 costs 20736 uW, big.0 costs 50944 uW)
    0us spend 8000us x 50 mW = 400000 nJ (1 little at 160)
    8000us spend 1000us x 72 mW = 72000 nJ (1 little at 224)
    9000us place stroke:ink on little.1, demand 128 (little.1 costs 27392 uW, big.0 costs 50944 uW)
    9000us spend 915us x 120 mW = 109800 nJ (2 little at 224)
    9915us done stroke:ink after 915us
    9915us spend 3085us x 72 mW = 222120 nJ (1 little at 224)
    13000us place stroke:ink on little.1, demand 128 (little.1 costs 27392 uW, big.0 costs 50944 uW)
    13000us spend 915us x 120 mW = 109800 nJ (2 little at 224)
    13915us done stroke:ink after 915us
    13915us spend 2085us x 72 mW = 150120 nJ (1 little at 224)
    16000us spend 7112us x 104 mW = 739648 nJ (1 little at 288)
    23112us done fill after 23112us
    23112us spend 6888us x 24 mW = 165312 nJ (idle)
    30000us total 1968800 nJ

    """

  with_tool(() => {
    expect run_command("trace", input: page) == CommandResult { stdout }
  })
}

test "trace shows one run alone, and waits for no other policy" with scenarios {
  stdout = """
    0us place fill on big.0, demand 128 (big.0 costs 180224 uW)
    0us spend 1000us x 1466 mW = 1466000 nJ (1 big at 1024)
    1000us done fill after 1000us
    1000us total 1466000 nJ

    """

  with_tool(() => {
    expect run_command("trace --policy flat-out", input: "0s fill 1ms\n")
      == CommandResult { stdout }
  })
}

test "trace follows its headroom" with scenarios {
  with_tool(() => {
    expect run_command("trace dab --chip small --headroom 200").stdout
      .starts_with("0us place stroke on big.0, demand 128 (little.0 has room for 85, ")
  })
}

test "frugal uses the slowest cluster wherever it's listed, and follows its headroom"
    with scenarios {
  quick_first = """
    battery 1000 mWh
    base 100 mW
    cluster quick 1 core idle 5 mW
    speed 1024 busy 900 mW
    cluster slow 1 core idle 1 mW
    speed 256 busy 20 mW
    speed 512 busy 70 mW
    """

  input = "0s autosave 500us\n1ms fill 500us\n1500us stroke 200us\n"
  stdout = """
    0us place autosave on slow.0, demand 128 (slow.0 costs 9472 uW)
    0us spend 1000us x 25 mW = 25000 nJ (1 slow at 256)
    1000us place fill on slow.0, demand 128 (slow.0 costs 24832 uW)
    1000us spend 500us x 75 mW = 37500 nJ (1 slow at 512)
    1500us place stroke on slow.0, demand 128 (slow.0 has room for 64)
    1500us spend 400us x 75 mW = 30000 nJ (1 slow at 512)
    1900us done stroke after 400us
    1900us spend 500us x 75 mW = 37500 nJ (1 slow at 512)
    2400us done fill after 1400us
    2400us spend 1000us x 25 mW = 25000 nJ (1 slow at 256)
    3400us done autosave after 3400us
    3400us total 155000 nJ

    """

  with_tool(() => {
    scenarios.write_file("chip.txt", quick_first)
    expect run_command("trace --policy frugal --headroom 60 --chip chip.txt", input: input)
      == CommandResult { stdout }
  })
}

test "tasks are placed by name, and clusters that tie are used in the file's order" with scenarios {
  twins = """
    battery 1000 mWh
    base 100 mW
    cluster west 1 core idle 1 mW
    speed 512 busy 52 mW
    cluster east 1 core idle 1 mW
    speed 512 busy 52 mW
    """

  stdout = """
    0us place fill:a on west.0, demand 128 (west.0 costs 12672 uW, east.0 costs 12672 uW)
    0us place fill:b on east.0, demand 128 (west.0 costs 12672 uW, east.0 costs 12672 uW)
    0us spend 2000us x 104 mW = 208000 nJ (1 west at 512, 1 east at 512)
    2000us done fill:a after 2000us
    2000us done fill:b after 2000us
    2000us total 208000 nJ

    """

  with_tool(() => {
    scenarios.write_file("twins.txt", twins)
    expect run_command("trace --chip twins.txt", input: "0s fill:b 1ms\n0s fill:a 1ms\n")
      == CommandResult { stdout }
  })
}

test "the tasks of overloaded cores leave together, and the stroke is placed first" with scenarios {
  input = "0s fill:a 500ms\n0s fill:b 500ms\n50ms stroke 2ms x 100 every 4ms\n"
  stdout = """
    88000us place stroke on big.0, demand 416 (little.0 has room for 332, big.0 costs 275808 uW)
    88000us place fill:a on big.1, demand 1024 (little.0 has room for 332, big.1 has room for 819)
    88000us place fill:b on big.0, demand 1024 (little.0 has room for 332, big.0 has room for 403)
    88000us spend 563us x 2908 mW = 1637204 nJ (2 big at 1024)
    88563us done stroke after 22563us
    88563us spend 2000us x 2908 mW = 5816000 nJ (2 big at 1024)
    90563us done stroke after 20563us
    90563us spend 2000us x 2908 mW = 5816000 nJ (2 big at 1024)
    92563us done stroke after 18563us
    92563us spend 2000us x 2908 mW = 5816000 nJ (2 big at 1024)
    94563us done stroke after 16563us
    94563us spend 1437us x 2908 mW = 4178796 nJ (2 big at 1024)
    96000us place stroke on big.1, demand 1024 (little.0 has room for 332, big.1 has room for 819)
    96000us place fill:a on little.0, demand 1024 (little.0 has room for 332, big.0 has room for -205)
    96000us spend 563us x 3096 mW = 1743048 nJ (1 little at 416, 2 big at 1024)
    96563us done stroke after 14563us
    96563us spend 2000us x 3096 mW = 6192000 nJ (1 little at 416, 2 big at 1024)
    97000us total 26360000 nJ since 88000us

    """

  with_tool(() => {
    expect run_command("trace --from 88ms --to 97ms", input: input) == CommandResult { stdout }
  })
}

test "a stroke can wait beside idle cores, and go late, as in README.md" with scenarios {
  crowd = "0s stroke:a 1ms\n0s stroke:b 7500us\n0s stroke:c 1ms\n0s stroke:d 1ms"
  costly_when_slow = """
    battery 1 mWh
    base 1 mW
    cluster little 4 cores idle 2 mW
    speed 160 busy 45 mW
    speed 352 busy 80 mW
    """

  with_tool(() => {
    crowded = run_command("trace --boost 400", input: crowd).stdout
    expect crowded.contains("2000us spend 5500us x 1466 mW = 8063000 nJ (1 big at 1024)")
    expect crowded.contains("9278us done stroke:d after 9278us")

    scenarios.write_file("costly", costly_when_slow)
    pair = run_command("trace --chip costly", input: "0s stroke:a 2ms\n0s stroke:b 1ms").stdout
    expect pair.contains("0us spend 5819us x 86 mW = 500434 nJ (1 little at 352)\n")
    expect pair.contains("12219us done stroke:b after 12219us\n")
  })
}
