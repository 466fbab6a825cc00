// How an option's time is rounded.
import server/scenarios { CommandResult, run_command }
import /src/main { three_dabs, with_tool }
import /src/session

test "a deadline is rounded down to a microsecond, and is used and shown that way" with scenarios {
  input = "0s stroke 16666us\n100ms stroke 16667us\n"
  stdout = """
    2 strokes (2 dabs), 0 fills and 0 autosaves.
    A stroke is late if any dab takes over 16.666ms.

                     energy    run  battery     late    mean   worst    worst    worst
    policy               nJ      s     life  strokes  dab ms  dab ms  fill ms  save ms
    energy +25%  28,148,044  0.141   10h43m        2  34.322  45.101        -        -
    frugal +25%  17,612,712  0.141   11h19m        2  46.564  52.101        -        -
    fast +25%    31,437,584  0.141   10h32m        2  28.354  33.166        -        -
    flat-out     51,450,834  0.141    9h35m        1  16.666  16.667        -        -

    Best: flat-out, the least energy with at most 1 late stroke.
    It spends 33,838,122 nJ more than frugal +25%, for 1 fewer late stroke.

    """

  with_tool(() => {
    expect run_command("compare --headroom 25 --deadline 16.6667ms --allow-late 50", input: input)
      == CommandResult { stdout }
  })
}

test "a boost's time and a span's edges are rounded down too" with scenarios {
  command = "trace --boost 900 --boost 400 --boost-for 5.0009ms --from 4.5005ms --to 8.0009ms"
  stdout = """
    5000us spend 1750us x 126 mW = 220500 nJ (1 big at 256)
    6750us done stroke:ink after 2750us
    6750us spend 1250us x 24 mW = 30000 nJ (idle)
    8000us total 453500 nJ since 4500us

    """

  with_tool(() => {
    expect run_command(command, input: three_dabs) == CommandResult { stdout }
  })
}

type DrawnMicros = Int where 0 <= it <= 20_000
type Nanos = Int where 0 <= it <= 999

// The options come from the help, so that one that's added later is tried too.
test "every option that takes a time does just what it would with that time rounded down" (
  drawn: DrawnMicros,
  nanos: Nanos,
) with scenarios {
  set_time_limit(120s)
  with_tool(() => {
    for command in ["compare", "trace"] {
      help = run_command("{command} --help").stdout
      options =
        help.lines().filter(line => line.contains(" TIME  ")).map(line => line.trim().cut(' ').0)
      expect options.size >= 3
      for option in options {
        start = "{command} dab --chip small --headroom 25 --boost 400 {option}"
        for micros in [0, Int(drawn), session.max_micros, session.max_micros + 1] {
          in_ms = "{micros / 1000}.{(micros % 1000).zero_pad(3)}{nanos.zero_pad(3)}ms"
          expect run_command("{start} {in_ms}") == run_command("{start} {micros}us")
        }
      }
    }
  })
}
