import ./lines { refusal }

test "lines are gathered into tasks, most urgent first" {
  session = parse("2s fill 30ms\n1m end\n1.5s stroke:ink 600us x 3 every 4ms  # hair\n0s fill 1ms")
  ink = Burst { start: 1_500_000, work: 600, count: 3, gap: 4000 }
  fills: List<Burst> = [Burst { start: 0, work: 1000 }, Burst { start: 2_000_000, work: 30_000 }]
  expect session.end == 60_000_000
  expect session.tasks == [
    Task { name: "stroke:ink", kind: :stroke, bursts: [ink] },
    Task { name: "fill", kind: :fill, bursts: fills },
  ]
}

test "an end alone is a session with no tasks" { expect parse("0s end") == Session { tasks: [] } }

table Line | text: Str       | counts: Bool {
  bare     | ""              | false
  blank    | " \t"           | false
  comment  | "# 0s fill 1ms" | false
  indented | "  #1s end"     | false
  job      | "0s fill 1ms #" | true
}

test "a session is refused as empty just when it has no job and no end" (
  written: List<Line>,
  has_end: Bool,
  has_byte_order_mark: Bool,
) {
  all = written.map(line => "{line.text}") + List.filled(Int(has_end), "0s end")
  start = if has_byte_order_mark { "\u{feff}" } else { "" }
  is_empty = not has_end and not written.any(line => line.counts)
  for ending in ["\n", "\r\n", "\r"] {
    expect refusal(parse, start + all.join(ending))
      == if is_empty { "0: the session is empty" } else { "accepted" }
  }
}

test "the order of the lines doesn't matter, even for jobs that arrive together" {
  given = ["0s fill 2ms x 2 every 1s", "0s fill 3ms", "0s fill 1ms", "1s fill 1ms", "0s fill:b 1ms"]
  expect parse(given.join("\n")) == parse(given.reversed().join("\n"))
}

test "one task can't draw two strokes at once, but two tasks can" {
  first = "0s stroke 1ms x 3 every 4ms\n"
  expect refusal(parse, "{first}7999us stroke 1ms")
    == "2: stroke is still receiving the jobs of line 1"
  expect refusal(parse, "{first}8ms stroke 1ms") == "accepted"
  expect refusal(parse, "{first}1ms stroke:other 1ms") == "accepted"
}

test "a bad line is refused, with its number" {
  expect refusal(parse, "\n1s fill")
    == "2: expected TIME TASK WORK [x COUNT every GAP], or TIME end"
  expect refusal(parse, "1s erase 1ms") == "1: expected stroke, fill or autosave, not \"erase\""
  expect refusal(parse, "1s fill: 1ms") == "1: a name is made of A to Z, digits, - and _, not \"\""
  expect refusal(parse, "1s end\n2s end") == "2: the end is given twice"
  expect refusal(parse, "-1s fill 1ms")
    == "1: the time must be from 0us to 31 years, as in 1.5ms, not \"-1s\""
  expect refusal(parse, "1s fill 0ms")
    == "1: the work must be from 1us to 31 years, as in 1.5ms, not \"0ms\""
  expect refusal(parse, "1s fill 1ms x 2 every 0s")
    == "1: the gap must be from 1us to 31 years, as in 1.5ms, not \"0s\""
  expect refusal(parse, "1s fill 1ms x 0 every 1s")
    .starts_with("1: the count must be a whole number")
}

test "times that would overflow are refused" {
  expect refusal(parse, "32y fill 1ms").starts_with("1: the time must be")
  expect refusal(parse, "0s fill 1ms x 2 every 31y") == "accepted"
  expect refusal(parse, "0s fill 1ms x 1000000000000000 every 31y")
    == "1: the last job must arrive within 31 years"
}
