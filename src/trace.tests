import random { Rng }
import ./made_up { random_chip, random_hinted_policy, random_policy, random_session }
import ./model

// The whole trace, if there's no span.
fn traced(hardware: Chip, given: Session, rules: Policy, wanted: Span?) -> List<Text> {
  var lines = List<Text>()
  if wanted is some(span) {
    write_span(hardware, given, rules, span, line => lines.push(line.utf8_lossy()))
  } else {
    write(hardware, given, rules, line => lines.push(line.utf8_lossy()))
  }

  lines
}

fn time_of(line: Str) -> Int {
  line.cut('u').0.to_int() else panic("a line starts with its time")
}

// It's often at a line, or a microsecond from one, and may be after the run.
fn random_edge(edit rng: Rng, whole: [Text]) -> Int {
  near = time_of(whole[rng.below(whole.size)])
  max(near + [-1, 0, 0, 1, rng.below(5000)][rng.below(5)], 0)
}

fn random_span(edit rng: Rng, whole: [Text]) -> Span {
  (one, other) = (random_edge(edit rng, whole), random_edge(edit rng, whole))
  Span {
    start: min(one, other),
    end: if one == other or rng.chance(0.2) { none } else { max(one, other) },
  }
}

test "a span has the whole trace's lines for that time, and the plain model's energy" (
  seed: u32,
  strategy: policy.Strategy,
) {
  set_time_limit(120s)
  var rng = random.new(seed)
  hardware = random_chip(edit rng)
  given = random_session(edit rng)
  rules = if rng.chance(0.4) {
    random_hinted_policy(edit rng)
  } else {
    random_policy(edit rng, strategy)
  }

  whole = traced(hardware, given, rules, none)
  span = random_span(edit rng, whole)
  (start, end) = (span.start, span.end else Int.max_value())
  shown = whole[..whole.size - 1].filter(line => start <= time_of(line) < end)
  model.History { nanojoules, micros, .. } = model.run(hardware, given, rules, span)
  total = "{min(end, micros)}us total {nanojoules} nJ since {min(start, micros)}us\n"
  expect traced(hardware, given, rules, span) == shown + [total]
}
