import random { Rng }
import ./made_up { random_chip, random_hinted_policy, random_policy, random_session }
import ./model

// The whole trace, if there's no span.
fn traced(chip: Chip, session: Session, policy: Policy, wanted: Span?) -> List<Text> {
  var lines = List<Text>()
  if wanted is some(span) {
    write_span(chip, session, policy, span, line => lines.push(line.utf8_lossy()))
  } else {
    write(chip, session, policy, line => lines.push(line.utf8_lossy()))
  }

  lines
}

fn time_of(line: Str) -> Int {
  line.cut('u').0.to_int() else panic("a line starts with its time")
}

// It's often at a line, or a microsecond from one, and may be after the run.
fn random_edge(edit rng: Rng, whole: [Text]) -> Int {
  near = time_of(whole[rng.below(whole.size)])
  max(near + [-1, 0, 0, 1, rng.below(5000)][rng.below(5)], 0)
}

fn random_span(edit rng: Rng, whole: [Text]) -> Span {
  (one, other) = (random_edge(edit rng, whole), random_edge(edit rng, whole))
  Span {
    start: min(one, other),
    end: if one == other or rng.chance(0.2) { none } else { max(one, other) },
  }
}

test "a span has the whole trace's lines for that time, and the plain model's energy" (
  seed: u32,
  strategy: policy.Strategy,
) {
  set_time_limit(120s)
  var rng = random.new(seed)
  chip = random_chip(edit rng)
  session = random_session(edit rng)
  policy = if rng.chance(0.4) {
    random_hinted_policy(edit rng)
  } else {
    random_policy(edit rng, strategy)
  }

  whole = traced(chip, session, policy, none)
  span = random_span(edit rng, whole)
  (start, end) = (span.start, span.end else Int.max_value())
  shown = whole[..whole.size - 1].filter(line => start <= time_of(line) < end)
  model.History { nanojoules, micros, .. } = model.run(chip, session, policy, span)
  total = "{min(end, micros)}us total {nanojoules} nJ since {min(start, micros)}us\n"
  expect traced(chip, session, policy, span) == shown + [total]
}
