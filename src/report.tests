// Works out each figure of a report from the plain model's list of finished jobs.
import random
import ./made_up { random_chip, random_hints, random_session }
import ./model { History }
import ./session { Kind }

data Row { name: Text, nanojoules: Int, late: Int, worst_dab: Int, worst_fill: Int?, text: Text }

fn delays_of(session: Session, run: History, kind: Kind) -> List<Int> {
  run.jobs.filter(job => session.tasks[job.task].kind == kind).map(job => job.delay)
}

fn three_places(n: Int?) -> Text { n.map(whole => (F64(whole) / 1000).to_fixed(3)) else "-" }

// Tries the whole numbers on each side of the mean, and prefers the even one in a tie.
fn mean_of(delays: [Int]) -> Int? {
  below = try delays.sum().checked_div(delays.size)
  [below, below + 1].min_by(mean => ((mean * delays.size - delays.sum()).abs(), mean % 2))
}

// Drains the battery a minute at a time. Both sides are in milliwatt minutes times microseconds.
fn battery_life(chip: Chip, run: History) -> Text {
  each_minute = run.nanojoules + chip.base_power * run.micros
  var left = chip.battery_milliwatt_hours * 60 * run.micros, hours = 0, minutes = 0
  while left >= each_minute {
    left -= each_minute
    (hours, minutes) = if minutes == 59 { (hours + 1, 0) } else { (hours, minutes + 1) }
  }

  "{hours}h{minutes.zero_pad(2)}m"
}

fn row_of(name: Str, chip: Chip, session: Session, policy: Policy, deadline: Int) -> Row {
  run = model.run(chip, session, policy)
  late_dabs =
    run.jobs.filter(job => session.tasks[job.task].kind is :stroke and job.delay > deadline)
  late = Set.of(late_dabs.map(dab => (dab.task, dab.burst))).size
  var text = "{name} {run.nanojoules} {three_places(run.micros / 1000)}"
  text.add(" {battery_life(chip, run)} {late}")
  text.add(" {three_places(mean_of(delays_of(session, run, :stroke)))}")
  for kind in [Kind.stroke, :fill, :autosave] {
    text.add(" {three_places(delays_of(session, run, kind).max())}")
  }

  Row {
    name,
    nanojoules: run.nanojoules,
    late,
    worst_dab: delays_of(session, run, :stroke).max() else 0,
    worst_fill: delays_of(session, run, :fill).max(),
    text,
  }
}

fn verdict_of(rows: [Row], allowed: Int) -> List<Text> {
  limit = "at most {allowed.with_noun("late stroke", "late strokes")}"
  punctual = rows.filter(row => row.late <= allowed).sorted_by(row => row.nanojoules)
  best = (punctual + rows.sorted_by(row => (row.late, row.worst_dab, row.nanojoules)))[0]
  named = if punctual.is_empty() {
    "No policy has {limit}. Nearest: {best.name}."
  } else {
    "Best: {best.name} the least energy with {limit}."
  }

  cheapest = rows.sorted_by(row => (row.nanojoules, row.late))[0]
  extra = best.nanojoules - cheapest.nanojoules
  if extra == 0 { return [named] }
  saved = if cheapest.late == best.late {
    "a worst dab that's {three_places(cheapest.worst_dab - best.worst_dab)} ms shorter"
  } else {
    (cheapest.late - best.late).with_noun("fewer late stroke", "fewer late strokes")
  }

  [named, "It spends {extra} nJ more than {cheapest.name} for {saved}."]
}

fn verdict_within(rows: [Row], allowed: Int, fill_deadline: Int?) -> List<Text> {
  limit = fill_deadline else return verdict_of(rows, allowed)
  var kept = List<Row>(), names = List<Text>()
  for row in rows {
    if row.worst_fill is some(worst) and worst > limit {
      names.push(row.name)
    } else {
      kept.push(row)
    }
  }

  shown = time.format_duration(1us * limit)
  if kept.is_empty() { return ["No policy has every fill within {shown}."] }
  if names.is_empty() { return verdict_of(rows, allowed) }
  ["Ruled out for a fill over {shown}: {names.join(" ")}."] + verdict_of(kept, allowed)
}

test "every figure and the verdict match the plain model" (seed: u32) {
  set_time_limit(120s)
  var rng = random.new(seed)
  chip = random_chip(edit rng)
  session = random_session(edit rng)
  (headroom, allow_late) = (rng.between(1, 200), rng.between(0, 100))

  // The deadline is at or just below some dab's delay, where a slip would show. Or else it's so
  // short that often no policy meets it.
  dabs = delays_of(session, model.run(chip, session, Policy { strategy: :fast }), :stroke)
  near_a_dab = (rng.choice(dabs) else 1000) - rng.below(2)
  deadline = if rng.chance(0.7) { near_a_dab } else { rng.between(1, 200) }
  var policies: List<(Text, Policy)> = [
    ("energy +{headroom}%", Policy { headroom }),
    ("frugal +25%", Policy { strategy: :frugal, headroom: 25 }),
    ("fast +25%", Policy { strategy: :fast, headroom: 25 }),
    ("flat-out", Policy { strategy: :flat_out, headroom: 25 }),
  ]

  hints: Hints? = if rng.chance(0.5) { random_hints(edit rng) } else { none }
  if hints is not none {
    policies.insert(1, ("hinted +{headroom}%", Policy { headroom, hints }))
  }

  // In every row, the model's tablet stays on until the end, or until the last job of any is done.
  end = policies.map(((_, policy)) => model.run(chip, session, policy).micros).max()
    else session.end
  kept_on = Session { ..session, end }
  rows = policies.map(((name, policy)) => row_of(name, chip, kept_on, policy, deadline))

  // Likewise, the fills' deadline is at or just below some row's worst.
  edge = (rng.choice(rows)?.worst_fill else 1000) - rng.below(2)
  fill_deadline: Int? = if rng.chance(0.5) { max(edge, 1) } else { none }

  strokes = session.tasks.filter(task => task.kind is :stroke).flat_map(task => task.bursts).size
  terms = Terms { headrooms: [headroom], hints, deadline, fill_deadline, allow_late }
  printed = compare(chip, session, terms).replace(",", "")
  expect printed.lines()[5..].map(line => line.words().list().join(" "))
    == rows.map(row => row.text)
      + [""]
      + verdict_within(rows, strokes * allow_late / 100, fill_deadline)
}
