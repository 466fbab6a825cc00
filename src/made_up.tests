// Small random chips, sessions, policies and hints for the tests.
import random { Rng }
import ./chip { Chip }
import ./hints { Boost, Bounds, Hints }
import ./policy { Policy, Strategy }
import ./session { Session }

// Its prices needn't rise with speed, its faster clusters needn't come last, and two of them may
// have the same top speed.
pub fn random_chip(edit rng: Rng) -> Chip {
  var text = "battery {rng.between(1, 20_000)} mWh\nbase {rng.between(1, 2000)} mW\n"
  most_cores = if rng.chance(0.5) { 2 } else { 5 }
  has_round_speeds = rng.chance(0.25)
  for cluster in 0..rng.between(1, 3) {
    text.add("cluster c{cluster} {rng.between(1, most_cores)} cores idle {rng.below(5)} mW\n")
    var speed = 100
    for _ in 0..rng.between(1, 3) {
      speed += if has_round_speeds { 300 } else { rng.between(1, 308) }
      text.add("speed {speed} busy {5 + rng.below(speed)} mW\n")
    }
  }

  chip.parse(text)
}

pub fn built_in_or_random_chip(edit rng: Rng, built_in_chance: F64) -> Chip {
  if rng.chance(built_in_chance) { chip.parse(chip.built_in) } else { random_chip(edit rng) }
}

// Times are whole milliseconds, so that jobs often arrive together, and as a window ends.
pub fn random_session(edit rng: Rng, fewest_tasks: Int = 1, most_tasks: Int = 5) -> Session {
  var text = "{rng.below(30)}ms end\n"
  for task in 0..rng.between(fewest_tasks, most_tasks) {
    name = "{session.Kind.all[rng.below(3)].name}:t{task}"
    var start = 0
    for _ in 0..rng.between(1, 2) {
      start += rng.below(9)
      (count, gap) = (rng.between(1, 3), rng.between(1, 4))
      work = rng.between(1, if rng.chance(0.2) { 3000 } else { 400 })
      text.add("{start}ms {name} {work}us x {count} every {gap}ms\n")
      start += (count - 1) * gap
    }
  }

  session.parse(text)
}

// Its jobs outlast a window, so several cores are often overloaded at once.
pub fn heavy_session(edit rng: Rng) -> Session {
  var text = ""
  for task in 0..rng.between(2, 8) {
    name = "{session.Kind.all[rng.below(3)].name}:t{task}"
    text.add("{rng.below(17)}ms {name} {rng.between(2000, 6000)}us\n")
  }

  session.parse(text)
}

pub fn random_policy(edit rng: Rng, strategy: Strategy) -> Policy {
  Policy { strategy, headroom: [1, 25, 60, 300][rng.below(4)] }
}

// Only the energy strategy takes hints.
pub fn random_hinted_policy(edit rng: Rng) -> Policy {
  Policy { ..random_policy(edit rng, :energy), hints: random_hints(edit rng) }
}

fn random_bounds(edit rng: Rng) -> Bounds {
  floor = if rng.chance(0.5) { 1 } else { rng.between(1, 600) }
  Bounds { floor, cap: if rng.chance(0.5) { 1024 } else { floor + rng.below(300) } }
}

// Most last whole milliseconds, so that they often end as a job arrives or a window ends.
fn random_boost(edit rng: Rng) -> Boost {
  micros = if rng.chance(0.7) { 1000 * rng.between(1, 8) } else { rng.between(1, 3000) }
  Boost { speed: rng.between(1, 1024), micros }
}

pub fn random_hints(edit rng: Rng) -> Hints {
  Hints {
    stroke: random_bounds(edit rng),
    fill: random_bounds(edit rng),
    autosave: random_bounds(edit rng),
    boost: if rng.chance(0.85) { random_boost(edit rng) } else { none },
  }
}
