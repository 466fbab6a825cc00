import random { Rng }
import ./hints { Boost, Bounds }
import ./made_up {
  built_in_or_random_chip, heavy_session, random_chip, random_hinted_policy, random_policy,
  random_session,
}
import ./model { Done, History }

// At 25% headroom the little core has room for 320, and 160 at its lower speed.
const two_cores = """
  battery 1 mWh
  base 1 mW
  cluster little 1 core idle 1 mW
  speed 200 busy 10 mW
  speed 400 busy 40 mW
  cluster big 1 core idle 2 mW
  speed 1024 busy 1000 mW
  """

// `is_tie` says whether it's a placing for which two clusters tied.
data Step { now: Int, event: Event, is_tie: Bool }

data Recording { steps: List<Step>, meter: Meter }

// Keeps all of a run's events, for each test to pick what it needs from.
fn record(chip: Chip, session: Session, policy: Policy) -> Recording {
  var steps = List<Step>()
  meter = simulate(chip, session, policy, (kernel, event) => {
    is_tie = event is :placed(placing) and is_tied(kernel, placing)
    steps.push(Step { now: kernel.meter.now, event, is_tie })
  })

  Recording { steps, meter }
}

// Whether another cluster offers the task just what the chosen one does.
fn is_tied(kernel: Kernel, placing: Placing) -> Bool {
  offers = List.filled_by(kernel.loads.size, cluster => {
    placement.best_offer(kernel.loads[cluster], cluster, placing.request)
  })

  chosen = offers[placing.spot.cluster]
  offers[kernel.usable.first..kernel.usable.end].count(offer => {
    offer.spare == chosen.spare and (offer.cost == chosen.cost or offer.spare < placing.request)
  }) > 1
}

// Returns each placing and finish on `two_cores` as text, and then the meter's reading.
fn story(
  session_text: Str,
  strategy: policy.Strategy = :energy,
  hints: Hints? = none,
) -> List<Text> {
  session = session.parse(session_text)
  run = record(chip.parse(two_cores), session, Policy { strategy, hints })
  var told = List<Text>()
  for Step { now, event, .. } in run.steps {
    match event {
      :placed(it) =>
        told.push("{now} {session.tasks[it.task].name} {it.request} to {it.spot.cluster}")
      :finished(it) => told.push("{now} {session.tasks[it.task].name} done")
      :passed(_) => {}
    }
  }

  told + ["{run.meter.nanojoules} nJ in {run.meter.now}"]
}

test "an idle tablet is billed until the end" {
  expect story("0s end") == ["0 nJ in 0"]
  expect story("1s end") == ["3000000 nJ in 1000000"]
}

test "a dab takes longer on a slow core, and is billed at that speed's power" {
  // 100us at speed 1024 is 512us at speed 200.
  expect story("1ms stroke 100us\n2ms end")
    == ["1000 stroke 128 to 0", "1512 stroke done", "{512 * 12 + 1488 * 3} nJ in 2000"]
}

test "a fill speeds its core up, outgrows it, and wakes on the big core next time" {
  // It does 8000 * 200 and 8000 * 400 units on the little core, which leaves 5312.5us.
  expect story("0s fill 10ms\n1s fill 1ms")[..5] == [
    "0 fill 128 to 0",
    "16000 fill 400 to 1",
    "21313 fill done",
    "1000000 fill 680 to 1",
    "1001000 fill done",
  ]
}

test "a core that's just full keeps its task when a window ends, and one that's over doesn't" {
  // The second job runs at 400. In 6400us that measures as 320, and in 6401us as 321.
  expect story("0s fill 1500us\n9600us fill 10ms")[2..4]
    == ["9600 fill 192 to 0", "24000 fill 400 to 1"]
  expect story("0s fill 1500us\n9599us fill 10ms")[2..4]
    == ["9599 fill 192 to 0", "16000 fill 321 to 1"]
}

test "a stroke takes the core from an autosave, and the two speed it up" {
  // Together they need 256, so the dab runs at 400 and the autosave goes back to 200.
  expect story("0s autosave 200us\n100us stroke 100us")[..4]
    == ["0 autosave 128 to 0", "100 stroke 128 to 0", "356 stroke done", "1280 autosave done"]
}

test "a task with a backlog isn't placed again between its jobs" {
  expect story("0s stroke 100us x 2 every 512us")[..3]
    == ["0 stroke 128 to 0", "512 stroke done", "1024 stroke done"]
}

test "frugal keeps even a heavy fill on the little core" {
  // After 8ms at speed 200, the rest takes 21.6ms at 400.
  expect story("0s fill 10ms", :frugal).last_items(2)
    == ["29600 fill done", "{8000 * 12 + 21_600 * 42} nJ in 29600"]
}

test "fast keeps even a light dab on the big core, and the little one still idles" {
  expect story("0s stroke 100us", :fast)
    == ["0 stroke 128 to 1", "100 stroke done", "{100 * 1001} nJ in 100"]
}

test "flat out runs at top speed from the start" {
  chip = chip.parse(chip.built_in)
  session = session.parse("0s stroke 100us")
  expect record(chip, session, Policy { strategy: :fast }).meter.now == 400
  expect record(chip, session, Policy { strategy: :flat_out }).meter.now == 100
}

// Returns the demand that a stroke wakes with, after it has drawn those dabs on a core of that
// speed.
fn demand_after(dabs: Str, speed: chip.Speed) -> Int {
  chip = chip.parse("battery 1 mWh\nbase 1 mW\ncluster a 1 core idle 0 mW\nspeed {speed} busy 1 mW")
  var latest = 0
  for step in record(chip, session.parse("0s stroke {dabs}\n1s stroke 1us"), Policy {}).steps {
    if step.event is :placed(it) { latest = it.demand }
  }

  latest
}

test "2ms of dabs measure as a quarter of a window, on a core of any speed" {
  for dabs in ["1ms x 2 every 4ms", "1us x 2000 every 4us"] {
    expect [352, 416, 1000, 1024].map(speed => demand_after(dabs, speed)) == [256, 256, 256, 256]
  }
}

test "the rest of a job's last microsecond goes to the next, only if that had arrived" {
  // At speed 200, each dab takes 5.12us.
  expect story("0s stroke 1us x 2 every 5us")[1..3] == ["6 stroke done", "11 stroke done"]
  expect story("0s stroke 1us x 2 every 6us")[1..3] == ["6 stroke done", "12 stroke done"]
}

test "a backlog of the smallest jobs still outgrows its core" {
  // It measures as 200, then 400. Had each job wasted the rest of a microsecond, 171 and 342.
  expect story("0s fill 1us x 10000 every 1us").has("16000 fill 400 to 1")
}

test "a floor sends every label of its kind to the big core, and no other kind" {
  hints = Hints { fill: Bounds { floor: 321 } }
  expect story("0s fill:a 1ms\n0s fill:b 1ms\n0s autosave 1ms", hints: hints)[..3]
    == ["0 fill:a 321 to 1", "0 fill:b 321 to 1", "0 autosave 128 to 0"]
}

test "a capped fill neither speeds its core up nor outgrows it, and runs at the core's speed" {
  // 10ms at speed 1024 is 51.2ms at speed 200.
  expect story("0s fill 10ms", hints: Hints { fill: Bounds { cap: 100 } })
    == ["0 fill 100 to 0", "51200 fill done", "{51_200 * 12} nJ in 51200"]
}

fn boost(speed: chip.Speed, micros: session.Micros) -> Hints {
  Hints { boost: Boost { speed, micros } }
}

test "a boost's end slows its core at once, and the next stroke speeds it up, backlog or not" {
  // Of 307,200 units, it does 40,000 at speed 400, 180,000 at 200, 40,000 at 400 and the rest
  // at 200.
  expect story("0s stroke 300us\n1ms stroke 1us", hints: boost(300, 100))[..2]
    == ["0 stroke 300 to 0", "1336 stroke done"]
}

test "a boost moves a task only if it overloads the core just as a window ends" {
  // The caps leave room for both tasks on the little core, except during a boost.
  hints = Hints { ..boost(300, 1000), stroke: Bounds { cap: 100 }, fill: Bounds { cap: 100 } }
  for (start, is_placed) in [(7000, false), (7001, true), (8000, true), (8001, false)] {
    told = story("0s stroke 3ms\n2ms fill 1ms\n{start}us stroke 1us", hints: hints)
    expect told[..2] == ["0 stroke 300 to 0", "2000 fill 100 to 0"]
    expect told.filter(event => event.contains(" to "))[2..]
      == List.filled(Int(is_placed), "8000 stroke 300 to 1")
  }
}

test "a boost doesn't prolong a run" {
  expect story("0s stroke 100us", hints: boost(300, session.max_micros))
    == ["0 stroke 300 to 0", "256 stroke done", "{256 * 42} nJ in 256"]
}

// Returns the moments at which intervals begin.
fn interval_starts(session_text: Str, hints: Hints) -> List<Int> {
  run = record(chip.parse(two_cores), session.parse(session_text), Policy { hints })
  run.steps.filter(step => step.event is :passed(_)).map(step => step.now)
}

test "a boost begins an interval only if it changes the request of a task that's on a core" {
  // The request changes, though the speed doesn't.
  expect interval_starts("0s stroke 100us", boost(129, 50)) == [0, 50]
  expect interval_starts("0s stroke 100us", boost(128, 50)) == [0]

  // The boost is restarted as it ends, or just after.
  expect interval_starts("0s stroke 100us\n50us stroke 100us", boost(129, 50)) == [0, 100, 512]
  expect interval_starts("0s stroke 100us\n51us stroke 100us", boost(129, 50))
    == [0, 50, 51, 101, 512]

  // Its task is asleep, on an idle chip or beside a fill.
  expect interval_starts("0s stroke 100us\n1ms end", boost(129, 600)) == [0, 512]
  expect interval_starts("0s stroke 100us\n0s fill 100us", boost(129, 600)) == [0, 256]

  // Its task is waiting behind another.
  expect interval_starts("0s stroke:a 100us\n10us stroke:b 100us", boost(129, 50))[..4]
    == [0, 10, 50, 60]
}

// Returns a run in the form that the plain model gives one.
fn history(chip: Chip, session: Session, policy: Policy) -> History {
  run = record(chip, session, policy)
  var events = List<Text>(), jobs = List<Done>()
  for Step { now, event, .. } in run.steps {
    match event {
      :placed(it) => {
        asked = if it.request == it.demand { "{it.demand}" } else { "{it.demand} as {it.request}" }
        events.push("{now} place {it.task} {asked} {it.spot.cluster} {it.spot.core}")
      }
      :finished(it) => {
        events.push("{now} finish {it.task} {it.arrival}")
        jobs.push(Done { task: it.task, burst: it.burst, delay: now - it.arrival })
      }
      :passed(_) => {}
    }
  }

  History { events, jobs, nanojoules: Int(run.meter.nanojoules), micros: run.meter.now }
}

test "a task that moves to a core that it overloads is placed just once in that window" {
  chip = chip.parse(two_cores.replace("speed 1024", "speed 410"))

  // After two windows the fill needs 400. The big core has room for 328, but is the roomiest.
  events = history(chip, session.parse("0s fill 6ms"), Policy {}).events
  expect events == ["0 place 0 128 0 0", "16000 place 0 400 1 0", "19279 finish 0 0"]
}

data Inputs { chip: Chip, session: Session, policies: List<Policy> }

// Draws a chip and a session, and runs the kernel and the plain model under each policy.
fn expect_same_as_model(seed: u32, draw: fn(edit Rng) -> Inputs) {
  var rng = random.new(seed)
  Inputs { chip, session, policies } = draw(edit rng)
  for policy in policies {
    expect history(chip, session, policy) == model.run(chip, session, policy)
  }
}

test "every placing, finish and nanojoule matches the plain model" (seed: u32) {
  set_time_limit(120s)
  expect_same_as_model(seed, (edit rng) => Inputs {
    chip: random_chip(edit rng),
    session: random_session(edit rng),
    policies: [random_policy(edit rng, :energy)],
  })
}

test "a run with hints matches the plain model" (seed: u32) {
  set_time_limit(120s)
  expect_same_as_model(seed, (edit rng) => Inputs {
    chip: built_in_or_random_chip(edit rng, built_in_chance: 0.25),
    session: random_session(edit rng),
    policies: [random_hinted_policy(edit rng)],
  })
}

test "each baseline matches the plain model" (seed: u32) {
  set_time_limit(120s)
  expect_same_as_model(seed, (edit rng) => Inputs {
    chip: random_chip(edit rng),
    session: random_session(edit rng),
    policies: [
      random_policy(edit rng, :frugal),
      random_policy(edit rng, :fast),
      random_policy(edit rng, :flat_out),
    ],
  })
}

test "the built-in chip matches the plain model, with more tasks than cores" (
  seed: u32,
  strategy: policy.Strategy,
) {
  set_time_limit(120s)
  expect_same_as_model(seed, (edit rng) => Inputs {
    chip: chip.parse(chip.built_in),
    session: random_session(edit rng, fewest_tasks: 7, most_tasks: 10),
    policies: [random_policy(edit rng, strategy)],
  })
}

test "a run that overloads several cores at once matches the plain model" (seed: u32) {
  set_time_limit(120s)
  expect_same_as_model(seed, (edit rng) => Inputs {
    chip: built_in_or_random_chip(edit rng, built_in_chance: 0.5),
    session: heavy_session(edit rng),
    policies: [random_policy(edit rng, :energy)],
  })
}

test "a crowd that wakes together uses every core of the built-in chip, as in the plain model" {
  set_time_limit(120s)
  chip = chip.parse(chip.built_in)
  session = session.parse(List.filled_by(12, i => "0s fill:t{i} {1000 + 200 * i}us").join("\n"))
  found = history(chip, session, Policy {})
  expect found == model.run(chip, session, Policy {})
  for spot in ["0 0", "0 1", "0 2", "0 3", "1 0", "1 1"] {
    expect found.events.any(event => event.ends_with(" 128 {spot}"))
  }
}

// Returns each placing, delay and bill, with the clusters by name. It stops at the first tie.
fn until_a_tie(chip: Chip, session: Session, policy: Policy) -> List<Text> {
  var told = List<Text>(), done = List<Text>()
  for Step { now, event, is_tie } in record(chip, session, policy).steps {
    if is_tie { break }
    match event {
      :placed(it) =>
        told.push("{now} {it.task} to {chip.clusters[it.spot.cluster].name}.{it.spot.core}")
      :passed(it) => told.push("{now} {it.micros}us x {it.milliwatts} mW")
      :finished(it) => done.push("{now} {it.task} done after {now - it.arrival}us")
    }
  }

  // Jobs that are done at the same moment are listed in the order of their cores.
  told + done.sorted()
}

test "unless two clusters tie, their order changes no placing, delay or energy" (
  seed: u32,
  strategy: policy.Strategy,
) {
  var rng = random.new(seed)
  chip = built_in_or_random_chip(edit rng, built_in_chance: 0.25)
  session = if rng.chance(0.5) { heavy_session(edit rng) } else { random_session(edit rng, 1, 20) }
  policy = if strategy is :energy and rng.chance(0.5) {
    random_hinted_policy(edit rng)
  } else {
    random_policy(edit rng, strategy)
  }

  // For a baseline, two clusters tie if they have the same top speed.
  top_speeds = Set.of(chip.clusters.map(cluster => cluster.top_level().speed))
  if strategy is not :energy and top_speeds.size < chip.clusters.size { return }

  var shuffled = copy chip.clusters
  rng.shuffle(edit shuffled)
  expected = until_a_tie(chip, session, policy)
  for clusters in [chip.clusters.reversed(), shuffled] {
    expect until_a_tie(Chip { ..chip, clusters }, session, policy) == expected
  }
}

test "every job is done once, in order, and no sooner than full speed allows" (
  seed: u32,
  strategy: policy.Strategy,
) {
  var rng = random.new(seed)
  chip = random_chip(edit rng)
  session = random_session(edit rng)
  var arrivals = session.tasks.map(_ => List<Int>())
  for Step { now, event, .. } in record(chip, session, Policy { strategy }).steps {
    :finished(it) = event else continue
    expect now >= it.arrival + session.tasks[it.task].bursts[it.burst].work
    arrivals[it.task].push(it.arrival)
  }

  expect arrivals == session.tasks.map(task => task.bursts.flat_map(burst => {
    List.filled_by(burst.count, i => burst.start + i * burst.gap)
  }))
}
