// With one core at full speed, a job's delay is its work and that of the jobs ahead of it.
const one_core = """
  battery 100 mWh
  base 50 mW
  cluster only 1 core idle 10 mW
  speed 1024 busy 90 mW
  """

fn outcome_of(text: Str) -> Outcome {
  measure(chip.parse(one_core), session.parse(text), Policy {}, 1000)
}

test "a dab that takes just the deadline is on time" {
  expect outcome_of("0s stroke 1000us").late_strokes == 0
  expect outcome_of("0s stroke 1001us").late_strokes == 1
}

test "a delay includes the wait behind earlier dabs, and a stroke is only late once" {
  found = outcome_of("0s stroke 900us x 4 every 700us")
  expect found.dabs == Delays { count: 4, total: 900 + 1100 + 1300 + 1500, worst: 1500 }
  expect found.dabs.mean() == 1200 and found.late_strokes == 1
}

test "each late stroke is counted, when two tasks take turns" {
  text = "0s stroke:a 2ms x 2 every 10ms\n5ms stroke:b 2ms x 2 every 10ms\n1s stroke:a 2ms"
  expect outcome_of(text).late_strokes == 3
}

test "slow fills and autosaves aren't late strokes" {
  found = outcome_of("0s fill 5ms\n0s autosave 2ms")
  expect found.fills.worst == 5000 and found.autosaves.worst == 7000
  expect found.late_strokes == 0 and found.dabs.mean() is none
}

test "battery life counts the screen as well as the cores" {
  // Busy half of the time, the core averages 50 mW.
  expect outcome_of("0s fill 1s\n2s end").battery_minutes(chip.parse(one_core)) == 60
  expect outcome_of("0s end").battery_minutes(chip.parse(one_core)) is none
}

test "the best run is the most frugal that's punctual enough, or else the most punctual" {
  runs = [(9, 10), (2, 40), (4, 20), (2, 30)].map(((late_strokes, nanojoules)) => {
    var meter = Meter()
    meter.advance(Interval { micros: 1, milliwatts: nanojoules })
    Outcome { policy: Policy {}, meter, late_strokes }
  })

  expect [9, 8, 4, 3, 0].map(allowed => best(runs, allowed)) == [0, 2, 2, 3, 3]
}
