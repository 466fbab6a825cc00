// What a run comes to for the artist: its energy, and how long they waited.
import ./chip { Chip }
import ./kernel { Finish }
import ./meter { Interval, Meter }
import ./policy { Policy }
import ./session { Session }
import ./tally { Delays, Job, Tally }

pub data Outcome {
  policy: Policy,
  meter: Meter,
  late_strokes: Size = 0,
  dabs: Delays = Delays {},
  fills: Delays = Delays {},
  autosaves: Delays = Delays {},
}

// A stroke is late if any of its dabs takes more than `deadline` microseconds.
pub fn measure(chip: Chip, session: Session, policy: Policy, deadline: Int) -> Outcome {
  // The energy and the time are the meter's, from one run of just what was asked for.
  claim before kernel.simulate(its_chip, its_session, its_policy, _) {
    its_chip == chip and its_session == session and its_policy == policy
  }

  claim kernel.simulate.calls.size == 1 and result.policy == policy
  claim last kernel.simulate returned its_meter and identical(result.meter, its_meter)
  claim result.meter.now >= session.end

  claim before Tally.new(_, its_deadline) { its_deadline == deadline }

  var counted = Tally(session.tasks.size, deadline)
  meter = kernel.simulate(chip, session, policy, (state, event) => {
    :finished(Finish { task, burst, arrival }) = event else return
    counted.add(Job {
      task,
      burst,
      kind: session.tasks[task].kind,
      delay: state.meter.now - arrival,
    })
  })

  Outcome {
    policy,
    meter,
    late_strokes: counted.late_strokes,
    dabs: counted.dabs,
    fills: counted.fills,
    autosaves: counted.autosaves,
  }
}

// Lets each run idle until the longest is over, so that they can be compared.
pub fn over_the_same_time(runs: [Outcome], chip: Chip) -> List<Outcome> {
  claim result.size == runs.size and cover_the_same_time(result)
  claim every at, run in result { run.only_adds_idling(runs[at], chip) }

  // No shorter time would do, since one of the runs takes all of it.
  claim runs.is_empty() or any run in runs { run.meter.now == result[0].meter.now }

  longest = runs.max_by(run => run.meter.now) else return []
  runs.map(run => run.idled_until(longest.meter.now, chip))
}

fn Outcome.idled_until(take self, end: Size, chip: Chip) -> Outcome {
  @meter.advance(Interval { micros: end - @meter.now, milliwatts: chip.idle_power() })
  self
}

pub spec fn cover_the_same_time(runs: [Outcome]) -> Bool {
  every run in runs { run.meter.now == runs[0].meter.now }
}

// Whether this is all of the run `alone`, and then any further time at every core's idle power.
spec fn Outcome.only_adds_idling(self, alone: Outcome, chip: Chip) -> Bool {
  idle_power = chip.clusters.sum(cluster => cluster.core_count * cluster.idle_power)
  identical(self, Outcome { ..alone, meter: @meter })
    and @meter.now >= alone.meter.now
    and @meter.nanojoules == alone.meter.nanojoules + (@meter.now - alone.meter.now) * idle_power
}

// Returns the whole minutes that a full battery would last at this run's average power, or none if
// no time passed.
pub fn Outcome.battery_minutes(self, chip: Chip) -> Int? {
  require @meter.nanojoules >= 0, chip.battery_milliwatt_hours >= 0
  claim (result is none) == (@meter.now == 0)
  claim if result is some(minutes) {
    battery_lasts(chip, self, minutes) and not battery_lasts(chip, self, minutes + 1)
  }

  if @meter.now == 0 { return none }
  whole_tablet = @meter.nanojoules + i128(chip.base_power) * @meter.now
  Int(i128(chip.battery_milliwatt_hours) * 60 * @meter.now / whole_tablet)
}

// Whether a full battery holds what the run and the screen use, scaled up to that many minutes.
// Both sides are nanojoules, multiplied by the run's length.
spec fn battery_lasts(chip: Chip, run: Outcome, minutes: Int) -> Bool {
  (run.meter.nanojoules + chip.base_power * run.meter.now) * minutes * 60_000_000
    <= chip.battery_milliwatt_hours * 3_600_000_000 * run.meter.now
}

// Returns the position of the run that uses the least energy, among those with no more late strokes
// than are allowed. If all have more, it's the nearest: the one with the fewest, then the shortest
// worst dab, and then the least energy.
pub fn best(outcomes: [Outcome], allowed_late: Size) -> Size {
  // The harm: no run wins by having been billed for less time than another.
  proved require cover_the_same_time(outcomes)

  require not outcomes.is_empty()
  claim result < outcomes.size
  claim every other in outcomes {
    outcomes[result].late_strokes <= max(other.late_strokes, allowed_late)
  }

  // Energy decides among the runs that are within the limit, and a tie goes to the earlier one.
  claim every at, other in outcomes {
    if other.late_strokes <= allowed_late {
      (outcomes[result].meter.nanojoules, result) <= (other.meter.nanojoules, at)
    }
  }

  // The harm: if none is within it, the artist isn't sent to a run when another keeps up better.
  claim if outcomes[result].late_strokes > allowed_late {
    every other in outcomes {
      other.late_strokes > outcomes[result].late_strokes
        or other.dabs.worst >= outcomes[result].dabs.worst
    }
  }

  // Among runs that keep up just as well, energy decides again, and then their order.
  claim every at, other in outcomes {
    if other.late_strokes == outcomes[result].late_strokes
        and other.dabs.worst == outcomes[result].dabs.worst {
      (outcomes[result].meter.nanojoules, result) <= (other.meter.nanojoules, at)
    }
  }

  outcomes.find_min_by(run => {
    if run.late_strokes <= allowed_late { return (0, 0, run.meter.nanojoules) }
    (run.late_strokes, run.dabs.worst, run.meter.nanojoules)
  }) else panic("there is an outcome")
}
