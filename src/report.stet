// Runs a session under each policy, and sets energy beside stroke delay.
import parallel
import time
import unicode
import ./chip { Chip }
import ./energy_model { Headroom }
import ./hints { Hints }
import ./outcome { Outcome }
import ./policy { Policy }
import ./session { Session }
import ./tally { Delays }

pub type Percent = Int where 0 <= it <= 100

pub data Terms {
  headrooms: List<Headroom>,  // The energy strategy is run with each.
  hints: Hints?,              // If there are any, it's run again with them.
  deadline: Int,              // How many microseconds a dab may take.
  fill_deadline: Int?,        // The same for a fill's job.
  allow_late: Percent,
}

pub fn compare(chip: Chip, session: Session, terms: Terms) -> Text {
  var policies = List<Policy>()
  for headroom in terms.headrooms {
    policies.push(Policy { headroom })
    if terms.hints is some(hints) { policies.push(Policy { headroom, hints }) }
  }

  policies.extend([
    Policy { strategy: :frugal },
    Policy { strategy: :fast },
    Policy { strategy: :flat_out },
  ])
  runs = parallel.map(policies, policy => outcome.measure(chip, session, policy, terms.deadline))

  outcomes = outcome.over_the_same_time(runs, chip)
  allowed_late = session.count(:stroke) * terms.allow_late / 100
  [
    introduction(session, outcomes[0].dabs.count, terms.deadline),
    table_of(chip, outcomes),
    verdict(outcomes, allowed_late, terms.fill_deadline),
  ].join("\n")
}

fn introduction(session: Session, dabs: Int, deadline: Int) -> Text {
  drawn = "{counted(session.count(:stroke), "stroke")} ({counted(dabs, "dab")})"
  others =
    "{counted(session.count(:fill), "fill")} and {counted(session.count(:autosave), "autosave")}"
  "{drawn}, {others}.\nA stroke is late if any dab takes over {time_text(deadline)}.\n"
}

fn table_of(chip: Chip, outcomes: [Outcome]) -> Text {
  proved require outcome.cover_the_same_time(outcomes)

  var rows: List<List<Text>> = [
    ["", "energy", "run", "battery", "late", "mean", "worst", "worst", "worst"],
    ["policy", "nJ", "s", "life", "strokes", "dab ms", "dab ms", "fill ms", "save ms"],
  ]

  for run in outcomes {
    rows.push([
      label(run.policy),
      run.meter.nanojoules.text().with_commas(),
      thousandths(run.meter.now / 1000),
      run.battery_minutes(chip).map(all => "{all / 60}h{(all % 60).zero_pad(2)}m") else "-",
      run.late_strokes.with_commas(),
      run.dabs.mean().map(thousandths) else "-",
      worst(run.dabs),
      worst(run.fills),
      worst(run.autosaves),
    ])
  }

  unicode.format_table(rows, List.filled_by(rows[0].size, i => if i == 0 { :left } else { :right }))
}

// Rules out the runs with a slow fill, and judges the rest as if they were the only ones.
fn verdict(outcomes: [Outcome], allowed_late: Size, fill_deadline: Int?) -> Text {
  proved require outcome.cover_the_same_time(outcomes)

  // The harm: a run with a slow fill is never recommended, or held up as the frugal one.
  claim before recommendation(judged, _) {
    if fill_deadline is some(limit) {
      every run in judged { run.fills.worst <= limit }
    }
  }

  // No other run is left out.
  claim before recommendation(judged, _) {
    every run in outcomes {
      (fill_deadline is some(limit) and run.fills.worst > limit)
        or any kept in judged { identical(kept, run) }
    }
  }

  deadline = fill_deadline else return recommendation(outcomes, allowed_late)
  shown = time_text(deadline)
  in_time = outcomes.filter(run => run.fills.worst <= deadline)
  if in_time.is_empty() { return "No policy has every fill within {shown}.\n" }

  slow = outcomes.filter(run => run.fills.worst > deadline).map(run => label(run.policy))
  ruled_out = if slow.is_empty() {
    ""
  } else {
    "Ruled out for a fill over {shown}: {slow.join(", ")}.\n"
  }

  ruled_out + recommendation(in_time, allowed_late)
}

// Names the best run, and says what it pays for being more punctual than the most frugal one.
fn recommendation(outcomes: [Outcome], allowed_late: Size) -> Text {
  proved require outcome.cover_the_same_time(outcomes)

  best = outcomes[outcome.best(outcomes, allowed_late)]
  limit = "at most {counted(allowed_late, "late stroke")}"
  var text = if best.late_strokes <= allowed_late {
    "Best: {label(best.policy)}, the least energy with {limit}.\n"
  } else {
    "No policy has {limit}. Nearest: {label(best.policy)}.\n"
  }

  cheapest =
    outcomes.min_by(run => (run.meter.nanojoules, run.late_strokes)) else panic("there is a run")
  if cheapest.meter.nanojoules < best.meter.nanojoules {
    extra = (best.meter.nanojoules - cheapest.meter.nanojoules).text().with_commas()
    saved = if cheapest.late_strokes == best.late_strokes {
      "a worst dab that's {thousandths(cheapest.dabs.worst - best.dabs.worst)} ms shorter"
    } else {
      counted(cheapest.late_strokes - best.late_strokes, "fewer late stroke")
    }

    text.add("It spends {extra} nJ more than {label(cheapest.policy)}, for {saved}.\n")
  }

  text
}

fn label(policy: Policy) -> Text {
  if policy.strategy is :flat_out { return "flat-out" }
  name = if policy.hints is none { policy.strategy.name } else { "hinted" }
  "{name} +{policy.headroom}%"
}

fn worst(delays: Delays) -> Text {
  if delays.count == 0 { "-" } else { thousandths(delays.worst) }
}

fn time_text(micros: Int) -> Text { time.format_duration(1us * micros) }

fn thousandths(n: Int) -> Text { "{(n / 1000).with_commas()}.{(n % 1000).zero_pad(3)}" }

fn counted(n: Int, noun: Str) -> Text { n.with_noun(noun, "{noun}s").with_commas() }
