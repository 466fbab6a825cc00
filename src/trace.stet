// Writes out the events of one run, so that each placing and the energy can be checked by hand.
import ./chip { Chip }
import ./demand { Demand }
import ./kernel { Event, Kernel }
import ./placement { Spot }
import ./policy { Policy }
import ./session { Session }
import ./span { Span }

pub fn write<E>(chip: Chip, session: Session, policy: Policy, add: fn([u8]) fails E) {
  meter = kernel.simulate(chip, session, policy, (state, event) => {
    add("{state.meter.now}us {describe(chip, session, state, event)}\n")
  })

  add("{meter.now}us total {meter.nanojoules} nJ\n")
}

// It stops a run that has nothing more to show.
type SpanOver { now: Size }

// Writes just the lines of that span, and then the energy that was used in it. An interval that
// crosses an edge of the span counts for its part inside, whether or not its line is shown.
pub fn write_span<E>(
  chip: Chip,
  session: Session,
  policy: Policy,
  span: Span,
  add: fn([u8]) fails E,
) {
  // The run is of the whole session, on just the chip and policy that were asked for.
  claim before kernel.simulate(its_chip, its_session, its_policy, _) {
    its_chip == chip and its_session == session and its_policy == policy
  }

  claim kernel.simulate.calls.size == 1

  var nanojoules: i128 = 0
  reached = kernel.simulate(chip, session, policy, (state, event) => {
    now = state.meter.now
    if span.is_over(now) { fail SpanOver { now } }
    if event is :passed(interval) { nanojoules += span.energy_of(now, interval) }
    if span.has(now) { add("{now}us {describe(chip, session, state, event)}\n") }
  }).now catch SpanOver(over) {
    over.now
  }

  end = min(span.end else reached, reached)
  add("{end}us total {nanojoules} nJ since {min(span.start, end)}us\n")
}

fn describe(chip: Chip, session: Session, state: Kernel, event: Event) -> Text {
  match event {
    :placed(it) => {
      choice = "{session.tasks[it.task].name} on {core_name(chip, it.spot)}"
      asked = if it.request == it.demand { "{it.demand}" } else { "{it.demand} as {it.request}" }
      "place {choice}, demand {asked} ({offers(chip, state, it.request)})"
    }
    :passed(it) => {
      bill = "{it.micros}us x {it.milliwatts} mW = {i128(it.micros) * it.milliwatts} nJ"
      "spend {bill} ({speeds(chip, state)})"
    }
    :finished(it) => "done {session.tasks[it.task].name} after {state.meter.now - it.arrival}us"
  }
}

// Lists the best core of each cluster that was considered.
fn offers(chip: Chip, state: Kernel, needed: Demand) -> Text {
  var parts = List<Text>()
  for cluster in state.usable.first..state.usable.end {
    offer = placement.best_offer(state.loads[cluster], cluster, needed)
    offered = if offer.has_room(needed) {
      "costs {offer.cost} uW"
    } else {
      "has room for {offer.spare}"
    }

    parts.push("{core_name(chip, offer.spot)} {offered}")
  }

  parts.join(", ")
}

fn speeds(chip: Chip, state: Kernel) -> Text {
  var parts = List<Text>()
  for index, cluster in state.clusters {
    if cluster.busy_cores == 0 { continue }
    parts.push("{cluster.busy_cores} {chip.clusters[index].name} at {cluster.level.speed}")
  }

  if parts.is_empty() { "idle" } else { parts.join(", ") }
}

fn core_name(chip: Chip, spot: Spot) -> Text { "{chip.clusters[spot.cluster].name}.{spot.core}" }
