// Chooses a core for a task, by predicting what each choice would cost.
import ./demand { Demand }
import ./energy_model { Table, right_level, right_price }

// A cluster as placement sees it: its tables, and the load of each of its cores.
pub data Domain { lookup: Table, loads: List<Size> } where loads.size > 0

pub data Spot { cluster: Size, core: Size }

// What one core can offer a task. `spare` is the room that it has left, and is negative if it's
// overloaded. `cost` is the predicted rise in its whole cluster's power, in microwatts.
pub data Offer { spot: Spot, spare: Int, cost: Int }

pub fn Offer.has_room(self, needed: Demand) -> Bool { needed <= @spare }

// Returns the cheapest core that has room, or the roomiest if none has. Equal costs go to the
// roomier core, and any other tie to the first.
pub fn choose(domains: [Domain], needed: Demand) -> Spot {
  require not domains.is_empty()
  claim result.cluster < domains.size and result.core < domains[result.cluster].loads.size
  claim every other in domains {
    every core in 0..other.loads.size {
      is_no_worse(domains[result.cluster], result.core, other, core, needed)
    }
  }

  // Of the cores that cost the same it's the roomiest, and of those that tie in that too, the
  // first.
  claim every cluster, other in domains {
    every core in 0..other.loads.size {
      wins_a_tie(domains[result.cluster], result, other, cluster, core, needed)
    }
  }

  // The harm: a task is never crowded onto a core to save energy while another has room for it.
  claim every other in domains {
    every load in other.loads {
      if load + needed <= other.lookup.room {
        domains[result.cluster].loads[result.core] + needed <= domains[result.cluster].lookup.room
      }
    }
  }

  var best = best_offer(domains[0], 0, needed)
  for cluster in 1..domains.size {
    invariant best.spot.cluster < cluster
      and is_true_offer(best, domains[best.spot.cluster], needed)

    offer = best_offer(domains[cluster], cluster, needed)
    if offer.beats(best, needed) { best = offer }
  }

  best.spot
}

// Applies the same rule within one cluster.
pub fn best_offer(domain: Domain, cluster: Size, needed: Demand) -> Offer {
  claim result.spot.cluster == cluster and is_true_offer(result, domain, needed)
  claim every core in 0..domain.loads.size {
    is_no_worse(domain, result.spot.core, domain, core, needed)
      and wins_a_tie(domain, result.spot, domain, cluster, core, needed)
  }

  totals = domain.totals()
  var best = domain.offer(totals, Spot { cluster, core: 0 }, needed)
  for core in 1..domain.loads.size {
    invariant best.spot.cluster == cluster and best.spot.core < core
    invariant is_true_offer(best, domain, needed)

    // `best` is the right choice among the cores so far.
    invariant every earlier in 0..core {
      is_no_worse(domain, best.spot.core, domain, earlier, needed)
        and wins_a_tie(domain, best.spot, domain, cluster, earlier, needed)
    }

    offer = domain.offer(totals, Spot { cluster, core }, needed)
    if offer.beats(best, needed) { best = offer }
  }

  best
}

fn Offer.beats(self, other: Offer, needed: Demand) -> Bool {
  if @has_room(needed) and other.has_room(needed) and @cost != other.cost {
    return @cost < other.cost
  }

  @spare > other.spare
}

// A cluster's highest load, and the sum of the loads that its cores can carry.
data Totals { peak: Size, carried: Size }

fn Domain.totals(self) -> Totals {
  claim result.peak == peak(@loads) and result.carried == carried(@lookup, @loads)

  Totals { peak: @peak_load(), carried: @loads.sum(load => min(load, @lookup.top_speed)) }
}

pub fn Domain.peak_load(self) -> Size { @loads.max() else panic("a cluster has a core") }

// Only one core's load changes, so this adjusts the totals and doesn't visit the other cores.
fn Domain.offer(self, totals: Totals, spot: Spot, needed: Demand) -> Offer {
  require spot.core < @loads.size
  proved require totals.peak == peak(@loads) and totals.carried == carried(@lookup, @loads)
  claim result.spot == spot and is_true_offer(result, self, needed)

  load = @loads[spot.core]
  added = min(load + needed, @lookup.top_speed) - min(load, @lookup.top_speed)
  before = @lookup.at(totals.peak).price * totals.carried
  after = @lookup.at(max(totals.peak, load + needed)).price * (totals.carried + added)

  spec raised = @loads.with_item_at(spot.core, max(load + needed, 0))
  prove carried(@lookup, raised) == totals.carried + added
  Offer { spot, spare: @lookup.room - load, cost: after - before }
}

// The rest of this file states the rule for the claims, the slow way.

pub spec fn peak(loads: [Int]) -> Int { loads.max() else 0 }

spec fn carried(lookup: Table, loads: [Int]) -> Int {
  loads.sum(load => min(load, lookup.top_speed))
}

// The busiest core sets the speed, and all of the cluster's work is done at that speed's price.
spec fn predicted_power(lookup: Table, loads: [Int]) -> Int {
  level = right_level(lookup.cluster, lookup.headroom, peak(loads)) else return 0
  right_price(lookup.cluster, level) * carried(lookup, loads)
}

spec fn cost_of(domain: Domain, core: Int, needed: Demand) -> Int {
  opaque

  load = domain.loads.get(core) else return 0
  raised = max(load + needed, 0)  // It's never negative. This saves each use from proving so.
  predicted_power(domain.lookup, domain.loads.with_item_at(core, raised))
    - predicted_power(domain.lookup, domain.loads)
}

spec fn spare_of(domain: Domain, core: Int) -> Int { domain.lookup.room - domain.loads[core] }

spec fn is_true_offer(offer: Offer, domain: Domain, needed: Demand) -> Bool {
  offer.spot.core < domain.loads.size
    and offer.spare == spare_of(domain, offer.spot.core)
    and offer.cost == cost_of(domain, offer.spot.core, needed)
}

spec fn is_no_worse(
  domain: Domain,
  core: Int,
  other: Domain,
  other_core: Int,
  needed: Demand,
) -> Bool {
  if needed <= spare_of(other, other_core) {
    needed <= spare_of(domain, core)
      and cost_of(domain, core, needed) <= cost_of(other, other_core, needed)
  } else {
    spare_of(domain, core) >= spare_of(other, other_core)
  }
}

// Costs only count between cores that have room.
spec fn wins_a_tie(
  domain: Domain,
  spot: Spot,
  other: Domain,
  cluster: Int,
  core: Int,
  needed: Demand,
) -> Bool {
  is_cheaper = needed <= spare_of(other, core)
    and cost_of(domain, spot.core, needed) < cost_of(other, core, needed)
  is_first = spot.cluster < cluster or (spot.cluster == cluster and spot.core <= core)
  is_cheaper
    or spare_of(domain, spot.core) > spare_of(other, core)
    or (spare_of(domain, spot.core) == spare_of(other, core) and is_first)
}
