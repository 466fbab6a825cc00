// Chooses a core for a task, by predicting what each choice would cost.
import ./demand { Demand }
import ./energy_model { Table, right_level, right_price }

// A cluster as placement sees it: its tables, and the load of each of its cores. The comment on
// `chip.Cluster` says why it's a type of its own.
pub data ClusterLoads { lookup: Table, by_core: List<Size> } where by_core.size > 0

pub data Spot { cluster: Size, core: Size }

// What one core can offer a task. `spare` is the room that it has left, and is negative if it's
// overloaded. `cost` is the predicted rise in its whole cluster's power, in microwatts.
pub data Offer { spot: Spot, spare: Int, cost: Int }

pub fn Offer.has_room(self, needed: Demand) -> Bool { needed <= @spare }

// Returns the cheapest core that has room, or the roomiest if none has. Equal costs go to the
// roomier core, and any other tie to the first.
pub fn choose(clusters: [ClusterLoads], needed: Demand) -> Spot {
  require not clusters.is_empty()
  claim result.cluster < clusters.size and result.core < clusters[result.cluster].by_core.size
  claim every other in clusters {
    every core in 0..other.by_core.size {
      is_no_worse(clusters[result.cluster], result.core, other, core, needed)
    }
  }

  // Of the cores that cost the same it's the roomiest, and of those that tie in that too, the
  // first.
  claim every cluster, other in clusters {
    every core in 0..other.by_core.size {
      wins_a_tie(clusters[result.cluster], result, other, cluster, core, needed)
    }
  }

  // The harm: a task is never crowded onto a core to save energy while another has room for it.
  claim every other in clusters {
    every load in other.by_core {
      if load + needed <= other.lookup.room {
        clusters[result.cluster].by_core[result.core] + needed
          <= clusters[result.cluster].lookup.room
      }
    }
  }

  var best = best_offer(clusters[0], 0, needed)
  for cluster in 1..clusters.size {
    invariant best.spot.cluster < cluster
      and is_true_offer(best, clusters[best.spot.cluster], needed)

    offer = best_offer(clusters[cluster], cluster, needed)
    if offer.beats(best, needed) { best = offer }
  }

  best.spot
}

// Applies the same rule within one cluster.
pub fn best_offer(loads: ClusterLoads, cluster: Size, needed: Demand) -> Offer {
  claim result.spot.cluster == cluster and is_true_offer(result, loads, needed)
  claim every core in 0..loads.by_core.size {
    is_no_worse(loads, result.spot.core, loads, core, needed)
      and wins_a_tie(loads, result.spot, loads, cluster, core, needed)
  }

  totals = loads.totals()
  var best = loads.offer(totals, Spot { cluster, core: 0 }, needed)
  for core in 1..loads.by_core.size {
    invariant best.spot.cluster == cluster and best.spot.core < core
    invariant is_true_offer(best, loads, needed)

    // `best` is the right choice among the cores so far.
    invariant every earlier in 0..core {
      is_no_worse(loads, best.spot.core, loads, earlier, needed)
        and wins_a_tie(loads, best.spot, loads, cluster, earlier, needed)
    }

    offer = loads.offer(totals, Spot { cluster, core }, needed)
    if offer.beats(best, needed) { best = offer }
  }

  best
}

fn Offer.beats(self, other: Offer, needed: Demand) -> Bool {
  if @has_room(needed) and other.has_room(needed) and @cost != other.cost {
    return @cost < other.cost
  }

  @spare > other.spare
}

// A cluster's highest load, and the sum of the loads that its cores can carry.
data Totals { peak: Size, carried: Size }

fn ClusterLoads.totals(self) -> Totals {
  claim result.peak == peak(@by_core) and result.carried == carried(@lookup, @by_core)

  Totals { peak: @peak_load(), carried: @by_core.sum(load => min(load, @lookup.top_speed)) }
}

pub fn ClusterLoads.peak_load(self) -> Size { @by_core.max() else panic("a cluster has a core") }

// Only one core's load changes, so this adjusts the totals and doesn't visit the other cores.
fn ClusterLoads.offer(self, totals: Totals, spot: Spot, needed: Demand) -> Offer {
  require spot.core < @by_core.size
  proved require totals.peak == peak(@by_core) and totals.carried == carried(@lookup, @by_core)
  claim result.spot == spot and is_true_offer(result, self, needed)

  load = @by_core[spot.core]
  added = min(load + needed, @lookup.top_speed) - min(load, @lookup.top_speed)
  before = @lookup.at(totals.peak).price * totals.carried
  after = @lookup.at(max(totals.peak, load + needed)).price * (totals.carried + added)

  spec raised = @by_core.with_item_at(spot.core, max(load + needed, 0))
  prove carried(@lookup, raised) == totals.carried + added
  Offer { spot, spare: @lookup.room - load, cost: after - before }
}

// The rest of this file states the rule for the claims, the slow way.

pub spec fn peak(loads: [Int]) -> Int { loads.max() else 0 }

spec fn carried(lookup: Table, loads: [Int]) -> Int {
  loads.sum(load => min(load, lookup.top_speed))
}

// The busiest core sets the speed, and all of the cluster's work is done at that speed's price.
spec fn predicted_power(lookup: Table, loads: [Int]) -> Int {
  level = right_level(lookup.cluster, lookup.headroom, peak(loads)) else return 0
  right_price(lookup.cluster, level) * carried(lookup, loads)
}

spec fn cost_of(loads: ClusterLoads, core: Int, needed: Demand) -> Int {
  opaque

  load = loads.by_core.get(core) else return 0
  raised = max(load + needed, 0)  // It's never negative. This saves each use from proving so.
  predicted_power(loads.lookup, loads.by_core.with_item_at(core, raised))
    - predicted_power(loads.lookup, loads.by_core)
}

spec fn spare_of(loads: ClusterLoads, core: Int) -> Int { loads.lookup.room - loads.by_core[core] }

spec fn is_true_offer(offer: Offer, loads: ClusterLoads, needed: Demand) -> Bool {
  offer.spot.core < loads.by_core.size
    and offer.spare == spare_of(loads, offer.spot.core)
    and offer.cost == cost_of(loads, offer.spot.core, needed)
}

spec fn is_no_worse(
  loads: ClusterLoads,
  core: Int,
  other: ClusterLoads,
  other_core: Int,
  needed: Demand,
) -> Bool {
  if needed <= spare_of(other, other_core) {
    needed <= spare_of(loads, core)
      and cost_of(loads, core, needed) <= cost_of(other, other_core, needed)
  } else {
    spare_of(loads, core) >= spare_of(other, other_core)
  }
}

// Costs only count between cores that have room.
spec fn wins_a_tie(
  loads: ClusterLoads,
  spot: Spot,
  other: ClusterLoads,
  cluster: Int,
  core: Int,
  needed: Demand,
) -> Bool {
  is_cheaper = needed <= spare_of(other, core)
    and cost_of(loads, spot.core, needed) < cost_of(other, core, needed)
  is_first = spot.cluster < cluster or (spot.cluster == cluster and spot.core <= core)
  is_cheaper
    or spare_of(loads, spot.core) > spare_of(other, core)
    or (spare_of(loads, spot.core) == spare_of(other, core) and is_first)
}
