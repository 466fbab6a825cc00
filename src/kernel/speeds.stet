// The speed that each cluster runs at, and the power that it draws there.
part of kernel

// Returns the power that the cores then draw.
inline fn Kernel.set_speeds(edit self) -> Size {
  claim @has_right_speeds() and result == @clusters.sum(power_of)

  proof idle_clusters_have_no_load(self)
  var milliwatts = 0
  for index, loads in @loads {
    edit cluster = @clusters[index]

    // A cluster is often idle, and then there's no need to look at its cores.
    peak_load = if cluster.busy_cores == 0 { 0 } else { loads.peak_load() }
    cluster.level = loads.lookup.at(peak_load).level
    milliwatts += cluster.power()
  }

  milliwatts
}

fn ClusterState.power(self) -> Size {
  claim result == power_of(self)

  @busy_cores * @level.busy_power + (@queues.size - @busy_cores) * @idle_power
}

// The rest of this file states the rules for the claims.

spec fn Kernel.has_right_speeds(self) -> Bool {
  every index, cluster in @clusters { has_right_speed(cluster, @loads[index]) }
}

spec fn has_right_speed(cluster: ClusterState, loads: ClusterLoads) -> Bool {
  cluster.level
    == right_level(loads.lookup.cluster, loads.lookup.headroom, placement.peak(loads.by_core))
}

// What a cluster draws, added up a core at a time.
spec fn power_of(cluster: ClusterState) -> Int {
  cluster.queues.sum(queue => if queue.size > 0 {
    cluster.level.busy_power
  } else {
    cluster.idle_power
  })
}

proof fn idle_clusters_have_no_load(kernel: Kernel) {
  claim every index, cluster in kernel.clusters {
    if cluster.busy_cores == 0 { placement.peak(kernel.loads[index].by_core) == 0 }
  }

  prove every task, progress in kernel.progress {
    if progress.spot is some(spot) {
      turns_of(kernel.clusters[spot.cluster].queues[spot.core], task) > 0
        and kernel.clusters[spot.cluster].busy_cores > 0
    }
  }
}
