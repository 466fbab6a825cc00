// The ways of running the chip that a report compares.
import ./chip { Chip, Cluster }
import ./energy_model { Headroom }
import ./hints { Hints }

// `energy` is the real scheduler. The others are baselines, which use one cluster and leave the
// rest idle: the slowest, the fastest, or the fastest held at its top speed.
pub type Strategy = energy | frugal | fast | flat_out

pub const usual_headroom = 25

pub data Policy {
  strategy: Strategy = :energy,
  headroom: Headroom = usual_headroom,
  hints: Hints? = none,
}

// The clusters from `first` up to but not including `end`.
pub data ClusterRange { first: Size, end: Size }

// Returns the clusters that tasks may be placed in.
pub fn Policy.usable(self, chip: Chip) -> ClusterRange {
  claim @allows_just(chip, result)

  only = match @strategy {
    :energy => return ClusterRange { first: 0, end: chip.clusters.size }
    :frugal => chip.clusters.find_min_by(cluster => cluster.top_level().speed)
    :fast | :flat_out => chip.clusters.find_min_by(cluster => -cluster.top_level().speed)
  }

  first = only else panic("a chip has a cluster")
  ClusterRange { first, end: first + 1 }
}

// Returns the cluster with only the levels that it may run at.
pub fn Policy.restrict(self, take cluster: Cluster) -> Cluster {
  claim result.levels == @allowed_levels(old cluster)
  claim result.idle_power == old cluster.idle_power

  if @strategy is :flat_out { cluster.levels = [cluster.top_level()] }
  cluster
}

// The rest of this file states the baselines for the claims.

// A baseline uses the first of the slowest clusters, or the first of the fastest.
pub spec fn Policy.allows_just(self, chip: Chip, usable: ClusterRange) -> Bool {
  opaque

  if @strategy is :energy {
    return usable.first == 0 and usable.end == chip.clusters.size
  }

  used = chip.clusters.get(usable.first) else return false
  usable.end == usable.first + 1 and every index, other in chip.clusters {
    if top_speed(other) == top_speed(used) {
      index >= usable.first
    } else {
      (top_speed(used) < top_speed(other)) == (@strategy is :frugal)
    }
  }
}

pub spec fn Policy.allowed_levels(self, cluster: Cluster) -> [chip.Level] {
  opaque

  if @strategy is :flat_out { cluster.levels.last_items(1) } else { cluster.levels }
}

spec fn top_speed(cluster: Cluster) -> Int { cluster.levels.last()?.speed else 0 }
