// The ways of running the chip that a report compares.
import ./chip { Chip, Cluster }
import ./energy_model { Headroom }

// `energy` is the real scheduler. The others are baselines, which use one cluster and leave the
// rest idle: the slowest, the fastest, or the fastest held at its top speed.
pub type Strategy = energy | frugal | fast | flat_out

pub const usual_headroom = 25

pub data Policy { strategy: Strategy = :energy, headroom: Headroom = usual_headroom }

// The clusters from `first` up to but not including `end`.
pub data Span { first: Size, end: Size }

// Returns the clusters that tasks may be placed in.
pub fn Policy.usable(self, hardware: Chip) -> Span {
  only = match @strategy {
    :energy => return Span { first: 0, end: hardware.clusters.size }
    :frugal => hardware.clusters.find_min_by(cluster => cluster.top_level().speed)
    :fast | :flat_out => hardware.clusters.find_min_by(cluster => -cluster.top_level().speed)
  }

  first = only else panic("a chip has a cluster")
  Span { first, end: first + 1 }
}

// Returns the cluster with only the levels that it may run at.
pub fn Policy.restrict(self, take cluster: Cluster) -> Cluster {
  if @strategy is :flat_out { cluster.levels = [cluster.top_level()] }
  cluster
}
