// Each core's queue of tasks, and how a task joins or leaves one.
part of kernel

// A core runs its most urgent kind of task, and among those the one that was placed first.
data Turn { urgency: Int, ticket: Size, task: Size }

fn goes_first(a: Turn, b: Turn) -> Bool { (a.urgency, a.ticket) < (b.urgency, b.ticket) }

// A cluster as it runs. There's one level for all of its cores, and a queue for each. The comment
// on `chip.Cluster` says why it's a type of its own.
pub type ClusterState {
  pub readonly level: Level,
  pub readonly busy_cores: Size = 0,
  idle_power: Milliwatts,
  queues: List<Heap<Turn>>,
}
  claim @busy_cores == @queues.count(queue => queue.size > 0)

fn ClusterState.new(cluster: Cluster) -> ClusterState {
  claim result.idle_power == cluster.idle_power and result.queues.size == cluster.core_count
  claim every queue in result.queues { queue.size == 0 }

  ClusterState {
    level: cluster.levels[0],
    idle_power: cluster.idle_power,
    queues: List.filled_by(cluster.core_count, _ => Heap<Turn>()),
  }
}

fn ClusterState.enqueue(edit self, core: Size, turn: Turn) {
  @busy_cores += Int(@queues[core].is_empty())
  @queues[core].push(turn, goes_first)
}

fn ClusterState.dequeue(edit self, core: Size) -> Turn {
  turn = @queues[core].pop(goes_first) else panic("only a busy core is vacated")
  @busy_cores -= Int(@queues[core].is_empty())
  turn
}

// Puts a task on a core, behind the others of its kind.
fn Kernel.occupy(edit self, task: Size, spot: Spot) {
  proved require @in_transit.has(task)
  claim @progress == (old @progress).with_item_at(task, Progress { ..old @progress[task], spot })
  claim identical(@in_transit, (old @in_transit).without(task))

  turn = Turn { urgency: Int(@tasks[task].kind), ticket: @next_ticket, task }
  @next_ticket += 1
  @clusters[spot.cluster].enqueue(spot.core, turn)
  @loads[spot.cluster].by_core[spot.core] += @progress[task].request
  @progress[task].spot = spot
  @in_transit = proof_only(@in_transit.without(task))
}

// Takes the running task off a core.
fn Kernel.vacate(edit self, spot: Spot) {
  claim differs_only_at(@clusters, old @clusters, spot)
  claim running(old @clusters, spot.cluster, spot.core) is some(task)
    and identical(@in_transit, (old @in_transit).with_key(task))
    and @progress
      == (old @progress).with_item_at(task, Progress { ..(old @progress)[task], spot: none })

  turn = @clusters[spot.cluster].dequeue(spot.core)

  // The task was in this core's queue, so its request is part of this core's load.
  prove turn.task < @progress.size and is_on(@progress[turn.task], spot.cluster, spot.core) by {
    prove turns_of((old @clusters)[spot.cluster].queues[spot.core], turn.task) > 0
  }

  @loads[spot.cluster].by_core[spot.core] -= @progress[turn.task].request
  @progress[turn.task].spot = none
  @in_transit = proof_only(@in_transit.with_key(turn.task))
}

// The rest of this file states the rules for the claims.

spec fn is_on(task: Progress, cluster: Int, core: Int) -> Bool {
  task.spot is some(spot) and spot.cluster == cluster and spot.core == core
}

spec fn is_on_chip(place: Spot?, clusters: [ClusterState]) -> Bool {
  spot = place else return true
  spot.cluster < clusters.size and spot.core < clusters[spot.cluster].queues.size
}

// A task in transit has no core and no alarm, so one that was left there would never run again. The
// type's claims can't rule that out, so each step of the main loop that moves tasks requires that
// there are none, and claims that it leaves none. That's how every job is known to be done.
spec fn Kernel.has_none_in_transit(self) -> Bool {
  every task: Size { not @in_transit.has(task) }
}

spec fn turns_of(queue: Heap<Turn>, task: Int) -> Int {
  queue.items().count(turn => turn.task == task)
}

// The task at the front of a core's queue.
spec fn running(clusters: [ClusterState], cluster: Int, core: Int) -> Int? {
  queue = try (try clusters.get(cluster)).queues.get(core)
  queue.items().first()?.task
}

// Each is a cluster and a core in it. The kernel visits the cores in this order.
spec fn comes_before(one: (Int, Int), other: (Int, Int)) -> Bool { one < other }

// Whether all the speeds are the same, and every other core is running the same task.
spec fn differs_only_at(now: [ClusterState], before: [ClusterState], spot: Spot) -> Bool {
  has_same_speeds(now, before) and every cluster: Int {
    every core: Int {
      (cluster == spot.cluster and core == spot.core)
        or running(now, cluster, core) == running(before, cluster, core)
    }
  }
}

spec fn has_same_speeds(now: [ClusterState], before: [ClusterState]) -> Bool {
  now.size == before.size and every index, cluster in now { cluster.level == before[index].level }
}

spec fn Kernel.is_idle(self) -> Bool {
  every progress in @progress { progress.spot is none }
}

proof fn idle_if_no_core_is_busy(kernel: Kernel) {
  require every cluster in kernel.clusters { cluster.busy_cores == 0 }
  claim kernel.is_idle()

  prove every task, progress in kernel.progress {
    if progress.spot is some(spot) {
      turns_of(kernel.clusters[spot.cluster].queues[spot.core], task) > 0
    }
  }
}
