// Moves the running tasks off the cores that are overloaded, when a window ends.
part of kernel

// Each overloaded core's running task is placed again, as if it had just woken. Otherwise a flood
// fill that outgrew a little core would stay there, since it never sleeps. They all leave before
// any is placed, so that the order of the cores decides nothing.
fn Kernel.relieve_cores<E>(edit self, observe: fn(Kernel, Event) fails E) {
  proved require @has_none_in_transit() and @has_followed_boosts()
  claim if succeeds { @has_none_in_transit() }
  claim @meter == old @meter and has_same_estimators(@progress, old @progress)

  // Just the tasks that were running on overloaded cores are placed, each once, most urgent first.
  claim before Kernel.place(_, task, _) {
    (old self).must_move(task) and every Kernel.place(_, earlier, _) returned _ { earlier < task }
  }

  claim if succeeds {
    every task in 0..@progress.size {
      if (old self).must_move(task) { Kernel.place(task: task) called }
    }
  }

  // The harm: a task never finds a core taken by a less urgent one that's about to leave it.
  claim before Kernel.place(state, task, _) {
    every later in task..state.progress.size {
      if (old self).must_move(later) { state.progress[later].spot is none }
    }
  }

  // Every other task stays where it is.
  claim every task, was in old @progress { (old self).must_move(task) or @progress[task] == was }

  @vacate_overloaded_cores()
  for at in 0..@moving.size {
    invariant every task: Size { @in_transit.has(task) == @moving[at..].has(task) }
    invariant every Kernel.place(_, earlier, _) returned _ { @moving[..at].has(earlier) }
    invariant every i in 0..at { Kernel.place(task: @moving[i]) called }

    @place(@moving[at], observe)
  }
}

// Takes each overloaded core's running task off it, and lists those in `moving`, most urgent first.
inline fn Kernel.vacate_overloaded_cores(edit self) {
  proved require @has_none_in_transit()
  claim @has_vacated_up_to(old self, @clusters.size, 0)
  claim every j in 0..@moving.size {
    every i in 0..j { @moving[i] < @moving[j] }
  } by {
    if @moving[i] == @moving[j] { count_of_repeated(@moving, i, j) }
  }

  @moving.clear()
  for cluster in 0..@clusters.size {
    invariant @has_vacated_up_to(old self, cluster, 0)

    for core in 0..@clusters[cluster].queues.size {
      invariant @has_vacated_up_to(old self, cluster, core)

      prove running(@clusters, cluster, core) == running(old @clusters, cluster, core)
      prove if running(old @clusters, cluster, core) is some(task) {
        turns_of((old @clusters)[cluster].queues[core], task) > 0
      }

      if @loads[cluster].by_core[core] <= @loads[cluster].lookup.room { continue }
      turn = @clusters[cluster].queues[core].peek() else panic("a core with a load has a task")
      @moving.push(turn.task)
      @vacate(Spot { cluster, core })
    }
  }

  @moving.sort()  // The session's tasks are in order of kind, and then of name.
}

// The rest of this file states the rules for the claims.

// Whether the task is running on a core that's overloaded.
spec fn Kernel.must_move(self, task: Int) -> Bool {
  spot = @progress.get(task)?.spot else return false
  loads = @loads.get(spot.cluster) else return false
  running(@clusters, spot.cluster, spot.core) == task
    and loads.by_core.get(spot.core) is some(load)
    and load > loads.lookup.room
}

// Whether the cores before this one have given up the tasks that must move, and the rest are as
// they were at `start`.
spec fn Kernel.has_vacated_up_to(self, start: Kernel, cluster: Int, core: Int) -> Bool {
  @clusters.size == start.clusters.size
    and @progress.size == start.progress.size
    and every other_cluster, loads in @loads {
      every other_core, load in loads.by_core {
        comes_before((other_cluster, other_core), (cluster, core))
          or (running(@clusters, other_cluster, other_core)
              == running(start.clusters, other_cluster, other_core)
            and start.loads[other_cluster].by_core.get(other_core) == load)
      }
    }
    and every task: Size { @moving.count_of(task) == Int(@in_transit.has(task)) }
    and every task, was in start.progress {
      has_left = start.must_move(task)
        and was.spot is some(spot)
        and comes_before((spot.cluster, spot.core), (cluster, core))
      @in_transit.has(task) == has_left
        and @progress[task] == if has_left { Progress { ..was, spot: none } } else { was }
    }
}
