// Finds the next moment at which something happens, and runs every core until then.
part of kernel

// Returns when a job next arrives or is done, a window with work in it ends, or a boost changes a
// core's load. It's none once all the work is done.
inline fn Kernel.next_moment(self) -> Int? {
  claim if result is some(moment) {
    @stays_in_window(moment) and @has_right_requests_until(moment)
  } else {
    @is_idle() and @alarms.size == 0
  }

  window_end = (@meter.now / window + 1) * window
  if @clusters.all(cluster => cluster.busy_cores == 0) {
    prove @is_idle() by { idle_if_no_core_is_busy(self) }
    alarm = try @alarms.peek()
    return if @ran_in_window.is_empty() { alarm.at } else { min(alarm.at, window_end) }
  }

  var next = if @alarms.peek() is some(alarm) { min(alarm.at, window_end) } else { window_end }
  for cluster in @clusters {
    if cluster.busy_cores == 0 { continue }
    for queue in cluster.queues {
      turn = queue.peek() else continue
      next = min(next, @meter.now + @progress[turn.task].work_left.ceil_div(cluster.level.speed))
    }
  }

  if @hinting.boosts.is_due(next) { @next_boost_change(next) } else { next }
}

fn Kernel.pass<E>(edit self, interval: Interval, observe: fn(Kernel, Event) fails E) {
  // Whenever time passes, each cluster is at its right speed, and is billed for what it draws
  // there.
  proved require @has_right_speeds() and interval.milliwatts == @clusters.sum(power_of)

  // Those speeds come from requests that are right for the whole interval.
  proved require @has_right_requests_until(@meter.now + interval.micros)

  // Work is measured in the window that it was done in.
  proved require @stays_in_window(@meter.now + interval.micros)
  proved require @meter.now % window != 0 or @is_all_measured()
  proved require @has_none_in_transit()
  claim if succeeds { @has_none_in_transit() }
  claim @meter.billed == old @meter.billed + [interval]
  claim @meter.now == old @meter.now + interval.micros

  // Each running task is measured at its own cluster's speed, and no other is measured at all.
  claim if succeeds {
    every task, progress in old @progress {
      @progress[task].estimator.work
        == progress.estimator.work + work_done(old self, task, interval.micros)
    }
  }

  @meter.advance(interval)
  for cluster in 0..@clusters.size {
    invariant @has_run_up_to(old self, cluster, 0, interval.micros)

    if @clusters[cluster].busy_cores == 0 { continue }
    for core in 0..@clusters[cluster].queues.size {
      invariant @has_run_up_to(old self, cluster, core, interval.micros)

      spec before = self
      prove running(@clusters, cluster, core) == running(old @clusters, cluster, core)
      @run_core(Spot { cluster, core }, interval.micros, observe)
      prove every task, was in old @progress {
        if not is_on(was, cluster, core) { @progress[task] == before.progress[task] }
      } by {
        prove if running(old @clusters, cluster, core) == task {
          turns_of((old @clusters)[cluster].queues[core], task) > 0
        }
      }
    }
  }
}

// The rest of this file states the rules for the claims.

// Whether time can pass until that moment, and not skip the end of a window that has work in it.
// The last such window needn't be measured, since no task is placed after it.
spec fn Kernel.stays_in_window(self, moment: Int) -> Bool {
  moment <= @meter.now - @meter.now % window + window
    or (@is_idle() and (@is_all_measured() or @alarms.size == 0))
}

// The work that a task does in an interval. It does none while it sleeps or waits its turn.
spec fn work_done(start: Kernel, task: Int, micros: Int) -> Int {
  progress = start.progress.get(task) else return 0
  spot = progress.spot else return 0
  if running(start.clusters, spot.cluster, spot.core) != task { return 0 }
  min(
    micros * start.clusters[spot.cluster].level.speed,
    work_ready(start.tasks[task], progress, start.meter.now + micros),
  )
}

// Whether the cores before this one have been run since `start`, and the rest are as they were.
spec fn Kernel.has_run_up_to(self, start: Kernel, cluster: Int, core: Int, micros: Int) -> Bool {
  has_same_speeds(@clusters, start.clusters)
    and @progress.size == start.progress.size
    and every other_cluster: Int {
      every other_core: Int {
        comes_before((other_cluster, other_core), (cluster, core))
          or running(@clusters, other_cluster, other_core)
            == running(start.clusters, other_cluster, other_core)
      }
    }
    and every task, was in start.progress {
      if was.spot is some(spot) and comes_before((spot.cluster, spot.core), (cluster, core)) {
        @progress[task].estimator.work == was.estimator.work + work_done(start, task, micros)
      } else {
        @progress[task] == was
      }
    }
}
