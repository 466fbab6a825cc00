// The terms that the kernel's claims are stated in. None of this runs.
part of kernel

// When the job that a task has got to arrives. It's none once the task has done them all.
spec fn arrival_of(task: Task, progress: Progress) -> Int? {
  (try task.bursts.get(progress.burst)).exact_arrival(progress.job)
}

spec fn is_built_from(cluster: Cluster, policy: Policy, lookup: Table) -> Bool {
  lookup.headroom == policy.headroom
    and lookup.cluster.idle_power == cluster.idle_power
    and lookup.cluster.levels == policy.allowed_levels(cluster)
}

// The work that a task does in an interval. It does none while it sleeps or waits its turn.
spec fn work_done(start: Kernel, task: Int, micros: Int) -> Int {
  progress = start.progress.get(task) else return 0
  spot = progress.spot else return 0
  if running(start.clusters, spot.cluster, spot.core) != task { return 0 }
  min(
    micros * start.clusters[spot.cluster].level.speed,
    work_ready(start.tasks[task], progress, start.meter.now + micros),
  )
}

// The rest of a task's job, and all of its next if that arrives before the moment.
spec fn work_ready(task: Task, progress: Progress, moment: Int) -> Int {
  (burst, job) = job_after(task, progress)
  if task.bursts.get(burst) is some(next) and next.exact_arrival(job) < moment {
    progress.work_left + 1024 * next.work
  } else {
    progress.work_left
  }
}

// The positions of the next job's burst, and of that job in it.
spec fn job_after(task: Task, progress: Progress) -> (Int, Int) {
  is_last = task.bursts.get(progress.burst)?.count == progress.job + 1
  if is_last { (progress.burst + 1, 0) } else { (progress.burst, progress.job + 1) }
}

spec fn is_next(task: Task, before: Progress, now: Progress) -> Bool {
  (burst, job) = job_after(task, before)
  now.burst == burst and now.job == job and is_unstarted(task, now)
}

// Whether the cores before this one have been run since `start`, and the rest are as they were.
spec fn Kernel.has_run_up_to(self, start: Kernel, cluster: Int, core: Int, micros: Int) -> Bool {
  has_same_speeds(@clusters, start.clusters)
    and @progress.size == start.progress.size
    and every other_cluster: Int {
      every other_core: Int {
        comes_before((other_cluster, other_core), (cluster, core))
          or running(@clusters, other_cluster, other_core)
            == running(start.clusters, other_cluster, other_core)
      }
    }
    and every task, was in start.progress {
      if was.spot is some(spot) and comes_before((spot.cluster, spot.core), (cluster, core)) {
        @progress[task].estimator.work == was.estimator.work + work_done(start, task, micros)
      } else {
        @progress[task] == was
      }
    }
}

// Whether time can pass until that moment, and not skip the end of a window that has work in it.
// The last such window needn't be measured, since no task is placed after it.
spec fn Kernel.stays_in_window(self, moment: Int) -> Bool {
  moment <= @meter.now - @meter.now % window + window
    or (@is_idle() and (@is_all_measured() or @alarms.size == 0))
}

// Whether all the work of the task's job is still to do.
spec fn is_unstarted(task: Task, progress: Progress) -> Bool {
  burst = task.bursts.get(progress.burst) else return true
  progress.work_left == 1024 * burst.work
}

spec fn work_in(bursts: [session.Burst]) -> Int {
  bursts.sum(burst => 1024 * burst.work * burst.count)
}

// Whether what's been measured is the work of the task's finished jobs, and the part of its present
// job that's done.
spec fn is_measured_truly(task: Task, progress: Progress) -> Bool {
  measured = progress.estimator.in_all.work
  burst = task.bursts.get(progress.burst) else return measured == work_in(task.bursts)
  progress.work_left >= 0
    and measured + progress.work_left
      == work_in(task.bursts[..progress.burst]) + 1024 * burst.work * (progress.job + 1)
}

spec fn is_a_job(tasks: [Task], id: JobId) -> Bool {
  task = tasks.get(id.task) else return false
  task.bursts.get(id.burst) is some(burst) and id.job < burst.count
}

spec fn is_past(progress: Progress, id: JobId) -> Bool {
  progress.burst > id.burst or (progress.burst == id.burst and progress.job > id.job)
}

spec fn Kernel.is_done(self) -> Bool {
  every id: JobId {
    if is_a_job(@tasks, id) { @finished.count_of(id) == 1 }
  }
}
