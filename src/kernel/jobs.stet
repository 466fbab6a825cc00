// Takes each task through its jobs, one at a time.
part of kernel

// Where a task has got to. Its backlog isn't stored, since the session says when each job arrives.
type Progress {
  burst: Size = 0,
  job: Size = 0,
  work_left: Int,
  spot: Spot? = none,  // It's none while the task sleeps.
  estimator: Estimator = Estimator(),
  request: Demand,
}

data JobId { task: Size, burst: Size, job: Size }

fn Kernel.run_core<E>(edit self, spot: Spot, micros: Size, observe: fn(Kernel, Event) fails E) {
  proved require @has_none_in_transit()
  claim if succeeds { @has_none_in_transit() }
  claim @meter == old @meter and differs_only_at(@clusters, old @clusters, spot)
  claim if succeeds {
    every task, progress in old @progress {
      if running(old @clusters, spot.cluster, spot.core) == task {
        progress.spot == spot
          and @progress[task].estimator.work
            == progress.estimator.work + min(
              micros * @clusters[spot.cluster].level.speed,
              work_ready(@tasks[task], progress, @meter.now),
            )
      } else {
        @progress[task] == progress
      }
    }
  }

  task = @clusters[spot.cluster].queues[spot.core].peek()?.task else return
  prove turns_of(@clusters[spot.cluster].queues[spot.core], task) > 0
  prove @progress[task].spot == spot
  spare = @run(task, micros * @clusters[spot.cluster].level.speed)
  if @progress[task].work_left > 0 { return }
  @finish_job(task, spot, observe)

  // A next job that had already arrived gets the rest of the last microsecond. Otherwise a task
  // with a backlog would measure as less than its core's speed, and might never be given more.
  if @job_has_arrived(task) { _ = @run(task, spare) }
}

// Whether the job that a task has got to arrived before this moment.
fn Kernel.job_has_arrived(self, task: Size) -> Bool {
  progress = @progress[task]
  @tasks[task].bursts.get(progress.burst) is some(burst)
    and burst.arrival(progress.job) < @meter.now
}

// Does up to that much work on a task's job, and returns what the job didn't need.
fn Kernel.run(edit self, task: Size, offered: Int) -> Int {
  proved require task < @progress.size and arrival_of(@tasks[task], @progress[task]) is not none
  proved require offered >= 0
  claim result == max(offered - old @progress[task].work_left, 0)
  claim @progress[task].work_left == old @progress[task].work_left - (offered - result)
  claim @progress[task].estimator.work == old @progress[task].estimator.work + (offered - result)
  claim @progress[task].burst == old @progress[task].burst
    and @progress[task].job == old @progress[task].job
  claim @progress == (old @progress).with_item_at(task, @progress[task])

  edit progress = @progress[task]
  done = min(offered, progress.work_left)
  if progress.estimator.work == 0 { @ran_in_window.push(task) }
  progress.estimator.add(done)
  progress.work_left -= done
  offered - done
}

fn Kernel.finish_job<E>(edit self, task: Size, spot: Spot, observe: fn(Kernel, Event) fails E) {
  proved require running(@clusters, spot.cluster, spot.core) == task
  proved require @progress[task].work_left == 0
  proved require @has_none_in_transit()
  claim if succeeds { @has_none_in_transit() }
  claim @meter == old @meter and differs_only_at(@clusters, old @clusters, spot)
  claim @progress == (old @progress).with_item_at(task, @progress[task])
  claim @progress[task].estimator == old @progress[task].estimator
  claim if succeeds { is_next(@tasks[task], old @progress[task], @progress[task]) }

  burst = @progress[task].burst
  arrival = @tasks[task].bursts[burst].arrival(@progress[task].job)
  observe(self, :finished(Finish { task, burst, arrival }))
  @start_next_job(task, spot)
}

// A task whose next job has already arrived keeps its core.
fn Kernel.start_next_job(edit self, task: Size, spot: Spot) {
  proved require running(@clusters, spot.cluster, spot.core) == task and @has_none_in_transit()
  proved require @progress[task].work_left == 0
  claim @has_none_in_transit() and differs_only_at(@clusters, old @clusters, spot)
  claim @progress == (old @progress).with_item_at(task, @progress[task])
  claim @progress[task].estimator == old @progress[task].estimator
  claim is_next(@tasks[task], old @progress[task], @progress[task])

  prove turns_of(@clusters[spot.cluster].queues[spot.core], task) > 0
  prove task < @progress.size and @progress[task].spot == spot
  prove alarms_of(@alarms, task) == 0
  prove every alarm in @alarms.items() { alarm.task != task }
  bursts = @tasks[task].bursts[..]
  var burst = @progress[task].burst, job = @progress[task].job + 1
  if job == bursts[burst].count { (burst, job) = (burst + 1, 0) }
  if bursts.get(burst) is some(next) {
    at = next.arrival(job)
    if at > @meter.now {
      @vacate(spot)
      @alarms.push(Alarm { at, task }, rings_first)
    }

    @progress[task].work_left = next.work * full_speed
  } else {
    @vacate(spot)
  }

  edit progress = @progress[task]
  @finished = proof_only(@finished + [JobId { task, burst: progress.burst, job: progress.job }])
  (progress.burst, progress.job) = (burst, job)
  @in_transit = proof_only(@in_transit.without(task))
}

// The rest of this file states the rules for the claims.

// When the job that a task has got to arrives. It's none once the task has done them all.
spec fn arrival_of(task: Task, progress: Progress) -> Int? {
  (try task.bursts.get(progress.burst)).exact_arrival(progress.job)
}

// The positions of the next job's burst, and of that job in it.
spec fn job_after(task: Task, progress: Progress) -> (Int, Int) {
  is_last = task.bursts.get(progress.burst)?.count == progress.job + 1
  if is_last { (progress.burst + 1, 0) } else { (progress.burst, progress.job + 1) }
}

spec fn is_next(task: Task, before: Progress, now: Progress) -> Bool {
  (burst, job) = job_after(task, before)
  now.burst == burst and now.job == job and is_unstarted(task, now)
}

// Whether all the work of the task's job is still to do.
spec fn is_unstarted(task: Task, progress: Progress) -> Bool {
  burst = task.bursts.get(progress.burst) else return true
  progress.work_left == 1024 * burst.work
}

// The rest of a task's job, and all of its next if that arrives before the moment.
spec fn work_ready(task: Task, progress: Progress, moment: Int) -> Int {
  (burst, job) = job_after(task, progress)
  if task.bursts.get(burst) is some(next) and next.exact_arrival(job) < moment {
    progress.work_left + 1024 * next.work
  } else {
    progress.work_left
  }
}

spec fn work_in(bursts: [session.Burst]) -> Int {
  bursts.sum(burst => 1024 * burst.work * burst.count)
}

// Whether what's been measured is the work of the task's finished jobs, and the part of its present
// job that's done.
spec fn is_measured_truly(task: Task, progress: Progress) -> Bool {
  measured = progress.estimator.in_all.work
  burst = task.bursts.get(progress.burst) else return measured == work_in(task.bursts)
  progress.work_left >= 0
    and measured + progress.work_left
      == work_in(task.bursts[..progress.burst]) + 1024 * burst.work * (progress.job + 1)
}

spec fn is_a_job(tasks: [Task], id: JobId) -> Bool {
  task = tasks.get(id.task) else return false
  task.bursts.get(id.burst) is some(burst) and id.job < burst.count
}

spec fn is_past(progress: Progress, id: JobId) -> Bool {
  progress.burst > id.burst or (progress.burst == id.burst and progress.job > id.job)
}

spec fn Kernel.is_done(self) -> Bool {
  every id: JobId {
    if is_a_job(@tasks, id) { @finished.count_of(id) == 1 }
  }
}
