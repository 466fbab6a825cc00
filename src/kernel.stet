// The simulated kernel. It jumps from one moment at which something happens to the next, so idle
// time costs nothing to simulate. At each such moment it does these things, in this order:
//
// 1. It retires the jobs that are done. A task whose next job hasn't arrived goes to sleep.
// 2. It updates the requests of the tasks whose boosts have begun or ended.
// 3. If a window has ended, it updates demands, and relieves the cores that are overloaded.
// 4. It places the tasks that wake, most urgent first.
// 5. It sets each cluster's speed.
//
// The steps that run at every moment are `inline`. Without that, a run takes about 10% longer.
part kernel/queues, kernel/speeds, kernel/waking, kernel/requests, kernel/relief, kernel_rules

import ./boosts { Schedule }
import ./chip { Chip, Cluster, Level, Milliwatts, full_speed }
import ./demand { Demand, Estimator, window }
import ./energy_model { Table, right_level }
import ./hints { Hints }
import ./meter { Interval, Meter }
import ./placement { ClusterLoads, Spot }
import ./policy { Policy, ClusterRange }
import ./session { Kind, Session, Task }

// `task` is a position in the session's tasks, and `burst` one in that task's bursts.
pub data Finish { task: Size, burst: Size, arrival: Int }
pub data Placing { task: Size, demand: Demand, request: Demand, spot: Spot }

// An observer sees a placing before its load is added, and an interval before the clock advances.
pub type Event = placed(Placing) | passed(Interval) | finished(Finish)

// Where a task has got to. Its backlog isn't stored, since the session says when each job arrives.
type Progress {
  burst: Size = 0,
  job: Size = 0,
  work_left: Int,
  spot: Spot? = none,  // It's none while the task sleeps.
  estimator: Estimator = Estimator(),
  request: Demand,
}

data JobId { task: Size, burst: Size, job: Size }

pub type Kernel {
  pub readonly meter: Meter = Meter(),
  pub readonly loads: List<ClusterLoads>,
  pub readonly clusters: List<ClusterState>,
  pub readonly usable: ClusterRange,
  tasks: [Task],
  hinting: Hinting,
  progress: List<Progress>,
  alarms: Heap<Alarm>,
  ran_in_window: List<Size> = [],
  moving: List<Size> = [],  // For `relieve_cores`. It's kept here to reuse its memory.
  next_ticket: Size = 0,
  chip: ProofOnly<Chip>,
  policy: ProofOnly<Policy>,
  finished: ProofOnly<List<JobId>> = proof_only([]),

  // The tasks that have just left their cores or lost their alarms, and aren't yet anywhere else.
  // The claims below must hold at every call of a method, even halfway through a move, so they have
  // to allow for these.
  in_transit: ProofOnly<SpecSet<Size>> = proof_only(SpecSet<Size>()),
}
  claim @clusters.size == @loads.size and @progress.size == @tasks.size
  claim every index, cluster in @clusters { cluster.queues.size == @loads[index].by_core.size }

  // The tables and the cores are those of the chip, under the policy.
  claim @clusters.size == @chip.clusters.size
  claim every index, cluster in @chip.clusters {
    is_built_from(cluster, @policy, @loads[index].lookup)
      and @clusters[index].idle_power == cluster.idle_power
      and @clusters[index].queues.size == cluster.core_count
  }

  claim @policy.allows_just(@chip, @usable)

  // So are the hints, and the boosts are those of the session.
  claim @hinting.hints == (@policy.hints else Hints {}) and @hinting.tasks == @tasks
  claim @hinting.boosts.tasks == @tasks
    and @hinting.boosts.length == (@hinting.hints.boost?.micros else 0)
  claim @hinting.boosts.as_of <= @meter.now

  // A task asks for what the hints make of its demand.
  claim every task, progress in @progress {
    progress.request == @hinting.hints.right_request(
      @tasks[task].kind,
      progress.estimator.demand,
      @hinting.boosts.is_on[task],
    )
  }

  // A core's load is the sum of its tasks' requests.
  claim every cluster, loads in @loads {
    every core, load in loads.by_core { load == requested_on(@progress, cluster, core) }
  }

  // A core's queue holds each of its tasks once, and no other.
  claim every index, cluster in @clusters {
    every core, queue in cluster.queues {
      every task: Size {
        turns_of(queue, task) == Int(task < @progress.size and is_on(@progress[task], index, core))
      }
    }
  }

  // A task that's awake is on a core that exists, and one that has run is measured when the window
  // ends.
  claim every task, progress in @progress {
    is_on_chip(progress.spot, @clusters)
      and (progress.estimator.work == 0 or @ran_in_window.has(task))
  }

  // No task is lost. One with a job left is on a core, or in transit, or else has just one alarm.
  claim every task: Size {
    alarms_of(@alarms, task) == Int(
      task < @progress.size
        and @progress[task].spot is none
        and not @in_transit.has(task)
        and @progress[task].burst < @tasks[task].bursts.size
    )
  }

  // No task is woken, or is on a core, before its job arrives.
  claim every alarm in @alarms.items() {
    alarm.task < @progress.size
      and arrival_of(@tasks[alarm.task], @progress[alarm.task]) == alarm.at
  }

  claim every task, progress in @progress {
    if progress.spot is not none or @in_transit.has(task) {
      arrival_of(@tasks[task], progress) is some(at) and at <= @meter.now
    }
  }

  claim every task: Size {
    if @in_transit.has(task) { task < @progress.size and @progress[task].spot is none }
  }

  // The jobs before the one that a task has got to have each been finished once, and the rest not.
  claim every task, progress in @progress {
    if @tasks[task].bursts.get(progress.burst) is some(burst) { progress.job < burst.count }
  }

  claim every id: JobId {
    if is_a_job(@tasks, id) {
      @finished.count_of(id) == Int(is_past(@progress[id.task], id))
    }
  }

  // A task has been measured for just the work that its jobs have had done, at whatever speeds.
  claim every task, progress in @progress { is_measured_truly(@tasks[task], progress) }

// Runs the session to its end, and returns the meter.
pub fn simulate<E>(
  chip: Chip,
  session: Session,
  policy: Policy,
  observe: fn(Kernel, Event) fails E,
) -> Meter {
  claim before Kernel.new(its_chip, its_tasks, its_policy) {
    its_chip == chip and its_tasks == session.tasks and its_policy == policy
  }

  // The kernel keeps that chip, session and policy for the whole run.
  claim before Kernel.next_moment(state) {
    state.chip == chip and state.tasks == session.tasks and state.policy == policy
  }

  claim never uses Kernel.occupy except [Kernel.place]

  // The meter holds each interval that passed, and no other.
  claim never uses Meter.advance except [Kernel.pass]
  claim if succeeds { result.billed.size == Kernel.pass.calls.size }

  // It only stops when the session has ended and each job has been finished once.
  claim if succeeds {
    result.now >= session.end and last Kernel.next_moment(state) returned _ and state.is_done()
  }

  // The harm: no chip or policy makes a task's work measure as more or less than the session says.
  claim if succeeds {
    last Kernel.next_moment(state) returned _ and every task, progress in state.progress {
      progress.estimator.in_all.work == work_in(state.tasks[task].bursts)
    }
  }

  var kernel = Kernel(chip, session.tasks, policy)
  kernel.follow_boosts()
  loop {
    invariant kernel.meter.billed.size == Kernel.pass.calls.size
    invariant kernel.meter.now % window != 0 or kernel.is_all_measured()

    kernel.wake_tasks(observe)
    milliwatts = kernel.set_speeds()
    next = kernel.next_moment()
    if next is none and kernel.meter.now >= session.end { return kernel.meter }

    until = next else session.end
    interval = Interval { micros: until - kernel.meter.now, milliwatts }
    observe(kernel, :passed(interval))
    kernel.pass(interval, observe)
    kernel.follow_boosts()
    if until % window == 0 {
      kernel.update_demands()
      kernel.relieve_cores(observe)
    }
  }
}

fn Kernel.new(chip: Chip, tasks: [Task], policy: Policy) -> Kernel {
  from tasks
  claim result.chip == chip and result.tasks == tasks and result.policy == policy
  claim result.meter.billed.is_empty() and result.has_none_in_transit()
  claim every task, progress in result.progress { is_unstarted(tasks[task], progress) }

  hinting = Hinting(tasks, policy.hints else Hints {})
  progress = List.filled_by(tasks.size, task => Progress {
    work_left: tasks[task].bursts[0].work * full_speed,
    request: hinting.request(task, Estimator().demand),
  })

  alarms = List.filled_by(tasks.size, task => Alarm { at: tasks[task].bursts[0].start, task })
  Kernel {
    loads: chip.clusters.map(cluster => ClusterLoads {
      lookup: Table(policy.restrict(cluster), policy.headroom),
      by_core: List.filled(cluster.core_count, 0),
    }),
    clusters: chip.clusters.map(cluster => ClusterState(cluster)),
    usable: policy.usable(chip),
    tasks,
    hinting,
    progress,
    alarms: Heap.of(alarms, rings_first),
    chip: proof_only(chip),
    policy: proof_only(policy),
  }
}

// Returns when a job next arrives or is done, a window with work in it ends, or a boost changes a
// core's load. It's none once all the work is done.
inline fn Kernel.next_moment(self) -> Int? {
  claim if result is some(moment) {
    @stays_in_window(moment) and @has_right_requests_until(moment)
  } else {
    @is_idle() and @alarms.size == 0
  }

  window_end = (@meter.now / window + 1) * window
  if @clusters.all(cluster => cluster.busy_cores == 0) {
    prove @is_idle() by { idle_if_no_core_is_busy(self) }
    alarm = try @alarms.peek()
    return if @ran_in_window.is_empty() { alarm.at } else { min(alarm.at, window_end) }
  }

  var next = if @alarms.peek() is some(alarm) { min(alarm.at, window_end) } else { window_end }
  for cluster in @clusters {
    if cluster.busy_cores == 0 { continue }
    for queue in cluster.queues {
      turn = queue.peek() else continue
      next = min(next, @meter.now + @progress[turn.task].work_left.ceil_div(cluster.level.speed))
    }
  }

  if @hinting.boosts.is_due(next) { @next_boost_change(next) } else { next }
}

fn Kernel.pass<E>(edit self, interval: Interval, observe: fn(Kernel, Event) fails E) {
  // Whenever time passes, each cluster is at its right speed, and is billed for what it draws
  // there.
  proved require @has_right_speeds() and interval.milliwatts == @clusters.sum(power_of)

  // Those speeds come from requests that are right for the whole interval.
  proved require @has_right_requests_until(@meter.now + interval.micros)

  // Work is measured in the window that it was done in.
  proved require @stays_in_window(@meter.now + interval.micros)
  proved require @meter.now % window != 0 or @is_all_measured()
  proved require @has_none_in_transit()
  claim if succeeds { @has_none_in_transit() }
  claim @meter.billed == old @meter.billed + [interval]
  claim @meter.now == old @meter.now + interval.micros

  // Each running task is measured at its own cluster's speed, and no other is measured at all.
  claim if succeeds {
    every task, progress in old @progress {
      @progress[task].estimator.work
        == progress.estimator.work + work_done(old self, task, interval.micros)
    }
  }

  @meter.advance(interval)
  for cluster in 0..@clusters.size {
    invariant @has_run_up_to(old self, cluster, 0, interval.micros)

    if @clusters[cluster].busy_cores == 0 { continue }
    for core in 0..@clusters[cluster].queues.size {
      invariant @has_run_up_to(old self, cluster, core, interval.micros)

      spec before = self
      prove running(@clusters, cluster, core) == running(old @clusters, cluster, core)
      @run_core(Spot { cluster, core }, interval.micros, observe)
      prove every task, was in old @progress {
        if not is_on(was, cluster, core) { @progress[task] == before.progress[task] }
      } by {
        prove if running(old @clusters, cluster, core) == task {
          turns_of((old @clusters)[cluster].queues[core], task) > 0
        }
      }
    }
  }
}

fn Kernel.run_core<E>(edit self, spot: Spot, micros: Size, observe: fn(Kernel, Event) fails E) {
  proved require @has_none_in_transit()
  claim if succeeds { @has_none_in_transit() }
  claim @meter == old @meter and differs_only_at(@clusters, old @clusters, spot)
  claim if succeeds {
    every task, progress in old @progress {
      if running(old @clusters, spot.cluster, spot.core) == task {
        progress.spot == spot
          and @progress[task].estimator.work
            == progress.estimator.work + min(
              micros * @clusters[spot.cluster].level.speed,
              work_ready(@tasks[task], progress, @meter.now),
            )
      } else {
        @progress[task] == progress
      }
    }
  }

  task = @clusters[spot.cluster].queues[spot.core].peek()?.task else return
  prove turns_of(@clusters[spot.cluster].queues[spot.core], task) > 0
  prove @progress[task].spot == spot
  spare = @run(task, micros * @clusters[spot.cluster].level.speed)
  if @progress[task].work_left > 0 { return }
  @finish_job(task, spot, observe)

  // A next job that had already arrived gets the rest of the last microsecond. Otherwise a task
  // with a backlog would measure as less than its core's speed, and might never be given more.
  if @job_has_arrived(task) { _ = @run(task, spare) }
}

// Whether the job that a task has got to arrived before this moment.
fn Kernel.job_has_arrived(self, task: Size) -> Bool {
  progress = @progress[task]
  @tasks[task].bursts.get(progress.burst) is some(burst)
    and burst.arrival(progress.job) < @meter.now
}

// Does up to that much work on a task's job, and returns what the job didn't need.
fn Kernel.run(edit self, task: Size, offered: Int) -> Int {
  proved require task < @progress.size and arrival_of(@tasks[task], @progress[task]) is not none
  proved require offered >= 0
  claim result == max(offered - old @progress[task].work_left, 0)
  claim @progress[task].work_left == old @progress[task].work_left - (offered - result)
  claim @progress[task].estimator.work == old @progress[task].estimator.work + (offered - result)
  claim @progress[task].burst == old @progress[task].burst
    and @progress[task].job == old @progress[task].job
  claim @progress == (old @progress).with_item_at(task, @progress[task])

  edit progress = @progress[task]
  done = min(offered, progress.work_left)
  if progress.estimator.work == 0 { @ran_in_window.push(task) }
  progress.estimator.add(done)
  progress.work_left -= done
  offered - done
}

fn Kernel.finish_job<E>(edit self, task: Size, spot: Spot, observe: fn(Kernel, Event) fails E) {
  proved require running(@clusters, spot.cluster, spot.core) == task
  proved require @progress[task].work_left == 0
  proved require @has_none_in_transit()
  claim if succeeds { @has_none_in_transit() }
  claim @meter == old @meter and differs_only_at(@clusters, old @clusters, spot)
  claim @progress == (old @progress).with_item_at(task, @progress[task])
  claim @progress[task].estimator == old @progress[task].estimator
  claim if succeeds { is_next(@tasks[task], old @progress[task], @progress[task]) }

  burst = @progress[task].burst
  arrival = @tasks[task].bursts[burst].arrival(@progress[task].job)
  observe(self, :finished(Finish { task, burst, arrival }))
  @start_next_job(task, spot)
}

// A task whose next job has already arrived keeps its core.
fn Kernel.start_next_job(edit self, task: Size, spot: Spot) {
  proved require running(@clusters, spot.cluster, spot.core) == task and @has_none_in_transit()
  proved require @progress[task].work_left == 0
  claim @has_none_in_transit() and differs_only_at(@clusters, old @clusters, spot)
  claim @progress == (old @progress).with_item_at(task, @progress[task])
  claim @progress[task].estimator == old @progress[task].estimator
  claim is_next(@tasks[task], old @progress[task], @progress[task])

  prove turns_of(@clusters[spot.cluster].queues[spot.core], task) > 0
  prove task < @progress.size and @progress[task].spot == spot
  prove alarms_of(@alarms, task) == 0
  prove every alarm in @alarms.items() { alarm.task != task }
  bursts = @tasks[task].bursts[..]
  var burst = @progress[task].burst, job = @progress[task].job + 1
  if job == bursts[burst].count { (burst, job) = (burst + 1, 0) }
  if bursts.get(burst) is some(next) {
    at = next.arrival(job)
    if at > @meter.now {
      @vacate(spot)
      @alarms.push(Alarm { at, task }, rings_first)
    }

    @progress[task].work_left = next.work * full_speed
  } else {
    @vacate(spot)
  }

  edit progress = @progress[task]
  @finished = proof_only(@finished + [JobId { task, burst: progress.burst, job: progress.job }])
  (progress.burst, progress.job) = (burst, job)
  @in_transit = proof_only(@in_transit.without(task))
}
