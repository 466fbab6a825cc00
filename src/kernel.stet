// The simulated kernel. It jumps from one moment at which something happens to the next, so idle
// time costs nothing to simulate. At each such moment it does these things, in this order:
//
// 1. It retires the jobs that are done. A task whose next job hasn't arrived goes to sleep.
// 2. It updates the requests of the tasks whose boosts have begun or ended.
// 3. If a window has ended, it updates demands, and relieves the cores that are overloaded.
// 4. It places the tasks that wake, most urgent first.
// 5. It sets each cluster's speed.
//
// The steps that run at every moment are `inline`. Without that, a run takes about 10% longer.
part kernel/queues
part kernel/speeds
part kernel/waking
part kernel/requests
part kernel/relief
part kernel/jobs
part kernel/intervals
part kernel_rules

import ./boosts { Schedule }
import ./chip { Chip, Cluster, Level, Milliwatts, full_speed }
import ./demand { Demand, Estimator, window }
import ./energy_model { Table, right_level }
import ./hints { Hints }
import ./meter { Interval, Meter }
import ./placement { ClusterLoads, Spot }
import ./policy { Policy, ClusterRange }
import ./session { Kind, Session, Task }

// `task` is a position in the session's tasks, and `burst` one in that task's bursts.
pub data Finish { task: Size, burst: Size, arrival: Int }
pub data Placing { task: Size, demand: Demand, request: Demand, spot: Spot }

// An observer sees a placing before its load is added, and an interval before the clock advances.
pub type Event = placed(Placing) | passed(Interval) | finished(Finish)

pub type Kernel {
  pub readonly meter: Meter = Meter(),
  pub readonly loads: List<ClusterLoads>,
  pub readonly clusters: List<ClusterState>,
  pub readonly usable: ClusterRange,
  tasks: [Task],
  hinting: Hinting,
  progress: List<Progress>,
  alarms: Heap<Alarm>,
  ran_in_window: List<Size> = [],
  moving: List<Size> = [],  // For `relieve_cores`. It's kept here to reuse its memory.
  next_ticket: Size = 0,
  chip: ProofOnly<Chip>,
  policy: ProofOnly<Policy>,
  finished: ProofOnly<List<JobId>> = proof_only([]),

  // The tasks that have just left their cores or lost their alarms, and aren't yet anywhere else.
  // The claims below must hold at every call of a method, even halfway through a move, so they have
  // to allow for these.
  in_transit: ProofOnly<SpecSet<Size>> = proof_only(SpecSet<Size>()),
}
  claim @clusters.size == @loads.size and @progress.size == @tasks.size
  claim every index, cluster in @clusters { cluster.queues.size == @loads[index].by_core.size }

  // The tables and the cores are those of the chip, under the policy.
  claim @clusters.size == @chip.clusters.size
  claim every index, cluster in @chip.clusters {
    is_built_from(cluster, @policy, @loads[index].lookup)
      and @clusters[index].idle_power == cluster.idle_power
      and @clusters[index].queues.size == cluster.core_count
  }

  claim @policy.allows_just(@chip, @usable)

  // So are the hints, and the boosts are those of the session.
  claim @hinting.hints == (@policy.hints else Hints {}) and @hinting.tasks == @tasks
  claim @hinting.boosts.tasks == @tasks
    and @hinting.boosts.length == (@hinting.hints.boost?.micros else 0)
  claim @hinting.boosts.as_of <= @meter.now

  // A task asks for what the hints make of its demand.
  claim every task, progress in @progress {
    progress.request == @hinting.hints.right_request(
      @tasks[task].kind,
      progress.estimator.demand,
      @hinting.boosts.is_on[task],
    )
  }

  // A core's load is the sum of its tasks' requests.
  claim every cluster, loads in @loads {
    every core, load in loads.by_core { load == requested_on(@progress, cluster, core) }
  }

  // A core's queue holds each of its tasks once, and no other.
  claim every index, cluster in @clusters {
    every core, queue in cluster.queues {
      every task: Size {
        turns_of(queue, task) == Int(task < @progress.size and is_on(@progress[task], index, core))
      }
    }
  }

  // A task that's awake is on a core that exists, and one that has run is measured when the window
  // ends.
  claim every task, progress in @progress {
    is_on_chip(progress.spot, @clusters)
      and (progress.estimator.work == 0 or @ran_in_window.has(task))
  }

  // No task is lost. One with a job left is on a core, or in transit, or else has just one alarm.
  claim every task: Size {
    alarms_of(@alarms, task) == Int(
      task < @progress.size
        and @progress[task].spot is none
        and not @in_transit.has(task)
        and @progress[task].burst < @tasks[task].bursts.size
    )
  }

  // No task is woken, or is on a core, before its job arrives.
  claim every alarm in @alarms.items() {
    alarm.task < @progress.size
      and arrival_of(@tasks[alarm.task], @progress[alarm.task]) == alarm.at
  }

  claim every task, progress in @progress {
    if progress.spot is not none or @in_transit.has(task) {
      arrival_of(@tasks[task], progress) is some(at) and at <= @meter.now
    }
  }

  claim every task: Size {
    if @in_transit.has(task) { task < @progress.size and @progress[task].spot is none }
  }

  // The jobs before the one that a task has got to have each been finished once, and the rest not.
  claim every task, progress in @progress {
    if @tasks[task].bursts.get(progress.burst) is some(burst) { progress.job < burst.count }
  }

  claim every id: JobId {
    if is_a_job(@tasks, id) {
      @finished.count_of(id) == Int(is_past(@progress[id.task], id))
    }
  }

  // A task has been measured for just the work that its jobs have had done, at whatever speeds.
  claim every task, progress in @progress { is_measured_truly(@tasks[task], progress) }

// Runs the session to its end, and returns the meter.
pub fn simulate<E>(
  chip: Chip,
  session: Session,
  policy: Policy,
  observe: fn(Kernel, Event) fails E,
) -> Meter {
  claim before Kernel.new(its_chip, its_tasks, its_policy) {
    its_chip == chip and its_tasks == session.tasks and its_policy == policy
  }

  // The kernel keeps that chip, session and policy for the whole run.
  claim before Kernel.next_moment(state) {
    state.chip == chip and state.tasks == session.tasks and state.policy == policy
  }

  claim never uses Kernel.occupy except [Kernel.place]

  // The meter holds each interval that passed, and no other.
  claim never uses Meter.advance except [Kernel.pass]
  claim if succeeds { result.billed.size == Kernel.pass.calls.size }

  // It only stops when the session has ended and each job has been finished once.
  claim if succeeds {
    result.now >= session.end and last Kernel.next_moment(state) returned _ and state.is_done()
  }

  // The harm: no chip or policy makes a task's work measure as more or less than the session says.
  claim if succeeds {
    last Kernel.next_moment(state) returned _ and every task, progress in state.progress {
      progress.estimator.in_all.work == work_in(state.tasks[task].bursts)
    }
  }

  var kernel = Kernel(chip, session.tasks, policy)
  kernel.follow_boosts()
  loop {
    invariant kernel.meter.billed.size == Kernel.pass.calls.size
    invariant kernel.meter.now % window != 0 or kernel.is_all_measured()

    kernel.wake_tasks(observe)
    milliwatts = kernel.set_speeds()
    next = kernel.next_moment()
    if next is none and kernel.meter.now >= session.end { return kernel.meter }

    until = next else session.end
    interval = Interval { micros: until - kernel.meter.now, milliwatts }
    observe(kernel, :passed(interval))
    kernel.pass(interval, observe)
    kernel.follow_boosts()
    if until % window == 0 {
      kernel.update_demands()
      kernel.relieve_cores(observe)
    }
  }
}

fn Kernel.new(chip: Chip, tasks: [Task], policy: Policy) -> Kernel {
  from tasks
  claim result.chip == chip and result.tasks == tasks and result.policy == policy
  claim result.meter.billed.is_empty() and result.has_none_in_transit()
  claim every task, progress in result.progress { is_unstarted(tasks[task], progress) }

  hinting = Hinting(tasks, policy.hints else Hints {})
  progress = List.filled_by(tasks.size, task => Progress {
    work_left: tasks[task].bursts[0].work * full_speed,
    request: hinting.request(task, Estimator().demand),
  })

  alarms = List.filled_by(tasks.size, task => Alarm { at: tasks[task].bursts[0].start, task })
  Kernel {
    loads: chip.clusters.map(cluster => ClusterLoads {
      lookup: Table(policy.restrict(cluster), policy.headroom),
      by_core: List.filled(cluster.core_count, 0),
    }),
    clusters: chip.clusters.map(cluster => ClusterState(cluster)),
    usable: policy.usable(chip),
    tasks,
    hinting,
    progress,
    alarms: Heap.of(alarms, rings_first),
    chip: proof_only(chip),
    policy: proof_only(policy),
  }
}
