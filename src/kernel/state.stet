// All that the kernel holds, what's always true of it, and how a run starts.
part of kernel

pub type Kernel {
  pub readonly meter: Meter = Meter(),
  pub readonly loads: List<ClusterLoads>,
  pub readonly clusters: List<ClusterState>,
  pub readonly usable: ClusterRange,
  tasks: [Task],
  hinting: Hinting,
  progress: List<Progress>,
  alarms: Heap<Alarm>,
  ran_in_window: List<Size> = [],
  moving: List<Size> = [],  // For `relieve_cores`. It's kept here to reuse its memory.
  next_ticket: Size = 0,
  chip: ProofOnly<Chip>,
  policy: ProofOnly<Policy>,
  finished: ProofOnly<List<JobId>> = proof_only([]),

  // The tasks that have just left their cores or lost their alarms, and aren't yet anywhere else.
  // The claims below must hold at every call of a method, even halfway through a move, so they have
  // to allow for these.
  in_transit: ProofOnly<SpecSet<Size>> = proof_only(SpecSet<Size>()),
}
  claim @clusters.size == @loads.size and @progress.size == @tasks.size
  claim every index, cluster in @clusters { cluster.queues.size == @loads[index].by_core.size }

  // The tables and the cores are those of the chip, under the policy.
  claim @clusters.size == @chip.clusters.size
  claim every index, cluster in @chip.clusters {
    is_built_from(cluster, @policy, @loads[index].lookup)
      and @clusters[index].idle_power == cluster.idle_power
      and @clusters[index].queues.size == cluster.core_count
  }

  claim @policy.allows_just(@chip, @usable)

  // So are the hints, and the boosts are those of the session.
  claim @hinting.hints == (@policy.hints else Hints {}) and @hinting.tasks == @tasks
  claim @hinting.boosts.tasks == @tasks
    and @hinting.boosts.length == (@hinting.hints.boost?.micros else 0)
  claim @hinting.boosts.as_of <= @meter.now

  // A task asks for what the hints make of its demand.
  claim every task, progress in @progress {
    progress.request == @hinting.hints.right_request(
      @tasks[task].kind,
      progress.estimator.demand,
      @hinting.boosts.is_on[task],
    )
  }

  // A core's load is the sum of its tasks' requests.
  claim every cluster, loads in @loads {
    every core, load in loads.by_core { load == requested_on(@progress, cluster, core) }
  }

  // A core's queue holds each of its tasks once, and no other.
  claim every index, cluster in @clusters {
    every core, queue in cluster.queues {
      every task: Size {
        turns_of(queue, task) == Int(task < @progress.size and is_on(@progress[task], index, core))
      }
    }
  }

  // A task that's awake is on a core that exists, and one that has run is measured when the window
  // ends.
  claim every task, progress in @progress {
    is_on_chip(progress.spot, @clusters)
      and (progress.estimator.work == 0 or @ran_in_window.has(task))
  }

  // No task is lost. One with a job left is on a core, or in transit, or else has just one alarm.
  claim every task: Size {
    alarms_of(@alarms, task) == Int(
      task < @progress.size
        and @progress[task].spot is none
        and not @in_transit.has(task)
        and @progress[task].burst < @tasks[task].bursts.size
    )
  }

  // No task is woken, or is on a core, before its job arrives.
  claim every alarm in @alarms.items() {
    alarm.task < @progress.size
      and arrival_of(@tasks[alarm.task], @progress[alarm.task]) == alarm.at
  }

  claim every task, progress in @progress {
    if progress.spot is not none or @in_transit.has(task) {
      arrival_of(@tasks[task], progress) is some(at) and at <= @meter.now
    }
  }

  claim every task: Size {
    if @in_transit.has(task) { task < @progress.size and @progress[task].spot is none }
  }

  // The jobs before the one that a task has got to have each been finished once, and the rest not.
  claim every task, progress in @progress {
    if @tasks[task].bursts.get(progress.burst) is some(burst) { progress.job < burst.count }
  }

  claim every id: JobId {
    if is_a_job(@tasks, id) {
      @finished.count_of(id) == Int(is_past(@progress[id.task], id))
    }
  }

  // A task has been measured for just the work that its jobs have had done, at whatever speeds.
  claim every task, progress in @progress { is_measured_truly(@tasks[task], progress) }

fn Kernel.new(chip: Chip, tasks: [Task], policy: Policy) -> Kernel {
  from tasks
  claim result.chip == chip and result.tasks == tasks and result.policy == policy
  claim result.meter.billed.is_empty() and result.has_none_in_transit()
  claim every task, progress in result.progress { is_unstarted(tasks[task], progress) }

  hinting = Hinting(tasks, policy.hints else Hints {})
  progress = List.filled_by(tasks.size, task => Progress {
    work_left: tasks[task].bursts[0].work * full_speed,
    request: hinting.request(task, Estimator().demand),
  })

  alarms = List.filled_by(tasks.size, task => Alarm { at: tasks[task].bursts[0].start, task })
  Kernel {
    loads: chip.clusters.map(cluster => ClusterLoads {
      lookup: Table(policy.restrict(cluster), policy.headroom),
      by_core: List.filled(cluster.core_count, 0),
    }),
    clusters: chip.clusters.map(cluster => ClusterState(cluster)),
    usable: policy.usable(chip),
    tasks,
    hinting,
    progress,
    alarms: Heap.of(alarms, rings_first),
    chip: proof_only(chip),
    policy: proof_only(policy),
  }
}

// The rest of this file states the rules for the claims.

spec fn is_built_from(cluster: Cluster, policy: Policy, lookup: Table) -> Bool {
  lookup.headroom == policy.headroom
    and lookup.cluster.idle_power == cluster.idle_power
    and lookup.cluster.levels == policy.allowed_levels(cluster)
}
