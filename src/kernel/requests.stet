// Keeps each task's request up to date, as its boosts begin and end and its demand is measured.
part of kernel

// All that a task's request depends on, besides its demand. It's a type of its own because a
// request is worked out just when the kernel's claims don't hold, and no Kernel method can be
// called then.
data Hinting { tasks: [Task], hints: Hints, boosts: Schedule }

fn Hinting.new(tasks: [Task], hints: Hints) -> Hinting {
  from tasks

  Hinting { tasks, hints, boosts: Schedule(tasks, hints.boost?.micros else 0) }
}

// What the task asks for now, if that's its demand.
fn Hinting.request(self, task: Size, demand: Demand) -> Demand {
  @hints.request(@tasks[task].kind, demand, @boosts.is_on[task])
}

// Changes a task's request, and the load of any core that it's on.
fn Progress.set_request(edit self, request: Demand, edit loads: [ClusterLoads]) {
  if @spot is some(spot) { loads[spot.cluster].by_core[spot.core] += request - @request }
  @request = request
}

inline fn Kernel.update_demands(edit self) {
  // No work is carried into the next window.
  proved require @meter.now % window == 0
  claim @is_all_measured()

  for at, task in @ran_in_window {
    // Any task that still has work to measure is further down the list.
    invariant every other, progress in @progress {
      progress.estimator.work == 0 or @ran_in_window[at..].has(other)
    }

    edit progress = @progress[task]
    before = progress.estimator.demand
    progress.estimator.close_window()
    if progress.estimator.demand == before { continue }
    progress.set_request(@hinting.request(task, progress.estimator.demand), edit @loads)
  }

  @ran_in_window.clear()
}

// Some of these boosts may have begun or ended during the last interval, if that changed no load.
inline fn Kernel.follow_boosts(edit self) {
  claim @has_followed_boosts() and has_same_estimators(@progress, old @progress)

  if @hinting.boosts.is_due(@meter.now) { @follow_due_boosts() }
}

// It's a function of its own to keep this rare work out of the main loop.
fn Kernel.follow_due_boosts(edit self) {
  claim @has_followed_boosts()

  // It moves no task, and changes no measurement.
  claim @progress.size == old @progress.size and every task, was in old @progress {
    @progress[task] == Progress { ..was, request: @progress[task].request }
  }

  while @hinting.boosts.is_due(@meter.now) {
    task = @hinting.boosts.follow(proof_only(@meter.now))
    edit progress = @progress[task]
    progress.set_request(@hinting.request(task, progress.estimator.demand), edit @loads)
  }
}

fn Kernel.next_boost_change(self, limit: Int) -> Int {
  claim result <= limit and @has_right_requests_until(result)

  // A boost only cuts an interval short if it changes the request of a task that's on a core.
  claim result == limit or any task, progress in @progress {
    progress.spot is not none and progress.request != @request_at(task, result)
  }

  @hinting.boosts.next_change(limit, task => @boost_changes_load(task))
}

fn Kernel.boost_changes_load(self, task: Size) -> Bool {
  @progress[task].spot is not none
    and @hinting.hints.is_raised_by_boost(@tasks[task].kind, @progress[task].estimator.demand)
}

// The rest of this file states the rules for the claims.

spec fn requested_on(progress: [Progress], cluster: Int, core: Int) -> Int {
  progress.sum(task => if is_on(task, cluster, core) { task.request } else { 0 })
}

// What a task should ask for at that moment, going by the session, the hints and its demand alone.
spec fn Kernel.request_at(self, task: Int, moment: Int) -> Int {
  each = @tasks.get(task) else return 0
  progress = @progress.get(task) else return 0
  is_boosted = boosts.is_boosted(each, @hinting.hints.boost?.micros else 0, moment)
  @hinting.hints.right_request(each.kind, progress.estimator.demand, is_boosted)
}

// Whether each task that's on a core has the right request at every microsecond until then.
spec fn Kernel.has_right_requests_until(self, end: Int) -> Bool {
  every task, progress in @progress {
    every moment in @meter.now..end {
      progress.spot is none or progress.request == @request_at(task, moment)
    }
  }
}

spec fn Kernel.has_followed_boosts(self) -> Bool { @hinting.boosts.is_steady_until(@meter.now) }

spec fn Kernel.is_all_measured(self) -> Bool {
  every progress in @progress { progress.estimator.work == 0 }
}

spec fn has_same_estimators(now: [Progress], before: [Progress]) -> Bool {
  now.size == before.size
    and every task, progress in now { progress.estimator == before[task].estimator }
}
