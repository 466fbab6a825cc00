// The simulated kernel's main loop. It jumps from one moment at which something happens to the
// next, so idle time costs nothing to simulate. At each such moment it does these things, in this
// order. The files are in kernel/.
//
// 1. It retires the jobs that are done. A task whose next job hasn't arrived goes to sleep (jobs).
// 2. It updates the requests of the tasks whose boosts have begun or ended (requests).
// 3. If a window has ended, it updates demands (requests), and relieves overloaded cores (relief).
// 4. It places the tasks that wake, most urgent first (waking).
// 5. It sets each cluster's speed (speeds).
// 6. It finds the next moment, and runs the cores until then (intervals).
//
// What the steps share is in state and queues.
//
// The steps that run at every moment are `inline`. Without that, a run takes about 10% longer.
part kernel/state, kernel/queues
part kernel/jobs, kernel/requests, kernel/relief, kernel/waking, kernel/speeds, kernel/intervals

import ./boosts { Schedule }
import ./chip { Chip, Cluster, Level, Milliwatts, full_speed }
import ./demand { Demand, Estimator, window }
import ./energy_model { Table, right_level }
import ./hints { Hints }
import ./meter { Interval, Meter }
import ./placement { ClusterLoads, Spot }
import ./policy { Policy, ClusterRange }
import ./session { Kind, Session, Task }

// `task` is a position in the session's tasks, and `burst` one in that task's bursts.
pub data Finish { task: Size, burst: Size, arrival: Int }
pub data Placing { task: Size, demand: Demand, request: Demand, spot: Spot }

// An observer sees a placing before its load is added, and an interval before the clock advances.
pub type Event = placed(Placing) | passed(Interval) | finished(Finish)

// Runs the session to its end, and returns the meter.
pub fn simulate<E>(
  chip: Chip,
  session: Session,
  policy: Policy,
  observe: fn(Kernel, Event) fails E,
) -> Meter {
  claim before Kernel.new(its_chip, its_tasks, its_policy) {
    its_chip == chip and its_tasks == session.tasks and its_policy == policy
  }

  // The kernel keeps that chip, session and policy for the whole run.
  claim before Kernel.next_moment(state) {
    state.chip == chip and state.tasks == session.tasks and state.policy == policy
  }

  claim never uses Kernel.occupy except [Kernel.place]

  // The meter holds each interval that passed, and no other.
  claim never uses Meter.advance except [Kernel.pass]
  claim if succeeds { result.billed.size == Kernel.pass.calls.size }

  // It only stops when the session has ended and each job has been finished once.
  claim if succeeds {
    result.now >= session.end and last Kernel.next_moment(state) returned _ and state.is_done()
  }

  // The harm: no chip or policy makes a task's work measure as more or less than the session says.
  claim if succeeds {
    last Kernel.next_moment(state) returned _ and every task, progress in state.progress {
      progress.estimator.in_all.work == work_in(state.tasks[task].bursts)
    }
  }

  var kernel = Kernel(chip, session.tasks, policy)
  kernel.follow_boosts()
  loop {
    invariant kernel.meter.billed.size == Kernel.pass.calls.size
    invariant kernel.meter.now % window != 0 or kernel.is_all_measured()

    kernel.wake_tasks(observe)
    milliwatts = kernel.set_speeds()
    next = kernel.next_moment()
    if next is none and kernel.meter.now >= session.end { return kernel.meter }

    until = next else session.end
    interval = Interval { micros: until - kernel.meter.now, milliwatts }
    observe(kernel, :passed(interval))
    kernel.pass(interval, observe)
    kernel.follow_boosts()
    if until % window == 0 {
      kernel.update_demands()
      kernel.relieve_cores(observe)
    }
  }
}
