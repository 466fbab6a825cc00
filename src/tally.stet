// Counts late strokes and adds up delays as the jobs finish, without storing the jobs.
import ./session { Kind }

// `task` is a position in the session's tasks, and `burst` one in that task's bursts.
pub data Job { task: Size, burst: Size, kind: Kind, delay: Size }

// The delays of one kind of job, from each one's arrival until it's done, in microseconds.
pub data Delays { count: Size = 0, total: i128 = 0, worst: Size = 0 }

fn Delays.add(edit self, delay: Size) {
  @count += 1
  @total += delay
  @worst = max(@worst, delay)
}

// Rounds to the nearest microsecond.
pub fn Delays.mean(self) -> Int? {
  claim (result is none) == (@count == 0)
  claim if result is some(mean) { -@count <= 2 * (mean * @count - @total) <= @count }

  Int(try @total.div_round(@count, :half_even))
}

pub type Tally {
  pub readonly deadline: Int,
  pub readonly late_strokes: Size = 0,
  pub readonly dabs: Delays = Delays {},
  pub readonly fills: Delays = Delays {},
  pub readonly autosaves: Delays = Delays {},
  pub readonly jobs: ProofOnly<List<Job>> = proof_only([]),

  // A task draws its strokes in order, so remembering its last late one stops a double count.
  last_late: List<Size?>,
}
  claim sums_up(@dabs, @jobs, :stroke)
  claim sums_up(@fills, @jobs, :fill)
  claim sums_up(@autosaves, @jobs, :autosave)
  claim @late_strokes == late_strokes_in(@jobs, @deadline).size()

  // What's remembered of a task is the last of its late strokes.
  claim every task, last in @last_late {
    if last is some(burst) {
      late_strokes_in(@jobs, @deadline).has(Stroke { task, burst })
    }
  }

  claim every stroke: Stroke {
    if late_strokes_in(@jobs, @deadline).has(stroke) {
      stroke.task < @last_late.size
        and @last_late[stroke.task] is some(last)
        and stroke.burst <= last
    }
  }

// A stroke is late if any of its dabs takes more than `deadline` microseconds.
pub fn Tally.new(task_count: Size, deadline: Int) -> Tally {
  claim result.deadline == deadline and result.jobs.is_empty()

  Tally { deadline, last_late: List.filled(task_count, none) }
}

pub fn Tally.add(edit self, job: Job) {
  require job.task < @last_late.size, job.burst >= (@last_late[job.task] else 0)
  claim @jobs == old @jobs + [job] and @deadline == old @deadline

  @jobs = proof_only(@jobs + [job])
  match job.kind {
    :fill => @fills.add(job.delay)
    :autosave => @autosaves.add(job.delay)
    :stroke => {
      @dabs.add(job.delay)
      if job.delay > @deadline and @last_late[job.task] != job.burst {
        @last_late[job.task] = job.burst
        @late_strokes += 1
      }
    }
  }
}

// The rest of this file states the rules for the claims, from the whole list of jobs.

spec fn sums_up(delays: Delays, jobs: [Job], kind: Kind) -> Bool {
  delays.count == jobs.count(job => job.kind == kind)
    and delays.total == jobs.sum(job => if job.kind == kind { job.delay } else { 0 })
    and every job in jobs { job.kind != kind or job.delay <= delays.worst }
    and (delays.worst == 0 or any job in jobs { job.kind == kind and job.delay == delays.worst })
}

data Stroke { task: Size, burst: Size }

spec fn is_late_dab(job: Job, deadline: Int) -> Bool {
  job.kind is :stroke and job.delay > deadline
}

spec fn late_strokes_in(jobs: [Job], deadline: Int) -> SpecSet<Stroke> {
  claim every job in jobs {
    if is_late_dab(job, deadline) { result.has(Stroke { task: job.task, burst: job.burst }) }
  }

  last = jobs.last() else return SpecSet<Stroke>()
  earlier = late_strokes_in(jobs[..jobs.size - 1], deadline)
  if not is_late_dab(last, deadline) { return earlier }
  earlier.with_key(Stroke { task: last.task, burst: last.burst })
}

// The harm: a run is never called punctual when a dab was late.
pub proof fn no_late_dab_is_hidden(tally: Tally) {
  claim every job in tally.jobs {
    if job.kind is :stroke and tally.late_strokes == 0 { job.delay <= tally.deadline }
  }
}
