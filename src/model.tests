// A slow, plain kernel that the real one is compared with. It steps one microsecond at a time, has
// no lookup tables, heaps or running totals, and calls none of the real code.
import ./chip { Chip, Cluster }
import ./hints { Boost, Bounds, Hints }
import ./policy { Policy, Strategy }
import ./session { Session }
import ./span { Span }

pub data Done { task: Int, burst: Int, delay: Int }

// Each placing and finish is a line of text in `events`.
pub data History { events: List<Text>, jobs: List<Done>, nanojoules: Int, micros: Int }

data Job { burst: Int, arrival: Int, work_left: Int }

data Thread {
  urgency: Int,
  bounds: Bounds,
  strokes: List<Int>,  // When each one's first dab arrives.
  jobs: List<Job>,
  place: (Int, Int)? = none,  // A cluster and a core in it.
  ticket: Int = 0,
  demand: Int = 128,
  measured: List<Int> = [128, 128, 128, 128],
  window_work: Int = 0,
}

data World {
  clusters: List<Cluster>,
  strategy: Strategy,
  headroom: Int,
  boost: Boost?,
  threads: List<Thread>,
  tickets: Int = 0,
  history: History = History { events: [], jobs: [], nanojoules: 0, micros: 0 },
}

// Only the microseconds in `billed` count toward the energy.
pub fn run(chip: Chip, session: Session, policy: Policy, billed: Span = Span {}) -> History {
  Policy { strategy, headroom, .. } = policy
  hints = policy.hints else Hints {}
  threads = session.tasks.map(task => thread_of(task, hints))
  var world = World { clusters: chip.clusters, strategy, headroom, boost: hints.boost, threads }
  while world.history.micros < session.end or world.threads.any(each => each.jobs.size > 0) {
    for id in 0..world.threads.size {
      if world.threads[id].place is none and world.has_job(id) { world.place(id) }
    }

    world.tick(billed)
    if world.history.micros % 8000 == 0 { world.end_window() }
  }

  world.history
}

fn thread_of(task: session.Task, hints: Hints) -> Thread {
  bounds = [hints.stroke, hints.fill, hints.autosave][Int(task.kind)]
  strokes = task.bursts.filter(_ => task.kind is :stroke).map(burst => burst.start)
  Thread { urgency: Int(task.kind), bounds, strokes, jobs: jobs_of(task) }
}

fn jobs_of(task: session.Task) -> List<Job> {
  var jobs = List<Job>()
  for index, burst in task.bursts {
    for i in 0..burst.count {
      arrival = burst.start + i * burst.gap
      jobs.push(Job { burst: index, arrival, work_left: burst.work * 1024 })
    }
  }

  jobs
}

fn World.has_job(self, id: Int) -> Bool {
  @threads[id].jobs.first() is some(job) and job.arrival <= @history.micros
}

fn World.request(self, thread: Thread) -> Int {
  usual = min(max(thread.demand, thread.bounds.floor), thread.bounds.cap)
  boost = @boost else return usual
  latest = thread.strokes.last_where(start => start <= @history.micros) else return usual
  if @history.micros - latest < boost.micros { max(usual, boost.speed) } else { usual }
}

fn World.load(self, cluster: Int, core: Int) -> Int {
  @threads.sum(each => if each.place == (cluster, core) { @request(each) } else { 0 })
}

fn World.running(self, cluster: Int, core: Int) -> Int? {
  id = try @threads.find_min_by(each => (each.place != (cluster, core), each.urgency, each.ticket))
  if @threads[id].place == (cluster, core) { id } else { none }
}

fn World.top_speed(self, cluster: Int) -> Int {
  @clusters[cluster].levels[@clusters[cluster].levels.size - 1].speed
}

// A baseline uses the first of the slowest clusters, or the first of the fastest.
fn World.may_use(self, cluster: Int) -> Bool {
  tops = List.filled_by(@clusters.size, index => @top_speed(index))
  match @strategy {
    :energy => true
    :frugal => tops.find(tops.sorted()[0]) == cluster
    :fast | :flat_out => tops.find(tops.sorted()[tops.size - 1]) == cluster
  }
}

fn World.spare(self, cluster: Int, core: Int) -> Int {
  @top_speed(cluster) * 100 / (100 + @headroom) - @load(cluster, core)
}

fn World.level(self, cluster: Int) -> chip.Level {
  var level = if @strategy is :flat_out { @clusters[cluster].levels.size - 1 } else { 0 }
  for core in 0..@clusters[cluster].core_count {
    while level + 1 < @clusters[cluster].levels.size
        and 100 * @clusters[cluster].levels[level].speed
          < (100 + @headroom) * @load(cluster, core) {
      level += 1
    }
  }

  @clusters[cluster].levels[level]
}

// For the whole chip, in microwatts above idle.
fn World.predicted_power(self) -> Int {
  var power = 0
  for index, cluster in @clusters {
    price = (@level(index).busy_power - cluster.idle_power) * 1000 / @level(index).speed
    for core in 0..cluster.core_count {
      power += price * min(@load(index, core), @top_speed(index))
    }
  }

  power
}

data Trial { place: (Int, Int), spare: Int, power: Int }

// Really puts the thread on each core in turn, to see what the chip would draw.
fn World.place(edit self, id: Int) {
  var trials = List<Trial>()
  for cluster in 0..@clusters.size {
    if not @may_use(cluster) { continue }
    for core in 0..@clusters[cluster].core_count {
      @threads[id].place = (cluster, core)
      trials.push(Trial {
        place: (cluster, core),
        spare: @spare(cluster, core),
        power: @predicted_power(),
      })
    }
  }

  cheapest = trials.filter(each => each.spare >= 0).sorted_by(each => (each.power, -each.spare))
  roomiest = trials.sorted_by(each => -each.spare)
  chosen = (cheapest + roomiest)[0].place
  @threads[id].place = chosen
  @threads[id].ticket = @tickets
  @tickets += 1
  (measured, request) = (@threads[id].demand, @request(@threads[id]))
  asked = if request == measured { "{measured}" } else { "{measured} as {request}" }
  @history.events.push("{@history.micros} place {id} {asked} {chosen.0} {chosen.1}")
}

fn World.tick(edit self, billed: Span) {
  is_billed = billed.start <= @history.micros < (billed.end else Int.max_value())
  levels = List.filled_by(@clusters.size, cluster => @level(cluster))
  @history.micros += 1
  for cluster, level in levels {
    for core in 0..@clusters[cluster].core_count {
      if @running(cluster, core) is some(id) {
        if is_billed { @history.nanojoules += level.busy_power }
        @work(id, level.speed)
      } else if is_billed {
        @history.nanojoules += @clusters[cluster].idle_power
      }
    }
  }
}

fn World.work(edit self, id: Int, speed: Int) {
  done = min(speed, @threads[id].jobs[0].work_left)
  @threads[id].window_work += done
  @threads[id].jobs[0].work_left -= done
  if @threads[id].jobs[0].work_left > 0 { return }
  job = @threads[id].jobs.remove(0)
  @history.events.push("{@history.micros} finish {id} {job.arrival}")
  @history.jobs.push(Done { task: id, burst: job.burst, delay: @history.micros - job.arrival })
  if not @has_job(id) {
    @threads[id].place = none
  } else if @threads[id].jobs[0].arrival < @history.micros {
    @work(id, speed - done)
  }
}

fn World.end_window(edit self) {
  for edit thread in @threads {
    if thread.window_work == 0 { continue }
    latest = (thread.window_work + 7999) / 8000
    thread.measured.push(latest)
    thread.demand = max(latest, (thread.measured.last_items(4).sum() + 3) / 4)
    thread.window_work = 0
  }

  // The threads are in order of kind, and then of name.
  leaving = List.filled_by(@threads.size, id => id).filter(id => {
    @threads[id].place is some((cluster, core))
      and @spare(cluster, core) < 0
      and @running(cluster, core) == id
  })

  for id in leaving { @threads[id].place = none }
  for id in leaving { @place(id) }
}
