// Estimates how much of a core a task needs, from the work that it did in recent windows of time.
import ./chip { full_speed }

// Microseconds. Windows are the same for all tasks, and the first begins at time 0.
pub const window = 8000

// What a task is taken to need until it has been measured.
const first_guess = 128

// The speed of a core that the task would keep just busy.
pub type Demand = Int where 1 <= it <= full_speed

// A microsecond at speed s does s units of work.
type WindowWork = Int where 0 <= it <= window * full_speed

pub spec data Total { work: Int }

pub type Estimator {
  pub readonly work: WindowWork = 0,                    // Done so far in this window.
  pub readonly recent: [Demand; 4] = [first_guess; 4],  // The latest window is first.
  pub readonly demand: Demand = first_guess,
  pub readonly in_all: ProofOnly<Total> = proof_only(Total { work: 0 }),  // Over every window.
}

pub fn Estimator.new() -> Estimator {
  claim result.work == 0 and result.demand == 128 and result.recent == [128; 4]
  claim result.in_all.work == 0

  Estimator {}
}

// It's given work and not time, so a slow core doesn't make the task look heavy.
pub fn Estimator.add(edit self, work: WindowWork) {
  require @work + work <= window * full_speed
  claim @work == old @work + work and @in_all.work == old @in_all.work + work
  claim @recent == old @recent and @demand == old @demand

  @work += work
  @in_all = proof_only(Total { work: @in_all.work + work })
}

// The estimate rises at once and falls gradually. A window in which the task didn't run isn't
// counted, so a flood fill is still known to be heavy when it wakes a minute later.
pub fn Estimator.close_window(edit self) {
  claim @work == 0 and @in_all == old @in_all
  claim if old @work == 0 { self == old self }

  // The window measures as the slowest whole speed that would have done its work.
  claim if old @work > 0 { (@recent[0] - 1) * window < old @work <= @recent[0] * window }

  // The oldest of the four windows is forgotten, and the others are kept.
  claim if old @work > 0 { @recent[1..] == (old @recent)[..3] }

  // The estimate is the higher of the latest window and the mean of the four, rounded up.
  claim if old @work > 0 {
    every speed: Int {
      (speed >= @demand) == (speed >= @recent[0] and 4 * speed >= @recent.sum())
    }
  }

  // The task is never taken to need less than it just used, or more than it has lately used.
  claim @demand * window >= old @work
  claim if old @work > 0 { @recent.any(measured => measured >= @demand) }

  if @work == 0 { return }
  latest = @work.ceil_div(window)
  @recent = [latest, @recent[0], @recent[1], @recent[2]]
  @demand = max(latest, (@recent[0] + @recent[1] + @recent[2] + @recent[3]).ceil_div(4))
  @work = 0
}
