// Turns a task's demand into its request, which is what the kernel makes room for.
import ./chip { Speed, full_speed }
import ./demand { Demand }
import ./session { Kind, Micros }

// The least and the most that one kind of task asks for. The defaults leave every demand as it is.
pub data Bounds { floor: Speed = 1, cap: Speed = full_speed } where floor <= cap

// The least that a task asks for in the first `micros` of each of its strokes.
pub data Boost { speed: Speed, micros: Micros } where micros > 0

pub data Hints {
  stroke: Bounds = Bounds {},
  fill: Bounds = Bounds {},
  autosave: Bounds = Bounds {},
  boost: Boost? = none,
}

pub fn Hints.request(self, kind: Kind, measured: Demand, is_boosted: Bool) -> Demand {
  claim result == @right_request(kind, measured, is_boosted)

  bounds = match kind {
    :stroke => @stroke
    :fill => @fill
    :autosave => @autosave
  }

  usual = measured.clamp(bounds.floor, bounds.cap)
  if is_boosted and @boost is some(boost) { max(usual, boost.speed) } else { usual }
}

// Whether a task with that demand asks for more while it's boosted.
pub fn Hints.is_raised_by_boost(self, kind: Kind, measured: Demand) -> Bool {
  @request(kind, measured, true) != @request(kind, measured, false)
}

// The rest of this file states the rules for the claims.

pub spec fn Hints.bounds_of(self, kind: Kind) -> Bounds {
  if kind is :stroke { @stroke } else if kind is :fill { @fill } else { @autosave }
}

pub spec fn Hints.right_request(self, kind: Kind, measured: Int, is_boosted: Bool) -> Int {
  Bounds { floor, cap } = @bounds_of(kind)
  usual = if measured < floor { floor } else if measured > cap { cap } else { measured }
  if is_boosted and @boost is some(boost) and boost.speed > usual { boost.speed } else { usual }
}

// The harms: a task never asks for less than its floor, or for more than its cap unless it's
// boosted. A boost never slows it, and with no hints it asks for just its demand.
pub proof fn requests_keep_their_bounds(
  hints: Hints,
  kind: Kind,
  measured: Demand,
  is_boosted: Bool,
) {
  spec request = hints.request(kind, measured, is_boosted)
  claim request >= hints.bounds_of(kind).floor
  claim request <= hints.bounds_of(kind).cap or (is_boosted and request == hints.boost?.speed)
  claim request >= hints.request(kind, measured, false)
  claim Hints {}.request(kind, measured, is_boosted) == measured
}
