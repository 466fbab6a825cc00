// Turns a task's demand into its request, which is what the kernel makes room for.
import ./chip { Speed, full_speed }
import ./demand { Demand }
import ./session { Kind }

// The least and the most that one kind of task asks for. The defaults leave every demand as it is.
pub data Bounds { floor: Speed = 1, cap: Speed = full_speed } where floor <= cap

pub data Hints {
  stroke: Bounds = Bounds {},
  fill: Bounds = Bounds {},
  autosave: Bounds = Bounds {},
}

pub fn Hints.request(self, kind: Kind, measured: Demand) -> Demand {
  claim result == @right_request(kind, measured)

  bounds = match kind {
    :stroke => @stroke
    :fill => @fill
    :autosave => @autosave
  }

  measured.clamp(bounds.floor, bounds.cap)
}

// The rest of this file states the rules for the claims.

pub spec fn Hints.bounds_of(self, kind: Kind) -> Bounds {
  if kind is :stroke { @stroke } else if kind is :fill { @fill } else { @autosave }
}

pub spec fn Hints.right_request(self, kind: Kind, measured: Int) -> Int {
  Bounds { floor, cap } = @bounds_of(kind)
  if measured < floor { floor } else if measured > cap { cap } else { measured }
}

// The harms: a task never asks for less than its floor or more than its cap, and with no hints it
// asks for just its demand.
pub proof fn requests_keep_their_bounds(hints: Hints, kind: Kind, measured: Demand) {
  claim hints.bounds_of(kind).floor <= hints.request(kind, measured) <= hints.bounds_of(kind).cap
  claim Hints {}.request(kind, measured) == measured
}
