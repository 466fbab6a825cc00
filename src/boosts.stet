// When each task is boosted. That depends only on the session, so it's worked out before a run.
import hint
import ./session { Burst, Micros, Task }

// A moment at which a task's boost begins, restarts or ends.
data Edge { at: Int, task: Size, is_on: Bool }

pub type Schedule {
  pub readonly is_on: List<Bool>,  // For each task, as of the edges that have been followed.
  edges: List<Edge>,               // In order of time.
  followed: Size = 0,
}

// Each stroke boosts its task for `length` microseconds. If that's 0, no task is ever boosted.
pub fn Schedule.new(tasks: [Task], length: Micros) -> Schedule {
  hint.no_inline()
  var edges = List<Edge>()
  for task, each in tasks {
    if each.kind is :stroke and length > 0 { edges.append(edges_of(task, each.bursts, length)) }
  }

  edges.sort_by(edge => edge.at)
  Schedule { is_on: List.filled(tasks.size, false), edges }
}

// A boost has no end of its own if the next stroke has restarted it by then.
fn edges_of(task: Size, strokes: [Burst], length: Micros) -> List<Edge> {
  var edges = List<Edge>()
  for index, stroke in strokes {
    end = stroke.start + length
    edges.push(Edge { at: stroke.start, task, is_on: true })
    if strokes.get(index + 1) is some(next) and next.start <= end { continue }
    edges.push(Edge { at: end, task, is_on: false })
  }

  edges
}

// Whether there's an edge to follow by that moment.
pub fn Schedule.is_due(self, moment: Int) -> Bool {
  @edges.get(@followed) is some(edge) and edge.at <= moment
}

// Follows the next edge, and returns its task.
pub fn Schedule.follow(edit self) -> Size {
  edge = @edges[@followed]
  @is_on[edge.task] = edge.is_on
  @followed += 1
  edge.task
}

// Returns when a boost next begins or ends for a task that `matters`, or `limit` if that's sooner.
pub fn Schedule.next_change(self, limit: Int, matters: pure fn(Size) -> Bool) -> Int {
  for edge in @edges[@followed..] {
    if edge.at >= limit { break }
    if edge.is_on != @is_on[edge.task] and matters(edge.task) { return edge.at }
  }

  limit
}
