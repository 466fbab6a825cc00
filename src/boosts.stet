// When each task is boosted. That depends only on the session, so it's worked out before a run.
import ./session { Micros, Task }

// A moment at which a task's boost begins, restarts or ends.
data Edge { at: Int, task: Size, is_on: Bool }

pub type Schedule {
  pub readonly is_on: List<Bool>,  // For each task, as of the edges that have been followed.
  edges: List<Edge>,               // In order of time.
  followed: Size = 0,
  pub readonly tasks: ProofOnly<List<Task>>,
  pub readonly length: ProofOnly<Int>,
  pub readonly as_of: ProofOnly<Int> = proof_only(-1),  // The time of the last edge followed.
}
  claim @is_on.size == @tasks.size and @followed <= @edges.size
  claim is_in_order(@edges) and are_just_the_edges(@edges, @tasks, @length)
  claim every index, edge in @edges {
    if index < @followed { edge.at <= @as_of } else { edge.at >= @as_of }
  }

  // What's known of a task is right from now on, until an edge says otherwise.
  claim every task, each in @tasks {
    every moment: Int {
      if moment >= @as_of and is_boosted(each, @length, moment) != @is_on[task] {
        any index in @followed..@edges.size {
          leads_to(@edges[index], task, not @is_on[task], moment)
        }
      }
    }
  }

// Each stroke boosts its task for `length` microseconds. If that's 0, no task is ever boosted.
pub fn Schedule.new(tasks: [Task], length: Micros) -> Schedule {
  claim result.tasks == tasks and result.length == length and result.as_of < 0
  claim every is_on in result.is_on { not is_on }

  var edges = List<Edge>()
  for task, each in tasks {
    if each.kind is :stroke and length > 0 { edges.append(edges_of(task, each, length)) }
  }

  edges.sort_by(edge => edge.at)
  prove are_just_the_edges(edges, tasks, length)
  prove every task, each in tasks {
    every moment: Int { has_edge_between(edges, task, each, length, -1, moment) }
  } by {
    no_change_is_missed(edges, task, each, length, -1, moment)
  }

  Schedule {
    is_on: List.filled(tasks.size, false),
    edges,
    tasks: proof_only(tasks),
    length: proof_only(length),
  }
}

// A boost has no end of its own if the next stroke has restarted it by then.
fn edges_of(task: Size, each: Task, length: Micros) -> List<Edge> {
  proved require each.kind is :stroke and length > 0
  claim every edge in result {
    edge.task == task and edge.at >= 0 and edge.is_on == is_boosted(each, length, edge.at)
  }

  claim has_every_change(result, task, each, length)

  var edges = List<Edge>()
  for index, stroke in each.bursts {
    invariant every earlier in 0..index {
      has_edge(edges, task, true, each.bursts[earlier].start)
        and (has_edge(edges, task, false, each.bursts[earlier].start + length)
          or (earlier + 1 < each.bursts.size
            and each.bursts[earlier + 1].start <= each.bursts[earlier].start + length))
    }

    end = stroke.start + length
    edges.push(Edge { at: stroke.start, task, is_on: true })
    if each.bursts.get(index + 1) is some(next) and next.start <= end { continue }
    edges.push(Edge { at: end, task, is_on: false })
  }

  edges
}

// Whether there's an edge to follow by that moment.
pub fn Schedule.is_due(self, moment: Int) -> Bool {
  claim result == not @is_steady_until(moment)

  @edges.get(@followed) is some(edge) and edge.at <= moment
}

// Follows the next edge, and returns its task.
pub fn Schedule.follow(edit self, now: ProofOnly<Int>) -> Size {
  proved require not @is_steady_until(now)
  claim @as_of <= now and @tasks == old @tasks and @length == old @length
  claim result < @is_on.size and @is_on == (old @is_on).with_item_at(result, @is_on[result])

  edge = @edges[@followed]
  spec each = @tasks[edge.task]
  prove every moment: Int {
    has_edge_between(@edges, edge.task, each, @length, edge.at, moment)
  } by {
    no_change_is_missed(@edges, edge.task, each, @length, edge.at, moment)
  }

  @is_on[edge.task] = edge.is_on
  @followed += 1
  @as_of = proof_only(edge.at)
  edge.task
}

// Returns when a boost next begins or ends for a task that `matters`, or `limit` if that's sooner.
pub fn Schedule.next_change(self, limit: Int, matters: pure fn(Size) -> Bool) -> Int {
  claim result <= limit
  claim every task, each in @tasks {
    every moment in @as_of..result {
      if matters(task) { is_boosted(each, @length, moment) == @is_on[task] }
    }
  }

  claim result == limit or any task, each in @tasks {
    matters(task) and is_boosted(each, @length, result) != @is_on[task]
  }

  for index in @followed..@edges.size {
    invariant every earlier in @followed..index {
      @edges[earlier].is_on == @is_on[@edges[earlier].task] or not matters(@edges[earlier].task)
    }

    edge = @edges[index]
    if edge.at >= limit { break }
    if edge.is_on != @is_on[edge.task] and matters(edge.task) { return edge.at }
  }

  limit
}

// The rest of this file states the rules for the claims.

// Each stroke boosts its own task, from its first dab up to but not including `length` later.
pub spec fn is_boosted(task: Task, length: Int, moment: Int) -> Bool {
  task.kind is :stroke
    and any stroke in task.bursts { stroke.start <= moment < stroke.start + length }
}

// Whether every edge up to that moment has been followed.
pub spec fn Schedule.is_steady_until(self, moment: Int) -> Bool {
  @followed == @edges.size or @edges[@followed].at > moment
}

// Lets the kernel rely on `is_on` at any moment up to which it has followed the edges.
pub proof fn is_right_while_steady(schedule: Schedule, until: Int) {
  require schedule.is_steady_until(until)
  claim every task, each in schedule.tasks {
    every moment in schedule.as_of..=until {
      is_boosted(each, schedule.length, moment) == schedule.is_on[task]
    }
  }
}

spec fn is_in_order(edges: [Edge]) -> Bool {
  every later in 0..edges.size {
    every earlier in 0..later { edges[earlier].at <= edges[later].at }
  }
}

spec fn has_edge(edges: [Edge], task: Int, is_on: Bool, at: Int) -> Bool {
  any edge in edges { edge.task == task and edge.is_on == is_on and edge.at == at }
}

spec fn leads_to(edge: Edge, task: Int, is_on: Bool, moment: Int) -> Bool {
  edge.task == task and edge.is_on == is_on and edge.at <= moment
}

spec fn has_every_change(edges: [Edge], task: Int, each: Task, length: Int) -> Bool {
  every moment: Int {
    if is_boosted(each, length, moment) != is_boosted(each, length, moment - 1) {
      has_edge(edges, task, is_boosted(each, length, moment), moment)
    }
  }
}

// Whether each edge is true, and none is missing.
spec fn are_just_the_edges(edges: [Edge], tasks: [Task], length: Int) -> Bool {
  every edge in edges {
    edge.task < tasks.size
      and edge.at >= 0
      and edge.is_on == is_boosted(tasks[edge.task], length, edge.at)
  } and every task, each in tasks { has_every_change(edges, task, each, length) }
}

// Whether a task that's boosted at just one of `since` and `moment` has an edge between the two,
// which leaves it as it is at `moment`.
spec fn has_edge_between(
  edges: [Edge],
  task: Int,
  each: Task,
  length: Int,
  since: Int,
  moment: Int,
) -> Bool {
  if moment >= since and is_boosted(each, length, moment) != is_boosted(each, length, since) {
    any index in 0..edges.size {
      edges[index].at > since
        and leads_to(edges[index], task, is_boosted(each, length, moment), moment)
    }
  }
}

// The edges are only known to mark each change from one microsecond to the next. This extends that
// to any two moments, by stepping back from the later one. A Schedule needs it whenever it sets
// `is_on`, to show that what it has set stays right until an edge that it hasn't yet followed.
proof fn no_change_is_missed(
  edges: [Edge],
  task: Int,
  each: Task,
  length: Int,
  since: Int,
  moment: Int,
) {
  require has_every_change(edges, task, each, length)
  decreases moment - since
  claim has_edge_between(edges, task, each, length, since, moment)

  if moment > since {
    no_change_is_missed(edges, task, each, length, since, moment - 1)
  }
}
