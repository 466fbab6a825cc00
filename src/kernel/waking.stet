// Wakes each sleeping task when its next job arrives, and places it on a core.
part of kernel

data Alarm { at: Int, task: Size }

fn rings_first(a: Alarm, b: Alarm) -> Bool { (a.at, a.task) < (b.at, b.task) }

fn Kernel.wake_tasks<E>(edit self, observe: fn(Kernel, Event) fails E) {
  proved require @has_none_in_transit() and @has_followed_boosts()
  claim if succeeds { @has_none_in_transit() }
  claim @meter == old @meter and has_same_estimators(@progress, old @progress)

  while @alarms.peek() is some(Alarm { at, task }) and at <= @meter.now {
    prove alarms_of(@alarms, task) > 0
    @alarms.pop(rings_first)
    @in_transit = proof_only(@in_transit.with_key(task))
    @place(task, observe)
  }
}

fn Kernel.place<E>(edit self, task: Size, observe: fn(Kernel, Event) fails E) {
  proved require @in_transit.has(task) and @has_followed_boosts()
  claim @meter == old @meter and has_same_estimators(@progress, old @progress)
  claim @progress == (old @progress).with_item_at(task, @progress[task])
  claim if succeeds { identical(@in_transit, (old @in_transit).without(task)) }

  // Its request is the right one for this microsecond.
  claim old @progress[task].request == (old self).request_at(task, @meter.now)

  // The task goes where `choose` says, given its request and the clusters that the policy may use.
  claim if succeeds {
    chosen = placement.choose((old @loads)[@usable.first..@usable.end], old @progress[task].request)
    is_on(@progress[task], @usable.first + chosen.cluster, chosen.core)
  }

  proof boosts.is_right_while_steady(@hinting.boosts, @meter.now)
  request = @progress[task].request
  chosen = placement.choose(@loads[@usable.first..@usable.end], request)
  spot = Spot { ..chosen, cluster: @usable.first + chosen.cluster }
  observe(self, :placed(Placing { task, demand: @progress[task].estimator.demand, request, spot }))
  @occupy(task, spot)
}

// The rest of this file states the rules for the claims.

spec fn alarms_of(alarms: Heap<Alarm>, task: Int) -> Int {
  alarms.items().count(alarm => alarm.task == task)
}
