// Returns the stretches of the first 100us in which each task is boosted.
fn stretches(session_text: Str, length: Micros) -> List<Text> {
  tasks = session.parse(session_text).tasks
  var schedule = Schedule(tasks, length), since = List.filled(tasks.size, 0), found = List<Text>()
  for now in 0..100 {
    before = copy schedule.is_on
    while schedule.is_due(now) { _ = schedule.follow(proof_only(now)) }
    for task, is_on in schedule.is_on {
      if is_on and not before[task] { since[task] = now }
      if before[task] and not is_on { found.push("{tasks[task].name} {since[task]}..{now}") }
    }
  }

  found
}

test "a stroke boosts its own task from its first dab, however many it has" {
  text = "5us stroke:a 1ms x 9 every 4us\n7us stroke:b 1us\n0s fill 1ms\n0s autosave 1ms"
  expect stretches(text, 10) == ["stroke:a 5..15", "stroke:b 7..17"]
  expect stretches(text, 1) == ["stroke:a 5..6", "stroke:b 7..8"]
  expect stretches(text, 0).is_empty()
}

test "the next stroke restarts the time, and adds none" {
  expect stretches("0s stroke 1us\n0s stroke 1us", 10) == ["stroke 0..10"]
  expect stretches("0s stroke 1us\n0s stroke 1us\n4us stroke 1us", 10) == ["stroke 0..14"]
  expect stretches("0s stroke 1us\n10us stroke 1us", 10) == ["stroke 0..20"]
  expect stretches("0s stroke 1us\n11us stroke 1us", 10) == ["stroke 0..10", "stroke 11..21"]
}

test "the next change passes over restarts, and tasks that don't matter" {
  tasks = session.parse("0s stroke:a 1us\n10us stroke:a 1us\n3us stroke:b 1us").tasks
  var schedule = Schedule(tasks, 10)
  expect schedule.follow(proof_only(0)) == 0 and not schedule.is_due(2) and schedule.is_due(3)
  expect schedule.next_change(99, _ => true) == 3
  expect schedule.next_change(99, task => task == 0) == 20
  expect schedule.next_change(15, task => task == 0) == 15
  expect schedule.next_change(99, _ => false) == 99
}
