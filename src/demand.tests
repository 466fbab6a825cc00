// Returns the estimate after each window, given the microseconds run in each and the speed.
fn estimates(speed: chip.Speed, windows: [Size]) -> List<Int> {
  var estimator = Estimator {}, found = List<Int>()
  for micros in windows {
    estimator.add(micros * speed)
    estimator.close_window()
    found.push(estimator.demand)
  }

  found
}

test "a quarter of a fast core is all of a core that's a quarter as fast" {
  expect estimates(1024, [2000]) == [256]
  expect estimates(256, [8000]) == [256]
}

test "a window may be spent at several speeds" {
  var estimator = Estimator {}
  estimator.add(4000 * 100)
  estimator.add(2000 * 1000)
  estimator.close_window()
  expect estimator.demand == 300
}

test "the estimate rises at once, and falls over four windows" {
  expect estimates(1000, [8000, 8000, 8000, 8000, 800, 800, 800, 800])
    == [1000, 1000, 1000, 1000, 775, 550, 325, 100]
}

test "sleep doesn't wear the estimate down" {
  expect estimates(1024, [0, 8000, 0, 0, 0, 0, 0]) == [128, 1024, 1024, 1024, 1024, 1024, 1024]
}

test "the least work still has a demand" { expect estimates(1, [1, 1, 1, 1]) == [97, 65, 33, 1] }
