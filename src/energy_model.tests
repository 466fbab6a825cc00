fn little(headroom: Headroom) -> Table { Table(chip.parse(chip.built_in).clusters[0], headroom) }

test "a cluster takes the slowest speed that leaves the headroom spare" {
  speeds = [0, 76, 77, 128, 129, 332, 333, 5000].map(load => little(25).at(load).level.speed)
  expect speeds == [96, 96, 160, 160, 224, 416, 416, 416]
  expect little(25).room == 332 and little(100).room == 208
}

test "the price is the power above idle for each unit of speed, in microwatts" {
  expect little(25).at(0).price == 125    // (14 - 2) mW / 96
  expect little(25).at(332).price == 451  // (190 - 2) mW / 416, rounded down
}

test "a task that fills its core is given more speed, until there's no more" (headroom: Headroom) {
  lookup = little(headroom)
  for speed in [96, 160, 224, 288, 352] { expect lookup.at(speed).level.speed > speed }
}
