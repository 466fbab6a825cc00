import ./chip

// The built-in chip at 25% headroom, where a little core has room for 332 and a big one for 819.
fn tablet(little: List<Size>, big: List<Size>) -> List<ClusterLoads> {
  clusters = chip.parse(chip.built_in).clusters
  [
    ClusterLoads { lookup: Table(clusters[0], 25), by_core: little },
    ClusterLoads { lookup: Table(clusters[1], 25), by_core: big },
  ]
}

fn little_core(core: Size) -> Spot { Spot { cluster: 0, core } }
fn big_core(core: Size) -> Spot { Spot { cluster: 1, core } }

test "a task goes to a little core for as long as it fits" {
  idle = tablet([0, 0, 0, 0], [0, 0])
  expect choose(idle, 1) == little_core(0)
  expect choose(idle, 332) == little_core(0)
  expect choose(idle, 333) == big_core(0)
}

test "a task that would make its neighbors expensive goes to a big core" {
  clusters = tablet([70, 70, 70, 0], [0, 0])

  // All four little cores would go from 125 to 451 microwatts a unit. A big core asks 509.
  offer = best_offer(clusters[0], 0, 300)
  expect offer == Offer { spot: little_core(3), spare: 332, cost: 451 * 510 - 125 * 210 }
  expect best_offer(clusters[1], 1, 300).cost == 509 * 300
  expect choose(clusters, 300) == big_core(0)
}

test "a light task avoids a cluster that a neighbor has made expensive" {
  expect choose(tablet([330, 0, 0, 0], [0, 0]), 50) == big_core(0)
}

test "equal costs go to the roomier core, and then to the first" {
  expect choose(tablet([20, 10, 5, 5], [0, 0]), 10) == little_core(2)
}

test "a task that fits nowhere goes to the roomiest core" {
  expect choose(tablet([0, 0, 0, 0], [100, 50]), 900) == big_core(1)
  expect choose(tablet([9, 0, 0, 0], [600, 500]), 900) == little_core(1)
  expect choose(tablet([900, 900, 900, 900], [2000, 1024]), 1) == big_core(1)
}
