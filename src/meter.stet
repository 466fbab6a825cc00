// The simulation's clock and its energy meter. They're one value, so that time can't pass unbilled.

// A stretch of time in which the cores' power doesn't change. A milliwatt for a microsecond is a
// nanojoule, so nothing is ever rounded.
pub data Interval { micros: Size, milliwatts: Size }

pub type Meter {
  pub readonly now: Size = 0,
  pub readonly nanojoules: i128 = 0,
  pub readonly billed: ProofOnly<List<Interval>> = proof_only([]),
}
  claim @now == @billed.sum(interval => interval.micros)
  claim @nanojoules == @billed.sum(interval => interval.micros * interval.milliwatts)

pub fn Meter.new() -> Meter { Meter {} }

pub fn Meter.advance(edit self, interval: Interval) {
  claim @billed == old @billed + [interval]

  // The harm: the clock never runs backward, and the battery never gains charge.
  claim @now >= old @now and @nanojoules >= old @nanojoules

  @now += interval.micros
  @nanojoules += i128(interval.micros) * interval.milliwatts
  @billed = proof_only(@billed + [interval])
}

test "a nanojoule isn't lost beside a sum that's too large for an Int" {
  var meter = Meter {}
  meter.advance(Interval { micros: 1_000_000_000_000_000, milliwatts: 1_000_000 })
  meter.advance(Interval { micros: 1, milliwatts: 1 })
  expect meter.now == 1_000_000_000_000_001
  expect meter.nanojoules == 1_000_000_000_000_000_000_001
}
