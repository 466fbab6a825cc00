// The lookup tables for one cluster: which speed a load calls for, and what work costs there.
// A core's load is the sum of the requests of the tasks that are awake on it.
import ./chip { Cluster, Level, Speed, full_speed }

// The share of speed that's kept spare, as a percentage of the load. It can't be 0, since a task
// that fills its core measures as just that core's speed, and would never be given more.
pub type Headroom = Int where 1 <= it <= 1000

// Microwatts above idle, for each unit of load.
pub type Price = Int where 0 <= it <= 1_000_000_000

pub data Entry { level: Level, price: Price }

pub type Table {
  pub readonly cluster: ProofOnly<Cluster>,
  pub readonly headroom: ProofOnly<Headroom>,
  pub readonly top_speed: Speed,
  pub readonly room: Size,  // The greatest load that one core has room for.
  entries: List<Entry>,     // By the load of the busiest core.
} where entries.size == full_speed + 1
  claim @cluster.levels.last()?.speed == @top_speed
  claim every load: Size { (load <= @room) == is_enough(@top_speed, load, @headroom) }
  claim every load in 0..=full_speed {
    @entries[load].level == right_level(@cluster, @headroom, load)
      and @entries[load].price == right_price(@cluster, @entries[load].level)
  }

pub fn Table.new(cluster: Cluster, headroom: Headroom) -> Table {
  require not cluster.levels.is_empty()
  claim result.cluster == cluster and result.headroom == headroom

  top_speed = cluster.top_level().speed
  entries = List.filled_by(full_speed + 1, load => {
    level = cluster.levels[level_for(cluster.levels, load, headroom)]
    Entry { level, price: price_at(cluster, level) }
  })

  Table {
    cluster: proof_only(cluster),
    headroom: proof_only(headroom),
    top_speed,
    room: room_at(top_speed, headroom),
    entries,
  }
}

// Returns the level that the whole cluster runs at, and its price, given its busiest core's load.
pub fn Table.at(self, peak_load: Size) -> Entry {
  claim result.level == right_level(@cluster, @headroom, peak_load)
  claim result.price == right_price(@cluster, result.level)

  @entries[min(peak_load, full_speed)]
}

fn price_at(cluster: Cluster, level: Level) -> Price {
  require level.busy_power >= cluster.idle_power
  claim result == right_price(cluster, level)

  (level.busy_power - cluster.idle_power) * 1000 / level.speed
}

fn room_at(speed: Speed, headroom: Headroom) -> Size { speed * 100 / (100 + headroom) }

// Returns the first level that's fast enough for the load, or the last if none is.
fn level_for(levels: [Level], load: Size, headroom: Headroom) -> Size {
  require not levels.is_empty()
  claim result < levels.size
  claim result == levels.size - 1 or is_enough(levels[result].speed, load, headroom)
  claim every slower in 0..result { not is_enough(levels[slower].speed, load, headroom) }

  levels.find_where(level => load <= room_at(level.speed, headroom)) else (levels.size - 1)
}

// The rest of this file states the rules for the claims, from the chip's own numbers and no table.

pub spec fn is_enough(speed: Int, load: Int, headroom: Int) -> Bool {
  100 * speed >= (100 + headroom) * load
}

// It's none only for a cluster with no levels.
pub spec fn right_level(cluster: Cluster, headroom: Int, load: Int) -> Level? {
  opaque

  cluster.levels.first_where(level => is_enough(level.speed, load, headroom))
    else cluster.levels.last()
}

pub spec fn right_price(cluster: Cluster, level: Level) -> Int {
  opaque

  (1000 * level.busy_power - 1000 * cluster.idle_power).floor_div(level.speed)
}

// The harms: a cluster never runs faster than a speed that would do, and is never too slow while it
// has a faster one.
pub proof fn speed_is_neither_wasted_nor_withheld(lookup: Table, load: Size) {
  claim every other in lookup.cluster.levels {
    if is_enough(other.speed, load, lookup.headroom) { lookup.at(load).level.speed <= other.speed }
  }

  claim every other in lookup.cluster.levels {
    other.speed <= lookup.at(load).level.speed
      or is_enough(lookup.at(load).level.speed, load, lookup.headroom)
  }
}

// The harm: a full core's predicted power is never more than it really draws above idle, and is
// short by less than a microwatt for each unit of speed.
pub proof fn price_predicts_real_power(lookup: Table, load: Size) {
  spec entry = lookup.at(load)
  spec microwatts = 1000 * (entry.level.busy_power - lookup.cluster.idle_power)
  claim 0 <= microwatts - entry.price * entry.level.speed < entry.level.speed
}
