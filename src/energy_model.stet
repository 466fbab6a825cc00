// The lookup tables for one cluster: which speed a load calls for, and what work costs there.
// A core's load is the sum of the demands of the tasks that are awake on it.
import ./chip { Cluster, Level, Speed, full_speed }

// The share of speed that's kept spare, as a percentage of the load. It can't be 0, since a task
// that fills its core measures as just that core's speed, and would never be given more.
pub type Headroom = Int where 1 <= it <= 1000

// Microwatts above idle, for each unit of load.
pub type Price = Int where 0 <= it <= 1_000_000_000

pub data Entry { level: Level, price: Price }

pub type Table {
  pub readonly top_speed: Speed,
  pub readonly room: Size,  // The greatest load that one core has room for.
  entries: List<Entry>,     // By the load of the busiest core.
} where entries.size == full_speed + 1

pub fn Table.new(cluster: Cluster, headroom: Headroom) -> Table {
  require not cluster.levels.is_empty()
  claim result.top_speed == cluster.levels[cluster.levels.size - 1].speed
  claim every load: Size {
    (load <= result.room) == is_enough(result.top_speed, load, headroom)
  }

  claim every load in 0..=full_speed {
    result.entries[load].level == cluster.levels[level_for(cluster.levels, load, headroom)]
  }

  top_speed = cluster.top_level().speed
  entries = List.filled_by(full_speed + 1, load => {
    level = cluster.levels[level_for(cluster.levels, load, headroom)]
    Entry { level, price: (level.busy_power - cluster.idle_power) * 1000 / level.speed }
  })

  Table { top_speed, room: room_at(top_speed, headroom), entries }
}

// Returns the level that the whole cluster runs at, and its price, given its busiest core's load.
pub fn Table.at(self, peak_load: Size) -> Entry { @entries[min(peak_load, full_speed)] }

spec fn is_enough(speed: Int, load: Int, headroom: Int) -> Bool {
  100 * speed >= (100 + headroom) * load
}

fn room_at(speed: Speed, headroom: Headroom) -> Size { speed * 100 / (100 + headroom) }

// Returns the first level that's fast enough for the load, or the last if none is.
fn level_for(levels: [Level], load: Size, headroom: Headroom) -> Size {
  require not levels.is_empty()
  claim result < levels.size
  claim result == levels.size - 1 or is_enough(levels[result].speed, load, headroom)
  claim every slower in 0..result { not is_enough(levels[slower].speed, load, headroom) }

  levels.find_where(level => load <= room_at(level.speed, headroom)) else (levels.size - 1)
}
