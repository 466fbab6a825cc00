// The hardware: clusters of cores, the speeds that they can run at, and the power that they draw.
import ./lines { mistake }

// Speeds and demands are on one scale, on which this is the speed that work is stated at.
pub const full_speed = 1024

// These are far beyond any tablet, and keep the arithmetic within its integers.
const max_milliwatts = 1_000_000
const max_milliwatt_hours = 1_000_000_000
const max_cluster_cores = 1024

pub type Speed = Int where 1 <= it <= full_speed
pub type Milliwatts = Int where 0 <= it <= max_milliwatts
pub type CoreCount = Int where 1 <= it <= max_cluster_cores

// A speed that a cluster can run at, and what one busy core draws there.
pub data Level { speed: Speed, busy_power: Milliwatts }

// A cluster as the chip file gives it, with its levels from slowest to fastest.
//
// Three types describe a cluster, because each has its own readers. This one never changes, and
// every run shares it. A run keeps the other two, in the same order as the chip's clusters:
// - `placement.ClusterLoads` is all that's needed to choose a core, so that the choice can be
//   proved and tested without a kernel.
// - `kernel.ClusterState` is what the cores are doing: their speed, and the tasks in their queues.
pub data Cluster { name: Text, core_count: CoreCount, idle_power: Milliwatts, levels: List<Level> }
  where every i in 1..levels.size { levels[i - 1].speed < levels[i].speed }
    and every level in levels { level.busy_power >= idle_power }

pub fn Cluster.top_level(self) -> Level { @levels.last() else panic("a cluster has a level") }

pub data Chip {
  battery_milliwatt_hours: Int,
  base_power: Milliwatts,  // The screen, and all else but the cores.
  clusters: List<Cluster>,
}

// What the cores draw between them when none is busy, in milliwatts.
pub fn Chip.idle_power(self) -> Size {
  @clusters.sum(cluster => cluster.core_count * cluster.idle_power)
}

pub const built_in: Str = """
  # A drawing tablet. Power is for one core, and speed is out of 1024.
  battery 15000 mWh
  base 1200 mW  # the screen, and all else but the cores

  cluster little 4 cores idle 2 mW
  speed 96 busy 14 mW
  speed 160 busy 28 mW
  speed 224 busy 50 mW
  speed 288 busy 82 mW
  speed 352 busy 128 mW
  speed 416 busy 190 mW

  cluster big 2 cores idle 8 mW
  speed 256 busy 110 mW
  speed 416 busy 220 mW
  speed 576 busy 390 mW
  speed 736 busy 640 mW
  speed 896 busy 1000 mW
  speed 1024 busy 1450 mW

  """

pub fn parse(text: Str) -> Chip {
  var battery: Int? = none, base: Milliwatts? = none
  var clusters = List<Cluster>(), names = Set<Text>()
  lines.each(text, (line, words) => {
    match words {
      ["battery", amount, "mWh"] => {
        if battery is not none { fail mistake(line, "the battery is given twice") }
        battery = lines.number(line, "the battery", amount, 1, max_milliwatt_hours)
      }
      ["base", power, "mW"] => {
        if base is not none { fail mistake(line, "the base power is given twice") }
        base = lines.number(line, "the base power", power, 1, max_milliwatts)
      }
      ["cluster", name, cores, "cores" | "core", "idle", power, "mW"] => {
        if names.has(name) {
          fail mistake(line, "there's already a cluster called {name}")
        }

        names.add(name)
        clusters.push(Cluster {
          name: lines.name(line, name),
          core_count: lines.number(line, "the number of cores", cores, 1, max_cluster_cores),
          idle_power: lines.number(line, "the idle power", power, 0, max_milliwatts),
          levels: [],
        })
      }
      ["speed", speed, "busy", power, "mW"] => {
        edit cluster = clusters.last() else fail mistake(line, "a speed must follow its cluster")
        cluster.add_level(line, speed, power)
      }
      else => fail mistake(line, "expected a line like those that `biglittle chip` prints")
    }
  })

  if clusters.is_empty() { fail mistake(none, "the chip has no cluster") }
  for cluster in clusters {
    if cluster.levels.is_empty() { fail mistake(none, "cluster {cluster.name} has no speed") }
  }

  Chip {
    battery_milliwatt_hours: battery else fail mistake(none, "the chip has no battery line"),
    base_power: base else fail mistake(none, "the chip has no base line"),
    clusters,
  }
}

fn Cluster.add_level(edit self, line: Int, speed_word: Str, power_word: Str) {
  speed = lines.number(line, "the speed", speed_word, 1, full_speed)
  if @levels.last() is some(slower) and slower.speed >= speed {
    fail mistake(line, "a cluster's speeds must go from slowest to fastest")
  }

  busy_power = lines.number(line, "the busy power", power_word, @idle_power, max_milliwatts)
  @levels.push(Level { speed, busy_power })
}
