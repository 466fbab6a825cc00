// A drawing session: the work that arrives for each task, and when.
import time
import ./lines { mistake }

// About 31 years. It keeps a time multiplied by a speed within an Int.
pub const max_micros = 1_000_000_000_000_000

pub type Micros = Int where 0 <= it <= max_micros
pub type JobCount = Int where 1 <= it <= max_micros

// From most urgent to least.
pub type Kind = stroke | fill | autosave

// One line of a session: `count` jobs that arrive `gap` apart. In a stroke, each job is one dab.
// `work` is how long one job takes at full speed.
pub data Burst { start: Micros, work: Micros, count: JobCount = 1, gap: Micros = 0 }

// A task does its jobs one at a time. It has at least one burst, and its jobs are in the order that
// they arrive.
pub data Task { name: Text, kind: Kind, bursts: List<Burst> }
  where every i in 1..bursts.size { bursts[i - 1].start <= bursts[i].start }

// The tasks are ordered by kind, and then by name. The tablet stays on until `end`, or until the
// work is done if that's later.
pub data Session { tasks: List<Task>, end: Micros = 0 }

// Each line is one stroke, fill or autosave, however many jobs it has.
pub fn Session.count(self, kind: Kind) -> Int {
  @tasks.sum(task => if task.kind == kind { task.bursts.size } else { 0 })
}

// Returns when the job at `index` arrives.
pub fn Burst.arrival(self, index: Int) -> Int {
  claim result == @exact_arrival(index)

  @start + index * @gap
}

pub spec fn Burst.exact_arrival(self, index: Int) -> Int {
  opaque

  @start + index * @gap
}

fn Burst.last_arrival(self) -> Int { @arrival(@count - 1) }

data BurstLine { line: Int, burst: Burst }

pub fn parse(text: Str) -> Session {
  var by_task = Map<Text, List<BurstLine>>(), end: Micros? = none
  lines.each(text, (line, words) => {
    if words is [when, "end"] {
      if end is not none { fail mistake(line, "the end is given twice") }
      end = micros(line, "the time", when, 0)
      return
    }

    burst = parse_burst(line, words)
    by_task.get_or_insert(words[1], []).push(BurstLine { line, burst })
  })

  if by_task.is_empty() and end is none { fail mistake(none, "the session is empty") }

  var tasks = List<Task>()
  for name, found in by_task {
    tasks.push(Task { name, kind: parse_kind(found[0].line, name), bursts: in_order(name, found) })
  }

  tasks.sort_by(task => (Int(task.kind), task.name[..]))
  Session { tasks, end: end else 0 }
}

fn parse_burst(line: Int, words: [Str]) -> Burst {
  match words {
    [when, _, work] => parse_job(line, when, work)
    [when, _, work, "x", count, "every", gap] => {
      burst = Burst {
        ..parse_job(line, when, work),
        count: lines.number(line, "the count", count, 1, max_micros),
        gap: micros(line, "the gap", gap, 1),
      }

      if burst.count - 1 > (max_micros - burst.start) / burst.gap {
        fail mistake(line, "the last job must arrive within 31 years")
      }

      burst
    }
    else => fail mistake(line, "expected TIME TASK WORK [x COUNT every GAP], or TIME end")
  }
}

fn parse_job(line: Int, when: Str, work: Str) -> Burst {
  Burst { start: micros(line, "the time", when, 0), work: micros(line, "the work", work, 1) }
}

fn micros(line: Int, what: Str, word: Str, least: Micros) -> Micros {
  claim if succeeds { result >= least }

  if time.parse_duration(word) is some(length) and least <= length.micros() <= max_micros {
    return length.micros()
  }

  fail mistake(line, "{what} must be from {least}us to 31 years, as in 1.5ms, not \"{word}\"")
}

// A task's name is its kind, which a label may follow, as in stroke:smudge.
fn parse_kind(line: Int, name: Str) -> Kind {
  (kind, label) = name.cut(':')
  if label is some(word) { _ = lines.name(line, word) }
  Kind.from_name(kind) else fail mistake(line, "expected stroke, fill or autosave, not \"{kind}\"")
}

// Sorts one task's bursts. Work breaks a tie, so that the order of the lines never matters.
fn in_order(name: Str, found: [BurstLine]) -> List<Burst> {
  sorted = found.sorted_by(each => (each.burst.start, each.burst.last_arrival(), each.burst.work))
  for i in 1..sorted.size {
    earlier = sorted[i - 1]
    if sorted[i].burst.start < earlier.burst.last_arrival() {
      fail mistake(sorted[i].line, "{name} is still receiving the jobs of line {earlier.line}")
    }
  }

  sorted.map(each => each.burst)
}
