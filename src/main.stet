// The command line, and all input and output.
import cli
import io
import system
import time
import ./chip { Chip, Speed }
import ./energy_model { Headroom }
import ./hints { Boost, Bounds, Hints }
import ./lines { Mistake }
import ./policy { Policy, Strategy }
import ./report { Percent, Terms }
import ./sample
import ./session { Kind }
import ./span { Span }
import ./trace

// Simulates a drawing tablet's fast and frugal cores, and weighs late strokes against battery use.
type Command =
  | compare(Compare, HintOptions)  // report each policy's energy and stroke delay
  | trace(Trace, HintOptions)      // list every placing and interval of one run
  | sample(Sample)                 // make up a colorist's session
  | chip                           // print the built-in chip, to edit into your own

data Compare {
  session: cli.File?,  // the session, or else standard input
  chip: cli.File?,  // a chip to use in place of the built-in one
  headroom: List<Headroom>,  // spare speed to try, in place of 10, 25, 50 and 100
  deadline: Deadline = Time { micros: 8000 },  // how long a dab may take
  fill_deadline: Deadline?,  // rule out a policy if any fill takes longer
  allow_late: Percent = 2,  // the share of strokes that the best policy may have late
}

data Trace {
  session: cli.File?,  // the session, or else standard input
  chip: cli.File?,  // a chip to use in place of the built-in one
  policy: Strategy = :energy,  // how to place tasks
  headroom: Headroom = policy.usual_headroom,  // spare speed
  from: SpanTime?,  // show only the lines from this time on, and the energy used since
  to: SpanTime?,  // show only the lines before this time, and the energy used until then
}

data HintOptions {
  floor: List<(Kind, Speed)>,  // the least that a stroke, fill or autosave asks for (1 to 1024)
  cap: List<(Kind, Speed)>,    // the most that it asks for, unless it's boosted (1 to 1024)
  boost: Speed?,               // the least that a stroke asks for as the pen comes down
  boost_for: BoostTime?,       // how long a boost lasts (16ms by default)
}

data Sample {
  minutes: sample.Minutes = 10,  // how long it lasts
  seed: Int = 1,                 // another seed gives another session
}

// An option's time, which is rounded down to a microsecond as a file's is. An option that's a plain
// Duration would refuse a fraction of one. Once it's read, a time is always in microseconds.
data Time { micros: Int }

Time is Shown {
  fn text(self) -> Text { "{1us * @micros}" }
}

Time is FromText {
  misfit = "has to be a length of time, such as 250ms, 30s or 1h30m"

  fn read(text: Str) -> Time? {
    length = try time.parse_duration(text)
    if length < 0s { none } else { Time { micros: length.micros() } }
  }
}

type Deadline = Time where it.micros > 0, "must be above 0"
type BoostTime = Time where 1 <= it.micros <= session.max_micros, "must be from 1us to 31 years"
type SpanTime = Time where 0 <= it.micros <= session.max_micros, "must be from 0s to 31 years"

Command is cli.Cli
Sample is cli.Cli

Compare is cli.Cli {
  session as "SESSION",
  headroom as "--headroom PERCENT",
  deadline as "--deadline TIME",
  fill_deadline as "--fill-deadline TIME",
  allow_late as "--allow-late PERCENT"
}

Trace is cli.Cli {
  session as "SESSION",
  policy as "--policy",
  headroom as "--headroom PERCENT",
  from as "--from TIME",
  to as "--to TIME"
}

HintOptions is cli.Cli {
  floor as "--floor KIND=SPEED",
  cap as "--cap KIND=SPEED",
  boost as "--boost SPEED",
  boost_for as "--boost-for TIME"
}

const default_headrooms: List<Headroom> = [10, 25, 50, 100]
const default_boost_micros = 16_000

// Each holds the message for the user.
type InputError = mistaken(Text) | unreadable(Text) | bad_option(Text)

// Names a hint that was given, if any was.
fn HintOptions.first_given(self) -> Str? {
  if not @floor.is_empty() { return "--floor" }
  if not @cap.is_empty() { return "--cap" }
  if @boost is not none { return "--boost" }
  none
}

fn HintOptions.hints(self) -> Hints? {
  if @boost is none and @boost_for is not none {
    fail InputError.bad_option("--boost-for needs --boost")
  }

  if @first_given() is none { return none }
  micros = @boost_for?.micros else default_boost_micros
  Hints {
    stroke: @bounds(:stroke),
    fill: @bounds(:fill),
    autosave: @bounds(:autosave),
    boost: @boost.map(speed => Boost { speed, micros }),
  }
}

fn HintOptions.bounds(self, kind: Kind) -> Bounds {
  floor = speed_for(kind, "--floor", @floor) else Bounds {}.floor
  cap = speed_for(kind, "--cap", @cap) else Bounds {}.cap
  if floor > cap {
    fail InputError.bad_option("--floor is above --cap for {kind.name}")
  }

  Bounds { floor, cap }
}

fn speed_for(kind: Kind, option: Str, given: [(Kind, Speed)]) -> Speed? {
  found = given.filter(((its_kind, _)) => its_kind == kind)
  if found.size > 1 {
    fail InputError.bad_option("{option} was given twice for {kind.name}")
  }

  (try found.first()).1
}

// It's none if the whole trace is wanted, with its usual total.
fn Trace.span(self) -> Span? {
  if @from is none and @to is none { return none }
  start = @from else Time { micros: 0 }
  if @to is some(end) and end.micros <= start.micros {
    fail InputError.bad_option("--to must be later than {start}, when the span starts")
  }

  Span { start: start.micros, end: @to?.micros }
}

// Reads and parses a file, or standard input if there's none.
fn load<T: Owned>(file: cli.File?, parse: fn(Str) -> T fails Mistake) -> T {
  name = file?.text() else "standard input"
  contents = io.reader_or_stdin(file?.path()).read_all() catch e {
    fail InputError.unreadable("{e}")
  }

  text = contents.utf8() else fail InputError.mistaken("{name}: it isn't UTF-8")
  parse(text) catch e {
    place = if e.line_number is some(line) { "{name}:{line}" } else { "{name}" }
    fail InputError.mistaken("{place}: {e.message}")
  }
}

fn load_chip(file: cli.File?) -> Chip {
  if file is not none { return load(file, chip.parse) }
  chip.parse(chip.built_in) catch _ { panic("the built-in chip is valid") }
}

fn run(command: Command, add: fn([u8]) fails io.Error) {
  match command {
    :compare(options, hinted) => {
      hints = hinted.hints()
      chip = load_chip(options.chip)
      session = load(options.session, session.parse)
      headrooms = if options.headroom.is_empty() { default_headrooms } else { options.headroom }
      terms = Terms {
        headrooms,
        hints,
        deadline: options.deadline.micros,
        fill_deadline: options.fill_deadline?.micros,
        allow_late: options.allow_late,
      }

      add(report.compare(chip, session, terms))
    }
    :trace(options, hinted) => {
      if options.policy is not :energy and hinted.first_given() is some(option) {
        fail InputError.bad_option("{option} is only for --policy energy")
      }

      policy = Policy {
        strategy: options.policy,
        headroom: options.headroom,
        hints: hinted.hints(),
      }

      wanted = options.span()
      chip = load_chip(options.chip)
      session = load(options.session, session.parse)
      if wanted is some(span) {
        trace.write_span(chip, session, policy, span, add)
      } else {
        trace.write(chip, session, policy, add)
      }
    }
    :sample(options) => sample.write(options.minutes, options.seed, add)
    :chip => add(chip.built_in)
  }
}

fn complain(exit_code: u8, message: Str) -> u8 {
  io.report(exit_code, "biglittle: {system.unquoted_line(message)}")
}

// Prints all that `fill` adds, and returns the exit code.
fn print(fill: fn(fn([u8]) fails io.Error) fails InputError | io.Error) -> u8 {
  io.with_stdout(fill) catch e {
    return match e {
      InputError(:mistaken(message)) => complain(1, message)
      InputError(:unreadable(message) | :bad_option(message)) => complain(2, message)
      io.Error(reason) => complain(3, "the output is incomplete: {reason}")
    }
  }

  0
}

fn main() -> u8 {
  // All output goes through the call that reports its loss. The two in cli only print help.
  claim never uses Stdout except [io.with_stdout, cli.read, cli.report]
  claim before cli.read<Command>(_, _, _, _, prints_help) { not prints_help }
  claim before cli.report(e) { e.reason is not :help }

  // The harm: a command that failed, or whose output was lost, never passes for one that worked.
  claim if result == 0 { io.with_stdout never failed }

  command = cli.read<Command>("biglittle", prints_help: false) catch e {
    if e.reason is not :help { return cli.report(e) }
    return print(add => for line in e.help { add("{line}\n") })
  }

  print(add => run(command, add))
}
