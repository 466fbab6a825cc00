// The commands and their options, and the rules for which options go together. The comments on
// `Command`, on its cases and on the options' fields are the text of --help.
import cli
import time
import ./chip { Speed }
import ./energy_model { Headroom }
import ./hints { Boost, Bounds, Hints }
import ./policy { Policy, Strategy }
import ./report { Percent, Terms }
import ./sample
import ./session { Kind }
import ./span { Span }

// Simulates a drawing tablet's fast and frugal cores, and weighs late strokes against battery use.
pub type Command =
  | compare(CompareOptions, HintOptions)  // report each policy's energy and stroke delay
  | trace(TraceOptions, HintOptions)      // list every placing and interval of one run
  | sample(SampleOptions)                 // make up a colorist's session
  | chip                                  // print the built-in chip, to edit into your own

pub data CompareOptions {
  session: cli.File?,  // the session, or else standard input
  chip: cli.File?,  // a chip to use in place of the built-in one
  headroom: List<Headroom>,  // spare speed to try, in place of 10, 25, 50 and 100
  deadline: Deadline = Time { micros: 8000 },  // how long a dab may take
  fill_deadline: Deadline?,  // rule out a policy if any fill takes longer
  allow_late: Percent = 2,  // the share of strokes that the best policy may have late
}

pub data TraceOptions {
  session: cli.File?,  // the session, or else standard input
  chip: cli.File?,  // a chip to use in place of the built-in one
  strategy: Strategy = :energy,  // how to place tasks
  headroom: Headroom = policy.usual_headroom,  // spare speed
  from: SpanTime?,  // show only the lines from this time on, and the energy used since
  to: SpanTime?,  // show only the lines before this time, and the energy used until then
}

pub data HintOptions {
  floor: List<(Kind, Speed)>,  // the least that a stroke, fill or autosave asks for (1 to 1024)
  cap: List<(Kind, Speed)>,    // the most that it asks for, unless it's boosted (1 to 1024)
  boost: Speed?,               // the least that a stroke asks for as the pen comes down
  boost_for: BoostTime?,       // how long a boost lasts (16ms by default)
}

pub data SampleOptions {
  minutes: sample.Minutes = 10,  // how long it lasts
  seed: Int = 1,                 // another seed gives another session
}

// An option's time, which is rounded down to a microsecond as a file's is. An option that's a plain
// Duration would refuse a fraction of one. Once it's read, a time is always in microseconds.
data Time { micros: Int }

Time is Shown {
  fn text(self) -> Text { "{1us * @micros}" }
}

Time is FromText {
  misfit = "has to be a length of time, such as 250ms, 30s or 1h30m"

  fn read(text: Str) -> Time? {
    length = try time.parse_duration(text)
    if length < 0s { none } else { Time { micros: length.micros() } }
  }
}

type Deadline = Time where it.micros > 0, "must be above 0"
type BoostTime = Time where 1 <= it.micros <= session.max_micros, "must be from 1us to 31 years"
type SpanTime = Time where 0 <= it.micros <= session.max_micros, "must be from 0s to 31 years"

pub Command is cli.Cli
SampleOptions is cli.Cli

CompareOptions is cli.Cli {
  session as "SESSION",
  headroom as "--headroom PERCENT",
  deadline as "--deadline TIME",
  fill_deadline as "--fill-deadline TIME",
  allow_late as "--allow-late PERCENT"
}

TraceOptions is cli.Cli {
  session as "SESSION",
  strategy as "--policy",
  headroom as "--headroom PERCENT",
  from as "--from TIME",
  to as "--to TIME"
}

HintOptions is cli.Cli {
  floor as "--floor KIND=SPEED",
  cap as "--cap KIND=SPEED",
  boost as "--boost SPEED",
  boost_for as "--boost-for TIME"
}

const default_headrooms: List<Headroom> = [10, 25, 50, 100]
const default_boost_micros = 16_000

// Options that each make sense, but not together.
pub data Conflict { message: Text }

pub fn CompareOptions.terms(self, hint_options: HintOptions) -> Terms {
  Terms {
    headrooms: if @headroom.is_empty() { default_headrooms } else { @headroom },
    hints: hint_options.hints(),
    deadline: @deadline.micros,
    fill_deadline: @fill_deadline?.micros,
    allow_late: @allow_late,
  }
}

pub fn TraceOptions.policy(self, hint_options: HintOptions) -> Policy {
  if @strategy is not :energy and hint_options.first_given() is some(option) {
    fail Conflict { message: "{option} is only for --policy energy" }
  }

  Policy { strategy: @strategy, headroom: @headroom, hints: hint_options.hints() }
}

// It's none if the whole trace is wanted, with its usual total.
pub fn TraceOptions.span(self) -> Span? {
  if @from is none and @to is none { return none }
  start = @from else Time { micros: 0 }
  if @to is some(end) and end.micros <= start.micros {
    fail Conflict { message: "--to must be later than {start}, when the span starts" }
  }

  Span { start: start.micros, end: @to?.micros }
}

// Names a hint that was given, if any was.
fn HintOptions.first_given(self) -> Str? {
  if not @floor.is_empty() { return "--floor" }
  if not @cap.is_empty() { return "--cap" }
  if @boost is not none { return "--boost" }
  none
}

fn HintOptions.hints(self) -> Hints? {
  if @boost is none and @boost_for is not none {
    fail Conflict { message: "--boost-for needs --boost" }
  }

  if @first_given() is none { return none }
  micros = @boost_for?.micros else default_boost_micros
  Hints {
    stroke: @bounds(:stroke),
    fill: @bounds(:fill),
    autosave: @bounds(:autosave),
    boost: @boost.map(speed => Boost { speed, micros }),
  }
}

fn HintOptions.bounds(self, kind: Kind) -> Bounds {
  floor = speed_for(kind, "--floor", @floor) else Bounds {}.floor
  cap = speed_for(kind, "--cap", @cap) else Bounds {}.cap
  if floor > cap {
    fail Conflict { message: "--floor is above --cap for {kind.name}" }
  }

  Bounds { floor, cap }
}

fn speed_for(kind: Kind, option: Str, given: [(Kind, Speed)]) -> Speed? {
  found = given.filter(((its_kind, _)) => its_kind == kind)
  if found.size > 1 {
    fail Conflict { message: "{option} was given twice for {kind.name}" }
  }

  (try found.first()).1
}
