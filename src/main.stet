// All input and output: it reads the command line and the files, and prints the answer or the
// error.
import cli
import io
import system
import ./chip { Chip }
import ./lines { Mistake }
import ./options { Command, CompareOptions, Conflict, HintOptions, TraceOptions }
import ./report
import ./sample
import ./session
import ./trace

// Each holds the message for the user.
type InputError = mistaken(Text) | unreadable(Text)

// Reads and parses a file, or standard input if there's none.
fn load<T: Owned>(file: cli.File?, parse: fn(Str) -> T fails Mistake) -> T {
  name = file?.text() else "standard input"
  contents = io.reader_or_stdin(file?.path()).read_all() catch e {
    fail InputError.unreadable("{e}")
  }

  text = contents.utf8() else fail InputError.mistaken("{name}: it isn't UTF-8")
  parse(text) catch e {
    place = if e.line_number is some(line) { "{name}:{line}" } else { "{name}" }
    fail InputError.mistaken("{place}: {e.message}")
  }
}

fn load_chip(file: cli.File?) -> Chip {
  if file is not none { return load(file, chip.parse) }
  chip.parse(chip.built_in) catch _ { panic("the built-in chip is valid") }
}

// Each command settles its options first, so that a bad one is refused before any file is read.
fn run(command: Command, add: fn([u8]) fails io.Error) {
  match command {
    :compare(options, hint_options) => run_compare(options, hint_options, add)
    :trace(options, hint_options) => run_trace(options, hint_options, add)
    :sample(options) => sample.write(options.minutes, options.seed, add)
    :chip => add(chip.built_in)
  }
}

fn run_compare(options: CompareOptions, hint_options: HintOptions, add: fn([u8]) fails io.Error) {
  terms = options.terms(hint_options)
  chip = load_chip(options.chip)
  session = load(options.session, session.parse)
  add(report.compare(chip, session, terms))
}

fn run_trace(options: TraceOptions, hint_options: HintOptions, add: fn([u8]) fails io.Error) {
  policy = options.policy(hint_options)
  wanted = options.span()
  chip = load_chip(options.chip)
  session = load(options.session, session.parse)
  if wanted is some(span) {
    trace.write_span(chip, session, policy, span, add)
  } else {
    trace.write(chip, session, policy, add)
  }
}

fn complain(exit_code: u8, message: Str) -> u8 {
  io.report(exit_code, "biglittle: {system.unquoted_line(message)}")
}

// Prints all that `write` adds, and returns the exit code.
fn print(write: fn(fn([u8]) fails io.Error) fails Conflict | InputError | io.Error) -> u8 {
  io.with_stdout(write) catch e {
    return match e {
      InputError(:mistaken(message)) => complain(1, message)
      InputError(:unreadable(message)) => complain(2, message)
      Conflict(conflict) => complain(2, conflict.message)
      io.Error(reason) => complain(3, "the output is incomplete: {reason}")
    }
  }

  0
}

fn main() -> u8 {
  // All output goes through the call that reports its loss. The two in cli only print help.
  claim never uses Stdout except [io.with_stdout, cli.read, cli.report]
  claim before cli.read<Command>(_, _, _, _, prints_help) { not prints_help }
  claim before cli.report(e) { e.reason is not :help }

  // The harm: a command that failed, or whose output was lost, never passes for one that worked.
  claim if result == 0 { io.with_stdout never failed }

  command = cli.read<Command>("biglittle", prints_help: false) catch e {
    if e.reason is not :help { return cli.report(e) }
    return print(add => for line in e.help { add("{line}\n") })
  }

  print(add => run(command, add))
}
