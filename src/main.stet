// The command line, and all input and output.
import cli
import io
import ./chip

// Simulates a drawing tablet's fast and frugal cores, and weighs late strokes against battery use.
type Command =
  | chip  // print the built-in chip, to edit into your own

Command is cli.Cli

fn main() -> u8 {
  command = cli.read<Command>("biglittle") catch e { return cli.report(e) }
  match command {
    :chip => io.with_stdout(add => add(chip.built_in)) catch e {
      return io.report(3, "biglittle: the output is incomplete: {e}")
    }
  }

  0
}
