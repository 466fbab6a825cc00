// What the tests in end_to_end/ share. They run the real main on a simulated machine, and there's a
// file for each subject.
import server/scenarios { CommandResult, run_command }

// Small enough to work by hand: 1ms of work is 4ms at 10 mW on one core, or 1ms at 100 mW on the
// other.
const small_chip = """
  battery 100 mWh
  base 46 mW
  cluster little 1 core idle 0 mW
  speed 256 busy 10 mW
  cluster big 1 core idle 0 mW
  speed 1024 busy 100 mW
  """

pub const one_dab = "0s stroke 1ms\n10ms end\n"

// README.md calls it page.txt.
pub const page = "0ms fill 5ms\n9ms stroke:ink 200us x 2 every 4ms\n30ms end\n"

pub const three_dabs = "0s stroke:ink 1ms x 3 every 4ms\n"

// The second stroke is much heavier than the first, so it's late unless it's boosted.
pub const smudge = """
  0s stroke:smudge 400us x 20 every 4ms
  200ms stroke:smudge 2400us x 20 every 4ms
  400ms fill 60ms
  1s end
  """

// Runs the scene on a machine that has two files: the chip `small`, and the session `dab`.
pub fn with_tool(scene: fn()) {
  scenarios.run(main, autostart: false, files: [("small", small_chip), ("dab", one_dab)], scene)
}

pub fn refused(exit_code: u8, message: Str) -> CommandResult {
  CommandResult { exit_code, stderr: "biglittle: {message}\n" }
}

// The session doesn't exist, so this also shows that options are refused before any file is read.
pub fn expect_refusal(command: Str, option: Str) {
  result = run_command("{command} missing")
  expect result.exit_code == 2 and result.stdout == "" and result.stderr.contains(option)
}
