// The two commands that print a file for the others to read.
import server/scenarios { CommandResult, run_command }
import /src/chip
import /src/main { with_tool }

test "compare reads what sample prints" with scenarios {
  with_tool(() => {
    result = run_command("compare", input: run_command("sample --minutes 1 --seed 5").stdout)
    expect result.exit_code == 0 and result.stdout.count(" 60.000 ") == 7
  })
}

test "sample follows its seed" with scenarios {
  with_tool(() => {
    expect run_command("sample --minutes 1 --seed 5") != run_command("sample --minutes 1 --seed 6")
  })
}

test "chip prints the built-in chip" with scenarios {
  with_tool(() => {
    expect run_command("chip") == CommandResult { stdout: chip.built_in }
  })
}
