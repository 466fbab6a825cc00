// What happens when output can't be delivered. test/lost_output.sh tries a full disk.
import server/scenarios
import /src/main { with_tool }

test "a reader that goes away ends the tool with 141" with scenarios {
  with_tool(() => {
    process = scenarios.start_command(each("trace dab", "--help"))
    process.close_output()
    expect process.wait_for_exit(1m) == 141
  })
}
