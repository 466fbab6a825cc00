// At 25% headroom the little core has room for 320, and 160 at its lower speed.
const two_cores = """
  battery 1 mWh
  base 1 mW
  cluster little 1 core idle 1 mW
  speed 200 busy 10 mW
  speed 400 busy 40 mW
  cluster big 1 core idle 2 mW
  speed 1024 busy 1000 mW
  """

// Returns each placing and finish as text, and then the meter's reading.
fn story(chip_text: Str, session_text: Str) -> List<Text> {
  given = session.parse(session_text)
  var told = List<Text>()
  reading = simulate(chip.parse(chip_text), given, 25, (kernel, event) => {
    now = kernel.meter.now
    match event {
      :placed(it) => told.push("{now} {given.tasks[it.task].name} {it.needed} to {it.spot.cluster}")
      :finished(it) => told.push("{now} {given.tasks[it.task].name} done")
      :passed(_) => {}
    }
  })

  told + ["{reading.nanojoules} nJ in {reading.now}"]
}

test "an idle tablet is billed until the end" {
  expect story(two_cores, "") == ["0 nJ in 0"]
  expect story(two_cores, "1s end") == ["3000000 nJ in 1000000"]
}

test "a dab takes longer on a slow core, and is billed at that speed's power" {
  // 100us at speed 1024 is 512us at speed 200.
  expect story(two_cores, "1ms stroke 100us\n2ms end")
    == ["1000 stroke 128 to 0", "1512 stroke done", "{512 * 12 + 1488 * 3} nJ in 2000"]
}

test "a fill speeds its core up, outgrows it, and wakes on the big core next time" {
  // It does 8000 * 200 and 8000 * 400 units on the little core, which leaves 5312.5us.
  expect story(two_cores, "0s fill 10ms\n1s fill 1ms")[..5] == [
    "0 fill 128 to 0",
    "16000 fill 400 to 1",
    "21313 fill done",
    "1000000 fill 681 to 1",
    "1001000 fill done",
  ]
}

test "a stroke takes the core from an autosave, and the two speed it up" {
  // Together they need 256, so the dab runs at 400 and the autosave goes back to 200.
  expect story(two_cores, "0s autosave 200us\n100us stroke 100us")[..4]
    == ["0 autosave 128 to 0", "100 stroke 128 to 0", "356 stroke done", "1280 autosave done"]
}

test "a task with a backlog isn't placed again between its jobs" {
  expect story(two_cores, "0s stroke 100us x 2 every 512us")[..3]
    == ["0 stroke 128 to 0", "512 stroke done", "1024 stroke done"]
}
