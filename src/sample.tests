import ./session

fn text_of(minutes: Minutes, seed: Int) -> Text {
  var written = List<u8>()
  write(minutes, seed, piece => written.extend(piece))
  written.utf8_lossy()
}

test "a sample is a valid session, whose jobs all arrive before its end" (seed: Int) {
  session = session.parse(text_of(2, seed))
  expect session.end == 120_000_000
  for task in session.tasks {
    expect task.bursts.all(burst => burst.arrival(burst.count - 1) < session.end)
  }
}

test "the seed decides the sample" {
  expect text_of(1, 7) == text_of(1, 7) and text_of(1, 7) != text_of(1, 8)
}
