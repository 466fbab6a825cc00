// Returns a mistake's line and message, or "accepted". One about the whole file is at line 0.
pub fn refusal<T: Owned>(parse: fn(Str) -> T fails Mistake, text: Str) -> Text {
  _ = parse(text) catch Mistake(e) { return "{e.line_number else 0}: {e.message}" }
  "accepted"
}

table Ending | text: Str {
  lf         | "\n"
  cr_lf      | "\r\n"
  cr         | "\r"
}

table Gap | text: Str {
  space   | " "
  tab     | "\t"
}

data Line { words: List<u8>, gap: Gap, comment: Text?, ending: Ending }

fn Line.text(self) -> Text {
  words = @words.map(word => "{word}").join(@gap.text)
  comment = @comment else return words
  "{words}#{comment.replace("\r", "").replace("\n", "")}"
}

fn file_of(written: [Line], has_last_ending: Bool) -> Text {
  var text = ""
  for index, line in written {
    text.add(line.text())

    // An LF straight after a CR would make one ending of the two.
    if text.ends_with("\r") and line.ending is :lf { text.add(line.gap.text) }
    if has_last_ending or index + 1 < written.size { text.add(line.ending.text) }
  }

  text
}

fn numbered(text: Str) -> List<Text> {
  var found = List<Text>()
  each(text, (line_number, words) => found.push("{line_number}: {words.join(",")}"))
  found
}

test "every line's words are read once, with its number, under any mix of endings" (
  written: List<Line>,
  has_last_ending: Bool,
  has_byte_order_mark: Bool,
) {
  var expected = List<Text>()
  for index, line in written {
    if line.words.is_empty() { continue }
    expected.push("{index + 1}: {line.words.map(word => "{word}").join(",")}")
  }

  start = if has_byte_order_mark { "\u{feff}" } else { "" }
  expect numbered(start + file_of(written, has_last_ending)) == expected
}

test "CR LF is one ending, and any other pair is two" {
  expect numbered("a\r\nb\n\rc\r\rd\n\ne\r\r\nf\r")
    == ["1: a", "2: b", "4: c", "6: d", "8: e", "10: f"]
}
