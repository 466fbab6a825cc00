// What the chip and session formats share: lines of words, with comments after a #.

// A mistake in an input file. One about the whole file has no line number.
pub data Mistake { line_number: Int?, message: Text }

pub fn mistake(line_number: Int?, message: Str) -> Mistake { Mistake { line_number, message } }

// Calls `handle` with the number and the words of each line that has any. A line ends at LF, at
// CR LF or at a CR alone.
pub fn each<E>(text: Str, handle: fn(Int, [Str]) fails E) {
  var words = List<Str>(), line_number = 0
  for up_to_lf in text.trim_prefix("\u{feff}").lines() {
    for line in up_to_lf.split('\r') {
      line_number += 1
      words.clear()
      for word in line.cut('#').0.words() { words.push(word) }
      if not words.is_empty() { handle(line_number, words) }
    }
  }
}

pub fn number(line_number: Int, what: Str, word: Str, low: Int, high: Int) -> Int {
  claim if succeeds { low <= result <= high }

  if word.to_int() is some(value) and low <= value <= high { return value }
  fail mistake(line_number, "{what} must be a whole number from {low} to {high}, not \"{word}\"")
}

const name_characters = ascii_set_where(c => c.is_letter() or c.is_digit() or c is '-' | '_')

pub fn name(line_number: Int, word: Str) -> Text {
  if word.is_empty() or word.skip(0, name_characters) < word.size {
    fail mistake(line_number, "a name is made of A to Z, digits, - and _, not \"{word}\"")
  }

  word
}
