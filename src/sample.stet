// Makes up a colorist's session. The same seed always gives the same one.
import random { Rng }

// About 19 years, which is within what a session may hold.
pub type Minutes = Int where 1 <= it <= 10_000_000

const autosave_every_seconds = 30
const pen_gap_ms = 4

// A dab's work depends on the brush's size, and is between these numbers of microseconds.
table Brush | least_work: Int | most_work: Int {
  ink       | 150             | 500
  flat      | 300             | 900
  airbrush  | 600             | 1500
  smudge    | 1100            | 2400
}

pub fn write<E>(minutes: Minutes, seed: Int, add: fn([u8]) fails E) {
  var rng = random.new(seed), now_ms = 0
  add("# TIME TASK WORK [x COUNT every GAP]\n")

  // An autosave compresses the page a tile at a time, whatever the artist is doing.
  for second in autosave_every_seconds / 2..minutes * 60 by autosave_every_seconds {
    add("{second}s autosave {rng.between(600, 2400)}us x {rng.between(100, 300)} every 8ms\n")
  }

  // Nothing starts in the last seconds, so that every policy finishes by the end.
  last_start_ms = minutes * 60_000 - 5000
  while now_ms < last_start_ms {
    now_ms = if rng.below(4) == 0 {
      lay_flats(edit rng, now_ms, last_start_ms, add)
    } else {
      paint(edit rng, now_ms, last_start_ms, add)
    }

    now_ms += rng.between(500, 3000)  // The artist picks the next color.
  }

  add("{minutes}m end\n")
}

// Writes a few flood fills, and returns the time after them.
fn lay_flats<E>(edit rng: Rng, start_ms: Int, last_start_ms: Int, add: fn([u8]) fails E) -> Int {
  var now_ms = start_ms
  for _ in 0..rng.between(2, 8) {
    if now_ms >= last_start_ms { break }
    add("{now_ms}ms fill {rng.between(5, 120)}ms\n")
    now_ms += rng.between(300, 1200)
  }

  now_ms
}

// Writes a few strokes with one brush at about one size, and returns the time after them.
fn paint<E>(edit rng: Rng, start_ms: Int, last_start_ms: Int, add: fn([u8]) fails E) -> Int {
  brush = Brush.all[rng.below(Brush.all.size)]
  usual_work = rng.between(brush.least_work, brush.most_work)
  var now_ms = start_ms
  for _ in 0..rng.between(3, 15) {
    if now_ms >= last_start_ms { break }
    work = usual_work * rng.between(70, 130) / 100  // The pen's pressure varies.
    dabs = rng.between(20, 250)
    add("{now_ms}ms stroke:{brush.name} {work}us x {dabs} every {pen_gap_ms}ms\n")
    now_ms += dabs * pen_gap_ms + rng.between(80, 600)
  }

  now_ms
}
