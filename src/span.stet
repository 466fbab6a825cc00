// The part of a run that a trace is asked for, and how much of an interval's energy belongs to it.
import ./meter { Interval }
import ./session { Micros }

// The microseconds from `start` up to but not including `end`. With no end, it's all the rest of
// the run, which may outlast the latest time that can be written.
pub data Span { start: Micros = 0, end: Micros? = none }

pub fn Span.has(self, moment: Int) -> Bool {
  claim result == @covers(moment)

  moment >= @start and not @is_over(moment)
}

pub fn Span.is_over(self, moment: Int) -> Bool { @end is some(end) and moment >= end }

// Returns the nanojoules that are used within the span, by an interval that begins at `begins`.
pub fn Span.energy_of(self, begins: Size, interval: Interval) -> i128 {
  claim result == @micros_covered(begins, interval.micros) * interval.milliwatts

  ends = begins + interval.micros
  overlap = min(ends, @end else ends) - max(begins, @start)
  i128(max(overlap, 0)) * interval.milliwatts
}

// The rest of this file states the rules for the claims.

spec fn Span.covers(self, moment: Int) -> Bool {
  if @end is some(end) { @start <= moment < end } else { @start <= moment }
}

// Counts them one at a time.
spec fn Span.micros_covered(self, begins: Int, micros: Int) -> Int {
  if micros <= 0 { return 0 }
  @micros_covered(begins, micros - 1) + Int(@covers(begins + micros - 1))
}

// The harms: wherever a span is cut in two, no line or nanojoule is lost or is in both parts. And
// a span with no bounds leaves nothing out.
pub proof fn spans_add_up(whole: Span, cut: Micros, now: Size, interval: Interval) {
  require whole.covers(cut)

  spec early = Span { ..whole, end: cut }
  spec late = Span { ..whole, start: cut }
  claim Int(early.has(now)) + Int(late.has(now)) == Int(whole.has(now))
  claim early.energy_of(now, interval) + late.energy_of(now, interval)
    == whole.energy_of(now, interval)
  claim Span {}.has(now)
  claim Span {}.energy_of(now, interval) == interval.micros * interval.milliwatts
}
