// Times ranges along a line of 10,000 edges, where each edge and the whole line have been measured.

import pathtotals { Survey }
import ./support/networks { check_time, line, stretch }

fn time_even_line() {
  graph = line(10_000)
  var survey = Survey.new(graph)
  for edge in 0..10_000 { survey.record(stretch(graph, edge, edge + 1), 100, 10) }
  survey.record(stretch(graph, 0, 10_000), 1_000_000, 10)
  for (length, expected) in [
    (5_000, "450000 to 550000"),
    (6_000, "559990 to 640010"),
    (9_999, "999880 to 999920"),
  ] {
    start = Clock.monotonic()
    range = survey.predict_range(stretch(graph, 0, length))
    check_time(start, "line: the range of its first {length} edges")
    if range.map(it => "{it}") != expected { panic("a range is wrong") }
  }
}

fn main() { time_even_line() }
