import sim
import tasks
import ./samples { graph_of, route_of }

// Two links, and then the route along both.
fn line() -> List<Measurement> {
  graph = graph_of("A-B B-C")
  [("A B", 10), ("B C", 20), ("A B C", 30)].map(((route, total)) => Measurement {
    route: route_of(graph, route),
    total,
    tolerance: 1,
  })
}

fn line_tableau() -> Tableau {
  var tableau = Tableau.new(), one = Integer.from_int(1)
  tableau.add_independent(line()[..1])
  tableau.add_independent(line()[..2])
  terms = [Term { measurement: 0, weight: one }, Term { measurement: 1, weight: one }]
  tableau.add_combination(
    Combination { terms, divisor: one, allowance: Integer.from_int(2) },
    line(),
  )
  tableau
}

fn Draft.totals(self) -> List<Text> { List.filled_by(@measurements.size, it => "{@total(it)}") }

test "a move changes its own total and those that depend on it, in the draft alone" {
  (tableau, measurements) = (line_tableau(), line())
  var draft = Draft.of(tableau, measurements)
  draft.advance(copy draft.move(0), Fraction.of(1, 2))
  expect draft.totals() == ["21/2", "20", "61/2"]
  expect Draft.of(tableau, measurements).totals() == ["10", "20", "30"]
}

test "once a total is held, other moves leave it alone, also after the draft is applied" {
  var tableau = line_tableau()
  measurements = line()
  var draft = Draft.of(tableau, measurements)
  draft.advance(copy draft.move(0), Fraction.of(1))
  expect draft.hold(0, 2) == [1]
  tableau.apply(draft.into_edits(), measurements)

  var later = Draft.of(tableau, measurements)
  later.advance(copy later.move(1), Fraction.of(1))
  expect later.totals() == ["10", "21", "31"] and later.held(0) == 2
  expect later.hold(0, 0) == [1]
}

test "a move can't take a total past its tolerance" {
  sim.allow_panics(1)
  expect tasks.isolated(() => {
    (tableau, measurements) = (line_tableau(), line())
    var draft = Draft.of(tableau, measurements)
    draft.advance(copy draft.move(0), Fraction.of(1))
    draft.advance(copy draft.move(1), Fraction.of(1, 9))
  }) fails _
}
