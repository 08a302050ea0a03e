// A courier can only time a parcel from door to door. Three depots are joined through two hubs, and
// the road from West to North crosses a bridge.
//
//     West - Bridge - North - East
//                       |     /
//            Harbor - South -'

import pathtotals { Diagnosis, Edge, Graph, Permitted, Probe, Route, Survey }

// Stands in for a stopwatch. The package never sees these numbers, only their totals.
fn drive(route: Route) -> Int {
  minutes = [7, 5, 12, 9, 4, 15]
  route.edges.sum(edge => minutes[edge])
}

fn names(graph: Graph, edges: [Size]) -> Text {
  edges.map(edge => "{graph.edges[edge]}").join(", ")
}

fn measure_delays(graph: Graph) {
  depots = Permitted.between(graph, :any_two(["West", "East", "Harbor"]))
  var survey = Survey.new(graph)
  for group in survey.blind_spots(depots).inseparable {
    Console.print("Can never be told apart: {names(graph, group)}")
  }

  Console.print("\nMeasuring what's suggested:")
  while survey.suggest(depots) is some(route) {
    total = drive(route)
    Console.print("  m{survey.measurements.size}: {route} takes {total}")
    survey.record(route, total)
  }

  Console.print("\nPinned down:")
  for run in survey.runs() { Console.print("  {run.route}: {run.inference}") }

  detour = graph.route(["West", "Bridge", "North", "East", "South", "Harbor"])
  if survey.predict(detour) is some(inference) {
    Console.print("\nPredicted for {detour}:\n  {inference}")
  }

  survey.record(detour, 50) catch contradiction {
    Console.print("A driver says that it took 50, but these can't all be true:\n  {contradiction}")
  }
}

fn find_closed_roads(graph: Graph) {
  probes = [
    Probe { route: graph.route(["East", "South", "Harbor"]), passed: true },
    Probe { route: graph.route(["East", "North", "South", "Harbor"]), passed: false },
    Probe { route: graph.route(["West", "Bridge", "North", "South", "Harbor"]), passed: false },
    Probe { route: graph.route(["East", "North"]), passed: true },
  ]

  Console.print("\nAfter a storm:")
  for probe in probes {
    Console.print("  {probe.route} is {if probe.passed { "open" } else { "blocked" }}")
  }

  diagnosis = Diagnosis.of(graph, probes)
  Console.print("Cleared: {names(graph, diagnosis.cleared)}")
  Console.print("Culprits: {names(graph, diagnosis.culprits)}")
  Console.print("Suspects: {names(graph, diagnosis.suspects)}")
}

fn main() {
  graph = Graph.new([
    Edge.two_way("West", "Bridge"),
    Edge.two_way("Bridge", "North"),
    Edge.two_way("North", "East"),
    Edge.two_way("North", "South"),
    Edge.two_way("South", "East"),
    Edge.two_way("South", "Harbor"),
  ])

  measure_delays(graph)
  find_closed_roads(graph)
}
