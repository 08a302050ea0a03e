import random
import ./samples { graph_of, random_graph, random_route, route_of }

fn diagnose(edges: Str, outcomes: [(Str, Bool)]) -> Diagnosis {
  graph = graph_of(edges)
  Diagnosis.of(graph, outcomes.map(((route, passed)) => Probe {
    route: route_of(graph, route),
    passed,
  }))
}

// Every choice of faulty edges that would give these outcomes, with a bit for each edge.
fn explanations(probes: [Probe], edge_count: Size) -> List<Int> {
  List.filled_by(1 << edge_count, faulty => faulty).filter(faulty => {
    probes.all(probe => probe.passed == probe.route.edges.all(edge => not has_bit(faulty, edge)))
  })
}

fn has_bit(bits: Int, edge: Int) -> Bool { (bits >> edge) & 1 == 1 }

test "edges are cleared, blamed, suspected or untested" {
  found =
    diagnose("A-X X-B X-C X-M M-D X-Z", [("A X C", false), ("A X M D", false), ("A X B", true)])
  expect found == Diagnosis { cleared: [0, 1], culprits: [2], suspects: [3, 4], untested: [5] }
  expect diagnose("A-B", []).untested == [0]
}

test "an edge that's crossed twice can be the only culprit" {
  expect diagnose("A-B", [("A B A", false)]).culprits == [0]
}

test "an edge behind a culprit is still a suspect" {
  expect diagnose("A-B B-C", [("A B", false), ("A B C", false)]).suspects == [1]
}

test "a failure on cleared edges is a conflict, with no probe to spare" {
  outcomes = [("A B", true), ("A B C D", false), ("A B C", true), ("C D", true)]
  expect diagnose("A-B B-C C-D", outcomes) fails ProbeConflict(conflict)
    and "{conflict}" == "probe 1 failed, but probes [2, 3] cleared all of its edges"
}

test "a diagnosis agrees with trying every choice of faulty edges" (seed: Int) {
  var rng = random.new(seed)
  graph = random_graph(edit rng)
  edge_count = graph.edges.size
  probes = List.filled_by(rng.below(6), _ => Probe {
    route: random_route(graph, edit rng),
    passed: rng.chance(0.5),
  })

  found = Diagnosis.of(graph, probes) catch conflict {
    named = (conflict.passed + [conflict.failed]).map(number => probes[number])
    expect explanations(named, edge_count).is_empty()
    for i in 0..named.size {
      expect not explanations(named[..i] + named[i + 1..], edge_count).is_empty()
    }

    return
  }

  possible = explanations(probes, edge_count)
  expect not possible.is_empty()
  for edge in 0..edge_count {
    faulty_in = possible.count(faulty => has_bit(faulty, edge))
    is_tested = probes.any(probe => probe.route.edges.has(edge))
    expect found.cleared.has(edge) == (faulty_in == 0)
    expect found.culprits.has(edge) == (faulty_in == possible.size)
    expect found.suspects.has(edge) == (is_tested and 0 < faulty_in < possible.size)
    expect found.untested.has(edge) == not is_tested
  }
}
