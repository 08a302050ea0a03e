import random
import ./graph { Edge }
import ./samples { random_pairs }

fn star() -> Graph {
  Graph.new(List.filled_by(20, i => Edge.two_way("hub", "n{i}")))
}

fn pairs_in(groups: [Group], graph: Graph) -> Set<(Text, Text)> {
  names = graph.nodes.keys()
  var pairs = Set<(Text, Text)>()
  for group in groups {
    for start in group.starts {
      pairs.extend(group.ends.map(end => (names[start], names[end])))
    }
  }

  pairs
}

// Each group costs a search of the whole graph.
test "pairs need no more groups than they have starts, or than they have ends" (seed: Int) {
  var rng = random.new(seed)
  graph = star()
  pairs = random_pairs(graph, rng.below(40), edit rng)
  groups = Endpoints.pairs(pairs).groups(graph)
  expect pairs_in(groups, graph) == Set.of(pairs)
  expect groups.size <= Set.of(pairs.map(pair => pair.0)).size
  expect groups.size <= Set.of(pairs.map(pair => pair.1)).size
}

test "senders that share their receivers share a group, in any order" (seed: Int) {
  var rng = random.new(seed)
  graph = star()
  nodes = graph.nodes.keys()
  receivers = List.filled_by(1 + rng.below(4), _ => nodes.filter(_ => rng.chance(0.3)))
  var pairs = List<(Text, Text)>()
  for sender in nodes {
    for receiver in receivers[rng.below(receivers.size)] { pairs.push((sender, receiver)) }
  }

  rng.shuffle(edit pairs)
  groups = Endpoints.pairs(pairs).groups(graph)
  expect pairs_in(groups, graph) == Set.of(pairs)
  expect groups.size <= receivers.size
}
