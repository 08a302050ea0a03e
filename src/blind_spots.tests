import random
import ./all_routes
import ./endpoints { Endpoints }
import ./model
import ./permitted { Permitted }
import ./samples {
  graph_of, random_bundles, random_endpoints, random_graph, random_route, route_of,
}
import ./survey { Survey }

test "edges in a row can't be told apart, unless a measurement ends between them" {
  var survey = Survey.new(graph_of("A-M M-X X-B X-C X-Z"))
  permitted = Permitted.between(survey.graph, :any_two(["A", "B", "C"]))
  expect survey.blind_spots(permitted)
    == BlindSpots { inseparable: [[0, 1]], never_crossed: [4], never_pinned: [0, 1, 4] }

  survey.record(route_of(survey.graph, "A M"), 3)
  expect survey.blind_spots(permitted)
    == BlindSpots { inseparable: [], never_crossed: [4], never_pinned: [4] }
}

test "inseparable edges needn't be neighbors" {
  survey = Survey.new(graph_of("A-X X-Y X-Y Y-B"))
  permitted = Permitted.between(survey.graph, :any_two(["A", "B"]))
  expect survey.blind_spots(permitted).inseparable == [[0, 3]]
}

test "edges that can be told apart may still never get values" {
  survey = Survey.new(graph_of("A>X B>X X>C X>D"))
  expect survey.blind_spots(Permitted.between(survey.graph, :any_two(["A", "B", "C", "D"])))
    == BlindSpots { inseparable: [], never_crossed: [], never_pinned: [0, 1, 2, 3] }
}

fn planned(survey: Survey, permitted: Permitted) -> List<Text> {
  survey.plan(permitted).map(route => "{route}")
}

test "links of two one-way edges are surveyed without bouncing" {
  (spur, never_crossed) = each(("", List<Size>()), (" X>Z Z>X", [4, 5]))
  var survey = Survey.new(graph_of("A>X X>A X>B B>X{spur}"))
  permitted = Permitted.between(survey.graph, :any_two(["A", "B"]))
  expect planned(survey, permitted).sorted() == ["A > X > B", "B > X > A"]
  expect survey.blind_spots(permitted).inseparable == [[0, 2], [1, 3]]
  expect survey.blind_spots(permitted).never_crossed == never_crossed

  // A bounce can still be recorded, predicted and listed.
  bounce = route_of(survey.graph, "A X A X B")
  expect survey.plan(Permitted.only(survey.graph, [bounce])) == [bounce]
  survey.record(bounce, 7)
  expect survey.predict(bounce).map(it => "{it}") == "7 = m0"
}

test "parallel edges to a dead end are never crossed" {
  survey = Survey.new(graph_of("A-X X-B X-Y X-Y"))
  permitted = Permitted.between(survey.graph, :pairs([("A", "B")]))
  expect planned(survey, permitted) == ["A > X > B"]
  expect survey.blind_spots(permitted).never_crossed == [2, 3]
}

test "a ping out and back by another edge is a simple path, but turns straight back" {
  survey = Survey.new(graph_of("A>X X>A"))
  endpoints = Endpoints.pairs([("A", "A")])
  permitted = Permitted.between(survey.graph, endpoints)
  expect survey.suggest(permitted) is none
  expect survey.blind_spots(permitted).never_crossed == [0, 1]
  expect planned(survey, Permitted.simple_paths_between(survey.graph, endpoints)) == ["A > X > A"]
}

// Measures a few routes of a random graph.
fn random_survey(edit rng: random.Rng) -> Survey {
  var survey = Survey.new(random_graph(edit rng))
  for _ in 0..rng.below(3) { survey.record(random_route(survey.graph, edit rng), 0) }
  survey
}

// `allowed` is what the user permitted, and not just what `permitted` keeps of it.
fn expect_blind_spots(survey: Survey, permitted: Permitted, allowed: [Route]) {
  spots = survey.blind_spots(permitted)
  edge_count = survey.graph.edges.size
  routes = survey.measurements.map(it => it.route.edges) + allowed.map(route => route.edges)
  for a in 0..edge_count {
    expect spots.never_crossed.has(a) == routes.all(route => not route.has(a))
    expect spots.never_pinned.has(a) == not model.settles(routes, [a], edge_count)
    for b in 0..a {
      columns = [a, b].map(edge => routes.map(route => model.counts(route, edge_count)[edge]))
      look_alike = model.rank(columns) == 1 and columns.all(column => column.sum() > 0)
      expect spots.inseparable.any(group => group.has(a) and group.has(b)) == look_alike
    }
  }
}

test "blind spots agree with the ranks of all the routes" (seed: Int) {
  var rng = random.new(seed)
  survey = random_survey(edit rng)
  allowed = List.filled_by(rng.below(5), _ => random_route(survey.graph, edit rng))
  expect_blind_spots(survey, Permitted.only(survey.graph, allowed), allowed)
}

test "blind spots agree with all the routes that make no U-turn" (seed: Int) {
  var rng = random.new(seed)
  survey = random_survey(edit rng)
  endpoints = random_endpoints(survey.graph, edit rng)
  allowed = all_routes.without_u_turns(survey.graph, endpoints)
  expect_blind_spots(survey, Permitted.between(survey.graph, endpoints), allowed)
}

test "blind spots agree with all the routes through bundles of parallel edges" (seed: Int) {
  var rng = random.new(seed)
  survey = Survey.new(random_bundles(edit rng))
  endpoints = random_endpoints(survey.graph, edit rng)
  allowed = all_routes.without_u_turns(survey.graph, endpoints)
  expect_blind_spots(survey, Permitted.between(survey.graph, endpoints), allowed)
}

test "blind spots agree with all the simple paths" (seed: Int) {
  var rng = random.new(seed)
  survey = random_survey(edit rng)
  endpoints = random_endpoints(survey.graph, edit rng)
  allowed = all_routes.simple_paths(survey.graph, endpoints)
  expect_blind_spots(survey, Permitted.simple_paths_between(survey.graph, endpoints), allowed)
}
