// Draws networks of about 10,000 edges, and times surveys of them in every sequence. However its
// measurements arrive, a survey has to be quick and give the same answers. The argument is a seed.

import pathtotals { Graph, Permitted, Survey }
import random
import ./support/networks {
  Sequence, arranged, backbone, check_time, edges_with_values, edges_without_ranges, fat_tree,
  measured, random_pairs, record_and_correct, round_trips, true_total,
}

fn time_plan(graph: Graph, permitted: Permitted, name: Str, edit rng: random.Rng) {
  plan = Survey.new(graph).plan(permitted)
  never_pinned = Survey.new(graph).blind_spots(permitted).never_pinned
  thrice = plan + plan + plan
  for sequence in Sequence.all {
    step = "{name} of {graph.nodes.size} nodes, {sequence.name}"
    survey = record_and_correct(graph, arranged(plan, sequence, edit rng), step)
    if edges_with_values(survey).size + never_pinned.size != graph.edges.size {
      panic("the wrong edges have values")
    }

    measurements = measured(arranged(thrice, sequence, edit rng), 100, edit rng)
    start = Clock.monotonic()
    open = edges_without_ranges(Survey.of(copy graph, measurements))
    check_time(start, "{step}: three times over with noise, and every edge's range")
    if open != never_pinned { panic("the wrong edges have ranges") }
  }
}

fn time_fat_tree(edit rng: random.Rng) {
  width = 10 + rng.below(11)
  (graph, in_order) = fat_tree(5_000 / (width * width) * width, width, edit rng)
  for sequence in Sequence.all {
    step = "fat tree of width {width}, {sequence.name}"
    routes = arranged(in_order, sequence, edit rng)
    var survey = record_and_correct(graph, routes, step)

    // The other routes bear each total out, so only a correction with a tolerance can change one.
    start = Clock.monotonic()
    survey.correct(0, true_total(routes[0]) + 5, tolerance: 10)
    check_time(start, "{step}: a correction with a tolerance")
  }
}

fn main() {
  var rng = random.new(Env.args().first()?.to_int() else 1)
  for_pairs = backbone(3_300 + rng.below(3_400), 10_000, edit rng)
  time_plan(for_pairs, random_pairs(for_pairs, 10 + rng.below(30), edit rng), "pairs", edit rng)
  for_trips = backbone(3_300 + rng.below(3_400), 10_000, edit rng)
  time_plan(for_trips, round_trips(for_trips, 5 + rng.below(30), edit rng), "round trips", edit rng)
  time_fat_tree(edit rng)
}
