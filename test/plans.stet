// Times two plans on backbones of 10,000 links: one for 200 pairs, and one for round trips.

import pathtotals { Survey }
import random
import ./support/networks {
  Sequence, arranged, backbone, check_time, edges_with_values, edges_without_ranges, measured,
  random_pairs, record_and_correct, round_trips,
}

fn time_pairs() {
  var rng = random.new(1)
  graph = backbone(5_000, 10_000, edit rng)
  permitted = random_pairs(graph, 200, edit rng)
  plan = Survey.new(graph).plan(permitted)
  measurements = measured(plan + plan + plan, 100, edit rng)

  start = Clock.monotonic()
  survey = Survey.of(graph, measurements)
  open = edges_without_ranges(survey)
  check_time(start, "200 pairs: recording three times over with noise, and every edge's range")
  if open != survey.blind_spots(permitted).never_pinned { panic("the wrong edges have ranges") }

  _ = record_and_correct(graph, plan, "200 pairs")
}

fn time_round_trips() {
  var rng = random.new(1), pinned = Set<List<Int>>()
  graph = backbone(6_700, 10_000, edit rng)
  plan = Survey.new(graph).plan(round_trips(graph, 20, edit rng))
  for sequence in Sequence.all {
    routes = arranged(plan, sequence, edit rng)
    pinned.add(edges_with_values(record_and_correct(graph, routes, "round trips, {sequence.name}")))
  }

  if pinned.size != 1 { panic("the order changed which edges have values") }
}

fn main() {
  time_round_trips()
  time_pairs()
}
