// Times one shortest route for each pair of a fat tree's 350 racks, in no special order.

import random
import ./support/networks { arranged, edges_with_values, fat_tree, record_and_correct, true_total }

fn main() {
  var rng = random.new(1)
  (graph, in_order) = fat_tree(350, 14, edit rng)
  routes = arranged(in_order, :shuffled, edit rng)
  var survey = record_and_correct(graph, routes, "fat tree, shuffled")
  if edges_with_values(survey).size != 9_800 { panic("an edge has no value") }

  survey.record(routes[0], true_total(routes[0]) + 1) catch found {
    if "{found}" != "m0 - m61075 should be 0, but is -1" { panic("the refusal is wrong") }
    return
  }

  panic("a wrong total was accepted")
}
