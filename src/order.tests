import random

type SmallEdge = Int where 0 <= it < 8

test "an edge gets the next place when it's first seen, and keeps it" {
  var order = Order.new(4)
  order.see([2, 0, 2])
  expect order.has_seen([0, 2]) and not order.has_seen([0, 1])
  order.see([0, 3])
  expect order.edges == [2, 0, 3] and order.place(3) == 2
}

test "a schedule has every route once, and places just their edges" (drawn: List<List<SmallEdge>>) {
  routes = drawn.map(route => route.map(edge => Size(edge)))
  found = schedule(routes.map(route => route[..]), 8)
  expect found.sequence.sorted() == List.filled_by(routes.size, it => Size(it))
  expect Set.of(found.order.edges) == Set.of(routes.flat_map(route => route))
}

test "routes that can each be given an edge of their own need no elimination" (seed: Int) {
  var rng = random.new(seed)
  var routes = List.filled_by(30, own => {
    List.filled_by(4, at => Size(if at == 0 { own } else { rng.below(own + 1) }))
  })

  rng.shuffle(edit routes)
  found = schedule(routes.map(route => route[..]), 30)
  leads = routes.map(route => route.map(edge => found.order.place(edge)).max())
  expect Set.of(leads).size == 30 and found.work == 30 + 30 * 4
}
