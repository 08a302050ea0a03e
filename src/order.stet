// The order in which elimination takes the edges. It never changes an answer, but it decides
// whether rows stay about as short as the routes, or fill up with thousands of edges.

import splitmix
import ./modular { Modulus }

// Each edge that's been seen has a place, and elimination takes the highest place first. So a route
// with an edge that's never been seen needs no work at all.
pub type Order { pub readonly places: List<Size?>, pub readonly edges: List<Size> }
  claim every place, edge in @edges { edge < @places.size and @places[edge] == place }
  claim every edge, listed in @places {
    if listed is some(place) { place < @edges.size and @edges[place] == edge }
  }

pub fn Order.new(edge_count: Size) -> Order {
  Order { places: List.filled(edge_count, none), edges: [] }
}

pub fn Order.has_seen(self, route: [Size]) -> Bool { route.all(edge => @places[edge] is not none) }

pub fn Order.place(self, edge: Size) -> Size { @places[edge] else panic("the edge has been seen") }

// Gives the next places to those of these edges that have none.
pub fn Order.see(edit self, route: [Size]) {
  claim @places.size == old @places.size
  claim @edges.size >= old @edges.size and @edges[..old @edges.size] == old @edges

  for edge in route {
    if @places[edge] is not none { continue }
    @places[edge] = @edges.size
    @edges.push(edge)
  }
}

// How to eliminate some routes: `sequence` lists their positions, in the turn to add them in.
// `work` is roughly how many entries that takes.
pub data Schedule { order: Order, sequence: List<Size>, work: Int }

// Chooses an order that keeps rows short, by a trial run modulo a prime. Each step takes the edge
// that the fewest remaining rows have, and clears it with the shortest of those.
pub fn schedule(routes: [[Size]], edge_count: Size) -> Schedule {
  claim is_permutation(result.sequence, range_list(0, routes.size))

  var trial = Trial.of(routes, edge_count), choices = Heap<Choice>()
  for edge, holders in trial.holders {
    if not holders.is_empty() { choices.push(trial.choice(edge), is_better) }
  }

  var taken = List<Size>(), turns = List.filled(routes.size, routes.size)
  while choices.pop(is_better) is some(choice) {
    if choice != trial.choice(choice.edge) { continue }  // Its holders have changed since.
    (number, edges) = trial.clear(choice.edge)
    turns[number] = taken.size
    taken.push(choice.edge)
    for edge in edges {
      if not trial.holders[edge].is_empty() {
        choices.push(trial.choice(edge), is_better)
      } else if edge != choice.edge {
        // No row is left for this edge, so the sooner a new route meets it, the sooner that's done.
        taken.push(edge)
      }
    }
  }

  var order = Order.new(edge_count)
  order.see(taken.reversed())
  sequence = List.filled_by(routes.size, it => Size(it)).sorted_by(it => turns[it])
  Schedule { order, sequence, work: trial.work }
}

// Ties are scrambled, or routes that arrive in the edges' order could each undo the last schedule.
data Choice { holder_count: Size, tie: u32, edge: Size }

fn is_better(a: Choice, b: Choice) -> Bool { (a.holder_count, a.tie) < (b.holder_count, b.tie) }

// The rows that remain, and for each edge, those that have it.
type Trial { rows: List<Map<Size, u64>>, holders: List<Set<Size>>, work: Int }

fn Trial.of(routes: [[Size]], edge_count: Size) -> Trial {
  var trial = Trial { rows: [], holders: List.filled(edge_count, Set<Size>()), work: edge_count }
  for number, route in routes {
    trial.rows.push(Map())
    for edge in route { trial.add(number, edge, 1) }
  }

  trial
}

fn Trial.choice(self, edge: Size) -> Choice {
  Choice { holder_count: @holders[edge].size, tie: u32.wrap(splitmix.mix(u64(edge))), edge }
}

// Takes out the shortest row that has this edge, and clears the edge from the others. Returns that
// row's number and its edges.
fn Trial.clear(edit self, pivot: Size) -> (Size, List<Size>) {
  modulus = Modulus.first()
  shortest = @holders[pivot].keys().min_by(it => @rows[it].size) else panic("a row has the edge")
  row = replace(edit @rows[shortest], Map())
  for edge, _ in row { @holders[edge].swap_remove(shortest) }

  inverse = modulus.inverse(row[pivot]) else panic("the modulus is prime")
  for number in @holders[pivot].keys() {
    factor = modulus.factor(modulus.negate(modulus.multiply(@rows[number][pivot], inverse)))
    for edge, entry in row { @add(number, edge, factor.times(entry)) }
  }

  (shortest, row.keys())
}

fn Trial.add(edit self, number: Size, edge: Size, amount: u64) {
  @work += 1
  edit entry = @rows[number].get_or_insert(edge, 0)
  if entry == 0 { @holders[edge].add(number) }
  entry = Modulus.first().add(entry, amount)
  if entry == 0 {
    @rows[number].swap_remove(edge)
    @holders[edge].swap_remove(number)
  }
}
