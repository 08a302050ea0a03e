// Writes a route as a combination of independent ones. It only proposes the weights, and its
// callers check them.
//
// Keeping a combination for every edge would take millions of numbers. So this keeps the routes'
// triangular factors, modulo a prime, and solves for a combination when it's asked for one.

import big { Integer }
import ./evidence { Term }
import ./modular { Fractions, Modulus }
import ./order { Order }
import ./sums { Entry, Sums }
import ./vector { Vector }

// Says that the terms' routes add up to `divisor` times some route. They're in order of number.
pub data Expansion { terms: List<Term>, divisor: Integer }

data Source { route: List<Size>, measurement: Size }

// A source's route, less the multiples of earlier rows in `used`, and times `inverse`. That leaves
// 1 at the row's own place, and `rest` at lower places.
data Row { source: Size, used: List<Entry>, inverse: u64, rest: List<Entry> }

pub type Solver {
  modulus: Modulus = Modulus.first(),
  order: Order,
  sources: List<Source> = [],
  rows: List<Row> = [],
  row_at: List<Size?> = [],  // For each place, the row that starts there.
  budget: Int,               // The work that new rows may take before it pays to start again.
}

pub fn Solver.new(edge_count: Size) -> Solver {
  Solver { order: Order.new(edge_count), budget: edge_count }
}

// The route must be no combination of the earlier ones, and have a higher number than they do.
pub fn Solver.add(edit self, route: [Size], measurement: Size) {
  @sources.push(Source { route: copy route, measurement })
  @order.see(route)
  work = @add_row(@sources.size - 1) else return @start_again()
  @budget += 16 * route.size - work
  if @budget < 0 { @start_again() }
}

// Makes all the rows afresh, in an order that suits them.
fn Solver.start_again(edit self) {
  schedule = order.schedule(@sources.map(source => source.route[..]), @order.places.size)
  (@order, @budget) = (schedule.order, 4 * schedule.work)
  loop {
    (@rows, @row_at) = ([], [])
    if schedule.sequence.all(source => @add_row(source) is not none) { return }

    // Routes that are independent can still cancel out modulo a few primes.
    @modulus = @modulus.next()
  }
}

// Returns roughly the work that this took, or none if the route cancels out.
fn Solver.add_row(edit self, source: Size) -> Int? {
  @row_at.grow_to(@order.edges.size, none)
  var sums = @sums_for(@sources[source].route), used = List<Entry>(), rest = List<Entry>()
  lead = try @reduce(edit sums, edit used)
  inverse = try @modulus.inverse(lead.amount)
  while sums.pop() is some(entry) {
    rest.push(Entry { at: entry.at, amount: @modulus.multiply(entry.amount, inverse) })
  }

  // What's stored counts for more, since later work goes over it again.
  work = used.sum(entry => @rows[entry.at].rest.size) + 8 * (used.size + rest.size)
  @row_at[lead.at] = @rows.size
  @rows.push(Row { source, used, inverse, rest })
  work
}

fn Solver.sums_for(self, route: [Size]) -> Sums {
  var sums = Sums.new(@row_at.size, @modulus)
  for edge in route { sums.add(@order.place(edge), 1) }
  sums
}

// Subtracts rows, and lists them in `used`, until nothing is left or no row starts at the highest
// place that is. Takes out and returns that entry.
fn Solver.reduce(self, edit sums: Sums, edit used: List<Entry>) -> Entry? {
  loop {
    lead = try sums.pop()
    row = @row_at[lead.at] else return lead
    used.push(Entry { at: row, amount: lead.amount })
    sums.subtract(@rows[row].rest, lead.amount)
  }
}

// Returns the sources' weights, in order, that make these sums modulo the prime.
fn Solver.solve(self, take sums: Sums) -> List<Entry>? {
  var used = List<Entry>(), weights = List<Entry>()
  if @reduce(edit sums, edit used) is not none { return none }

  // The sums are empty now. From here on, their positions are those of rows, and not places.
  for entry in used { sums.add(entry.at, entry.amount) }
  while sums.pop() is some(entry) {
    row = @rows[entry.at]
    weight = @modulus.multiply(entry.amount, row.inverse)
    weights.push(Entry { at: row.source, amount: weight })
    sums.subtract(row.used, weight)
  }

  weights.sort_by_int(entry => entry.at)
  weights
}

// Writes a route as a combination of those that were added, in lowest terms, if it is one. They're
// independent, so there's no other.
//
// The fractions that are found have less than half the bits of their modulus. So an edge's weighted
// count is too small to be any multiple of that but 0, and they're exact.
pub fn Solver.expand(self, route: [Size]) -> Expansion? {
  if not @order.has_seen(route) { return none }
  digits = try @solve(@sums_for(route))
  weights = @modulus.fractions_of(digits.map(it => it.amount)) else return @lift(route, digits)
  @expansion(digits.map(it => it.at), weights)
}

// Finds weights that are too large for one word, by Dixon's method. Each round solves for what the
// last one left over, which gives the weights one more digit in the base of the prime.
fn Solver.lift(self, route: [Size], take digits: List<Entry>) -> Expansion? {
  prime = Int(@modulus.prime)
  var left_over = Map<Size, i128>(), weights = Vector.zero(), power = Integer.from_int(1)
  for edge in route { left_over.get_or_insert(edge, 0) += 1 }
  loop {
    for digit in digits {
      weights.add(digit.at, power.mul_int(Int(digit.amount)))
      for edge in @sources[digit.at].route { left_over.get_or_insert(edge, 0) -= digit.amount }
    }

    power = power.mul_int(prime)
    if modular.fractions_of(weights.entries.values(), power) is some(found) {
      return @expansion(weights.entries.keys(), found)
    }

    var sums = Sums.new(@row_at.size, @modulus)
    for edge, edit count in left_over {
      count /= prime
      sums.add(@order.place(edge), u64(Int(count).floor_mod(prime)))
    }

    digits = try @solve(sums)
  }
}

fn Solver.expansion(self, sources: [Size], take weights: Fractions) -> Expansion {
  var terms = List<Term>()
  for at, weight in take weights.numerators {
    terms.push(Term { measurement: @sources[sources[at]].measurement, weight })
  }

  if not sources.is_sorted() { terms.sort_by_int(term => term.measurement) }
  Expansion { terms, divisor: weights.denominator }
}
