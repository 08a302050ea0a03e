// Exact row reduction of routes, one at a time. A route is a vector that counts how often it
// crosses each edge. Which routes follow from which doesn't depend on their totals, so a caller
// that only wants to know that can leave them all 0.

part proofs/basis

import big { Integer }
import bitset { BitSet }
import ./fraction { divide_exactly, gcd, is_one }
import ./order { Order, Schedule }
import ./row { Row }
import ./values { Values, crossings, mix, unit }
import ./vector { Vector, dot_mix, dot_single, dot_unit }

// A route that was added, and was no combination of the earlier ones.
data Source { route: List<Size>, total: Int }

// The routes so far, in row echelon form. A row's pivot is its edge with the highest place, and an
// edge that isn't a pivot is called free.
//
// A row is stale if it has another row's pivot. Clearing every pivot from every row would make
// questions quickest, but in an unlucky order it fills the rows with millions of entries. So that's
// only done where it's cheap, or where questions have already wasted as much time as it takes.
pub type Basis {
  order: Order,
  rows: List<Row?>,  // For each place, the row whose pivot is there.
  sources: List<Source> = [],
  budget: Int = 0,    // The work that new rows may take before it pays to start again.
  wasted: Int = 0,    // The work that stale rows have caused, less what's been spent on them.
  tidy_at: Size = 0,  // The number of sources at which to tidy all the rows.
}
  claim is_echelon(@rows, @order)
  claim every values: Values {
    every is_shift: Bool {
      all_hold(@rows, values, is_shift) == all_fit(@sources, values, is_shift)
    }
  }

spec fn is_echelon(rows: [Row?], order: Order) -> Bool {
  rows.size == order.edges.size and every place, listed in rows {
    if listed is some(row) { leads_at(row.edges, place, order) }
  }
}

// The vector has the edge at this place, and all its others have lower ones.
spec fn leads_at(edges: Vector, place: Int, order: Order) -> Bool {
  0 <= place < order.edges.size and edges.at(order.edges[place]) != 0 and every edge: Size {
    if edges.at(edge) != 0 {
      edge < order.places.size and order.places[edge] is some(own) and own <= place
    }
  }
}

spec fn all_hold(rows: [Row?], values: Values, is_shift: Bool) -> Bool {
  every listed in rows {
    if listed is some(row) { row.holds(values, is_shift) }
  }
}

spec fn all_fit(sources: [Source], values: Values, is_shift: Bool) -> Bool {
  every source in sources {
    values.along(source.route) == values.sum_for(source.total, is_shift)
  }
}

// Whether the values fit each route for which `add` returned true. The claims of `new` and `add`
// show that it means this, so callers needn't think about rows.
pub spec fn Basis.fits(self, values: Values, is_shift: Bool) -> Bool {
  opaque
  all_hold(@rows, values, is_shift)
}

pub spec fn Basis.is_solved_by(self, values: Values) -> Bool { @fits(values, is_shift: false) }

// Whether this shift adds up to 0 along every route that was added.
pub spec fn Basis.allows(self, shift: Values) -> Bool { @fits(shift, is_shift: true) }

// Whether this route's total can change while those of the added routes stay the same.
pub spec fn Basis.leaves_open(self, route: [Size]) -> Bool {
  any shift: Values { @allows(shift) and shift.along(route) != 0 }
}

pub spec fn Basis.says_the_same_as(self, other: Basis) -> Bool {
  every values: Values {
    every is_shift: Bool { @fits(values, is_shift) == other.fits(values, is_shift) }
  }
}

// What's left of a row once others have been subtracted from it, and the places of the stale ones
// among those, from the highest down.
pub type Reduction { row: Row, work: Int = 0, stale: List<Size> = [] }

// Whether the route is no combination of those that were added.
pub fn Reduction.is_open(self) -> Bool { not @row.edges.is_zero() }

// Whether the route is such a combination, and its total is the one that follows from theirs.
pub fn Reduction.agrees(self) -> Bool { @row.edges.is_zero() and @row.total.is_zero() }

pub spec fn Basis.reduces(self, route: [Size], total: Int, found: Reduction) -> Bool {
  found.is_open() == @leaves_open(route) and every values: Values {
    every is_shift: Bool {
      if @fits(values, is_shift) {
        found.row.holds(values, is_shift)
          == (values.along(route) == values.sum_for(total, is_shift))
      }
    }
  }
}

pub fn Basis.new(edge_count: Size) -> Basis {
  claim every values: Values {
    every is_shift: Bool { result.fits(values, is_shift) }
  }

  Basis { order: Order.new(edge_count), rows: [], budget: edge_count }
}

// Returns a copy that's quicker to ask many questions of.
pub fn Basis.tidied(self) -> Basis {
  claim result.says_the_same_as(self)

  var result = copy self
  result.tidy()
  result
}

// Whether this route is a combination of those that were added.
pub fn Basis.spans(self, route: [Size]) -> Bool {
  claim result == not @leaves_open(route)

  not @reduce(route, 0).is_open()
}

// Leaves out edges that are pinned down by themselves. What's left adds the same information as the
// whole route, and is often far quicker to reduce.
pub fn Basis.without_pinned(self, route: [Size]) -> List<Size> {
  claim every shift: Values {
    if @allows(shift) { shift.along(result) == shift.along(route) }
  }

  var rest = List<Size>()
  for edge in route {
    if not @is_pinned(edge) { rest.push(edge) }
  }

  rest
}

// This misses an edge whose row is stale.
fn Basis.is_pinned(self, edge: Size) -> Bool {
  claim every shift: Values {
    if result and @allows(shift) { shift.at(edge) == 0 }
  } by {
    if result and @order.places[edge] is some(place) and @rows[place] is some(row) {
      dot_single(row.edges, edge, shift)
    }
  }

  @order.places[edge] is some(place) and @rows[place] is some(row) and row.length() == 1
}

// Subtracts rows from a route, until it has no edges left, or the highest of them is free.
pub fn Basis.reduce(self, route: [Size], total: Int) -> Reduction {
  claim @reduces(route, total, result)
  claim every values: Values {
    if result.agrees() and @is_solved_by(values) {
      values.along(route) == total * values.denominator
    }
  }

  var found = Reduction { row: Row.of(route, total) }
  if route.first_where(edge => @order.places[edge] is none) is some(unseen) {
    proof unseen_edge_is_open(self, route, unseen)
    return found
  }

  @eliminate(edit found, @rows.size, :to_a_free_edge)
  if @lead_of(found.row) is some(lead) {
    if @rows[lead] is not none { panic("elimination stops at a free edge") }
    proof free_lead_is_open(self, found.row.edges, lead)
  }

  found
}

// How far to go: to the first free edge, or past those until this much work has been done.
type Extent = to_a_free_edge | within(Int)

// Clears the pivots that have places below `end`, from the highest down.
fn Basis.eliminate(self, edit found: Reduction, end: Size, extent: Extent) {
  proved require end <= @rows.size
  claim every values: Values {
    every is_shift: Bool {
      if all_hold(@rows[..end], values, is_shift) {
        found.row.holds(values, is_shift) == (old found).row.holds(values, is_shift)
      }
    }
  }

  var places = BitSet.new(), added_bits = 0
  for edge, _ in found.row.edges.entries { places.add(@order.place(edge)) }
  while places.last() is some(place) {
    invariant every values: Values {
      every is_shift: Bool {
        if all_hold(@rows[..end], values, is_shift) {
          found.row.holds(values, is_shift) == (old found).row.holds(values, is_shift)
        }
      }
    }

    places.remove(place)
    pivot = @order.edges[place]
    if place >= end or not found.row.edges.entries.has(pivot) { continue }
    match extent {
      :to_a_free_edge => if @rows[place] is none { return }
      :within(max_work) => if found.work > max_work { return }
    }

    other = @rows[place] else continue
    words = found.row.edges.entries[pivot].magnitude.limbs.size
    found.work += words * other.length()
    if found.row.eliminate(other, pivot) is some(factor) {
      found.work += words * found.row.length()
      added_bits += factor.magnitude.bit_length()
    }

    // Looking for a common factor takes a pass over the row, so it waits for a couple of words.
    if added_bits > 128 {
      found.row.normalize(pivot)
      added_bits = 0
    }

    if other.length() == 1 { continue }
    if @is_stale(other) { found.stale.push(place) }
    for edge, _ in other.edges.entries {
      if edge != pivot { places.add(@order.place(edge)) }
    }
  }
}

// The highest place among a row's edges.
fn Basis.lead_of(self, row: Row) -> Size? {
  claim (result is none) == row.edges.is_zero()
  claim if result is some(lead) { leads_at(row.edges, lead, @order) }

  row.edges.entries.map((edge, _) => @order.place(edge)).max()
}

fn Basis.is_stale(self, row: Row) -> Bool {
  row.edges.entries.count((edge, _) => @rows[@order.place(edge)] is not none) > 1
}

// Adds a route, and returns true, unless it's a combination of the earlier ones.
pub fn Basis.add(edit self, route: [Size]) -> ignorable Bool {
  claim result == (old self).leaves_open(route)
  claim every shift: Values {
    @allows(shift) == ((old self).allows(shift) and shift.along(route) == 0)
  }

  @add_reduced(route, 0, @reduce(route, 0))
}

// The same, for a route with a total, that `reduce` has just been asked about.
pub fn Basis.add_reduced(
  edit self,
  route: [Size],
  total: Int,
  take found: Reduction,
) -> ignorable Bool {
  proved require @reduces(route, total, found)
  claim result == (old self).leaves_open(route)
  claim every values: Values {
    every is_shift: Bool {
      @fits(values, is_shift)
        == ((old self).fits(values, is_shift)
          and (not result or values.along(route) == values.sum_for(total, is_shift)))
    }
  }

  if not found.is_open() {
    @refresh(found.stale, found.work)
    return false
  }

  @budget += 4 * route.size - found.work
  @push(Source { route: copy route, total }, found)
  if @budget < 0 { @start_again() }
  if @sources.size >= @tidy_at { @tidy() }
  true
}

fn Basis.push(edit self, take source: Source, take found: Reduction) {
  proved require @reduces(source.route, source.total, found)
  claim @sources == old @sources + [old source]

  @order.see(source.route)
  @rows.grow_to(@order.edges.size, none)
  lead = @lead_of(found.row) else panic("the route is new")
  if @rows[lead] is not none { panic("a new row's pivot is free") }
  var row = found.row
  row.normalize(@order.edges[lead])
  @rows[lead] = row
  @sources.push(source)
  @shorten(lead)
}

// Makes all the rows afresh, in an order that suits them.
fn Basis.start_again(edit self) {
  claim @says_the_same_as(old self)

  Schedule { order: suited, sequence, work } =
    order.schedule(@sources.map(source => source.route[..]), @order.places.size)
  rows = List<Row?>.filled(suited.edges.size, none)
  var fresh = Basis { order: suited, rows, budget: 4 * work }
  for done, at in sequence {
    invariant fresh.sources == sequence[..done].map(it => @sources[it])

    found = fresh.reduce(@sources[at].route, @sources[at].total)
    fresh.budget += found.work
    fresh.push(@sources[at], found)
  }

  self = fresh
}

// Shortens the rows from the lowest up, so that each can use those that have just been.
fn Basis.tidy(edit self) {
  claim @says_the_same_as(old self)

  for place in 0..@rows.size { @shorten(place) }

  @tidy_at = @sources.size + @sources.size / 8
}

// Clears the other pivots from a row, if that's quick and makes it no longer.
fn Basis.shorten(edit self, place: Size) {
  claim @sources == old @sources

  row = @rows[place] else return
  if @is_stale(row) {
    _ = @clear(place, max_work: 8 * row.length(), max_length: row.length())
  }
}

// Clears the other pivots from the stale rows that a question met, from the lowest up, for as long
// as the work that such questions have taken pays for it.
fn Basis.refresh(edit self, stale: [Size], work: Int) {
  claim @sources == old @sources

  if not stale.is_empty() { @wasted += work }
  for place in reverse stale {
    if @wasted <= 0 { return }
    spent = @clear(place, max_work: Int.max_value(), max_length: Size.max_items())
    @wasted -= spent
  }
}

// Clears the other pivots from the row at this place, within these limits or not at all, and
// returns the work that it took. Rows that were only partly cleared would have ever larger numbers.
fn Basis.clear(edit self, place: Size, max_work: Int, max_length: Size) -> Int {
  claim @sources == old @sources

  var found = Reduction { row: @rows[place] else panic("there's a row to clear") }
  @eliminate(edit found, place, :within(max_work))
  if found.work <= max_work and found.row.length() <= max_length {
    found.row.normalize(@order.edges[place])
    found.row.shrink_to_fit()
    if @lead_of(found.row) != place { panic("lower rows don't have this one's pivot") }
    @rows[place] = take found.row
  }

  found.work
}

// Returns an amount for each edge, such that every added route's amounts add up to 0. So adding
// them to one solution gives another. The free edges' amounts are in proportion to `choose`.
pub fn Basis.shift(self, choose: fn(Int) -> Int) -> List<Integer> {
  var amounts = List.filled_by(@order.places.size, edge => Integer.from_int(choose(edge)))
  for place, listed in @rows {
    row = listed else continue
    pivot = @order.edges[place]
    var sum = Integer.from_int(0)
    for edge, entry in row.edges.entries {
      if edge != pivot { sum = sum.sub(entry.mul(amounts[edge])) }
    }

    common = gcd(sum, row.edges.entries[pivot])
    scale = divide_exactly(row.edges.entries[pivot], common)
    if not is_one(scale) {
      for edit amount in amounts { amount = amount.mul(scale) }
    }

    amounts[pivot] = divide_exactly(sum, common)
  }

  amounts
}

// Returns a shift that changes this route's total, unless it's a combination of the added routes.
pub fn Basis.shift_that_changes(self, route: [Size]) -> List<Integer>? {
  claim (result is not none) == @leaves_open(route)

  rest = @reduce(route, 0).row.edges.entries.keys()
  free = try rest.max_by(edge => @order.places[edge] else Size.max_items())
  @shift(edge => if edge == free { 1 } else { 0 })
}
