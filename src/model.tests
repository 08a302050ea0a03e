// Slow, plain versions of the spec's ideas, which the tests compare the package with. They call
// none of its code.

import big { Integer }

// How many times a route crosses each edge.
pub fn counts(route: [Size], edge_count: Size) -> List<Int> {
  List.filled_by(edge_count, edge => route.count(crossed => crossed == edge))
}

// The rank of a matrix, by Bareiss's dense elimination.
pub fn rank(matrix: [List<Int>]) -> Int {
  var rows = matrix.map(row => row.map(n => Integer.from_int(n)))
  var found = 0, previous = Integer.from_int(1)
  for column in 0..(matrix.first()?.size else 0) {
    at = rows.find_where(row => not row[column].is_zero()) else continue
    top = rows.remove(at)
    rows = rows.map(row => List.filled_by(row.size, i => {
      crossed = row[i].mul(top[column]).sub(top[i].mul(row[column]))
      (crossed.div_rem_floor(previous) else panic("a pivot isn't 0")).quotient
    }))

    previous = top[column]
    found += 1
  }

  found
}

pub fn rank_of(routes: [List<Size>], edge_count: Size) -> Int {
  rank(routes.map(route => counts(route, edge_count)))
}

// Whether the totals of `routes` settle the total of `route`.
pub fn settles(routes: [List<Size>], route: [Size], edge_count: Size) -> Bool {
  var extended = copy routes
  extended.push(copy route)
  rank_of(extended, edge_count) == rank_of(routes, edge_count)
}

// Whether some values of the edges give each of these routes its total.
pub fn is_solvable(measured: [(List<Size>, Int)], edge_count: Size) -> Bool {
  with_totals = measured.map(((route, total)) => counts(route, edge_count) + [total])
  rank(with_totals) == rank_of(measured.map(it => it.0), edge_count)
}

// Dense elimination, a row at a time, for when there are too many rows to ask `rank` about each.
pub data Span { rows: List<List<Int>> = [] }

// Adds a row, and returns true, unless it's a combination of the earlier ones.
pub fn Span.add(edit self, take row: List<Int>) -> Bool {
  for earlier in @rows {
    pivot = earlier.find_where(n => n != 0) else panic("no row is all zeros")
    factor = row[pivot]
    if factor == 0 { continue }
    var common = 0
    for i in 0..row.size {
      row[i] = row[i] * earlier[pivot] - earlier[i] * factor
      common = common.gcd(row[i])
    }

    if common == 0 { return false }
    for edit n in row { n /= common }
  }

  if row.all(n => n == 0) { return false }
  @rows.push(row)
  true
}

// A measured route, whose total may be off by up to its tolerance.
pub data Reading { edges: List<Size>, total: Int, tolerance: Int }

// One reading gets a new total, and keeps its tolerance unless it's given another.
pub fn corrected(readings: [Reading], number: Size, total: Int, tolerance: Int?) -> List<Reading> {
  wrong = readings[number]
  right = Reading { edges: wrong.edges, total, tolerance: tolerance else wrong.tolerance }
  readings[..number] + [right] + readings[number + 1..]
}

// Values for the edges, over a positive denominator.
pub data Point { numerators: List<Int>, denominator: Int }

pub fn Point.along(self, route: [Size]) -> Int { route.sum(edge => @numerators[edge]) }

// Tries every way to put independent routes, as many as there can be, each at one end of its
// tolerance, and returns those that fit all the readings. There's one if there's any solution, and
// a total that's bounded is at its lowest and highest among them.
pub fn corners(readings: [Reading], edge_count: Size) -> List<Point> {
  var systems: List<List<List<Int>>> = [[]]
  full_rank = rank_of(readings.map(it => it.edges), edge_count)
  for at, reading in readings {
    row = counts(reading.edges, edge_count)
    ends = Set.of([reading.total - reading.tolerance, reading.total + reading.tolerance]).keys()
    systems += systems.flat_map(rows => ends.filter_map(end => with_equation(rows, row + [end])))
    systems.retain(rows => rows.size + readings.size - (at + 1) >= full_rank)
  }

  systems.map(rows => solve(rows, edge_count)).filter(point => readings.all(reading => {
    error = point.along(reading.edges) - reading.total * point.denominator
    error.abs() <= reading.tolerance * point.denominator
  }))
}

// Returns none if the equation's route is a combination of those in `rows`.
fn with_equation(rows: [List<Int>], equation: [Int]) -> List<List<Int>>? {
  var span = Span { rows: copy rows }
  if not span.add(copy equation) { return none }
  if span.rows[rows.size][..equation.size - 1].all(n => n == 0) { none } else { span.rows }
}

// Solves a Span's equations from the last to the first, with 0 for each edge that they leave free.
fn solve(rows: [List<Int>], edge_count: Size) -> Point {
  var point = Point { numerators: List.filled(edge_count, 0), denominator: 1 }
  for row in reverse rows {
    pivot = row.find_where(n => n != 0) else panic("no row is all zeros")
    var rest = row[edge_count] * point.denominator
    for edge, value in point.numerators { rest -= row[edge] * value }
    common = rest.gcd(row[pivot]) * row[pivot].sign()
    for edit value in point.numerators { value *= row[pivot] / common }
    point.denominator *= row[pivot] / common
    point.numerators[pivot] = rest / common
  }

  point
}
