fn Row.shown(self) -> (List<(Size, Int?)>, Int?) {
  (@edges.entries.map((edge, it) => (edge, it.to_int())).sorted_by(it => it.0), @total.to_int())
}

test "a row is only multiplied if the other's pivot doesn't divide its own" {
  var row = Row.of([0, 0, 1], 7)
  expect row.eliminate(Row.of([0, 0, 2], 3), 0) is none
  expect row.shown() == ([(1, 1), (2, -1)], 4)
  expect row.eliminate(Row.of([1, 1, 1, 3], 2), 1)?.to_int() == 3
  expect row.shown() == ([(2, -3), (3, -1)], 10)
}

test "a row is put in lowest terms, total and all" {
  (total, factor) = each((6, 2), (7, 1))
  var row = Row.of([0, 0, 1, 1, 1, 1], total)
  row.multiply(Integer.from_int(-5))
  row.normalize(0)
  expect row.shown() == ([(0, 2 / factor), (1, 4 / factor)], total / factor)
}
