test "sums come out from the highest down, without those that cancel" (added: List<(u8, Bool)>) {
  modulus = Modulus.first()
  var sums = Sums.new(256, modulus), expected = List.filled(256, 0)
  for (at, is_added) in added {
    if is_added { sums.add(at, 6) } else { sums.subtract([Entry { at, amount: 2 }], 3) }
    expected[at] += if is_added { 6 } else { -6 }
  }

  for at, sum in reverse expected {
    if sum != 0 {
      expect sums.pop() == Entry { at, amount: u64(sum.floor_mod(Int(modulus.prime))) }
    }
  }

  expect sums.pop() is none
}
