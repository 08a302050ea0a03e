// Running sums modulo a prime, by position, which are taken out from the highest position down.

import ./modular { Modulus }

pub data Entry { at: Size, amount: u64 }

// This is the solver's inner loop. A Map would be several times slower, and a plain list would cost
// even the smallest question time for every edge. So room is made for 64 positions at a time.
pub type Sums {
  modulus: Modulus,
  pages: List<Page>,
  amounts: List<u64> = [],
  top: Size = 0,  // No later page has a mark.
}

// `marks` has a bit for each position that may hold a sum. `end` is where the page ends in
// `amounts`, or 0 if it has no room yet.
data Page { marks: u64 = 0, end: Size = 0 }

pub fn Sums.new(size: Size, modulus: Modulus) -> Sums {
  Sums { modulus, pages: List.filled(size / 64 + 1, Page {}) }
}

pub inline fn Sums.add(edit self, at: Size, amount: u64) {
  edit page = @pages[at / 64]
  if page.end == 0 {
    @amounts.grow_by(64, 0)
    page.end = @amounts.size
  }

  page.marks |= u64(1) << (at % 64)
  edit sum = @amounts[page.end - 64 + at % 64]
  sum = @modulus.add(sum, amount)
  @top = max(@top, at / 64)
}

pub fn Sums.subtract(edit self, entries: [Entry], times: u64) {
  factor = @modulus.factor(@modulus.negate(times))
  for entry in entries { @add(entry.at, factor.times(entry.amount)) }
}

// Removes and returns the highest sum that isn't 0.
pub fn Sums.pop(edit self) -> Entry? {
  loop {
    edit page = @pages[@top]
    if page.marks == 0 {
      @top = try Size.of(@top - 1)
      continue
    }

    bit = page.marks.bit_width() - 1
    page.marks ^= u64(1) << bit
    amount = replace(edit @amounts[page.end - 64 + bit], 0)
    if amount != 0 { return Entry { at: @top * 64 + bit, amount } }
  }
}
