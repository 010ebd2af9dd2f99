// Exact fractions, so that no speed is ever rounded.

pub type Positive = Int where it > 0
pub type Fraction { pub readonly top: Int, pub readonly bottom: Positive }

pub fn Fraction.whole(number: Int) -> Fraction { Fraction { top: number, bottom: 1 } }

// Whether `after` is exactly `before` × top / bottom.
pub spec fn is_scaled(before: Fraction, top: Int, bottom: Int, after: Fraction) -> Bool {
  after.top * before.bottom * bottom == before.top * top * after.bottom
}

pub spec fn is_same(a: Fraction, b: Fraction) -> Bool { a.top * b.bottom == b.top * a.bottom }

// Multiplies by top / bottom, and gives the result in lowest terms.
pub fn Fraction.scaled(self, top: Int, bottom: Positive) -> Fraction {
  claim is_scaled(self, top, bottom, result)

  above = @top * top
  below = @bottom * bottom
  common = above.gcd(below)
  Fraction { top: above / common, bottom: below / common }
}

pub fn Fraction.equals(self, other: Fraction) -> Bool {
  claim result == is_same(self, other)

  @top * other.bottom == other.top * @bottom
}

pub fn Fraction.abs(self) -> Fraction { Fraction { top: @top.abs(), bottom: @bottom } }

pub Fraction is Shown {
  fn text(self) -> Text {
    if @bottom == 1 { "{@top}" } else { "{@top}/{@bottom}" }
  }
}

pub type Notation = fractions | decimals
type TwoPlaces = Decimal(2)

// A number such as 125/3 stays a fraction in either notation. If it were rounded, a key would give
// an answer that the marking calls wrong.
pub fn Fraction.written(self, notation: Notation) -> Text {
  if notation is :decimals and @exact_decimal() is some(number) {
    return number.text().without_trailing_zeros()
  }

  "{self}"
}

fn Fraction.exact_decimal(self) -> TwoPlaces? {
  // Nothing is rounded, and there's a decimal whenever two places are enough.
  claim if result is some(number) { number.units * @bottom == 100 * @top }
  claim every hundredths: Int {
    if hundredths * @bottom == 100 * @top { result is not none }
  }

  if 100 * @top % @bottom != 0 { return none }
  TwoPlaces.units(100 * @top / @bottom)
}

expect "{Fraction.whole(60).scaled(12, 32)}" == "45/2"
expect "{Fraction.whole(60).scaled(-20, 30)}" == "-40"
expect "{Fraction.whole(0).scaled(7, 9)}" == "0"

test "scaling back restores the number" (start: i16, top: u8, bottom: u8) {
  there = Fraction.whole(start).scaled(Int(top) + 1, Int(bottom) + 1)
  expect there.scaled(Int(bottom) + 1, Int(top) + 1) == Fraction.whole(start)
}
