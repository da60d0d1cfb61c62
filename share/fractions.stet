// Exact fractions, in which claims can state a score. Each function expects `below` to be positive.

pub spec data Fraction { above: Int, below: Int }

pub spec fn Fraction.inverse(self) -> Fraction { Fraction { above: @below, below: @above } }

pub spec fn Fraction.minus(self, other: Fraction) -> Fraction {
  Fraction { above: @above * other.below - other.above * @below, below: @below * other.below }
}

pub spec fn Fraction.exceeds(self, other: Fraction) -> Bool {
  @above * other.below > other.above * @below
}

pub spec fn Fraction.is_multiple_of(self, other: Fraction) -> Bool {
  (@above * other.below).floor_mod(other.above * @below) == 0
}
