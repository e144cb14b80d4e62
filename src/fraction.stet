// Fractions of any size and sign, for claims to add up shares with. None of this is built.

pub spec data Fraction { above: Int, below: Int } where below > 0

pub spec fn Fraction.zero() -> Fraction { Fraction { above: 0, below: 1 } }

// Whether they're the same number, in whatever terms.
pub spec fn Fraction.equals(self, other: Fraction) -> Bool {
  @above * other.below == other.above * @below
}

pub spec fn Fraction.plus(self, other: Fraction) -> Fraction {
  Fraction { above: @above * other.below + other.above * @below, below: @below * other.below }
}

// Itself if the condition holds, and otherwise zero.
pub spec fn Fraction.only_if(self, condition: Bool) -> Fraction {
  Fraction { above: if condition { @above } else { 0 }, below: @below }
}

pub spec fn Fraction.times(self, other: Fraction) -> Fraction {
  Fraction { above: @above * other.above, below: @below * other.below }
}

// It's zero unless the divisor is positive.
pub spec fn Fraction.over(self, divisor: Fraction) -> Fraction {
  if divisor.above <= 0 { return Fraction.zero() }
  Fraction { above: @above * divisor.below, below: @below * divisor.above }
}

pub spec fn Fraction.scaled(self, factor: Int) -> Fraction {
  Fraction { above: @above * factor, below: @below }
}
