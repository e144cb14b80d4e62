// An exact fraction of a parcel, such as 1/3. Nothing here rounds.
import big { Nat }
import ./fraction { Fraction }

// The most digits that a numerator or a denominator may have. It's a quota, which keeps a request's
// arithmetic short.
pub const max_digits = 300

// More than nothing, and at most the whole.
pub type Share { pub readonly numerator: Nat, pub readonly denominator: Nat }
  where not @numerator.is_zero() and @numerator.compare(@denominator) <= 0

pub Share is Equal

// Returns the fraction in its lowest terms, or none if it's zero or more than one.
pub fn Share.of(numerator: Nat, denominator: Nat) -> Share? {
  claim (result is not none) == (0 < numerator.value() <= denominator.value())
  claim if result is some(share) { share.equals(numerator.value(), denominator.value()) }

  if numerator.is_zero() or numerator.compare(denominator) > 0 { return none }
  factor = numerator.gcd(denominator)
  Share {
    numerator: divide_exactly(numerator, factor),
    denominator: divide_exactly(denominator, factor),
  }
}

pub spec fn Share.exact(self) -> Fraction {
  Fraction { above: @numerator.value(), below: @denominator.value() }
}

pub spec fn Share.equals(self, numerator: Int, denominator: Int) -> Bool {
  @numerator.value() * denominator == numerator * @denominator.value()
}

// This is for dividing by a common factor. It tests the remainder, since `gcd` isn't proved.
pub fn divide_exactly(number: Nat, factor: Nat) -> Nat {
  claim factor.value() > 0 and result.value() * factor.value() == number.value()

  division = number.div_rem(factor) else panic("a common factor isn't zero")
  if not division.remainder.is_zero() { panic("a common factor leaves no remainder") }
  division.quotient
}

pub Share is Shown {
  fn text(self) -> Text { "{@numerator}/{@denominator}" }
}

pub Share is FromText {
  misfit = "must be a fraction above 0 and at most 1, such as \"1/3\""

  fn read(text: Str) -> Share? {
    (above, below) = text.cut('/')
    numerator = try Nat.parse_decimal(above, max_digits)
    denominator = try Nat.parse_decimal(below else "1", max_digits)
    Share.of(numerator, denominator)
  }
}
