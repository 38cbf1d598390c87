// Exact arithmetic for the tests.

import big { Integer }
import /src/tables { Rate }
import /src/valuation { Francs }

// The denominator is positive. A fraction isn't reduced, so `==` doesn't compare values.
pub type Fraction { numerator: Integer, denominator: Integer }

pub fn Fraction.new(numerator: Int, denominator: Int = 1) -> Fraction {
  Fraction { numerator: Integer.from_int(numerator), denominator: Integer.from_int(denominator) }
}

pub fn Fraction.of_rate(rate: Rate) -> Fraction { Fraction(rate.units, 1_000_000_000_000) }

pub fn Fraction.of_francs(francs: Francs) -> Fraction { Fraction(francs.units, 100) }

pub fn Fraction.plus(self, other: Fraction) -> Fraction {
  // Of two powers of ten, one divides the other, which keeps long sums of decimals small.
  if @denominator.compare(other.denominator) < 0 { return other.plus(self) }
  division = @denominator.div_rem_floor(other.denominator) else panic("a zero denominator")
  if division.remainder.is_zero() {
    return Fraction { ..self, numerator: @numerator.add(other.numerator.mul(division.quotient)) }
  }

  Fraction {
    numerator: @numerator.mul(other.denominator).add(other.numerator.mul(@denominator)),
    denominator: @denominator.mul(other.denominator),
  }
}

pub fn Fraction.minus(self, other: Fraction) -> Fraction {
  @plus(Fraction { ..other, numerator: other.numerator.neg() })
}

pub fn Fraction.times(self, other: Fraction) -> Fraction {
  Fraction {
    numerator: @numerator.mul(other.numerator),
    denominator: @denominator.mul(other.denominator),
  }
}

pub fn Fraction.over(self, divisor: Fraction) -> Fraction {
  require divisor.is_positive()

  @times(Fraction { numerator: divisor.denominator, denominator: divisor.numerator })
}

pub fn Fraction.is_positive(self) -> Bool { @numerator.sign() > 0 }

pub fn Fraction.is_below(self, other: Fraction) -> Bool { other.minus(self).is_positive() }

// Returns none if the whole number doesn't fit.
pub fn Fraction.to_int(self, rounding: Round) -> Int? {
  (try @numerator.div_rounded(@denominator, rounding)).to_int()
}
