// Floats that keep track of what rounding takes from them.
//
// A figure can be the result of thousands of products and sums. In plain floats, their errors add
// up to enough that half a centime can't be told from a figure that's below it.

import ./tables { Rate }

// Stands for `estimate + correction`. After n steps, a plain float can be off by n parts in 10^16,
// and this by about the square of that. That relies on no number being negative, so that nothing
// cancels.
//
// A product below `smallest` is the exception. Its estimate is raised to that, so that it isn't
// taken for zero, and its correction cancels the difference, which loses its digits.
pub type Precise { estimate: F64, correction: F64 = 0.0 }
  claim not @estimate < 0.0

// Much below this, a correction would be too small for a float.
const smallest = 1e-300

pub const zero = Precise { estimate: 0.0 }
pub const one = Precise { estimate: 1.0 }

pub fn Precise.of_rate(rate: Rate) -> Precise {
  proved require rate >= 0

  claim result.is_zero() == (rate == 0)

  Precise.ratio(rate.units, Rate(1).units)
}

pub fn Precise.ratio(numerator: i128, denominator: i128) -> Precise {
  require 0 <= numerator <= u64.max_value(), 0 < denominator <= u64.max_value()

  top = whole(u64(numerator))
  bottom = whole(u64(denominator))
  estimate = top.estimate / bottom.estimate
  remainder = bottom.estimate.mul_add(-estimate, top.estimate)
    + bottom.correction.mul_add(-estimate, top.correction)
  Precise { estimate, correction: remainder / bottom.estimate }
}

pub fn Precise.plus(self, other: Precise) -> Precise {
  claim result.is_zero() == (@is_zero() and other.is_zero())

  // This is Knuth's two-sum, in which `lost` is exact.
  estimate = @estimate + other.estimate
  added = estimate - @estimate
  lost = (@estimate - (estimate - added)) + (other.estimate - added)
  Precise { estimate, correction: lost + (@correction + other.correction) }
}

pub fn Precise.times(self, other: Precise) -> Precise {
  // What's possible never becomes impossible, however unlikely it is.
  claim result.is_zero() == (@is_zero() or other.is_zero())

  // `|` needs no branch, which suits the vector loop that most of the time goes to.
  product = @estimate * other.estimate
  raised = if product < smallest { smallest } else { product }
  estimate = if @is_zero() | other.is_zero() { 0.0 } else { raised }

  // mul_add doesn't round its product, so `lost` is exact unless the estimate was raised.
  lost = @estimate.mul_add(other.estimate, -estimate)
  correction = @estimate.mul_add(other.correction, @correction.mul_add(other.estimate, lost))
  Precise { estimate, correction }
}

pub fn Precise.is_zero(self) -> Bool { @estimate == 0.0 }

// Returns the nearest float, which isn't finite if the number is too large for one.
pub fn Precise.float(self) -> F64 { @estimate + @correction }

// Whether the correction is too large to come from rounding, or to be overlooked. That's so once a
// product that lost its digits has been multiplied until it counts.
pub fn Precise.has_lost_digits(self) -> Bool { @correction.abs() > 1e-6 * max(@estimate, 1.0) }

// A number of over 53 bits doesn't fit in a float, but each of these two parts does.
fn whole(number: u64) -> Precise {
  high = F64(u32(number >> 32)) * F64(1 << 32)
  low = F64(u32.wrap(number))
  Precise { estimate: high }.plus(Precise { estimate: low })
}
