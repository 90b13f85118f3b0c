// How much a change lowers the cost, and how far that can be trusted.

// `scale` is the sum of the sizes of the terms that make up the amount.
pub data Gain { amount: F64, scale: F64 }

// A gain that's a smaller part of its scale than this may be only rounding.
const least_gain = 1e-10

pub fn Gain.of(amount: F64) -> Gain { Gain { amount, scale: amount.abs() } }

pub fn Gain.plus(self, other: Gain) -> Gain {
  Gain { amount: @amount + other.amount, scale: @scale + other.scale }
}

pub fn Gain.shared_by(self, size: Int) -> Gain {
  share = 1.0 / F64(size)
  Gain { amount: @amount * share, scale: @scale * share }
}

pub fn Gain.rounding(self) -> F64 { @scale * least_gain }

pub fn Gain.is_real(self) -> Bool { @amount > @rounding() }

// Whether rounding could be hiding a gain of this size.
pub fn Gain.may_hide(self, amount: F64) -> Bool { @amount + @rounding() > amount }
