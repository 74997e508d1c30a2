// How amounts become widths, and the sizes that follow from those.

// Lengths are squared and multiplied together, and beyond these the products could overflow or
// vanish.
pub const min_length = 1e-50
pub const max_length = 1e50

// The widest width goes to `total`. If that's 0, every band is widened.
pub type Scale { pub readonly total: Int, pub readonly min_width: F64, pub readonly max_width: F64 }
  where total >= 0 and 0.0 < min_width <= max_width <= max_length

pub fn Scale.new(total: Int, min_width: F64, max_width: F64) -> Scale {
  Scale { total, min_width, max_width }
}

// The width that stands for an amount, before any widening. Use it to draw a legend.
pub fn Scale.true_width(self, amount: Int) -> F64 {
  claim if 0 <= amount <= @total { result <= @max_width }

  share = F64(amount) / F64(max(@total, 1))
  prove if 0 <= amount <= @total { 0.0 <= share <= 1.0 }
  @max_width * share
}

pub fn Scale.needs_widening(self, amount: Int) -> Bool { @true_width(amount) < @min_width }

// The width that a band with this amount is drawn at.
pub fn Scale.drawn_width(self, amount: Int) -> F64 {
  claim if 0 <= amount <= @total { @min_width <= result <= @max_width }

  if @needs_widening(amount) { @min_width } else { @true_width(amount) }
}
