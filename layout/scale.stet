// How amounts become widths, and the sizes that follow from those.

// Lengths are squared and multiplied together, and beyond these the products could overflow or
// vanish.
pub const min_length = 1e-50
pub const max_length = 1e50

// The widest width goes to `full_amount`. `total` is what the map's own amounts add up to.
pub type Scale {
  pub readonly total: Int,
  pub readonly min_width: F64,
  pub readonly max_width: F64,
  pub readonly full_amount: Int,
} where total >= 0 and full_amount > 0 and 0.0 < min_width <= max_width <= max_length

// With no `full_amount`, the widest width goes to the total. If that's 0, every band is widened.
pub fn Scale.new(total: Int, min_width: F64, max_width: F64, full_amount: Int? = none) -> Scale {
  Scale { total, min_width, max_width, full_amount: full_amount else max(total, 1) }
}

// The width that stands for an amount, before any widening. Use it to draw a legend.
pub fn Scale.true_width(self, amount: Int) -> F64 {
  claim if 0 <= amount <= @full_amount { result <= @max_width }

  share = F64(amount) / F64(@full_amount)
  prove if 0 <= amount <= @full_amount { 0.0 <= share <= 1.0 }
  @max_width * share
}

// Whether a band with this amount is no wider than `max_width`.
internal fn Scale.holds(self, amount: Int) -> Bool { amount <= @full_amount }

pub fn Scale.needs_widening(self, amount: Int) -> Bool { @true_width(amount) < @min_width }

// The width that a band with this amount is drawn at.
pub fn Scale.drawn_width(self, amount: Int) -> F64 {
  claim if 0 <= amount <= @full_amount { @min_width <= result <= @max_width }

  if @needs_widening(amount) { @min_width } else { @true_width(amount) }
}

// The space that a band tries to leave between itself and anything else.
internal fn Scale.gap(self) -> F64 { @min_width + @max_width / 20.0 }

// The room that a band needs on each side of its middle.
internal fn Scale.clearance(self, band_width: F64) -> F64 { band_width / 2.0 + @gap() }

// How far the trunks run straight from the origin, where they lie on each other.
internal fn Scale.hub_radius(self) -> F64 { @max_width / 2.0 }

internal fn Scale.arrowhead_width(self, band_width: F64) -> F64 {
  1.6 * band_width + 3.0 * @min_width
}

internal fn Scale.arrowhead_length(self, band_width: F64) -> F64 { band_width + 4.0 * @min_width }

// This share of `min_width` is more than rounding could move a point by.
pub const rounding = 1e-5

// An overlap that's no deeper than this is too thin to see.
internal fn Scale.graze(self) -> F64 { @min_width / 10.0 }

// Things that are no farther apart than this are touching.
internal fn Scale.slack(self) -> F64 { 3.0 * rounding * @min_width }
