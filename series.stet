// What holds between any two maps of a series. This is only for proofs, and is never compiled.
part of flowmap

// Both calls claim `shares_one_scale` of their maps, so this covers either, with labels or without.
pub proof fn series_has_one_scale(
  a: FlowMap,
  a_destinations: [Destination],
  a_options: Options,
  b: FlowMap,
  b_destinations: [Destination],
  b_options: Options,
  max_width: F64,
) {
  require shares_one_scale(a, a_destinations, max_width, a_options)
  require shares_one_scale(b, b_destinations, max_width, b_options)
  require a_options.full_amount is not none and a_options.full_amount == b_options.full_amount
  require identical(a.scale.min_width, b.scale.min_width)

  // The same amount is drawn at the same width.
  claim every mine in a.bands {
    every theirs in b.bands {
      if mine.amount == theirs.amount {
        identical(mine.width, theirs.width) and mine.is_widened == theirs.is_widened
      }
    }
  }

  // Their legends agree on every amount, and one map's legend is true of the other's bands.
  claim every amount: Int {
    identical(a.scale.true_width(amount), b.scale.true_width(amount))
  }

  claim every band in b.bands {
    band.is_widened or identical(band.width, a.scale.true_width(band.amount))
  }
}
