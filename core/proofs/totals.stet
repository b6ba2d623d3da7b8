// Why multiplying by a rounded fraction gives the same portion as dividing.

part of totals

// Whether `factor` is `elapsed / step`, rounded up to `fraction_bits` places.
spec fn is_fraction(factor: Int, elapsed: Int, step: Int) -> Bool {
  (factor - 1) * step < elapsed * (1 << fraction_bits) <= factor * step
}

spec fn is_scalable(size: Int, piece: Piece) -> Bool {
  size <= 1 << fraction_bits
    and scales_exactly(size, piece.from, piece.step)
    and scales_exactly(size, piece.to, piece.step)
}

// Whether multiplying `size` by the rounded fraction is as good as dividing.
spec fn scales_exactly(size: Int, elapsed: Int, step: Period) -> Bool {
  opaque

  every factor: u32 {
    if is_fraction(factor, elapsed, step) {
      size * factor / (1 << fraction_bits) == size * elapsed / step
    }
  }
}

// `unit` divides both of the times, so it cancels.
proof fn small_sizes_scale_exactly(size: Int, elapsed: Int, step: Period, unit: Int) {
  require 0 <= size, 0 <= elapsed, 1 <= unit, step % unit == 0, elapsed % unit == 0
  require step / unit >= 1, size <= (1 << fraction_bits) / (step / unit)

  claim scales_exactly(size, elapsed, step)

  (part, parts) = (elapsed / unit, step / unit)
  unit_cancels(size * part, parts, unit)
  prove every factor: u32 {
    if is_fraction(factor, elapsed, step) {
      size * factor / (1 << fraction_bits) == size * part / parts
    }
  } by {
    error_is_under_one_part(size, part, parts, factor)
  }
}

proof fn unit_cancels(top: Int, bottom: Int, unit: Int) {
  require 0 <= top, 1 <= bottom, 1 <= unit

  claim top * unit / (bottom * unit) == top / bottom
}

// The exact quotient is a whole number of `parts`ths, and the product is over by less than one.
proof fn error_is_under_one_part(size: Int, part: Int, parts: Int, factor: Int) {
  require 0 <= size, 0 <= part, 1 <= parts, size * parts <= 1 << fraction_bits
  require is_fraction(factor, part, parts)

  claim size * factor / (1 << fraction_bits) == size * part / parts

  one = 1 << fraction_bits
  whole = size * part / parts
  prove whole * one * parts <= size * factor * parts
}

proof fn sign_carries_over(piece: Piece, size: Int) {
  require 0 <= size

  claim piece.exact_portion(-size) == -piece.exact_portion(size)
}
