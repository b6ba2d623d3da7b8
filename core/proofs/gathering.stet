// Why a mean stays in its range.

part of gathering

proof fn ends_are_values(parts: [Part], delivered: [F64], count: Int) {
  require 1 <= count <= parts.size

  spec low = least(parts, delivered, count)
  spec high = greatest(parts, delivered, count)
  claim any at in 0..count { identical(value_of(parts, delivered, at), low) }
  claim any at in 0..count { identical(value_of(parts, delivered, at), high) }
  claim not low > high

  if count > 1 { ends_are_values(parts, delivered, count - 1) }
}
