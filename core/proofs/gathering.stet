// Why a mean stays in its range.

part of gathering

proof fn ends_are_values(terms: [Term], delivered: [F64], count: Int) {
  require 1 <= count <= terms.size

  spec low = least(terms, delivered, count)
  spec high = greatest(terms, delivered, count)
  claim any at in 0..count { identical(value_of(terms, delivered, at), low) }
  claim any at in 0..count { identical(value_of(terms, delivered, at), high) }
  claim not low > high

  if count > 1 { ends_are_values(terms, delivered, count - 1) }
}
