// Facts about divisibility that several proofs use.

pub proof fn divisor_of_divisor(n: Int, divisor: Int, unit: Int) {
  require 0 <= n, 1 <= divisor, 1 <= unit, n % divisor == 0, divisor % unit == 0

  claim n % unit == 0

  division_is_unique(n, unit, n / divisor * (divisor / unit), 0)
}
