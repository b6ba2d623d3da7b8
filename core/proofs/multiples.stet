// Facts about divisibility that several proofs use.

pub proof fn divisor_of_divisor(n: Int, divisor: Int, unit: Int) {
  require 0 <= n, 1 <= divisor, 1 <= unit, n % divisor == 0, divisor % unit == 0

  claim n % unit == 0

  division_is_unique(n, unit, n / divisor * (divisor / unit), 0)
}

pub proof fn quotient_divides(n: Int, divisor: Int) {
  require 1 <= n, 1 <= divisor, n % divisor == 0

  claim 1 <= n / divisor <= n and n % (n / divisor) == 0

  division_is_unique(n, n / divisor, divisor, 0)
}

pub proof fn divisors_swap(n: Int, a: Int, b: Int) {
  require 0 <= n, 1 <= a, 1 <= b, n % a == 0, n / a % b == 0

  claim n / b % a == 0

  rest = n / a / b
  division_is_unique(n, b, rest * a, 0)
  division_is_unique(n / b, a, rest, 0)
}

pub proof fn next_multiple_fits(count: Int, step: Int, limit: Int) {
  require 1 <= step, 0 <= limit, limit % step == 0, count * step < limit

  claim (count + 1) * step <= limit and count < limit / step
}
