// Two fractions are equal exactly when they have the same lowest terms.
import ../runs { Positive }

spec fn are_coprime(a: Int, b: Int) -> Bool {
  every divisor: Positive {
    if a % divisor == 0 and b % divisor == 0 { divisor == 1 }
  }
}

pub proof fn lowest_terms_decide(a: Positive, p: Positive, b: Positive, q: Positive) {
  claim (a * q == b * p) == (a / a.gcd(p) == b / b.gcd(q) and p / a.gcd(p) == q / b.gcd(q))

  g = a.gcd(p)
  h = b.gcd(q)
  reduced_is_coprime(a, p)
  reduced_is_coprime(b, q)
  scaling_keeps_ratio(a, p, g, b, q, h, a / g, p / g, b / h, q / h)
  if a * q == b * p { coprime_terms_are_unique(a / g, p / g, b / h, q / h) }
}

proof fn scaling_keeps_ratio(
  a: Int,
  p: Int,
  g: Int,
  b: Int,
  q: Int,
  h: Int,
  n: Int,
  d: Int,
  m: Int,
  e: Int,
) {
  require g >= 1, h >= 1, a == n * g, p == d * g, b == m * h, q == e * h
  claim (a * q == b * p) == (n * e == m * d)
}

proof fn reduced_is_coprime(a: Positive, b: Positive) {
  claim 1 <= a / a.gcd(b) <= a and a == a / a.gcd(b) * a.gcd(b)
  claim 1 <= b / a.gcd(b) <= b and b == b / a.gcd(b) * a.gcd(b)
  claim are_coprime(a / a.gcd(b), b / a.gcd(b))

  g = a.gcd(b)
  prove every divisor: Positive {
    if (a / g) % divisor == 0 and (b / g) % divisor == 0 { divisor == 1 }
  } by {
    if (a / g) % divisor == 0 and (b / g) % divisor == 0 { divides_with_factor(a, g, divisor) }
  }
}

proof fn divides_with_factor(a: Int, g: Int, divisor: Int) {
  require a >= 1, g >= 1, divisor >= 1, a % g == 0, (a / g) % divisor == 0
  claim a % (g * divisor) == 0 and 1 <= g * divisor <= a
}

// This follows Euclid's algorithm on both fractions at once: subtracting one term from the other
// keeps them coprime, and keeps the fractions equal.
proof fn coprime_terms_are_unique(n: Positive, d: Positive, m: Positive, e: Positive) {
  require are_coprime(n, d), are_coprime(m, e), n * e == m * d
  claim n == m and d == e
  decreases n + d

  if n > d {
    coprime_terms_are_unique(n - d, d, m - e, e)
  } else if n < d {
    coprime_terms_are_unique(d - n, n, e - m, m)
  }
}
