// Two fractions are equal exactly when they have the same lowest terms.
import ../runs { Positive }

spec fn are_coprime(a: Int, b: Int) -> Bool {
  every divisor: Positive {
    if a % divisor == 0 and b % divisor == 0 { divisor == 1 }
  }
}

pub proof fn lowest_terms_decide(a: Positive, p: Positive, b: Positive, q: Positive) {
  claim (a * q == b * p) == (a / a.gcd(p) == b / b.gcd(q) and p / a.gcd(p) == q / b.gcd(q))

  g = a.gcd(p)
  h = b.gcd(q)
  reduced_is_coprime(a, p)
  reduced_is_coprime(b, q)
  scaling_keeps_ratio(a, p, g, b, q, h, a / g, p / g, b / h, q / h)
  if a * q == b * p { coprime_terms_are_unique(a / g, p / g, b / h, q / h) }
}

proof fn scaling_keeps_ratio(
  a: Int,
  p: Int,
  g: Int,
  b: Int,
  q: Int,
  h: Int,
  n: Int,
  d: Int,
  m: Int,
  e: Int,
) {
  require g >= 1, h >= 1, a == n * g, p == d * g, b == m * h, q == e * h
  claim (a * q == b * p) == (n * e == m * d)

  prove a * q == (n * e) * (g * h)
  prove b * p == (m * d) * (g * h)
  prove g * h >= 1
}

proof fn reduced_is_coprime(a: Positive, b: Positive) {
  claim 1 <= a / a.gcd(b) <= a and a == a / a.gcd(b) * a.gcd(b)
  claim 1 <= b / a.gcd(b) <= b and b == b / a.gcd(b) * a.gcd(b)
  claim are_coprime(a / a.gcd(b), b / a.gcd(b))

  g = a.gcd(b)
  prove every divisor: Positive {
    if (a / g) % divisor == 0 and (b / g) % divisor == 0 { divisor == 1 }
  } by {
    if (a / g) % divisor == 0 and (b / g) % divisor == 0 {
      divides_with_factor(a, g, divisor)
      divides_with_factor(b, g, divisor)
      prove g % (g * divisor) == 0
    }
  }
}

proof fn divides_with_factor(a: Int, g: Int, divisor: Int) {
  require a >= 1, g >= 1, divisor >= 1, a % g == 0, (a / g) % divisor == 0
  claim a % (g * divisor) == 0 and 1 <= g * divisor <= a

  prove a == (a / g / divisor) * (g * divisor)
}

// This follows Euclid's algorithm on both fractions at once.
proof fn coprime_terms_are_unique(n: Positive, d: Positive, m: Positive, e: Positive) {
  require are_coprime(n, d), are_coprime(m, e), n * e == m * d
  claim n == m and d == e
  decreases n + d

  if n > d {
    prove m > e
    difference_is_coprime(n, d)
    difference_is_coprime(m, e)
    coprime_terms_are_unique(n - d, d, m - e, e)
  } else if n < d {
    prove m < e
    difference_is_coprime(d, n)
    difference_is_coprime(e, m)
    coprime_terms_are_unique(d - n, n, e - m, m)
  } else {
    prove m == e
    prove n % n == 0 and m % m == 0
  }
}

proof fn difference_is_coprime(a: Int, b: Int) {
  require a > b >= 1, are_coprime(a, b)
  claim are_coprime(a - b, b)

  prove every divisor: Positive {
    if (a - b) % divisor == 0 and b % divisor == 0 { a % divisor == 0 }
  } by {
    if (a - b) % divisor == 0 and b % divisor == 0 {
      prove a == ((a - b) / divisor + b / divisor) * divisor
    }
  }
}
