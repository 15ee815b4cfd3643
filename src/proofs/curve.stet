// When a quadratic Bézier curve is never negative.
import ../bounds { Ratio }

pub spec fn is_safe(start: Int, control: Int, end: Int) -> Bool {
  opaque

  start >= 0 and end >= 0 and (control >= 0 or control * control <= start * end)
}

// The same, for coefficients that are fractions.
pub spec fn is_safe_curve(start: Ratio, control: Ratio, end: Ratio) -> Bool {
  (a, b, c) = (start.numerator.value(), control.numerator.value(), end.numerator.value())
  (p, q, r) = (start.denominator.value(), control.denominator.value(), end.denominator.value())
  a >= 0 and c >= 0 and (b >= 0 or (b * b) * (p * r) <= (a * c) * (q * q))
}

pub proof fn lower_bounds_suffice(
  start: Ratio,
  control: Ratio,
  end: Ratio,
  s: Int,
  m: Int,
  e: Int,
  d: Int,
) {
  require d > 0, is_safe_curve(start, control, end)
  require start.is_at_most(s, d), control.is_at_most(m, d), end.is_at_most(e, d)
  claim is_safe(s, m, e)

  (a, b, c) = (start.numerator.value(), control.numerator.value(), end.numerator.value())
  (p, q, r) = (start.denominator.value(), control.denominator.value(), end.denominator.value())
  if m < 0 {
    fractions_chain(m * m, b * b, q * q, a * c, p * r, s * e, d * d)
  }
}

// If low / d <= a / p <= b / q <= high / d, then low <= high.
proof fn fractions_chain(low: Int, a: Int, p: Int, b: Int, q: Int, high: Int, d: Int) {
  require p > 0, q > 0, d > 0, low * p <= a * d, a * q <= b * p, b * d <= high * q
  claim low <= high

  mul_monotonic(low * p, a * d, q)
}

// The value at (u, v) of the curve with these three coefficients, times (top - bottom)².
pub spec fn blend(
  start: Int,
  control: Int,
  end: Int,
  bottom: Int,
  top: Int,
  u: Int,
  v: Int,
) -> Int {
  (top - u) * (top - v) * start
    + ((top - u) * (v - bottom) + (u - bottom) * (top - v)) * control
    + (u - bottom) * (v - bottom) * end
}

pub proof fn step_is_not_negative(
  s: Int,
  m: Int,
  e: Int,
  bottom: Int,
  top: Int,
  w: Int,
  gain: Int,
) {
  require is_safe(s, m, e), bottom <= w < top
  require gain * ((top - bottom) * (top - bottom))
    == blend(s, m, e, bottom, top, w, w)
      + blend(s, m, e, bottom, top, w, w + 1)
      + blend(s, m, e, bottom, top, w + 1, w + 1)
  claim gain >= 0

  (x, y) = (top - w, w - bottom)

  // This is Simpson's rule, which takes the curve at w, w + 1/2 and w + 1.
  prove 2 * gain * ((top - bottom) * (top - bottom))
    == height(s, m, e, x, y) + height(s, m, e, 2 * x - 1, 2 * y + 1) + height(s, m, e, x - 1, y + 1)

  // The curve isn't negative at any of the three.
  is_not_negative(s, m, e, x, y)
  is_not_negative(s, m, e, 2 * x - 1, 2 * y + 1)
  is_not_negative(s, m, e, x - 1, y + 1)
  factor_is_not_negative(gain, top - bottom)
}

proof fn factor_is_not_negative(n: Int, d: Int) {
  require d > 0, n * (d * d) >= 0
  claim n >= 0
}

// The curve at t = y / (x + y), times (x + y)².
spec fn height(s: Int, m: Int, e: Int, x: Int, y: Int) -> Int {
  x * x * s + 2 * x * y * m + y * y * e
}

proof fn is_not_negative(s: Int, m: Int, e: Int, x: Int, y: Int) {
  require is_safe(s, m, e), x >= 0, y >= 0
  claim height(s, m, e, x, y) >= 0

  if m < 0 {
    squares_suffice(s, height(s, m, e, x, y), x * s + y * m, y, s * e - m * m)
  }
}

proof fn squares_suffice(d: Int, n: Int, a: Int, b: Int, k: Int) {
  require d > 0, k >= 0, d * n == a * a + b * b * k
  claim n >= 0
}
