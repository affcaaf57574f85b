part of formula

// Scaling each formula by the other's size gives the same cell, and so the same divisor.
proof fn same_ratio_reduces_alike(a: Formula, b: Formula) {
  require same_ratio(a, b)
  claim a.reduced() == b.reduced()

  gcd_scales(a, b.atoms())
  gcd_scales(b, a.atoms())
  a_divisor = a.platinum.gcd(a.partner)
  b_divisor = b.platinum.gcd(b.partner)
  quotients_agree(a.platinum, a_divisor, b.atoms(), b.platinum, b_divisor, a.atoms())
  quotients_agree(a.partner, a_divisor, b.atoms(), b.partner, b_divisor, a.atoms())
}

proof fn quotients_agree(
  a: Int,
  a_divisor: Int,
  a_scale: Int,
  b: Int,
  b_divisor: Int,
  b_scale: Int,
) {
  require a_divisor > 0, b_divisor > 0, a_scale > 0, a % a_divisor == 0, b % b_divisor == 0
  require a * a_scale == b * b_scale, a_divisor * a_scale == b_divisor * b_scale
  claim a / a_divisor == b / b_divisor
}

proof fn gcd_scales(cell: Formula, scale: Int) {
  require 1 <= scale <= 2_000_000
  claim (cell.platinum * scale).gcd(cell.partner * scale) == cell.platinum.gcd(cell.partner) * scale

  small = cell.platinum.gcd(cell.partner)
  large = (cell.platinum * scale).gcd(cell.partner * scale)
  prove large % scale == 0
  unscaled = large / scale

  scaling_keeps_divisors(cell.platinum, small, scale)  // `small` divides each count.
  scaling_keeps_divisors(cell.partner, small, scale)  // So `small * scale` divides both counts.
  prove large % (small * scale) == 0  // And so it divides their greatest common divisor.

  scaling_keeps_divisors(cell.platinum, unscaled, scale)
  scaling_keeps_divisors(cell.partner, unscaled, scale)
}

proof fn scaling_keeps_divisors(number: Int, divisor: Int, scale: Int) {
  require number >= 0, divisor > 0, scale > 0
  claim (number % divisor == 0) == ((number * scale) % (divisor * scale) == 0)
}
