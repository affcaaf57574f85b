part of formula

// Scaling each formula by the other's size gives the same cell, and so the same divisor.
proof fn same_ratio_reduces_alike(a: Formula, b: Formula) {
  require same_ratio(a, b)
  claim a.reduced() == b.reduced()

  gcd_scales(a, b.atoms())
  gcd_scales(b, a.atoms())
  prove a.platinum * b.atoms() == b.platinum * a.atoms()
  prove a.partner * b.atoms() == b.partner * a.atoms()
  a_divisor = a.platinum.gcd(a.partner)
  b_divisor = b.platinum.gcd(b.partner)
  quotients_agree(a.platinum, a_divisor, b.atoms(), b.platinum, b_divisor, a.atoms())
  quotients_agree(a.partner, a_divisor, b.atoms(), b.partner, b_divisor, a.atoms())
}

proof fn quotients_agree(
  a: Int,
  a_divisor: Int,
  a_scale: Int,
  b: Int,
  b_divisor: Int,
  b_scale: Int,
) {
  require a_divisor > 0, b_divisor > 0, a_scale > 0, a % a_divisor == 0, b % b_divisor == 0
  require a * a_scale == b * b_scale, a_divisor * a_scale == b_divisor * b_scale
  claim a / a_divisor == b / b_divisor

  multiply_both_sides(a, a / a_divisor * a_divisor, a_scale)
  multiply_both_sides(b, b / b_divisor * b_divisor, b_scale)
  multiply_both_sides(a_divisor * a_scale, b_divisor * b_scale, b / b_divisor)
  cancel_factor(a / a_divisor, b / b_divisor, a_divisor * a_scale)
}

proof fn gcd_scales(cell: Formula, scale: Int) {
  require 1 <= scale <= 2_000_000
  claim (cell.platinum * scale).gcd(cell.partner * scale) == cell.platinum.gcd(cell.partner) * scale

  small = cell.platinum.gcd(cell.partner)
  large = (cell.platinum * scale).gcd(cell.partner * scale)
  divides_multiple(scale, cell.platinum)
  divides_multiple(scale, cell.partner)
  prove large % scale == 0
  unscaled = large / scale
  prove large == unscaled * scale and unscaled > 0

  scaling_keeps_divisors(cell.platinum, small, scale)
  scaling_keeps_divisors(cell.partner, small, scale)
  prove large % (small * scale) == 0
  prove large >= small * scale

  scaling_keeps_divisors(cell.platinum, unscaled, scale)
  scaling_keeps_divisors(cell.partner, unscaled, scale)
  prove small % unscaled == 0
  mul_monotonic(unscaled, small, scale)
}

proof fn scaling_keeps_divisors(number: Int, divisor: Int, scale: Int) {
  require number >= 0, divisor > 0, scale > 0
  claim (number % divisor == 0) == ((number * scale) % (divisor * scale) == 0)

  if number % divisor == 0 {
    multiply_both_sides(number, number / divisor * divisor, scale)
    divides_multiple(divisor * scale, number / divisor)
  } else if (number * scale) % (divisor * scale) == 0 {
    quotient = (number * scale) / (divisor * scale)
    cancel_factor(number, quotient * divisor, scale)
    divides_multiple(divisor, quotient)
  }
}

proof fn divides_multiple(divisor: Int, times: Int) {
  require divisor > 0, times >= 0
  claim (times * divisor) % divisor == 0
}

proof fn cancel_factor(a: Int, b: Int, factor: Int) {
  require factor > 0, a * factor == b * factor
  claim a == b
}
