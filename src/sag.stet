// Measures a bend, between any three points of a line.

// How far b is below the straight line from a to c, rounded up. Each is an input and its result.
// Cross-multiplying the two slopes would be simpler, but could overflow even an i128.
pub fn sag(a: (Int, Int), b: (Int, Int), c: (Int, Int)) -> i128 {
  require a.0 < b.0 < c.0
  claim (result > 0) == ((c.1 - b.1) * (b.0 - a.0) > (b.1 - a.1) * (c.0 - b.0))
  claim (c.1 - b.1 - result) * (b.0 - a.0) <= (b.1 + result - a.1) * (c.0 - b.0)
  claim (c.1 - b.1 - (result - 1)) * (b.0 - a.0) > (b.1 + (result - 1) - a.1) * (c.0 - b.0)

  prove -(1 << 64) * (c.0 - a.0) <= (c.1 - a.1) * (b.0 - a.0) <= (1 << 64) * (c.0 - a.0)
  straight_rise = (i128(c.1) - a.1).mul_div(i128(b.0) - a.0, i128(c.0) - a.0, :ceiling)
    else panic("a part of the whole rise is no larger than the whole")
  prove -(1 << 64) <= straight_rise <= 1 << 64
  straight_rise - (i128(b.1) - a.1)
}
