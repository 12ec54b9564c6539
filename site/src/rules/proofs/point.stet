// The arithmetic behind `Point.limited_to` and `Point.with_length`. In the lemmas, (x, y) is a
// point whose length rounds down to `whole`, and it's being shortened to `limit`.
part of point

spec fn is_shortening(x: Int, y: Int, whole: Int, limit: Int) -> Bool {
  0 <= limit < whole and whole * whole <= squared(x, y) < (whole + 1) * (whole + 1)
}

proof fn shortening(x: Int, y: Int, whole: Int, limit: Int) {
  require is_shortening(x, y, whole, limit)

  spec new_x = x * limit / whole
  spec new_y = y * limit / whole
  claim squared(new_x, new_y) < (limit + 1) * (limit + 1) by {
    shortened_is_within_limit(x, y, whole, limit)
  }

  claim every left: Size {
    if limit >= 2 and squared(x, y) <= (left + limit - 2) * (left + limit - 2) {
      squared(x - new_x, y - new_y) <= left * left
    }
  } by {
    shortened_closes_gap(x, y, whole, limit, left)
  }
}

proof fn shortened_is_within_limit(x: Int, y: Int, whole: Int, limit: Int) {
  require is_shortening(x, y, whole, limit)

  claim squared(x * limit / whole, y * limit / whole) < (limit + 1) * (limit + 1)

  spec size = squared(x * limit / whole, y * limit / whole)
  part_is_at_most_its_share(x, whole, limit)
  part_is_at_most_its_share(y, whole, limit)
  prove size * (whole * whole) <= squared(x, y) * (limit * limit)
  mul_monotonic(squared(x, y), (whole + 1) * (whole + 1), limit * limit)
}

proof fn shortened_closes_gap(x: Int, y: Int, whole: Int, limit: Int, left: Int) {
  require is_shortening(x, y, whole, limit) and limit >= 2 and left >= 0
  require squared(x, y) <= (left + limit - 2) * (left + limit - 2)

  claim squared(x - x * limit / whole, y - y * limit / whole) <= left * left

  spec range = left + limit - 2
  spec cut = whole - limit
  spec size = squared(x - x * limit / whole, y - y * limit / whole)
  prove x.abs() <= range and y.abs() <= range and whole <= range
  rest_is_near_its_share(x, whole, limit, range)
  rest_is_near_its_share(y, whole, limit, range)
  mul_monotonic(squared(x, y), range * range, cut * cut)
  prove size * (whole * whole) <= (range * cut + 2 * whole) * (range * cut + 2 * whole)

  // This is where the two units go. They cover the rounding of both parts.
  prove range * cut + 2 * whole <= left * whole
  squares_keep_order(range * cut + 2 * whole, left * whole)
}

proof fn part_is_at_most_its_share(x: Int, whole: Int, limit: Int) {
  require 0 <= limit < whole

  spec kept = x * limit / whole
  claim kept * kept * (whole * whole) <= x * x * (limit * limit)

  squares_keep_order(kept * whole, (x * limit).abs())
}

proof fn rest_is_near_its_share(x: Int, whole: Int, limit: Int, range: Int) {
  require 0 <= limit < whole and x.abs() <= range

  spec rest = x - x * limit / whole
  spec cut = whole - limit
  claim rest * rest * (whole * whole)
    <= x * x * (cut * cut) + 2 * range * cut * whole + whole * whole

  squares_keep_order(rest * whole, x.abs() * cut + whole)
}

proof fn squares_keep_order(small: Int, large: Int) {
  require small.abs() <= large

  claim small * small <= large * large
}

// This one holds for a point that's being lengthened too.
proof fn part_fits(part: Int, whole: Int, limit: Int) {
  require whole > 0 and limit >= 0 and part * part < (whole + 1) * (whole + 1)

  claim (part * limit / whole).abs() <= limit
}
