// Why loads can't collide. This looks at a sheet from above, and goes only by what's cut and hung:
// the rods' lengths, their pivots and the trinkets' widths. It takes no arm's reach or radius on
// trust.
//
// Coordinates are whole numbers, with `scale` of them to a millimetre, and any scale will do.
part of sheet

pub spec data Point { x: Int, y: Int }

// However everything turns, no spot of an arm's left load is closer than the gap to one of its
// right load. Each trail starts at its end of the arm.
pub proof fn loads_keep_the_gap(
  sheet: Sheet,
  settings: Settings,
  index: Int,
  left: [Point],
  right: [Point],
  scale: Int,
) {
  require are_right(sheet.arms, settings), 0 <= index < sheet.arms.size, scale >= 1

  spec arm = sheet.arms[index]

  require is_trail(left, arm.left, sheet.arms, scale), is_trail(right, arm.right, sheet.arms, scale)
  require distance_squared(left[0], right[0]) == squared(scale * arm.rod.length)

  claim distance_squared(left[left.size - 1], right[right.size - 1])
    >= squared(scale * settings.gap)

  left_load = load_of(arm.left, sheet.arms) else never
  right_load = load_of(arm.right, sheet.arms) else never
  stays_within_radius(left, arm.left, left_load, sheet.arms, settings, scale)
  stays_within_radius(right, arm.right, right_load, sheet.arms, settings, scale)
  radii_stay_apart(
    left[0],
    left[left.size - 1],
    right[right.size - 1],
    right[0],
    left_load.radius.value(),
    right_load.radius.value(),
    arm.rod.length,
    settings.gap,
    scale,
  )
}

// A trail starts at the thread that a piece hangs from, and leads down to any spot that it could
// cover. Each step goes in any direction: across a trinket, or along a rod toward one of its ends.
spec fn is_trail(points: [Point], piece: Piece, arms: [FittedArm], scale: Int) -> Bool {
  decreases points.size

  if points.size < 2 { return points.size == 1 }
  (from, to, rest) = (points[0], points[1], points[1..])
  match piece {
    :trinket(_, width) => rest.size == 1 and is_within_fraction(from, to, scale * width, 2)
    :arm(index) => {
      arm = arms.get(index) else return false
      (whole, share) = (arm.rod.pivot.denominator, arm.rod.pivot.numerator)
      (is_within_fraction(from, to, scale * arm.rod.length * share, whole)
          and is_trail(rest, arm.left, arms, scale))
        or (is_within_fraction(from, to, scale * arm.rod.length * (whole - share), whole)
          and is_trail(rest, arm.right, arms, scale))
    }
  }
}

spec fn is_within(a: Point, b: Point, distance: Int) -> Bool {
  distance >= 0 and distance_squared(a, b) <= squared(distance)
}

spec fn is_within_fraction(a: Point, b: Point, numerator: Int, denominator: Int) -> Bool {
  distance_squared(a, b) * squared(denominator) <= squared(numerator)
}

spec fn distance_squared(a: Point, b: Point) -> Int { squared(a.x - b.x) + squared(a.y - b.y) }

spec fn squared(number: Int) -> Int { number * number }

spec fn is_within_radius(a: Point, b: Point, radius: Fraction, scale: Int) -> Bool {
  radius.numerator >= 0
    and radius.denominator > 0
    and is_within_fraction(a, b, scale * radius.numerator, radius.denominator)
}

// So a radius does mean what it should: nothing of a load gets farther from its thread.
proof fn stays_within_radius(
  points: [Point],
  piece: Piece,
  load: Load,
  arms: [FittedArm],
  settings: Settings,
  scale: Int,
) {
  require are_right(arms, settings), load_of(piece, arms) == load, scale >= 1
  require is_trail(points, piece, arms, scale)
  claim is_within_radius(points[0], points[points.size - 1], load.radius.value(), scale)
  decreases points.size

  if points.size < 2 { return }
  (from, to, rest) = (points[0], points[1], points[1..])
  if piece is :arm(index) {
    arm = arms[index]
    (whole, share) = (arm.rod.pivot.denominator, arm.rod.pivot.numerator)
    goes_left = is_within_fraction(from, to, scale * arm.rod.length * share, whole)
      and is_trail(rest, arm.left, arms, scale)
    (below, along) = if goes_left {
      (arm.left, fraction(arm.rod.length * share, whole))
    } else {
      (arm.right, fraction(arm.rod.length * (whole - share), whole))
    }

    below_load = load_of(below, arms) else never
    last = points[points.size - 1]
    stays_within_radius(rest, below, below_load, arms, settings, scale)
    radii_add_up(from, to, last, along, below_load.radius.value(), scale)
    within_larger(from, last, along.plus(below_load.radius.value()), load.radius.value(), scale)
  }
}

// The lemmas about radii clear their denominators by magnifying the picture.
spec fn magnified(point: Point, times: Int) -> Point {
  Point { x: times * point.x, y: times * point.y }
}

proof fn magnify(a: Point, b: Point, times: Int) {
  claim distance_squared(magnified(a, times), magnified(b, times))
    == distance_squared(a, b) * squared(times)
}

proof fn magnify_radius(a: Point, b: Point, radius: Fraction, scale: Int, more: Int) {
  require is_within_radius(a, b, radius, scale), scale >= 1, more >= 1
  claim is_within(
    magnified(a, radius.denominator * more),
    magnified(b, radius.denominator * more),
    scale * radius.numerator * more,
  )

  magnify(a, b, radius.denominator * more)
  mul_monotonic(
    distance_squared(a, b) * squared(radius.denominator),
    squared(scale * radius.numerator),
    squared(more),
  )
}

proof fn within_larger(a: Point, b: Point, small: Fraction, large: Fraction, scale: Int) {
  require is_within_radius(a, b, small, scale), scale >= 1
  require small.is_at_most(large), large.numerator >= 0, large.denominator > 0
  claim is_within_radius(a, b, large, scale)

  magnify_radius(a, b, small, scale, large.denominator)
  magnify(a, b, small.denominator * large.denominator)

  // Magnified, the smaller radius has the smaller square.
  squares_keep_order(
    scale * small.numerator * large.denominator,
    scale * large.numerator * small.denominator,
  )
  prove distance_squared(a, b) * squared(large.denominator) * squared(small.denominator)
    <= squared(scale * large.numerator) * squared(small.denominator)
}

proof fn radii_add_up(a: Point, b: Point, c: Point, first: Fraction, second: Fraction, scale: Int) {
  require is_within_radius(a, b, first, scale), is_within_radius(b, c, second, scale), scale >= 1
  claim is_within_radius(a, c, first.plus(second), scale)

  times = first.denominator * second.denominator

  // Magnified, both radii are whole numbers.
  magnify_radius(a, b, first, scale, second.denominator)
  magnify_radius(b, c, second, scale, first.denominator)
  triangle(
    magnified(a, times),
    magnified(b, times),
    magnified(c, times),
    scale * first.numerator * second.denominator,
    scale * second.numerator * first.denominator,
  )
  magnify(a, c, times)
}

proof fn radii_stay_apart(
  a: Point,
  b: Point,
  c: Point,
  d: Point,
  first: Fraction,
  last: Fraction,
  length: Int,
  gap: Int,
  scale: Int,
) {
  require is_within_radius(a, b, first, scale),
    is_within_radius(d, c, last, scale),
    scale >= 1,
    gap >= 0
  require first.plus(last).is_at_most(fraction(length - gap, 1))
  require distance_squared(a, d) == squared(scale * length)
  claim distance_squared(b, c) >= squared(scale * gap)

  times = first.denominator * last.denominator
  near = scale * first.numerator * last.denominator
  far = scale * last.numerator * first.denominator
  magnify_radius(a, b, first, scale, last.denominator)
  magnify_radius(d, c, last, scale, first.denominator)
  magnify(a, d, times)
  magnify(b, c, times)
  mul_monotonic(first.plus(last).numerator, (length - gap) * times, scale)
  squares_keep_order(near + scale * gap * times + far, scale * length * times)
  stay_apart(
    magnified(a, times),
    magnified(b, times),
    magnified(c, times),
    magnified(d, times),
    near,
    scale * gap * times,
    far,
  )
  prove distance_squared(b, c) * squared(times) >= squared(scale * gap) * squared(times)
}

// The triangle inequality.
proof fn triangle(a: Point, b: Point, c: Point, first: Int, second: Int) {
  require is_within(a, b, first), is_within(b, c, second)
  claim is_within(a, c, first + second)

  dot_is_at_most(a, b, c, first, second)
}

spec fn dot_product(a: Point, b: Point, c: Point) -> Int {
  (b.x - a.x) * (c.x - b.x) + (b.y - a.y) * (c.y - b.y)
}

// The Cauchy-Schwarz inequality.
proof fn dot_is_at_most(a: Point, b: Point, c: Point, first: Int, second: Int) {
  require is_within(a, b, first), is_within(b, c, second)
  claim dot_product(a, b, c) <= first * second

  dot = dot_product(a, b, c)
  cross = (b.x - a.x) * (c.y - b.y) - (b.y - a.y) * (c.x - b.x)
  prove squared(dot) + squared(cross) == distance_squared(a, b) * distance_squared(b, c)
  root_is_at_most(dot, cross, first, second)
}

proof fn root_is_at_most(dot: Int, cross: Int, first: Int, second: Int) {
  require first >= 0, second >= 0, squared(dot) + squared(cross) <= squared(first) * squared(second)
  claim dot <= first * second
}

// If b and c were any closer, the way from a to d through them would be too short.
proof fn stay_apart(a: Point, b: Point, c: Point, d: Point, first: Int, gap: Int, last: Int) {
  require is_within(a, b, first), is_within(d, c, last), gap >= 0
  require distance_squared(a, d) >= squared(first + gap + last)
  claim distance_squared(b, c) >= squared(gap)

  if distance_squared(b, c) < squared(gap) {
    dot_is_at_most(a, b, c, first, gap)
    dot_is_at_most(a, c, d, first + gap, last)
  }
}

proof fn squares_keep_order(a: Int, b: Int) {
  require b >= 0
  claim if 0 <= a <= b { squared(a) <= squared(b) }
  claim if a > b { squared(a) > squared(b) }
}
