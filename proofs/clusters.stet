// Why the stripes that a cell is in lead `divide` to its cluster.
part of hexgrid

// How far a cell is across one family of stripes, in units of which a stripe is `width` wide.
spec fn stripe_coordinate(along: Int, next: Int, radius: Int) -> Int {
  along * (3 * radius + 2) + next
}

spec fn width(radius: Int) -> Int { 3 * radius * (radius + 1) + 1 }

spec fn is_in_stripe(along: Int, next: Int, radius: Int, number: Int) -> Bool {
  0 <= stripe_coordinate(along, next, radius) - number * width(radius) < width(radius)
}

spec fn is_near_line(along: Int, next: Int, radius: Int) -> Bool {
  -width(radius) <= stripe_coordinate(along, next, radius) <= width(radius)
}

proof fn stripes_find_the_cluster(
  q: Int,
  r: Int,
  radius: Int,
  first: Int,
  second: Int,
  third: Int,
  i: Int,
  j: Int,
) {
  require radius >= 0
  require is_in_stripe(q, r, radius, first)
  require is_in_stripe(r, -q - r, radius, second)
  require is_in_stripe(-q - r, q, radius, third)
  require -1 <= first - second - 3 * i <= 1 and -1 <= second - third - 3 * j <= 1

  spec place_q = q - center_q(i, j, radius)
  spec place_r = r - center_r(i, j, radius)

  claim steps(place_q, place_r) <= radius

  if radius > 0 {
    place_s = -place_q - place_r
    prove -2 <= first + second + third <= 0

    // The cell is beside the center's line in each of the three families.
    beside_line(q, r, place_q, place_r, radius, first, 2 * i + j)
    beside_line(r, -q - r, place_r, place_s, radius, second, j - i)
    beside_line(-q - r, q, place_s, place_q, radius, third, -i - 2 * j)

    // One of the three coordinates is the largest, and so is the place's length.
    largest_is_within_radius(place_q, place_r, radius)
    largest_is_within_radius(place_r, place_s, radius)
    largest_is_within_radius(place_s, place_q, radius)
  }
}

// A cell in either stripe beside a center's line is within one stripe's width of it.
proof fn beside_line(
  along: Int,
  next: Int,
  place_along: Int,
  place_next: Int,
  radius: Int,
  number: Int,
  line: Int,
) {
  require is_in_stripe(along, next, radius, number) and (number == line or number == line - 1)
  require stripe_coordinate(place_along, place_next, radius)
    == stripe_coordinate(along, next, radius) - line * width(radius)

  claim is_near_line(place_along, place_next, radius)
}

// Each family of stripes limits one coordinate, for the cells in which that one is the largest.
proof fn largest_is_within_radius(along: Int, next: Int, radius: Int) {
  require radius > 0 and is_near_line(along, next, radius)

  claim if next >= -along { along <= radius }
  claim if next <= -along { along >= -radius }
}
