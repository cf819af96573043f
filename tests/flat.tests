import hexgrid { Direction, Plane, Point, origin }
import json { Json }
import hexgrid/flat

// Degrees clockwise from the top of the screen.
fn bearing(point: Point) -> F64 {
  point.x.atan2(-point.y).to_degrees().round().floor_mod(360.0)
}

test "each compass name for flat tops points the way that it says" {
  (side, tip, degrees) = each(
    (flat.north, flat.north_east_corner, 0.0),
    (flat.north_east, flat.east_corner, 60.0),
    (flat.south_east, flat.south_east_corner, 120.0),
    (flat.south, flat.south_west_corner, 180.0),
    (flat.south_west, flat.west_corner, 240.0),
    (flat.north_west, flat.north_west_corner, 300.0),
  )

  plane = Plane(:flat_top, 1.0)
  expect bearing(plane.center(origin.neighbor(side))) == degrees
  expect bearing(plane.corner(origin.corner(tip))) == degrees + 30.0
}

data SavedShip is Json { heading: Direction }

test "north for flat tops is printed and saved by its name for pointed tops" {
  expect "{flat.north}" == "north_west"
  expect json.encode(SavedShip { heading: flat.north }) == `{"heading":"north_west"}`
}
