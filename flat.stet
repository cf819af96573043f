// Compass names for hexagons with flat tops, as in `cell.neighbor(flat.north)`. That grid is turned
// 30 degrees clockwise from the one that the cases of Direction and Diagonal are named for.

pub module

import ./hexgrid { Diagonal, Direction }

pub const north: Direction = :north_west
pub const north_east: Direction = :north_east
pub const south_east: Direction = :east
pub const south: Direction = :south_east
pub const south_west: Direction = :south_west
pub const north_west: Direction = :west

pub const east_corner: Diagonal = :north_east
pub const south_east_corner: Diagonal = :south_east
pub const south_west_corner: Diagonal = :south
pub const west_corner: Diagonal = :south_west
pub const north_west_corner: Diagonal = :north_west
pub const north_east_corner: Diagonal = :north
