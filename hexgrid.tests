// What callers can't see: the room in a region's list, and covering's private steps.
import bytes { Bytes }
import json { Json }
import random
import sim
import ./tests/helpers { SavedRealm, cells_with_repeats }

// How many more cells fit in the memory that a region holds. The region has to be moved here, since
// a copy has no spare room.
fn spare_room(take region: Region) -> Int {
  var cells = take region.members, room = 0
  while sim.bytes_allocated(() => cells.push(origin)) == 0 { room += 1 }
  room
}

test "spare room can be measured" {
  var members: List<Cell> = [origin]
  members.reserve_exact(9)
  expect spare_room(Region { members }) == 9
}

// A list that's saved as this is read as a SavedRealm, with its repeats.
data SavedCells is Json, Bytes { land: List<Cell> }

test "a region has room for just its cells, however it was made" (seed: u64, turns: i8) {
  var rng = random.new(seed)
  (cells, other) = (cells_with_repeats(edit rng), Region(cells_with_repeats(edit rng)))
  (region, saved) = (Region(copy cells), SavedCells { land: copy cells })
  (plane, radius) = (Plane(:pointy_top, 1.0), rng.below(3))
  expect spare_room(Region(cells_with_repeats(edit rng))) == 0
  expect spare_room(json.decode<SavedRealm>(json.encode(saved)).land) == 0
  realm = bytes.try_decode<SavedRealm>(bytes.encode(saved)) else panic("any list of cells reads")
  expect spare_room(take realm.land) == 0
  expect spare_room(region.union(other)) == 0
  expect spare_room(region.intersection(other)) == 0
  expect spare_room(region.difference(other)) == 0
  expect spare_room(region.plus(Vector(1, -2))) == 0
  expect spare_room(region.minus(Vector(1, -2))) == 0
  expect spare_room(region.rotated(turns)) == 0
  expect spare_room(region.rotated_about_corner(2 * Int(turns), origin.corner(:north))) == 0
  expect spare_room(region.rotated_about_edge(3 * Int(turns), origin.edge(:east))) == 0
  expect spare_room(region.reflected(:through_edge(:east))) == 0
  expect spare_room(region.grown(radius)) == 0
  expect spare_room(region.shrunk(radius)) == 0
  expect spare_room(plane.cover([cells.first_items(9).map(cell => plane.center(cell))])) == 0
  for piece in take region.pieces() { expect spare_room(piece) == 0 }
}

test "runs that overlap make a region with each cell once, and no spare room" {
  runs = [Run { q: 0, first_r: 2, last_r: 9 }, Run { q: 0, first_r: 0, last_r: 7 }]
  expect Region.of_runs(runs).cells() == origin.line_to(Cell(0, 9))
  expect spare_room(Region.of_runs(runs)) == 0
}

// The tests below use small whole numbers, where exact ties are common.
test "a side's strokes cut each column where the side does" (seed: u64) {
  var rng = random.new(seed)
  for _ in 0..100 {
    scale = 1 + rng.below(7)
    [q0, r0, q1, r1] = List.filled_by(4, _ => rng.below(201) - 100) else panic("there are four")
    (start, end) = (exact_point(q0, r0, scale), exact_point(q1, r1, scale))
    strokes = strokes_between(start, end, Integer.from_int(scale))
    found = strokes.flat_map(stroke => {
      List.filled_by(stroke.last_q - stroke.first_q + 1, at => {
        Cell(stroke.first_q + at, stroke.cut(stroke.first_q + at))
      })
    })

    var expected = List<Cell>()
    for q in -100..=100 {
      if not (min(q0, q1) < q * scale <= max(q0, q1)) { continue }
      height = r0 * (q1 - q0) + (q * scale - q0) * (r1 - r0)
      expected.push(Cell(q, height.floor_div((q1 - q0) * scale)))
    }

    expect found == expected
  }
}

fn exact_point(q: Int, r: Int, scale: Int) -> ExactPoint {
  ExactPoint { q: Integer.from_int(q), r: Integer.from_int(r), column: q.floor_div(scale) }
}

test "a floor sum adds up its terms" (count: u8, start: i16, step: i16, less_one: u8) {
  divisor = Int(less_one) + 1
  terms = List.filled_by(count, at => (start + step * at).floor_div(divisor))
  expect floor_sum(count, start, step, divisor) == terms.sum()
}

// The strokes stay within a cell or so of one line, and many of them cross.
test "dropping slivers loses no cell and adds none" (seed: u64) {
  var rng = random.new(seed), strokes = List<Stroke>()
  (slope, spread) = (rng.below(20_000) - 10_000, 1 + rng.below(8))
  for _ in 0..1 + rng.below(4) {
    (first_q, last_q) = (-100 + 25 * rng.below(2), 100 - 25 * rng.below(2))
    for _ in 0..2 {
      offset = rng.below(40 * spread)
      numerator = slope + rng.below(spread)
      strokes.push(Stroke { first_q, last_q, offset, numerator, denominator: 5_000 })
    }
  }

  var expected = List<Run>()
  for q in -100..=100 { fill_column(q, strokes, edit expected) }
  expect enclosed_runs(strokes) == expected
}

test "strokes that cross aren't dropped for having the same total" {
  shallow = Stroke { first_q: 0, last_q: 20, offset: 10, numerator: 5, denominator: 11 }
  steep = Stroke { ..shallow, offset: 0, numerator: 6 }
  expect shallow.cuts() == steep.cuts() and shallow.cut(1) != steep.cut(1)
  expect without_slivers([shallow, steep]).size == 2
}
