// Laws of lines.
part of proved

pub proof fn a_line_has_no_gaps(from: Cell, to: Cell, step: Int) {
  require 0 <= step < from.distance_to(to)

  claim steps_between(from.toward(to, step), from.toward(to, step + 1)) == 1

  // Without these steps, the proof takes a long search.
  (here, next) = (from.toward(to, step), from.toward(to, step + 1))
  length = from.distance_to(to)
  rounding_moves_by_one(here.q - from.q, next.q - from.q, to.q - from.q, step, length)
  if from.vector_to(to).s().abs() != length {
    rounding_moves_by_one(here.r - from.r, next.r - from.r, to.r - from.r, step, length)
  }
}

// In one step a coordinate moves by at most 1, and never backward.
proof fn rounding_moves_by_one(here: Int, next: Int, change: Int, step: Int, length: Int) {
  require -length <= change <= length
  require is_rounded(here, change * step, length) and is_rounded(next, change * (step + 1), length)

  claim if change >= 0 { 0 <= next - here <= 1 }
  claim if change <= 0 { 0 <= here - next <= 1 }
  claim if change == length { next == here + 1 } else if change == -length { next == here - 1 }
}

pub proof fn a_line_is_the_same_from_either_end(from: Cell, to: Cell, done: Int, left: Int) {
  require done >= 0 and left >= 0 and done + left == from.distance_to(to)
  require done + left == to.distance_to(from)

  claim from.toward(to, done) == to.toward(from, left)

  forward = from.toward(to, done)
  back = to.toward(from, left)
  length = done + left
  if length > 0 {
    roundings_agree(forward.q - from.q, back.q - to.q, to.q - from.q, done, length)
    if from.vector_to(to).s().abs() != length {
      roundings_agree(forward.r - from.r, back.r - to.r, to.r - from.r, done, length)
    }
  }
}

// One coordinate is rounded to the same value, whichever end it's measured from.
proof fn roundings_agree(forward: Int, back: Int, change: Int, step: Int, length: Int) {
  require is_rounded(forward, change * step, length)
  require is_rounded(back, -change * (length - step), length)

  claim forward == change + back
}
