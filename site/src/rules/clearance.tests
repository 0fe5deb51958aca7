import random
import ./helpers { plan_from }
import ./outline
import ./piece

fn plate(width: F64, height: F64, x: F64, y: F64) -> Border {
  Border.of(geometry.moved(piece.rectangle(width, height), Point { x, y }))
}

test "exactly the gap is enough, beside a piece or past its corner" {
  square = plate(10.0, 10.0, 0.0, 0.0)
  for other in [plate(10.0, 10.0, 15.0, 0.0), plate(10.0, 10.0, 13.0, 14.0)] {
    expect square.is_clear_of(other, 5.0) and not square.is_clear_of(other, 5.001)
  }
}

test "with no gap, pieces may touch, but not overlap in any way" {
  square = plate(10.0, 10.0, 0.0, 0.0)
  expect square.is_clear_of(plate(10.0, 10.0, 10.0, 0.0), 0.0)
  (nudged, inside, across) =
    (plate(10.0, 10.0, 9.999, 0.0), plate(2.0, 2.0, 0.0, 4.0), plate(30.0, 2.0, 0.0, 4.0))
  for other in [square, nudged, inside, across] {
    expect not square.is_clear_of(other, 0.0) and not other.is_clear_of(square, 0.0)
  }
}

test "two blanks are clear just when a slow measure of every edge says so" (seed: u32) {
  set_time_limit(120s)
  var rng = random.new(seed)
  parts = plan_from(seed).parts()
  a = geometry.turned(parts[rng.below(parts.size)].piece.blank, 7.0 * rng.float())
  turned = geometry.turned(parts[rng.below(parts.size)].piece.blank, 7.0 * rng.float())
  (box, other) = (Bounds.of(a), Bounds.of(turned))
  away = geometry.direction(7.0 * rng.float()).times(rng.float() * (box.width() + other.width()))
  b = geometry.moved(turned, box.center().minus(other.center()).plus(away))

  (first, second) = (Border.of(a), Border.of(b))
  if outline.overlap(a, b) {
    expect not first.is_clear_of(second, 0.0)
  } else {
    distance = outline.distance_between(a, b)
    expect first.is_clear_of(second, distance) and not first.is_clear_of(second, distance + 0.001)
  }
}
