import math { pi }
import random
import ./helpers { plan_from }
import ./outline
import ./piece

const stock = Sheet { length: 100.0, width: 50.0 }

fn shape(corners: [(F64, F64)]) -> List<Point> { corners.map(((x, y)) => Point { x, y }) }

// The bounds of each piece that there was room for.
fn lay(edit board: Board, blank: [Point], angles: [F64], wanted: Int) -> List<Bounds> {
  poses = angles.filter_map(angle => board.pose(blank, angle))
  board.fill(poses, wanted).map(((angle, shift)) => {
    Bounds.of(geometry.moved(geometry.turned(blank, angle), shift))
  })
}

test "pieces are exactly the gap apart along the sheet, and may touch its edges" {
  var board = Board(stock, 2.0, 1.0)
  expect lay(edit board, piece.rectangle(32.0, 50.0), [0.0], 9).map(box => box.left)
    == [0.0, 34.0, 68.0]
  expect board.pose(piece.rectangle(32.0, 50.001), 0.0) is none
}

test "tapered pieces go head to tail" {
  tapered = shape([(0.0, 0.0), (40.0, 0.0), (25.0, 50.0), (15.0, 50.0)])
  var upright = Board(stock, 2.0, 1.0), either_way = Board(stock, 2.0, 1.0)
  expect lay(edit upright, tapered, [0.0], 9).size == 2
  expect lay(edit either_way, tapered, [0.0, pi], 9).size == 3
}

test "a small piece goes in a hollow that it couldn't slide into" {
  cup = shape([
    (0.0, 0.0), (60.0, 0.0), (60.0, 50.0), (45.0, 50.0),
    (45.0, 10.0), (15.0, 10.0), (15.0, 50.0), (0.0, 50.0),
  ])
  var board = Board(stock, 2.0, 1.0)
  expect lay(edit board, cup, [0.0], 1).size == 1
  expect lay(edit board, piece.rectangle(26.0, 30.0), [0.0], 9).map(box => box.left) == [17.0, 62.0]
}

test "a blank's slices take in every point that's in it, or within reach of it" (seed: u32) {
  expect_covered(seed)
}

test "a ring's slices take in the part where its seam allowances overlap" {
  expect_covered(2503876780)
}

fn expect_covered(seed: u32) {
  var rng = random.new(seed)
  parts = plan_from(seed).parts()
  turned = geometry.turned(parts[rng.below(parts.size)].piece.blank, 7.0 * rng.float())
  box = Bounds.of(turned)
  blank = geometry.moved(turned, box.corner().times(-1.0))
  (reach, height) = (10.0 * F64(rng.below(3)), box.height() / (0.5 + 40.0 * rng.float()))
  slices = slices_of(blank, reach, height)
  for _ in 0..40 {
    (a, b) = (blank[rng.below(blank.size)], blank[rng.below(blank.size)])
    between = a.plus(b.minus(a).times(rng.float()))
    on_blank = if outline.contains(blank, between, 0.0) { between } else { a }
    point = on_blank.plus(geometry.direction(7.0 * rng.float()).times(reach))
    expect slices.any(slice => {
      (point.y / height - F64(slice.strip)).is_near(0.5, 0.500001)
        and slice.from - 1e-6 <= point.x <= slice.to + 1e-6
    })
  }
}
