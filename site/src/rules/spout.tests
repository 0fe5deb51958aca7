import math { pi }
import ./geometry { Bounds, path_length }
import ./helpers { expect_flange, plan_from }
import ./outline { crosses_itself }

const allowances = Allowances { seam: 4.0, flange: 6.0, rim: 8.0, snip: 0.0 }
const drum = Wall { base_radius: 50.0, mouth_radius: 50.0, height: 200.0 }
const pipe = Spout { root: 27.0, tip: 27.0, length: 80.0, cut_angle: 45.0, level: 100.0 }

fn fit_to(body: Wall, spout: Spout) -> Fitted { fit(spout, body, 1.0, allowances) }

fn line_length(fitted: Fitted, step: Int) -> F64 {
  fitted.root_edge[step].distance_to(fitted.tip_edge[step])
}

// The pipe's middle radius is 14. At 45°, its top is 14 shorter than its axis and its underside 14
// longer. At its sides, the wall has fallen away by 50 - √(50² - 14²) = 2, which is 2√2 along it.
test "a slanted pipe is cut to the curve of the wall" {
  fitted = fit_to(drum, pipe)
  expect line_length(fitted, 0).is_near(66.0, 1e-9)
  expect line_length(fitted, 90).is_near(80.0 + 2.0 * 2.0.sqrt(), 1e-9)
  expect line_length(fitted, 180).is_near(94.0, 1e-9)
  expect Bounds.of(fitted.hole).height().is_near(28.0 * 2.0.sqrt(), 1e-9)
  expect Bounds.of(fitted.hole).width().is_near(100.0 * 0.28.asin(), 1e-9)
  expect Bounds.of(fitted.piece.blank).width().is_near(28.0 * pi + 8.0, 1e-9)
  expect Bounds.of(fitted.piece.blank).height().is_near(100.0, 1e-9)
  expect fitted.spill_level().is_near(100.0 + 66.0 / 2.0.sqrt(), 1e-9)
}

test "the cut angle is measured from the wall, which may lean" {
  leaning = Wall { base_radius: 200.0, mouth_radius: 50.0, height: 200.0 }
  fitted = fit_to(leaning, Spout { ..pipe, cut_angle: 0.0 })
  expect line_length(fitted, 0).is_near(80.0, 1e-9) and line_length(fitted, 180).is_near(80.0, 1e-9)

  // The wall leans 3 in 4, so the tip is 48 higher than the root, and the lip is 11.2 below that.
  expect fitted.spill_level().is_near(136.8, 1e-9)
  expect Bounds.of(fitted.hole).center().y.is_near(125.0, 1e-9)
}

test "a spout that points down spills at its hole" {
  flaring = Wall { base_radius: 50.0, mouth_radius: 200.0, height: 200.0 }
  expect fit_to(flaring, Spout { ..pipe, cut_angle: 0.0 }).spill_level().is_near(88.8, 1e-9)
}

test "a spout that can't be joined is refused" {
  expect fit_to(drum, Spout { ..pipe, tip: 28.0 }) fails Misfit.flares
  expect fit_to(drum, Spout { ..pipe, tip: 5.0, length: 20.0 }) fails Misfit.too_tapered
  expect fit_to(drum, Spout { ..pipe, root: 100.0, tip: 100.0 }) fails Misfit.misses_wall
  expect fit_to(drum, Spout { ..pipe, length: 14.0 }) fails Misfit.too_short
  expect fit_to(drum, Spout { ..pipe, level: 19.0 }) fails Misfit.below_base
  expect fit_to(drum, Spout { ..pipe, level: 181.0 }) fails Misfit.above_mouth
  expect fit_to(drum, Spout { ..pipe, level: 900.0 }) fails Misfit.above_mouth
}

// The pipe's seam is 14 shorter than its axis. The funnel's radius falls by 10.
test "a spout needs a seam of a millimeter, and can taper by one in two" {
  expect fit_to(drum, Spout { ..pipe, length: 15.01 }) succeeds
  expect fit_to(drum, Spout { ..pipe, length: 14.99 }) fails Misfit.too_short

  funnel = Spout { ..pipe, tip: 7.0, cut_angle: 0.0 }
  expect fit_to(drum, Spout { ..funnel, length: 20.01 }) succeeds
  expect fit_to(drum, Spout { ..funnel, length: 19.99 }) fails Misfit.too_tapered
}

// This measures the finished spout, as a smith would, and compares it with the order.
test "the spout has the bores, the length, the place and the angle that were ordered" (seed: u32) {
  set_time_limit(120s)
  plan = plan_from(seed)
  (some(wanted), some(fitted)) = (plan.order.spout, plan.spout) else return
  wall = plan.wall
  flare = wall.mouth_radius - wall.base_radius
  foot = Vector {
    x: wall.base_radius + flare * wanted.level / wall.height,
    y: 0.0,
    z: wanted.level,
  }

  axis = fitted.lines[0].tip.plus(fitted.lines[steps / 2].tip).times(0.5).minus(foot)
  expect axis.length().is_near(wanted.length, 1e-6)

  up_the_wall = Vector { x: flare, y: 0.0, z: wall.height }.unit()
  expect axis.unit().dot(up_the_wall).asin().to_degrees().is_near(wanted.cut_angle, 1e-6)

  narrowing = (wanted.root - wanted.tip) / 2.0 / wanted.length
  added = plan.order.thickness / 2.0 * narrowing.atan().cos()
  for line in fitted.lines {
    expect line.tip.minus(foot).dot(axis.unit()).is_near(wanted.length, 1e-6)
    for point in [line.root.minus(foot), line.tip.minus(foot)] {
      radius = wanted.root / 2.0 + added - narrowing * point.dot(axis.unit())
      expect point.cross(axis.unit()).length().is_near(radius, 1e-6)
    }
  }

  expect path_length(fitted.tip_edge).is_near(tau * (wanted.tip / 2.0 + added), 0.01)
}

test "the root lies on the wall, and matches the hole step for step" (
  base: u8,
  mouth: u8,
  root: u8,
  tip: u8,
  length: u8,
  angle: u8,
  level: u8,
) {
  body = Wall { base_radius: 20.0 + F64(base), mouth_radius: 20.0 + F64(mouth), height: 300.0 }
  spout = Spout {
    root: 8.0 + F64(root % 40) + F64(tip % 30),
    tip: 8.0 + F64(root % 40),
    length: 60.0 + F64(length),
    cut_angle: F64(angle % 76),
    level: 80.0 + F64(level % 140),
  }

  fitted = fit_to(body, spout) catch _ { return }

  expect path_length(fitted.root_edge).is_near(path_length(fitted.hole), 0.02)
  expect line_length(fitted, 0).is_near(line_length(fitted, steps), 1e-9)
  for step, line in fitted.lines {
    expect line.root.x.hypot(line.root.y).is_near(body.radius_at(line.root.z), 1e-6)
    expect line_length(fitted, step).is_near(line.tip.minus(line.root).length(), 1e-6)
  }

  for step in 0..steps {
    expect path_length(fitted.root_edge[step..step + 2])
      .is_near(path_length(fitted.hole[step..step + 2]), 0.005)
  }
}

test "a spout that would swallow the mouth is refused" {
  lid = Wall { base_radius: 300.0, mouth_radius: 5.0, height: 10.0 }
  wide = Spout { root: 100.0, tip: 100.0, length: 80.0, cut_angle: 0.0, level: 9.5 }
  expect fit_to(lid, wide) fails Misfit.misses_wall
}

// The root of a spout that's nearly as wide as its pot comes to two sharp points, and the hollows
// of a thin or a steep one are tighter than its flange.
test "the flange keeps its width round a root's points and hollows" {
  set_time_limit(120s)
  for (bore, cut_angle) in [(4.0, 0.0), (4.0, 75.0), (300.0, 0.0), (300.0, 70.0)] {
    radius = (bore + 1.0) / 2.0 + 0.001
    body = Wall { base_radius: radius, mouth_radius: radius, height: 2000.0 }
    wanted = Spout { root: bore, tip: bore, length: 900.0, cut_angle, level: 1000.0 }
    for flange in [1e-12, 0.5, 6.0, 50.0] {
      tube = fit(wanted, body, 1.0, Allowances { ..allowances, flange }).piece
      expect_flange(tube, flange)
      expect not crosses_itself(tube.blank)
    }
  }
}
