import random
import test_tabs { open_tab }
import ../rules/helpers as orders
import ./template
import ../helpers { corners, load, shows_spout_at }
import ../rules/form { Field }
import ../rules/joins { joins_of }
import ../rules/plan { Order }
import ../rules/pot { Pot }
import ../rules/spout { Spout }
import ../rules/weight

// Spreads a seed over each field's whole range, with small numbers as likely as large ones.
fn entries_from(seeds: [u8]) -> List<(Field, Text)> {
  expect seeds.size == Field.all.size
  List.filled_by(seeds.size, i => {
    field = Field.all[i]
    number = field.low + (field.high - field.low + 1.0).pow(F64(seeds[i]) / 255.0) - 1.0
    (field, number.to_fixed(if field.is_count() { 0 } else { 2 }))
  })
}

test "whatever is typed, every join matches and every drawing has finite points" (
  seeds: [u8; 19],
  opened: u8,
) {
  set_time_limit(120s)
  plan = orders.ordered(
    :ewer,
    entries_from(seeds),
    unknown: :capacity,
  ) catch :refused(:rim_too_wide) {
    return
  }

  for join in joins_of(plan) {
    expect join.first.is_near(join.second, 0.05) and join.mismatch() <= 0.05
  }

  expect plan.parts().all(part => weight.of_part(part, plan) > 0.0)

  solid = model(plan, F64(opened) / 255.0)
  for facet in solid.wall + solid.spout_behind + solid.spout_in_front {
    expect facet.light.is_finite() and facet.corners.all(p => p.x.is_finite() and p.y.is_finite())
  }

  expect not template.svg(plan).contains("NaN")
}

// A pot that's anything from a lid to a saucer, with a spout from thin and long to fat and short.
fn spouted_pot(seed: Int) -> Plan {
  var rng = random.new(seed)
  ewer = orders.ordered(:ewer, []).order
  loop {
    (height, narrow) = (60.0 + 100.0 * rng.float(), 60.0 + 100.0 * rng.float())
    wide = narrow + height * 9.0 * rng.float().powi(2)
    (base, mouth) = if seed % 4 == 0 { (wide, narrow) } else { (narrow, wide) }
    root = 30.0 + 120.0 * rng.float()
    drawn = plan.make(Order {
      ..ewer,
      question: :capacity(Pot { height, base, mouth }),
      spout: Spout {
        root,
        tip: root * (0.6 + 0.4 * rng.float()),
        length: 20.0 + 300.0 * rng.float(),
        cut_angle: 75.0 * rng.float(),
        level: height / 2.0,
      },
    })

    if drawn.spout is not none { return drawn }
  }
}

fn is_in_spout(drawn: Plan, point: Vector) -> Bool {
  lines = (drawn.spout else return false).lines
  (top, under) = (lines[0], lines[lines.size / 2])
  end = top.tip.plus(under.tip).times(0.5)
  back = top.root.minus(top.tip).unit().plus(under.root.minus(under.tip).unit()).unit()
  heading = top.root.minus(top.tip)
  along = point.minus(end).dot(back)
  radius = top.tip.minus(end).length() + along * heading.cross(back).length() / heading.dot(back)
  point.minus(end).cross(back).length() <= radius
    and 0.0 <= along
    and lines.any(line => along <= line.root.minus(end).dot(back))
    and point.x > 0.0
    and point.x.hypot(point.y) > drawn.wall.radius_at(point.z)
}

fn is_in_pot(drawn: Plan, point: Vector) -> Bool {
  0.0 <= point.z <= drawn.wall.height and point.x.hypot(point.y) <= drawn.wall.radius_at(point.z)
}

// Follows the line of sight through this point of the flat picture, a millimeter at a time, and
// takes both to be solid. It's none if that misses the pot.
fn spout_is_before_pot(drawn: Plan, at: Point) -> Bool? {
  camera = Camera { turn, look_down }
  axes = [(1.0, 0.0, 0.0), (0.0, 1.0, 0.0), (0.0, 0.0, 1.0)].map(
    ((x, y, z)) => camera.point(Vector { x, y, z })
  )
  var met_spout = false
  for depth in reverse -1000..1000 {
    seen = Vector { x: at.x, y: at.y, z: F64(depth) }
    point = Vector { x: seen.dot(axes[0]), y: seen.dot(axes[1]), z: seen.dot(axes[2]) }
    if is_in_pot(drawn, point) { return met_spout }
    met_spout = met_spout or is_in_spout(drawn, point)
  }

  none
}

test "where a pot and its spout overlap, the picture shows whichever is nearer" with test_tabs {
  set_time_limit(5m)
  tab = open_tab("/")
  var answers = List<Bool>()
  for seed in 0..24 {
    drawn = spouted_pot(seed)
    load(tab, drawn.order)
    (floor, base) = (Bounds.of(corners(tab, ".floor")), Bounds.of(model(drawn, 0.0).base_edge))
    scale = floor.width() / base.width()
    lines = drawn.spout?.lines else []
    for step in 0..12 {
      line = Camera { turn, look_down }.line(lines[30 * step])
      at = flat(line.root.plus(line.tip.minus(line.root).times([0.05, 0.15, 0.5][step % 3])))

      // The lines that are drawn along the edges are a few pixels wide.
      wanted = spout_is_before_pot(drawn, at) else continue
      around = List.filled_by(6, i => at.plus(geometry.direction(F64(i)).times(3.0 / scale)))
      if around.any(point => spout_is_before_pot(drawn, point) != wanted) { continue }

      pixel = floor.center().plus(Point { x: at.x, y: -at.y }.times(scale))
      expect shows_spout_at(tab, pixel) == wanted
      answers.push(wanted)
    }
  }

  expect answers.count(it => it) >= 20 and answers.count(it => not it) >= 20
}
