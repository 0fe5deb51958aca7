// The pot in three dimensions, as shaded facets for a flat picture.
//
// Every solid here is convex, so it's enough to paint the facets that face away and then those that
// face us.
import math { tau }
import ../rules/geometry { Bounds, Point }
import ../rules/plan { Plan }
import ../rules/space { Vector }
import ../rules/spout { Line }

// `light` runs from 0 in shadow to 1 in a highlight. A seam lies along the facet's first side.
pub data Facet { corners: List<Point>, light: F64, faces_us: Bool, starts_panel: Bool = false }

pub data Model {
  base: List<Point>,
  wall: List<Facet>,
  mouth: List<Point>,
  hole: List<Point>,
  spout: List<Facet>,
  lip: List<Point>,
}

const wall_facets = 120

// The finished pot is seen from a little above, with its spout to the right.
const turn = 1.15
pub const look_down = 0.26

pub fn model(plan: Plan) -> Model {
  lines = plan.spout?.lines else []
  Model {
    base: ring(plan.wall.base_radius, 0.0),
    wall: wall_of(plan),
    mouth: ring(plan.wall.mouth_radius, plan.wall.height),
    hole: lines.map(line => flat(seen(line.root))),
    spout: spout_of(lines),
    lip: lines.map(line => flat(seen(line.tip))),
  }
}

// The result has x to the right, y up and z toward us.
fn seen(point: Vector) -> Vector {
  toward = point.x * turn.cos() - point.y * turn.sin()
  Vector {
    x: point.x * turn.sin() + point.y * turn.cos(),
    y: point.z * look_down.cos() - toward * look_down.sin(),
    z: point.z * look_down.sin() + toward * look_down.cos(),
  }
}

fn flat(point: Vector) -> Point { Point { x: point.x, y: point.y } }

fn on_circle(radius: F64, level: F64, across: F64) -> Vector {
  seen(Vector { x: radius * (across * tau).cos(), y: radius * (across * tau).sin(), z: level })
}

fn ring(radius: F64, level: F64) -> List<Point> {
  geometry.trace_path(0.0, 1.0, wall_facets, across => flat(on_circle(radius, level, across)))
}

// The spout is in the middle of a panel.
fn wall_of(plan: Plan) -> List<Facet> {
  panels = plan.panel_count()
  per_panel = wall_facets.ceil_div(panels)
  start = -(F64(panels / 2) + 0.5) / F64(panels)
  edges = List.filled_by(panels * per_panel + 1, i => {
    across = start + F64(i) / F64(panels * per_panel)
    Line {
      root: on_circle(plan.wall.base_radius, 0.0, across),
      tip: on_circle(plan.wall.mouth_radius, plan.wall.height, across),
    }
  })

  List.filled_by(edges.size - 1, i => Facet {
    ..facet(edges[i], edges[i + 1]),
    starts_panel: i % per_panel == 0,
  })
}

fn spout_of(lines: [Line]) -> List<Facet> {
  var facets = List<Facet>()
  for i in 6..lines.size by 6 {
    facets.push(facet(seen_line(lines[i - 6]), seen_line(lines[i])))
  }

  facets
}

fn seen_line(line: Line) -> Line { Line { root: seen(line.root), tip: seen(line.tip) } }

fn facet(left: Line, right: Line) -> Facet {
  normal = right.root.minus(left.root).cross(left.tip.minus(left.root)).unit()
  faces_us = normal.z > 0.0
  light = if faces_us { shine(normal) } else { 0.4 * shine(normal.times(-1.0)) }
  Facet { corners: [left.root, left.tip, right.tip, right.root].map(flat), light, faces_us }
}

// Polished copper has a soft glow, a bright streak from the lamp, and a fainter one from the door.
fn shine(normal: Vector) -> F64 {
  glow = max(0.0, normal.dot(Vector { x: -0.35, y: 0.3, z: 0.89 }))
  streak = (-((normal.x + 0.38) / 0.17).powi(2)).exp()
  echo = (-((normal.x - 0.78) / 0.11).powi(2)).exp()
  0.08 + 0.52 * glow * glow + 0.36 * streak + 0.2 * echo
}

pub fn Model.bounds(self) -> Bounds { Bounds.of(@base + @mouth + @lip) }
