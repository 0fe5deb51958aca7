// The pot in three dimensions, as shaded facets for a flat picture.
//
// Every solid here is convex, so it's enough to paint the facets that face away and then those that
// face us.
import ./bending { Bending }
import ../rules/geometry { Bounds, Point }
import ../rules/plan { Plan }
import ../rules/space { Vector }
import ../rules/spout { Line }

// `light` runs from 0 in shadow to 1 in a highlight. A seam lies along the facet's first side.
pub data Facet { corners: List<Point>, light: F64, faces_us: Bool, starts_panel: Bool = false }

pub data Model {
  wall: List<Facet>,
  base_edge: List<Point>,
  mouth_edge: List<Point>,
  hole: List<Point>,
  spout: List<Facet>,
  lip: List<Point>,
  // The base and the spout fade away, from 1 to 0, as the wall starts to open.
  fittings: F64,
}

const wall_facets = 120

// The finished pot is seen from a little above, with its spout to the right.
const turn = 1.15
pub const look_down = 0.26

// `opened` runs from 0 for the finished pot to 1 for its wall laid flat, and seen face on.
pub fn model(plan: Plan, opened: F64) -> Model {
  camera = Camera { turn: turn * (1.0 - opened), look_down: look_down * (1.0 - opened) }
  bending = Bending(plan.wall, opened)
  wall = wall_lines(plan, bending).map(line => camera.line(line))
  spout_lines = plan.spout?.lines else []
  spout = spout_lines.map(line => camera.line(line))
  per_panel = facets_per_panel(plan)
  Model {
    wall: List.filled_by(wall.size - 1, i => Facet {
      ..facet(wall[i], wall[i + 1]),
      starts_panel: i % per_panel == 0,
    }),
    base_edge: wall.map(line => flat(line.root)),
    mouth_edge: wall.map(line => flat(line.tip)),
    hole: spout_lines.map(line => flat(camera.point(bending.moved(line.root)))),
    spout: List.filled_by(spout.size / 6, i => facet(spout[i * 6], spout[i * 6 + 6])),
    lip: spout.map(line => flat(line.tip)),
    fittings: max(0.0, 1.0 - opened * 6.0),
  }
}

// The spout's share of the picture shrinks as it fades, so that the wall doesn't jump.
pub fn Model.bounds(self) -> Bounds {
  middle = Bounds.of(@base_edge + @mouth_edge).center()
  lip = @lip.map(point => middle.plus(point.minus(middle).times(@fittings)))
  Bounds.of(@base_edge + @mouth_edge + lip)
}

type Camera { turn: F64, look_down: F64 }

// The result has x to the right, y up and z toward us.
fn Camera.point(self, point: Vector) -> Vector {
  toward = point.x * @turn.cos() - point.y * @turn.sin()
  Vector {
    x: point.x * @turn.sin() + point.y * @turn.cos(),
    y: point.z * @look_down.cos() - toward * @look_down.sin(),
    z: point.z * @look_down.sin() + toward * @look_down.cos(),
  }
}

fn Camera.line(self, line: Line) -> Line { Line { root: @point(line.root), tip: @point(line.tip) } }

fn flat(point: Vector) -> Point { Point { x: point.x, y: point.y } }

fn facets_per_panel(plan: Plan) -> Int { wall_facets.ceil_div(plan.panel_count()) }

// The wall opens at the seam that's furthest from the spout, which is in the middle of a panel.
fn wall_lines(plan: Plan, bending: Bending) -> List<Line> {
  panels = plan.panel_count()
  count = panels * facets_per_panel(plan)
  start = -(F64(panels / 2) + 0.5) / F64(panels)
  List.filled_by(count + 1, i => {
    across = start + F64(i) / F64(count)
    Line { root: bending.at(across, 0.0), tip: bending.at(across, plan.wall.height) }
  })
}

fn facet(left: Line, right: Line) -> Facet {
  normal = right.root.minus(left.root).cross(left.tip.minus(left.root)).unit()
  faces_us = normal.z > 0.0
  light = if faces_us { shine(normal) } else { 0.4 * shine(normal.times(-1.0)) }
  Facet { corners: [left.root, left.tip, right.tip, right.root].map(flat), light, faces_us }
}

// Polished copper has a soft glow, a bright streak from the lamp, and a fainter one from the door.
fn shine(normal: Vector) -> F64 {
  glow = max(0.0, normal.dot(Vector { x: -0.35, y: 0.3, z: 0.89 }))
  streak = (-((normal.x + 0.38) / 0.17).powi(2)).exp()
  echo = (-((normal.x - 0.78) / 0.11).powi(2)).exp()
  0.08 + 0.52 * glow * glow + 0.36 * streak + 0.2 * echo
}
