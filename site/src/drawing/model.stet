// The pot in three dimensions, as shaded facets for a flat picture.
//
// Every solid here is convex, so it's enough to paint the facets that face away and then those that
// face us. The same goes for the spout and the pot. A line of the spout can only be behind the pot
// if the wall faces away at its root, and can only be in front of it if the wall there faces us.
import math { tau }
import ./bending { Bending }
import ../rules/geometry { Bounds, Point }
import ../rules/plan { Plan }
import ../rules/space { Vector }
import ../rules/spout { Line }

// `light` runs from 0 in shadow to 1 in a highlight. A seam lies along the facet's first side.
pub data Facet { corners: List<Point>, light: F64, faces_us: Bool, starts_panel: Bool = false }

pub data Model {
  wall: List<Facet>,
  base_edge: List<Point>,
  mouth_edge: List<Point>,
  // As much of the hole's edge as is on wall that faces us.
  hole: List<Point>,
  // These are painted before the pot, and after it.
  spout_behind: List<Facet>,
  spout_in_front: List<Facet>,
  lip: List<Point>,
  // The base and the spout fade away, from 1 to 0, as the wall starts to open.
  fittings: F64,
}

const wall_facets = 120
const lines_per_spout_facet = 6

// The finished pot is seen from a little above, with its spout to the right.
const turn = 1.15
pub const look_down = 0.26

// `opened` runs from 0 for the finished pot to 1 for its wall laid flat, and seen face on.
pub fn model(plan: Plan, opened: F64) -> Model {
  camera = Camera { turn: turn * (1.0 - opened), look_down: look_down * (1.0 - opened) }
  bending = Bending(plan.wall, opened)
  wall = wall_lines(plan, bending).map(line => camera.line(line))
  spout_lines = plan.spout?.lines else []
  spout = spout_lines.map(line => camera.line(line))
  is_in_front = spout_lines.map(line => wall_faces_us_at(line.root, bending, camera))
  (spout_behind, spout_in_front) = spout_facets(spout, is_in_front)
  hole = spout_lines.map(line => flat(camera.point(bending.moved(line.root))))
  per_panel = facets_per_panel(plan)
  Model {
    wall: List.filled_by(wall.size - 1, i => Facet {
      ..facet(wall[i], wall[i + 1]),
      starts_panel: i % per_panel == 0,
    }),
    base_edge: wall.map(line => flat(line.root)),
    mouth_edge: wall.map(line => flat(line.tip)),
    hole: seen_part(hole, is_in_front),
    spout_behind,
    spout_in_front,
    lip: spout.map(line => flat(line.tip)),
    fittings: max(0.0, 1.0 - opened * 6.0),
  }
}

// The spout's share of the picture shrinks as it fades, so that the wall doesn't jump.
pub fn Model.bounds(self) -> Bounds {
  middle = Bounds.of(@base_edge + @mouth_edge).center()
  lip = @lip.map(point => middle.plus(point.minus(middle).times(@fittings)))
  Bounds.of(@base_edge + @mouth_edge + lip)
}

type Camera { turn: F64, look_down: F64 }

// The result has x to the right, y up and z toward us.
fn Camera.point(self, point: Vector) -> Vector {
  toward = point.x * @turn.cos() - point.y * @turn.sin()
  Vector {
    x: point.x * @turn.sin() + point.y * @turn.cos(),
    y: point.z * @look_down.cos() - toward * @look_down.sin(),
    z: point.z * @look_down.sin() + toward * @look_down.cos(),
  }
}

fn Camera.line(self, line: Line) -> Line { Line { root: @point(line.root), tip: @point(line.tip) } }

fn flat(point: Vector) -> Point { Point { x: point.x, y: point.y } }

fn facets_per_panel(plan: Plan) -> Int { wall_facets.ceil_div(plan.panel_count()) }

// The wall opens at the seam that's furthest from the spout, which is in the middle of a panel.
fn wall_lines(plan: Plan, bending: Bending) -> List<Line> {
  panels = plan.panel_count()
  count = panels * facets_per_panel(plan)
  start = -(F64(panels / 2) + 0.5) / F64(panels)
  List.filled_by(count + 1, i => {
    across = start + F64(i) / F64(count)
    Line { root: bending.at(across, 0.0), tip: bending.at(across, plan.wall.height) }
  })
}

fn wall_faces_us_at(point: Vector, bending: Bending, camera: Camera) -> Bool {
  across = point.y.atan2(point.x) / tau
  sides = [across - 1e-4, across + 1e-4].map(side => {
    camera.line(Line { root: bending.at(side, 0.0), tip: bending.at(side, point.z) })
  })

  facet(sides[0], sides[1]).faces_us
}

// The points of a loop that are seen, starting from where it comes into sight.
fn seen_part(points: [Point], is_seen: [Bool]) -> List<Point> {
  start = is_seen.find(false) else 0
  List
    .filled_by(points.size, i => (start + i) % points.size)
    .filter(i => is_seen[i])
    .map(i => points[i])
}

// Those that are behind the pot, and those in front.
fn spout_facets(lines: [Line], is_in_front: [Bool]) -> (List<Facet>, List<Facet>) {
  if lines.is_empty() { return ([], []) }
  tip = Tip.of(lines)
  var behind = List<Facet>(), in_front = List<Facet>()
  for i in 0..lines.size - 1 by lines_per_spout_facet {
    (left, right) = (lines[i], lines[i + lines_per_spout_facet])
    whole = facet(left, right)
    if whole.faces_us {
      edit layer = if is_in_front[i + lines_per_spout_facet / 2] { in_front } else { behind }
      layer.push(whole)
    } else if tip.outward.z > 0.0 {
      // The inside shows only through the tip, which is on the same side of the pot as the seam.
      corners = [tip.last_seen(left), left.tip, right.tip, tip.last_seen(right)].map(flat)
      edit layer = if is_in_front[0] { in_front } else { behind }
      layer.push(Facet { ..whole, corners })
    }
  }

  (behind, in_front)
}

// The round opening at the end of the spout, as the camera sees it.
type Tip { center: Vector, outward: Vector }

fn Tip.of(lines: [Line]) -> Tip {
  (top, side, under) = (lines[0].tip, lines[lines.size / 4].tip, lines[lines.size / 2].tip)
  center = top.plus(under).times(0.5)
  Tip { center, outward: top.minus(center).cross(side.minus(center)) }
}

// How far down the inside this line can be seen through the opening, which has to face us.
fn Tip.last_seen(self, line: Line) -> Vector {
  run = line.root.minus(line.tip)

  // Within the opening's plane, the line appears to run along this chord.
  chord = Vector { ..run, z: run.z - run.dot(@outward) / @outward.z }
  share = 2.0 * @center.minus(line.tip).dot(chord) / chord.dot(chord)
  line.tip.plus(run.times(if share > 0.0 { min(share, 1.0) } else { 0.0 }))
}

fn facet(left: Line, right: Line) -> Facet {
  normal = right.root.minus(left.root).cross(left.tip.minus(left.root)).unit()
  faces_us = normal.z > 0.0
  light = if faces_us { shine(normal) } else { 0.4 * shine(normal.times(-1.0)) }
  Facet { corners: [left.root, left.tip, right.tip, right.root].map(flat), light, faces_us }
}

// Polished copper has a soft glow, a bright streak from the lamp, and a fainter one from the door.
fn shine(normal: Vector) -> F64 {
  glow = max(0.0, normal.dot(Vector { x: -0.35, y: 0.3, z: 0.89 }))
  streak = (-((normal.x + 0.38) / 0.17).powi(2)).exp()
  echo = (-((normal.x - 0.78) / 0.11).powi(2)).exp()
  0.08 + 0.52 * glow * glow + 0.36 * streak + 0.2 * echo
}
