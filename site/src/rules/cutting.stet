// Where pieces lie on a sheet.
import math { pi }
import ./geometry { Bounds, Point }
import ./parts { Kind, Part, part_of }
import ./sheet { Sheet }

// A piece is turned by `angle` radians about its own origin, and then moved by `shift`.
pub data Spot { kind: Kind, angle: F64, shift: Point, has_hole: Bool = false }

pub fn Spot.is_panel(self) -> Bool { @kind == :body }

// Where these points of the piece's pattern lie on the sheet.
pub fn Spot.lay(self, points: [Point]) -> List<Point> {
  geometry.moved(geometry.turned(points, @angle), @shift)
}

pub fn Spot.blank(self, parts: [Part]) -> List<Point> { @lay(part_of(parts, @kind).piece.blank) }

// A quarter turn clockwise takes a place on the swapped sheet to one on this sheet, and the lower
// edge to the left one.
pub fn Spot.turned_onto(self, sheet: Sheet) -> Spot {
  Spot { ..self, angle: @angle - pi / 2.0, shift: Point { x: @shift.y, y: sheet.width - @shift.x } }
}

// One way to cut a sheet, and how many sheets are cut that way.
pub data Cutting { sheets: Int, spots: List<Spot> }

// How far along the sheet its pieces reach, rounded up to a millimeter. The millionth keeps a
// rounding error from making 209 of an exact 208.
pub fn Cutting.used_length(self, parts: [Part]) -> F64 {
  @spots.map(spot => (Bounds.of(spot.blank(parts)).right - 1e-6).ceil()).max() else 0.0
}

pub fn sheet_count(cuttings: [Cutting]) -> Int { cuttings.sum(cutting => cutting.sheets) }
