// Whether a blank can be cut from a sheet, at any angle.
import math { pi }
import ./geometry { Bounds, Point }

pub const min_side = 50.0
pub const max_side = 6000.0

pub type Side = F64 where min_side <= it <= max_side

// A sheet lies with a corner at the origin, and its length along the x axis.
pub data Sheet { length: Side, width: Side }

// The same sheet, with its other side called its length.
pub fn Sheet.swapped(self) -> Sheet { Sheet { length: @width, width: @length } }

// A blank as it lies on the sheet, after being turned by `angle` radians and moved by `shift`.
pub data Placement { angle: F64, shift: Point, outline: List<Point> }

// The placement has every point of this blank, only turned and moved, and each is on the sheet.
pub spec fn Sheet.holds(self, blank: [Point], placed: Placement) -> Bool {
  (cos, sin) = (placed.angle.cos(), placed.angle.sin())
  placed.outline.size == blank.size and every i, point in placed.outline {
    identical(point.x, blank[i].x * cos - blank[i].y * sin + placed.shift.x)
      and identical(point.y, blank[i].x * sin + blank[i].y * cos + placed.shift.y)
      and @covers(point)
  }
}

// A blank that's exactly the sheet's size mustn't be refused for a rounding error.
const slack = 1e-6

pub fn Sheet.covers(self, point: Point) -> Bool {
  claim if 0.0 <= point.x <= @length and 0.0 <= point.y <= @width { result }
  claim if result {
    -0.001 <= point.x <= @length + 0.001 and -0.001 <= point.y <= @width + 0.001
  }

  -slack <= point.x <= @length + slack and -slack <= point.y <= @width + slack
}

// Finds a way to lay the blank on the sheet, and prefers one that's square to its edges.
pub fn Sheet.place(self, blank: [Point]) -> Placement? {
  claim if result is some(placed) { @holds(blank, placed) }

  for angle in [0.0, pi / 2.0] {
    if @place_at(blank, angle) is some(placed) { return placed }
  }

  // The first angle that fits leaves nothing to spare, so it mustn't be rounded down for the smith.
  first = try @first_angle_that_fits(blank)
  next_tenth = ((first.to_degrees() * 10.0).ceil() / 10.0).to_radians()
  if @place_at(blank, next_tenth) is some(placed) { return placed }
  @place_at(blank, first)
}

// Whether a blank fits doesn't depend on which side of the sheet is called its length.
pub proof fn fits_either_way_round(sheet: Sheet, blank: [Point]) {
  spec swapped = Sheet { length: sheet.width, width: sheet.length }
  claim (sheet.place(blank) is none) == (swapped.place(blank) is none)
}

fn Sheet.place_at(self, blank: [Point], angle: F64) -> Placement? {
  claim if result is some(placed) { @holds(blank, placed) }

  turned = geometry.turned(blank, angle)
  shift = Bounds.of(turned).corner().times(-1.0)
  outline = geometry.moved(turned, shift)
  if not outline.all(point => @covers(point)) { return none }
  Placement { angle, shift, outline }
}

// This turns the blank as a person would. While two of its points overhang opposite edges, no angle
// can fit until those two have come in, so it jumps to there. It thus skips no angle that fits.
fn Sheet.first_angle_that_fits(self, blank: [Point]) -> F64? {
  var angle = 0.0
  while angle < pi {
    jump = max(turn_to_fit(blank, angle, @length), turn_to_fit(blank, angle - pi / 2.0, @width))
    if jump == 0.0 { return angle }
    angle += jump
  }

  none
}

// How much further the blank has to turn from `angle`, for its leftmost and rightmost points to be
// no more than `room` apart along the x axis.
fn turn_to_fit(blank: [Point], angle: F64, room: F64) -> F64 {
  turned = geometry.turned(blank, angle)
  left = turned.min_by(point => point.x) else return 0.0
  right = turned.max_by(point => point.x) else return 0.0
  span = right.minus(left)
  if span.x <= room + slack / 2.0 { return 0.0 }
  (room / left.distance_to(right)).acos() - span.y.atan2(span.x)
}
