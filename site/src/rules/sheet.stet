// Whether a blank can be cut from a sheet, at any angle.
import math { pi }
import ./geometry { Bounds, Point }
import ./leeway { margin, slack }

pub const min_side = 50.0
pub const max_side = 6000.0

pub type Side = F64 where min_side <= it <= max_side

// A sheet lies with a corner at the origin, and its length along the x axis.
pub data Sheet { length: Side, width: Side }

// The same sheet, with its other side called its length.
pub fn Sheet.swapped(self) -> Sheet { Sheet { length: @width, width: @length } }

// Counterclockwise from the origin.
pub fn Sheet.corners(self) -> List<Point> {
  [
    Point { x: 0.0, y: 0.0 }, Point { x: @length, y: 0.0 },
    Point { x: @length, y: @width }, Point { x: 0.0, y: @width },
  ]
}

// A blank as it lies on the sheet, after being turned by `angle` radians and moved by `shift`.
pub data Placement { angle: F64, shift: Point, outline: List<Point> }

// The placement has every point of this blank, only turned and moved, and each is on the sheet.
pub spec fn Sheet.holds(self, blank: [Point], placed: Placement) -> Bool {
  (cos, sin) = (placed.angle.cos(), placed.angle.sin())
  placed.outline.size == blank.size and every i, point in placed.outline {
    identical(point.x, blank[i].x * cos - blank[i].y * sin + placed.shift.x)
      and identical(point.y, blank[i].x * sin + blank[i].y * cos + placed.shift.y)
      and @covers(point)
  }
}

pub fn Sheet.covers(self, point: Point) -> Bool {
  claim if 0.0 <= point.x <= @length and 0.0 <= point.y <= @width { result }
  claim if result {
    -0.001 <= point.x <= @length + 0.001 and -0.001 <= point.y <= @width + 0.001
  }

  -margin <= point.x <= @length + margin and -margin <= point.y <= @width + margin
}

// Finds a way to lay the blank on the sheet, and prefers one that's square to its edges.
pub fn Sheet.place(self, blank: [Point]) -> Placement? {
  claim if result is some(placed) { @holds(blank, placed) }
  claim (result is not none) == @has_place_for(blank)

  // A rounding error may let the search find room just one way round.
  if @place_both_ways(blank) is some((own, _)) { return own }
  (try @swapped().place_both_ways(blank)).1
}

// Room is found for the blank, with one side or the other as the length.
pub spec fn Sheet.has_place_for(self, blank: [Point]) -> Bool {
  @place_both_ways(blank) is not none or @swapped().place_both_ways(blank) is not none
}

// Whether a blank fits doesn't depend on which side of the sheet is called its length.
pub proof fn fits_either_way_round(sheet: Sheet, blank: [Point]) {
  spec swapped = Sheet { length: sheet.width, width: sheet.length }
  claim (sheet.place(blank) is none) == (swapped.place(blank) is none)
}

// The place that's found on this sheet, and the same place on the swapped one.
fn Sheet.place_both_ways(self, blank: [Point]) -> (Placement, Placement)? {
  angle = try @angle_for(blank)
  (try @place_at(blank, angle), try @swapped().place_at(blank, (angle + pi / 2.0) % pi))
}

fn Sheet.angle_for(self, blank: [Point]) -> F64? {
  for angle in [0.0, pi / 2.0] {
    if @has_room_for(blank, angle) { return angle }
  }

  // The first angle that fits leaves nothing to spare, so it mustn't be rounded down for the smith.
  first = try @first_angle_that_fits(blank)
  next_tenth = ((first.to_degrees() * 10.0).ceil() / 10.0).to_radians()
  if @has_room_for(blank, next_tenth) { next_tenth } else { first }
}

fn Sheet.has_room_for(self, blank: [Point], angle: F64) -> Bool {
  box = Bounds.of(geometry.turned(blank, angle))
  box.width() <= @length + slack and box.height() <= @width + slack
}

fn Sheet.place_at(self, blank: [Point], angle: F64) -> Placement? {
  claim if result is some(placed) { @holds(blank, placed) }

  turned = geometry.turned(blank, angle)
  shift = Bounds.of(turned).corner().times(-1.0)
  outline = geometry.moved(turned, shift)
  if not outline.all(point => @covers(point)) { return none }
  Placement { angle, shift, outline }
}

// This turns the blank as a person would. While two of its points overhang opposite edges, no angle
// can fit until those two have come in, so it jumps to there. It thus skips no angle that fits.
fn Sheet.first_angle_that_fits(self, blank: [Point]) -> F64? {
  var angle = 0.0
  while angle < pi {
    jump = max(turn_to_fit(blank, angle, @length), turn_to_fit(blank, angle - pi / 2.0, @width))
    if jump == 0.0 { return angle }
    angle += jump
  }

  none
}

// How much further the blank has to turn from `angle`, for its leftmost and rightmost points to be
// no more than `room` apart along the x axis.
fn turn_to_fit(blank: [Point], angle: F64, room: F64) -> F64 {
  turned = geometry.turned(blank, angle)
  left = turned.min_by(point => point.x) else return 0.0
  right = turned.max_by(point => point.x) else return 0.0
  span = right.minus(left)
  if span.x <= room + slack / 2.0 { return 0.0 }
  (room / left.distance_to(right)).acos() - span.y.atan2(span.x)
}
