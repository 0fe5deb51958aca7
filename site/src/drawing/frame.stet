// Fits a shape that's measured in millimeters into a picture, whose y axis runs down.
import ../rules/geometry { Bounds, Point }

pub data Frame { scale: F64, origin: Point }

// Centers `bounds` in a picture of this size, as large as the margins allow.
pub fn Frame.around(
  bounds: Bounds,
  width: F64,
  height: F64,
  margin_x: F64,
  margin_y: F64,
) -> Frame {
  scale =
    min((width - 2.0 * margin_x) / bounds.width(), (height - 2.0 * margin_y) / bounds.height())
  center = bounds.center()
  Frame {
    scale,
    origin: Point { x: width / 2.0 - center.x * scale, y: height / 2.0 + center.y * scale },
  }
}

pub fn Frame.at(self, point: Point) -> Point {
  Point { x: @origin.x + point.x * @scale, y: @origin.y - point.y * @scale }
}

// The `points` attribute of an SVG polygon or polyline.
pub fn Frame.points(self, path: [Point]) -> Text {
  path.map(point => @at(point)).map(p => "{p.x.to_fixed(2)},{p.y.to_fixed(2)}").join(" ")
}

// The longest round number of millimeters that's drawn no longer than `room`.
pub fn Frame.round_length(self, room: F64) -> F64 {
  most = room / @scale
  decade = 10.0.pow(most.log10().floor())
  decade * ([5.0, 2.0].first_where(digit => digit * decade <= most) else 1.0)
}

test "a shape is centered and turned the right way up" {
  frame = Frame.around(
    Bounds { left: -10.0, bottom: 0.0, right: 10.0, top: 40.0 },
    200.0,
    100.0,
    0.0,
    10.0,
  )
  expect frame.points([Point { x: -10.0, y: 0.0 }, Point { x: 10.0, y: 40.0 }])
    == "80.00,90.00 120.00,10.00"
  expect [90.0, 110.0, 39.0].map(room => frame.round_length(room)) == [20.0, 50.0, 10.0]
}
