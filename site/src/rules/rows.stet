// Plain rows: each kind of piece on sheets of its own, in a grid. No layout may take more sheets.
import math { pi }
import ./batch { Batch, Gap }
import ./cutting { Cutting, Spot }
import ./geometry { Bounds, Point }
import ./leeway { hair }
import ./parts { Part }
import ./sheet { Sheet }

// Every part has to fit the sheet.
pub fn lay_out(parts: [Part], sheet: Sheet, batch: Batch) -> List<Cutting> {
  var cuttings = List<Cutting>()
  for part in parts {
    var wanted = part.count * batch.pots
    while wanted > 0 {
      spots = grid(part, wanted, sheet, batch.gap)
      cuttings.push(Cutting { sheets: wanted / spots.size, spots })
      wanted %= spots.size
    }
  }

  cuttings
}

// Up to `wanted` of one part on one sheet, whichever way round holds more, or else is shorter. A
// piece that only fits aslant has the sheet to itself.
pub fn grid(part: Part, wanted: Int, sheet: Sheet, gap: Gap) -> List<Spot> {
  blank = part.piece.blank
  var ways = List<(List<Spot>, F64)>()
  for angle in [0.0, pi / 2.0] {
    box = Bounds.of(geometry.turned(blank, angle))
    Grid { pitch, rows, holds } = Grid.of(box.width(), box.height(), sheet, gap)
    count = min(wanted, holds)
    if count == 0 { continue }
    spots = List.filled_by(count, i => {
      corner = Point { x: F64(i / rows) * pitch.x, y: F64(i % rows) * pitch.y }
      Spot { kind: part.kind, angle, shift: corner.minus(box.corner()) }
    })

    ways.push((spots, F64(count.ceil_div(rows)) * pitch.x))
  }

  if ways.min_by(((spots, length)) => (-spots.size, length)) is some(best) { return best.0 }
  aslant = sheet.place(blank) else panic("every part fits the sheet")
  [Spot { kind: part.kind, angle: aslant.angle, shift: aslant.shift }]
}

// How many pieces of this size a grid holds, whichever way round holds more.
pub fn to_a_sheet(box: Bounds, sheet: Sheet, gap: Gap) -> Int {
  (width, height) = (box.width(), box.height())
  max(Grid.of(width, height, sheet, gap).holds, Grid.of(height, width, sheet, gap).holds)
}

// A sheet that's full of pieces of one size, all the same way round. `pitch` includes the gap.
type Grid { pitch: Point, rows: Int, holds: Int }

fn Grid.of(along: F64, up: F64, sheet: Sheet, gap: Gap) -> Grid {
  pitch = Point { x: along + gap, y: up + gap }
  rows = how_many(pitch.y, sheet.width + gap)
  Grid { pitch, rows, holds: rows * how_many(pitch.x, sheet.length + gap) }
}

fn how_many(pitch: F64, room: F64) -> Int {
  ((room + hair) / pitch).to_int() else panic("every piece has a size")
}
