// What every step of laying out a batch works with.
import ./batch { Gap, Pots }
import ./cutting { Cutting, Spot, sheet_count }
import ./geometry { Bounds }
import ./parts { Kind, Part, part_of }
import ./sheet { Sheet }

// Every part has to fit the sheet.
pub data Job { parts: [Part], sheet: Sheet, gap: Gap }

// The same job, with the sheet's other side called its length.
pub fn Job.swapped(self) -> Job { Job { ..self, sheet: @sheet.swapped() } }

pub fn Job.part(self, kind: Kind) -> read Part { part_of(@parts, kind) }

// So many pieces of each part.
pub type Counts = Map<Kind, Int>

pub fn Job.counts_for(self, pots: Pots) -> Counts {
  Map.of(@parts, part => (part.kind, part.count * pots))
}

pub fn Job.counts_in(self, spots: [Spot]) -> Counts {
  Map.of(@parts, part => (part.kind, spots.count(spot => spot.kind == part.kind)))
}

// Fewer sheets, and then fewer whole millimeters of the last.
pub fn Job.cost(self, cuttings: [Cutting]) -> (Int, F64) {
  (sheet_count(cuttings), cuttings[cuttings.size - 1].used_length(@parts))
}

// The most strips that are worth ruling across the largest piece, and across a sheet.
const strips_to_a_piece = 200.0
const strips_to_a_sheet = 1000.0

// The work for a piece grows with the square of the strips that it crosses. So the more pieces a
// sheet will have, the higher its strips are.
pub fn Job.strip_height(self, wanted: Counts) -> F64 {
  var largest = 0.0, squares = 0.0, copper = 0.0
  for part in @parts {
    if wanted[part.kind] == 0 { continue }
    box = Bounds.of(part.piece.blank)
    size = min(max(box.width(), box.height()), @sheet.width) + 2.0 * @gap
    largest = max(largest, size)
    squares += F64(wanted[part.kind]) * size * size
    copper += F64(wanted[part.kind]) * geometry.area(part.piece.blank)
  }

  crowd = (squares * min(1.0, @sheet.length * @sheet.width / copper)).sqrt()
  max(largest / strips_to_a_piece, max(crowd, @sheet.width) / strips_to_a_sheet)
}
