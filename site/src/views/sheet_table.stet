// The table that says where each piece's template goes on a sheet.
import ./number_table { NumberTable }
import ../words { tenths }
import ../drawing/landmarks { guide_for, landmarks_of }
import ../rules/cutting { Cutting }
import ../rules/plan { Plan }

pub view SheetTable(name: Str, plan: Plan, cutting: Cutting) {
  <NumberTable
    label="Places: {name}"
    headings={["No.", "Piece", "Hole", "Point", "Along", "Up", "Other end", "Along", "Up"]}
    rows={places(plan, cutting)}
  />
}

fn places(plan: Plan, cutting: Cutting) -> List<List<Text>> {
  landmarks =
    Map.of(plan.parts(), part => (part.kind, landmarks_of(guide_for(part, plan), part, plan)))
  List.filled_by(cutting.spots.size, i => {
    spot = cutting.spots[i]
    var cells: List<Text> = ["{i + 1}", spot.kind.label, if spot.has_hole { "Yes" } else { "No" }]
    for mark in landmarks[spot.kind] {
      place = spot.lay([mark.point])[0]
      cells.extend([mark.name, tenths(place.x), tenths(place.y)])
    }

    if spot.kind == :base { cells.extend(["–", "–", "–"]) }
    cells
  })
}
