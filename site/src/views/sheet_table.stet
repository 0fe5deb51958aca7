// The table that says where each piece's template goes on a sheet.
import ./number_table { NumberTable }
import ../words { tenths }
import ../drawing/landmarks { guide_for, landmarks_of }
import ../rules/cutting { Cutting }
import ../rules/parts
import ../rules/plan { Plan }

pub view SheetTable(name: Str, plan: Plan, cutting: Cutting) {
  <NumberTable
    label="Places: {name}"
    headings={["No.", "Piece", "Hole", "Point", "Along", "Up", "Other end", "Along", "Up"]}
    rows={places(plan, cutting)}
  />
}

fn places(plan: Plan, cutting: Cutting) -> List<List<Text>> {
  parts = plan.parts()
  landmarks = parts.map(part => landmarks_of(guide_for(part, plan), part, plan))
  List.filled_by(cutting.spots.size, i => {
    spot = cutting.spots[i]
    part = parts[spot.part]
    var cells: List<Text> = ["{i + 1}", part.kind.label, if spot.has_hole { "Yes" } else { "No" }]
    for mark in landmarks[spot.part] {
      place = spot.lay([mark.point])[0]
      cells.extend([mark.name, tenths(place.x), tenths(place.y)])
    }

    if part.kind == :base { cells.extend(["–", "–", "–"]) }
    cells
  })
}
