// What to cut, how a panel lies on the sheet, and the edges that meet.
import math { pi }
import ./card { Card, frame_for }
import ./number_table { NumberTable }
import ./shapes { SheetOutline }
import ../words
import ../rules/geometry { Bounds }
import ../rules/joins { Join, joins_of }
import ../rules/parts { Part }
import ../rules/plan { Plan }
import ../rules/weight

pub view CutList(plan: Plan) {
  live frame = frame_for(plan.order.sheet.corners())

  <Card title="Cut list" method={how_it_lies(plan)} id="cut-list">
    view diagram() {
      <SheetOutline frame={@frame} sheet={plan.order.sheet}/>
      if plan.division is some(division) {
        <polygon class="net" points={@frame.points(division.placement.outline)}/>
      }
    }
    <NumberTable
      label="Pieces"
      headings={["Piece", "Count", "Size with allowances", "Weight"]}
      rows={plan.parts().map(part => part_row(part, plan))}
    />
    <NumberTable
      label="Joins"
      headings={["Join", "Edge length", "Mismatch"]}
      rows={joins_of(plan).map(join_row)}
    />
    <p class="note">
      "Both edges of each join are measured on the flat patterns, before allowances, and checked against each other and the finished pot. The weight counts the allowances, but not the spout's hole or the offcuts."
    </p>
  </Card>
}

fn how_it_lies(plan: Plan) -> Text {
  division = plan.division else return "The body doesn't fit the sheet."
  subject = if division.count == 1 { "The body" } else { "Each panel" }
  angle = division.placement.angle
  if angle == 0.0 { return "{subject} fits the sheet." }
  if angle == pi / 2.0 { return "{subject} fits the sheet crosswise." }

  // A panel may have less than a tenth of a degree of play, and then a rounded angle wouldn't do.
  degrees = words.plain(angle.to_degrees().round_to(3))
  "{subject} fits the sheet when it's turned by {degrees}°."
}

fn part_row(part: Part, plan: Plan) -> List<Text> {
  bounds = Bounds.of(part.piece.blank)
  size = if part.kind == :base {
    "Ø {words.mm(bounds.width())}"
  } else {
    words.size(bounds.width(), bounds.height())
  }

  [part.kind.label, "{part.count}", size, words.weight(weight.of_part(part, plan))]
}

fn join_row(join: Join) -> List<Text> {
  [join.name, words.mm(join.first), words.mm(join.mismatch())]
}
