// How to mark out the spout, and its hole in the body.
import ./card { Card, frame_for }
import ./marks { Axes, Marks, flange_overhang }
import ./offset_tables { OffsetSteps, PointTable, StationTable }
import ./shapes { Copper }
import ../words { mm }
import ../rules/geometry { Bounds, Point }
import ../rules/marking { mark_hole, mark_spout }
import ../rules/plan { Plan }
import ../rules/spout { Fitted }

pub view SpoutCard(plan: Plan, fitted: Fitted) {
  live offsets = mark_spout(fitted)
  live (roots, tips) = (@offsets.low_marks(), @offsets.high_marks())
  live frame = frame_for(fitted.piece.blank)

  <Card title="Spout" method="By offsets, as its root follows the curve of the wall" id="spout">
    view diagram() {
      <Copper frame={@frame} net={fitted.piece.net} blank={fitted.piece.blank} hole={[]}/>
      for i, root in @roots key i {
        <polyline class="ray" points={@frame.points([root, @tips[i]])}/>
      }
      <Axes frame={@frame} outline={fitted.piece.blank} baseline={@offsets.baseline}/>
      <Marks
        frame={@frame}
        points={@roots}
        beside={:away_from_each(@tips)}
        blank={fitted.piece.blank}
        allowance={plan.order.allowances.flange}
        overhang={flange_overhang(fitted)}
      />
      <Marks frame={@frame} points={@tips} beside={:above} blank={fitted.piece.blank}/>
    }
    <ol class="steps">
      <OffsetSteps/>
      <li>"Draw a fair curve through each edge's marks. The seam, at mark 12, goes on top."</li>
      <li>
        "Cut " <b>{mm(plan.order.allowances.seam)}</b> " outside each side, and "
        <b>{mm(plan.order.allowances.flange)}</b> " outside the root's curve for the flange."
      </li>
    </ol>
    <StationTable label="Spout offsets" low="Root" high="Tip" stations={@offsets.stations}/>
  </Card>
}

pub view HoleCard(plan: Plan, fitted: Fitted) {
  live bounds = Bounds.of(fitted.hole)

  // The diagram reaches from the top of the hole down to the base edge.
  live extent = [Point { x: @bounds.left, y: 0.0 }, Point { x: @bounds.right, y: @bounds.top }]
  live frame = frame_for(@extent)
  live points = mark_hole(fitted)

  <Card title="Hole for the spout" method={words.size(@bounds.width(), @bounds.height())} id="hole">
    view diagram() {
      <rect class="wall" width="100%" height={@frame.origin.y}/>
      <polygon class="hole" points={@frame.points(fitted.hole)}/>
      <Axes frame={@frame} outline={@extent} baseline={0.0}/>
      <Marks frame={@frame} points={@points} beside={:away_from(@bounds.center())} blank={[]}/>
      <text x={@frame.origin.x} y={@frame.origin.y + 22.0}>"Middle of the base edge"</text>
    }
    <ol class="steps">
      if plan.hole_crosses_seams() {
        <li>
          "The hole is wider than a panel, so cut it once they're joined. Draw it on paper, to lay over the middle of one."
        </li>
      } else if plan.panel_count() > 1 {
        <li>"Only one panel has the hole."</li>
      }
      <li>
        "Measure up the center line from where it meets the base edge, and then square across to both sides."
      </li>
      <li>"Draw a fair curve through the marks."</li>
      <li>"Cut on the line. Each mark meets the spout's mark of the same number."</li>
    </ol>
    <PointTable label="Hole offsets" points={@points}/>
  </Card>
}
