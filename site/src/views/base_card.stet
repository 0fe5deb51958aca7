// How to mark out the base.
import ./card { Card, frame_for }
import ./marks { Axes, Marks }
import ./offset_tables { PointTable }
import ./shapes { Copper, Dimension }
import ../words { mm, tenths }
import ../rules/geometry { Point }
import ../rules/marking { mark_disc }
import ../rules/piece
import ../rules/plan { Plan }

pub view BaseCard(plan: Plan) {
  live radius = plan.wall.base_radius
  live flange = plan.order.allowances.flange
  live disc = piece.disc(@radius, @flange)
  live frame = frame_for(@disc.blank)

  match mark_disc(@radius, @flange, plan.order.compass_reach) {
    :compass => <Card title="Base" method="By compass" id="base">
      view diagram() {
        <Copper frame={@frame} net={@disc.net} blank={@disc.blank} hole={[]}/>
        <Dimension
          from={@frame.origin}
          to={@frame.at(Point { x: @radius, y: 0.0 })}
          label={tenths(@radius)}
          beside={-13.0}
          class="on-copper"
        />
      }
      <dl class="settings">
        <div><dt>"Fold radius"</dt><dd>{mm(@radius)}</dd></div>
        <div><dt>"Cut radius"</dt><dd>{mm(@radius + @flange)}</dd></div>
      </dl>
      <ol class="steps">
        <li>"Swing both circles from one center, and cut on the outer one."</li>
        <li>"The inner one is as long as the body's base edge. Turn the flange up from there."</li>
      </ol>
    </Card>
    :offsets(points) => <Card
      title="Base"
      method="By offsets, as a radius of {mm(@radius + @flange)} is beyond your compass"
      id="base"
    >
      view diagram() {
        <Copper frame={@frame} net={@disc.net} blank={@disc.blank} hole={[]}/>
        <Axes frame={@frame} outline={@disc.blank} baseline={0.0}/>
        <Marks
          frame={@frame}
          points={points}
          beside={:away_from(Point { x: 0.0, y: 0.0 })}
          blank={@disc.blank}
          allowance={@flange}
        />
      }
      <ol class="steps">
        <li>"Rule two lines that cross square at the center."</li>
        <li>"Prick each mark in all four quarters, and join them along a bent lath."</li>
        <li>"Cut " <b>{mm(@flange)}</b> " outside that line, for the flange."</li>
      </ol>
      <PointTable label="Base offsets" points={points}/>
    </Card>
  }
}
