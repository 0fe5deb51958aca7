// The drawing of one sheet, with its pieces numbered.
import extra/zoomable { Zoomable }
import ./shapes { Copper, SheetOutline }
import ../drawing/frame { Frame }
import ../drawing/landmarks { number_room }
import ../drawing/laid { hole_of, lay_at }
import ../rules/cutting { Cutting }
import ../rules/geometry { Bounds }
import ../rules/parts { part_of }
import ../rules/plan { Plan }

const width = 840.0
const margin = 44.0

pub view SheetDrawing(name: Str, plan: Plan, cutting: Cutting) {
  live sheet = plan.order.sheet
  live parts = plan.parts()
  live height = min(600.0, (width - 2.0 * margin) * @sheet.width / @sheet.length) + 2.0 * margin
  live frame = Frame.around(Bounds.of(@sheet.corners()), width, @height, margin, margin)

  // On a large sheet, it takes more zooming to read the smallest piece's number.
  <div class="bench">
    <Zoomable label={name} most={max(8.0, 12.0 / @frame.scale)}>
      <svg viewBox="0 0 {width} {@height}" role="img" aria-label="Drawing: {name}">
        <SheetOutline frame={@frame} sheet={@sheet}/>
        for i, spot in cutting.spots key i {
          laid = lay_at(spot, @parts, plan)
          <g data-number={i + 1}>
            <Copper frame={@frame} net={laid.net} blank={laid.blank} hole={laid.hole}/>
          </g>
        }
        for i, spot in cutting.spots key i {
          room = number_room(part_of(@parts, spot.kind), plan, hole_of(spot, plan))
          center = @frame.at(spot.lay([room.center])[0])
          <text
            class="number"
            x={center.x}
            y={center.y}
            style.--room="{room.size * @frame.scale}px"
          >
            {i + 1}
          </text>
        }
      </svg>
    </Zoomable>
  </div>
}
