// The drawing of all the flat pieces.
import extra/zoomable { Zoomable }
import ./shapes { Copper }
import ../words
import ../drawing/frame { Frame }
import ../drawing/spread { Spread }
import ../rules/geometry { Point }
import ../rules/plan { Plan }

const width = 640.0
const height = 480.0

pub view Pieces(plan: Plan) {
  live spread = Spread.of(plan, width / height)
  live frame = Frame.around(@spread.bounds, width, height, 34.0, 42.0)

  <figure class="pieces">
    <Zoomable label="The flat pieces">
      <svg
        viewBox="0 0 {width} {height}"
        role="img"
        aria-label="Every piece, unrolled, at one scale"
      >
        for group in @spread.groups key group.kind {
          foot = @frame.at(Point { x: group.bounds.center().x, y: group.bounds.bottom })
          <g data-part={group.kind}>
            for i, piece in group.pieces key i {
              <Copper frame={@frame} net={piece.net} blank={piece.blank} hole={piece.hole}/>
            }
            <text x={foot.x} y={foot.y + 14.0}>{group.label()}</text>
          </g>
        }
        <ScaleBar frame={@frame}/>
      </svg>
    </Zoomable>
    <figcaption>
      <span class="key net">"Finished size"</span>
      <span class="key blank">"Allowance"</span>
    </figcaption>
  </figure>
}

view ScaleBar(frame: Frame) {
  live length = frame.round_length(130.0)
  live end = 20.0 + @length * frame.scale

  <g class="scale-bar">
    <path class="rule" d="M20 {height - 16.0} v6 H{@end} v-6"/>
    <text x={(20.0 + @end) / 2.0} y={height - 21.0}>"{words.plain(@length)} mm"</text>
  </g>
}
