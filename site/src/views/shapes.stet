// The parts that the drawings share. Their styles are in style.css.
import ../words
import ../drawing/frame { Frame }
import ../rules/geometry { Point }
import ../rules/sheet { Sheet }

// A piece of copper. What shows of the blank round the net outline is its allowance.
pub view Copper(frame: Frame, net: [Point], blank: [Point], hole: [Point]) {
  <polygon class="blank" points={frame.points(blank)}/>
  <polygon class="net" points={frame.points(net)}/>
  if not hole.is_empty() { <polygon class="hole" points={frame.points(hole)}/> }
}

// A line with a tick at each end, between two places in the picture. Its label sits `beside` its
// middle, below if that's positive.
pub view Dimension(from: Point, to: Point, label: Str, beside: F64, ...g) {
  live middle = from.plus(to).times(0.5)
  live angle = (to.y - from.y).atan2(to.x - from.x).to_degrees()
  live half = from.distance_to(to) / 2.0

  <g class="dimension" transform="translate({@middle.x} {@middle.y}) rotate({@angle})" ...>
    <path class="rule" d="M{-@half} -5 v10 m0 -5 H{@half} m0 -5 v10"/>
    <text y={beside}>{label}</text>
  </g>
}

// A sheet, with its length and its width.
pub view SheetOutline(frame: Frame, sheet: Sheet) {
  live corners = sheet.corners().map(corner => frame.at(corner))
  live (down, left) = (Point { x: 0.0, y: 12.0 }, Point { x: -12.0, y: 0.0 })

  <polygon class="sheet" points={frame.points(sheet.corners())}/>
  <Dimension
    from={@corners[0].plus(@down)}
    to={@corners[1].plus(@down)}
    label={words.plain(sheet.length)}
    beside={13.0}
  />
  <Dimension
    from={@corners[0].plus(@left)}
    to={@corners[3].plus(@left)}
    label={words.plain(sheet.width)}
    beside={-13.0}
  />
}
