// The parts that the drawings share. Their styles are in style.css.
import ../drawing/frame { Frame }
import ../rules/geometry { Point }

// A piece of copper. What shows of the blank round the net outline is its allowance.
pub view Copper(frame: Frame, net: [Point], blank: [Point], hole: [Point]) {
  <polygon class="blank" points={frame.points(blank)}/>
  <polygon class="net" points={frame.points(net)}/>
  if not hole.is_empty() { <polygon class="hole" points={frame.points(hole)}/> }
}

// A line with a tick at each end, between two places in the picture. Its label sits `beside` its
// middle, below if that's positive.
pub view Dimension(from: Point, to: Point, label: Str, beside: F64, ...g) {
  live middle = from.plus(to).times(0.5)
  live angle = (to.y - from.y).atan2(to.x - from.x).to_degrees()
  live half = from.distance_to(to) / 2.0

  <g class="dimension" transform="translate({@middle.x} {@middle.y}) rotate({@angle})" ...>
    <path class="rule" d="M{-@half} -5 v10 m0 -5 H{@half} m0 -5 v10"/>
    <text y={beside}>{label}</text>
  </g>
}
