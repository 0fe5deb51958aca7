// The parts that the drawings share. Their styles are in style.css.
import ../drawing/frame { Frame }
import ../rules/geometry { Point }

// A piece of copper. What shows of the blank round the net outline is its allowance.
pub view Copper(frame: Frame, net: [Point], blank: [Point], hole: [Point]) {
  <polygon class="blank" points={frame.points(blank)}/>
  <polygon class="net" points={frame.points(net)}/>
  if not hole.is_empty() { <polygon class="hole" points={frame.points(hole)}/> }
}
