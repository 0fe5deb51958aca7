// The picture of the finished pot.
import ./shapes { Dimension }
import ../words
import ../drawing/frame { Frame }
import ../drawing/model { Facet, Model }
import ../rules/geometry { Bounds, Point }
import ../rules/plan { Plan }

const width = 400.0
const height = 480.0

pub view Portrait(plan: Plan) {
  live solid = model.model(plan)
  live fitted = Frame.around(@solid.bounds(), width, height, 38.0, 56.0)

  // The height's line is on the left, so the pot moves over to make room.
  live frame = Frame { ..@fitted, origin: @fitted.origin.plus(Point { x: 14.0, y: 0.0 }) }

  <figure class="portrait">
    <svg viewBox="0 0 {width} {height}" role="img" aria-label="The finished pot">
      <polygon class="floor" points={@frame.points(@solid.base)}/>
      <Facets frame={@frame} facets={@solid.wall} class="wall"/>
      <polyline class="lip" points={@frame.points(@solid.mouth)}/>
      if plan.spout is not none {
        <polygon class="solder" points={@frame.points(@solid.hole)}/>
        <Facets frame={@frame} facets={@solid.spout} class="spout"/>
        <polyline class="lip thin" points={@frame.points(@solid.lip)}/>
      }
      <Measures plan={plan} solid={@solid} frame={@frame}/>
    </svg>
    <figcaption>"Holds {words.liters(plan.pot.liters())} to the brim"</figcaption>
  </figure>
}

view Facets(frame: Frame, facets: [Facet], ...g) {
  <g ...>
    for faces_us in [false, true] {
      for i, facet in facets key i {
        if facet.faces_us == faces_us {
          (hue, lightness) = (14.0 + 15.0 * facet.light, 14.0 + 64.0 * facet.light)
          <polygon
            class="facet"
            points={frame.points(facet.corners)}
            style.color="hsl({hue} 64% {lightness}%)"
          />
        }
      }
      for i, facet in facets key i {
        if facet.faces_us == faces_us and facet.starts_panel {
          <polyline class="seam" points={frame.points(facet.corners[..2])}/>
        }
      }
    }
  </g>
}

view Measures(plan: Plan, solid: Model, frame: Frame) {
  live base = Bounds.of(solid.base.map(point => frame.at(point)))
  live mouth = Bounds.of(solid.mouth.map(point => frame.at(point)))

  // The picture's y runs down, so here a `top` is the lower edge.
  live below = @base.top + 16.0
  live above = @mouth.bottom - 16.0
  live left = min(@base.left, @mouth.left) - 16.0

  <g class="measures">
    <Dimension
      from={Point { x: @left, y: @base.center().y }}
      to={Point { x: @left, y: @mouth.center().y }}
      label={words.tenths(plan.pot.height)}
      beside={-13.0}
    />
    <Dimension
      from={Point { x: @base.left, y: @below }}
      to={Point { x: @base.right, y: @below }}
      label="Ø {words.tenths(plan.pot.base)}"
      beside={14.0}
    />
    <Dimension
      from={Point { x: @mouth.left, y: @above }}
      to={Point { x: @mouth.right, y: @above }}
      label="Ø {words.tenths(plan.pot.mouth)}"
      beside={-13.0}
    />
  </g>
}
