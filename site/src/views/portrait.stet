// The picture of the finished pot.
import ./shapes { Dimension }
import ../words
import ../drawing/frame { Frame }
import ../drawing/model { Facet, Model }
import ../rules/geometry { Bounds, Point }
import ../rules/plan { Plan }
import ../rules/warnings { spill_of }

const width = 400.0
const height = 480.0

// How long the wall takes to open all the way.
const unroll_ms = 2200.0

pub view Portrait(plan: Plan) {
  var percent_open = 0.0

  action play(target: F64) {
    restart if running

    if Window.matches_media("(prefers-reduced-motion: reduce)") {
      @percent_open = target
      return
    }

    from = @percent_open
    started = await Window.next_frame()
    while @percent_open != target {
      progress = (await Window.next_frame() - started) / unroll_ms
      eased = progress * progress * (3.0 - 2.0 * progress)
      @percent_open = if progress >= 1.0 { target } else { from + (target - from) * eased }
    }
  }

  <figure class="portrait">
    <Picture plan={plan} opened={@percent_open / 100.0}/>
    <figcaption>
      <button class="small" on.click={play(if @percent_open < 50.0 { 100.0 } else { 0.0 })}>
        if @percent_open < 50.0 { "Unroll" } else { "Roll up" }
      </button>
      <input
        type="range"
        aria-label="How far it's unrolled"
        min="0"
        max="100"
        step="any"
        value={edit @percent_open}
        on.input={play.stop()}
      />
    </figcaption>
  </figure>
}

view Picture(plan: Plan, opened: F64) {
  live solid = model.model(plan, opened)
  live fitted = Frame.around(@solid.bounds(), width, height, 20.0 + 18.0 * @solid.fittings, 70.0)

  // The height's line is on the left, so the pot moves over to make room.
  live frame = Frame {
    ..@fitted,
    origin: @fitted.origin.plus(Point { x: 14.0 * @solid.fittings, y: 0.0 }),
  }

  <svg viewBox="0 0 {width} {height}" role="img" aria-label="The finished pot">
    <Spout frame={@frame} facets={@solid.spout_behind} opacity={@solid.fittings}/>
    <polygon class="floor" points={@frame.points(@solid.base_edge)} opacity={@solid.fittings}/>
    <Facets frame={@frame} facets={@solid.wall} class="wall"/>
    <polyline class="lip" points={@frame.points(@solid.mouth_edge)}/>
    if not @solid.hole.is_empty() {
      <polyline class="opening" points={@frame.points(@solid.hole)}/>
    }
    <Spout frame={@frame} facets={@solid.spout_in_front} opacity={@solid.fittings}/>
    if opened == 0.0 { <Measures plan={plan} solid={@solid} frame={@frame}/> }
    <text class="capacity" x={width / 2.0} y={height - 16.0}>{holding(plan)}</text>
  </svg>
}

fn holding(plan: Plan) -> Text {
  spill = spill_of(plan) else return "Holds {words.liters(plan.pot.liters())} to the brim"
  "Holds only {words.liters(spill.liters)} before the spout runs"
}

view Spout(frame: Frame, facets: [Facet], opacity: F64) {
  if not facets.is_empty() and opacity > 0.0 {
    <Facets frame={frame} facets={facets} has_lip={true} class="spout" opacity={opacity}/>
  }
}

view Facets(frame: Frame, facets: [Facet], has_lip: Bool = false, ...g) {
  <g ...>
    for faces_us in [false, true] {
      for i, facet in facets key i {
        if facet.faces_us == faces_us {
          (hue, lightness) = (14.0 + 15.0 * facet.light, 14.0 + 70.0 * facet.light)
          <polygon
            class="facet"
            points={frame.points(facet.corners)}
            style.color="hsl({hue} 64% {lightness}%)"
          />
        }
      }
      for i, facet in facets key i {
        if facet.faces_us == faces_us and facet.starts_panel {
          <polyline class="seam" points={frame.points(facet.corners[..2])}/>
        }
        if facet.faces_us == faces_us and has_lip {
          <polyline class="lip thin" points={frame.points(facet.corners[1..3])}/>
        }
      }
    }
  </g>
}

view Measures(plan: Plan, solid: Model, frame: Frame) {
  live base = Bounds.of(solid.base_edge.map(point => frame.at(point)))
  live mouth = Bounds.of(solid.mouth_edge.map(point => frame.at(point)))

  // The picture's y runs down, so here a `top` is the lower edge.
  live below = @base.top + 16.0
  live above = @mouth.bottom - 16.0
  live left = min(@base.left, @mouth.left) - 16.0

  <g class="measures">
    <Dimension
      from={Point { x: @left, y: @base.center().y }}
      to={Point { x: @left, y: @mouth.center().y }}
      label={words.tenths(plan.pot.height)}
      beside={-13.0}
    />
    <Dimension
      from={Point { x: @base.left, y: @below }}
      to={Point { x: @base.right, y: @below }}
      label="Ø {words.tenths(plan.pot.base)}"
      beside={14.0}
    />
    <Dimension
      from={Point { x: @mouth.left, y: @above }}
      to={Point { x: @mouth.right, y: @above }}
      label="Ø {words.tenths(plan.pot.mouth)}"
      beside={-13.0}
    />
  </g>
}
