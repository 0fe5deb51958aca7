// How to mark out the body, or one of its panels.
import ./card { Card, frame_for }
import ./marks { Axes, Marks }
import ./offset_tables { OffsetSteps, StationTable }
import ./shapes { Copper, Dimension }
import ../words { mm, tenths }
import ../rules/band { Band }
import ../rules/geometry { Point }
import ../rules/marking { Compass, Offsets, mark_panel }
import ../rules/piece { Piece }
import ../rules/plan { Plan }

pub view BodyCard(plan: Plan) {
  live band = plan.panel_band()
  live panel = piece.panel(@band, plan.order.allowances)
  live title = if plan.panel_count() == 1 { "Body" } else { "Body, in {plan.panel_count()} panels" }

  match mark_panel(@band, plan.order.allowances.rim, plan.order.compass_reach) {
    :rectangle => <ByRule title={@title} plan={plan} band={@band} panel={@panel}/>
    :compass(compass) => <ByCompass
      title={@title}
      plan={plan}
      band={@band}
      panel={@panel}
      compass={compass}
    />
    :offsets(offsets) => <ByOffsets
      title={@title}
      plan={plan}
      band={@band}
      panel={@panel}
      offsets={offsets}
    />
  }
}

view ByRule(title: Str, plan: Plan, band: Band, panel: Piece) {
  live frame = frame_for(panel.blank)
  live (low, high) = (@frame.at(panel.net[0]), @frame.at(panel.net[2]))
  live left = @frame.at(panel.blank[0]).x - 12.0

  <Card title={title} method="A true rectangle" id="body">
    view diagram() {
      <Copper frame={@frame} net={panel.net} blank={panel.blank} hole={[]}/>
      <Dimension
        from={Point { x: @low.x, y: @low.y + 12.0 }}
        to={Point { x: @high.x, y: @low.y + 12.0 }}
        label={tenths(band.base_length)}
        beside={13.0}
      />
      <Dimension
        from={Point { x: @left, y: @low.y }}
        to={Point { x: @left, y: @high.y }}
        label={tenths(band.slant)}
        beside={-13.0}
      />
    }
    <ol class="steps">
      <li>"Square off " <b>{words.size(band.base_length, band.slant)}</b> "."</li>
      <li>"Check that both diagonals are " <b>{mm(band.base_length.hypot(band.slant))}</b> "."</li>
      <LastSteps plan={plan}/>
    </ol>
  </Card>
}

view ByCompass(title: Str, plan: Plan, band: Band, panel: Piece, compass: Compass) {
  live center = Point { x: 0.0, y: -band.base_length / band.sweep() }
  live frame = frame_for(panel.blank + [@center])
  live outer = if band.sweep() > 0.0 { band.slant } else { 0.0 }
  live corners = [band.point(-0.5, @outer), @center, band.point(0.5, @outer)]
  live walk =
    geometry.trace_path(0.0, 0.5, compass.chord_count, across => band.point(across, @outer))
  live times = ["once", "twice", "three times"][compass.chord_count - 1]

  <Card title={title} method="By compass" id="body">
    view diagram() {
      <Copper frame={@frame} net={panel.net} blank={panel.blank} hole={[]}/>
      <polyline class="rule" points={@frame.points(@corners)}/>
      <polyline class="rule axis" points={@frame.points([@center, @walk[0]])}/>
      <polyline class="chord" points={@frame.points(@walk)}/>
      <Marks
        frame={@frame}
        points={@walk}
        beside={:away_from(@center)}
        blank={panel.blank}
        allowance={if band.sweep() > 0.0 { plan.order.allowances.rim } else { 0.0 }}
      />
      <circle class="pivot" cx={@frame.at(@center).x} cy={@frame.at(@center).y} r="4"/>
    }
    <dl class="settings">
      <div><dt>"Base radius"</dt><dd>{mm(compass.base_radius)}</dd></div>
      <div><dt>"Mouth radius"</dt><dd>{mm(compass.mouth_radius)}</dd></div>
      <div><dt>"Rim radius"</dt><dd>{mm(compass.rim_radius)}</dd></div>
      <div><dt>"Chord"</dt><dd>{mm(compass.chord)}</dd></div>
    </dl>
    <ol class="steps">
      <li>"Swing the three radii from one center, which may be on the bench beside the sheet."</li>
      <li>
        "Mark 0 on the {if band.sweep() > 0.0 { "mouth" } else { "base" }} arc. From there, step the chord along that arc "
        <b>{@times}</b> " each way."
      </li>
      <li>
        "Rule the sides from the end marks to the center. They span "
        <b>{words.degrees(band.sweep().abs())}</b> "."
      </li>
      <LastSteps plan={plan}/>
    </ol>
  </Card>
}

view ByOffsets(title: Str, plan: Plan, band: Band, panel: Piece, offsets: Offsets) {
  live frame = frame_for(panel.blank)
  live (lows, highs) = (offsets.low_marks(), offsets.high_marks())
  live radius = max(band.radius_at(0.0), band.radius_at(band.slant + plan.order.allowances.rim))
  live diagonal = band.point(-0.5, 0.0).distance_to(band.point(0.5, band.slant))

  <Card
    title={title}
    method="By offsets, as a radius of {mm(@radius)} is beyond your compass"
    id="body"
  >
    view diagram() {
      <Copper frame={@frame} net={panel.net} blank={panel.blank} hole={[]}/>
      <Axes frame={@frame} outline={panel.blank} baseline={offsets.baseline}/>
      <Marks frame={@frame} points={@lows} beside={:away_from_each(@highs)} blank={panel.blank}/>
      <Marks
        frame={@frame}
        points={@highs}
        beside={:away_from_each(@lows)}
        blank={panel.blank}
        allowance={plan.order.allowances.rim}
      />
    }
    <ol class="steps">
      <OffsetSteps/>
      <li>
        "Join each edge's marks along a bent lath, and rule the sides. Check that both diagonals are "
        <b>{mm(@diagonal)}</b> "."
      </li>
      <LastSteps plan={plan}/>
    </ol>
    <StationTable label="Body offsets" low="Base" high="Mouth" stations={offsets.stations}/>
  </Card>
}

view LastSteps(plan: Plan) {
  live allowances = plan.order.allowances

  <li>
    "Cut " <b>{mm(@allowances.seam)}</b> " outside each side and " <b>{mm(@allowances.rim)}</b>
    " beyond the mouth. Cut the base edge on its line."
  </li>
  if plan.snip() > 0.0 {
    <li>
      "Snip both corners at the mouth: mark " <b>{mm(plan.snip())}</b>
      " from the corner along each edge, and cut straight between the marks."
    </li>
  }
  if plan.panel_count() > 1 {
    <li>"Use it as a template for the rest, to make " <b>{plan.panel_count()}</b> " in all."</li>
  }
}
