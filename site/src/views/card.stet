// One job at the bench: a diagram, and beside it the figures and steps.
import ../drawing/frame { Frame }
import ../rules/geometry { Bounds, Point }

const width = 460.0
const height = 330.0

// The frame that fits these points into a card's diagram.
pub fn frame_for(points: [Point]) -> Frame {
  Frame.around(Bounds.of(points), width, height, 46.0, 40.0)
}

pub view Card(title: Str, method: Str, diagram: view(), children: view(), ...section) {
  <section class="job" aria-label={title} ...>
    <Heading title={title} method={method}/>
    <div class="bench diagram">
      <svg viewBox="0 0 {width} {height}" role="img" aria-label="Diagram: {title}">diagram()</svg>
    </div>
    <div class="details">children()</div>
  </section>
}

// A card with no diagram beside it, which may run to several pages.
pub view WideCard(title: Str, method: Str = "", children: view(), ...section) {
  <section class="job wide" aria-label={title} ...>
    <Heading title={title} method={method}/>
    <div class="details">children()</div>
  </section>
}

view Heading(title: Str, method: Str) {
  <header><h2>{title}</h2><span class="method">{method}</span></header>
}
