// The pieces as an SVG file at their full size, for a plotter or a cutter.
import markup
import ./frame { Frame }
import ./layout { Group, lay_out }
import ../rules/geometry { Point }
import ../rules/plan { Plan }

const margin = 15.0

// One unit of the file is one millimeter. Black lines are cut, and blue ones are only scribed.
pub fn svg(plan: Plan) -> Text {
  laid = lay_out(plan, 1.4)
  width = (laid.bounds.width() + 2.0 * margin).ceil()
  height = (laid.bounds.height() + 2.0 * margin).ceil()
  frame = Frame {
    scale: 1.0,
    origin: Point { x: margin - laid.bounds.left, y: margin + laid.bounds.top },
  }

  groups = laid.groups.map(group => draw(group, frame))
  file: Html = """
    <svg xmlns="http://www.w3.org/2000/svg" width="{width}mm" height="{height}mm" viewBox="0 0 {width} {height}" fill="none" stroke-width="0.2">
    <title>Flat pattern for a pot, at full size</title>
    {groups}</svg>
    """
  file.text()
}

fn draw(group: Group, frame: Frame) -> Html {
  var lines = List<Html>()
  for piece in group.pieces {
    lines.push(outline(piece.net, "blue", frame))
    lines.push(outline(piece.blank, "black", frame))
    if not piece.hole.is_empty() { lines.push(outline(piece.hole, "black", frame)) }
  }

  "<g id=\"{group.kind.name}\">\n{lines}</g>\n"
}

fn outline(path: [Point], color: Str, frame: Frame) -> Html {
  "<polygon stroke=\"{color}\" points=\"{frame.points(path)}\"/>\n"
}
