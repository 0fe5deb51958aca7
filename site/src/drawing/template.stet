// The pieces as an SVG file at their full size, for a plotter or a cutter.
import markup
import ./frame { Frame }
import ./laid { Laid, lay_at }
import ./spread { Spread }
import ../rules/cutting { Cutting }
import ../rules/geometry { Point }
import ../rules/plan { Plan }

const margin = 15.0

// The pieces of one pot, side by side.
pub fn svg(plan: Plan) -> Text {
  spread = Spread.of(plan, 1.4)
  width = (spread.bounds.width() + 2.0 * margin).ceil()
  height = (spread.bounds.height() + 2.0 * margin).ceil()
  frame = Frame {
    scale: 1.0,
    origin: Point { x: margin - spread.bounds.left, y: margin + spread.bounds.top },
  }

  groups = spread.groups.map(group => draw(group.kind.name, group.pieces, frame))
  file_of("Flat pattern for a pot", width, height, groups)
}

// The pieces of one sheet, in a file that's exactly as large as it is.
pub fn sheet_svg(plan: Plan, cutting: Cutting) -> Text {
  (parts, sheet) = (plan.parts(), plan.order.sheet)
  frame = Frame { scale: 1.0, origin: Point { x: 0.0, y: sheet.width } }
  var groups = List<Html>()
  for i, spot in cutting.spots {
    groups.push(draw("{spot.kind.name}-{i + 1}", [lay_at(spot, parts, plan)], frame))
  }

  file_of("A sheet of pieces", sheet.length, sheet.width, groups)
}

// One unit of the file is one millimeter. Black lines are cut, and blue ones are only scribed.
fn file_of(title: Str, width: F64, height: F64, groups: List<Html>) -> Text {
  file: Html = """
    <svg xmlns="http://www.w3.org/2000/svg" width="{width}mm" height="{height}mm" viewBox="0 0 {width} {height}" fill="none" stroke-width="0.2">
    <title>{title}, at full size</title>
    {groups}</svg>
    """
  file.text()
}

fn draw(id: Str, pieces: [Laid], frame: Frame) -> Html {
  var lines = List<Html>()
  for piece in pieces {
    lines.push(outline(piece.net, "blue", frame))
    lines.push(outline(piece.blank, "black", frame))
    if not piece.hole.is_empty() { lines.push(outline(piece.hole, "black", frame)) }
  }

  "<g id=\"{id}\">\n{lines}</g>\n"
}

fn outline(path: [Point], color: Str, frame: Frame) -> Html {
  "<polygon stroke=\"{color}\" points=\"{frame.points(path)}\"/>\n"
}
