import ../helpers { number }
import ../rules/helpers as orders
import ../rules/parts { Part }
import ../svg_reader { Polygon, read_svg }

// What the plan says to draw, with each line in its own piece's coordinates.
fn lines_of(plan: Plan, part: Part, is_first: Bool) -> List<Polygon> {
  var lines: List<Polygon> = [
    Polygon { color: "blue", points: part.piece.net },
    Polygon { color: "black", points: part.piece.blank },
  ]
  if plan.spout is some(fitted)
      and part.kind == :body
      and is_first
      and not plan.hole_crosses_seams() {
    lines.push(Polygon { color: "black", points: fitted.hole })
  }

  lines
}

test "the file has the plan's own outlines, point for point, and nothing else" (seed: u32) {
  set_time_limit(120s)
  plan = orders.plan_from(seed)
  file = read_svg(svg(plan))
  [_, _, width, height] = file.view_box.split(' ').list().map(number) else {
    panic("a view box has four numbers")
  }

  parts = plan.parts()
  expect file.groups.map(group => group.id) == parts.map(part => copy part.kind.name)
  for position, part in parts {
    var unread = file.groups[position].polygons.reversed()
    for i in 0..part.count {
      // A piece's lines all move together, and the file's y runs down.
      (from, to) = (part.piece.net[0], unread[unread.size - 1].points[0])
      for wanted in lines_of(plan, part, i == 0) {
        drawn = unread.pop() else panic("a line is missing")
        expect drawn.color == wanted.color and drawn.points.size == wanted.points.size
        for at, point in drawn.points {
          // The file rounds this point and the first by up to 0.005 each.
          expect (point.x - to.x).is_near(wanted.points[at].x - from.x, 0.0101)
          expect (to.y - point.y).is_near(wanted.points[at].y - from.y, 0.0101)
          expect 0.0 < point.x < width and 0.0 < point.y < height
        }
      }
    }

    expect unread.is_empty()
  }
}
