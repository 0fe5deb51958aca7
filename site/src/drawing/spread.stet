// One pot's pieces, spread out side by side at their true sizes. No sheet comes into it.
import ./laid { Laid }
import ../rules/geometry { Bounds, Point, moved }
import ../rules/parts { Kind, Part, part_of }
import ../rules/plan { Plan }

// All the pieces of one kind.
pub data Group { kind: Kind, pieces: List<Laid>, bounds: Bounds }

pub data Spread { groups: List<Group>, bounds: Bounds }

pub fn Group.label(self) -> Text {
  if @pieces.size > 1 { "{@kind.label} × {@pieces.size}" } else { @kind.label }
}

// `shape` is the width of the space to be filled, over its height.
pub fn Spread.of(plan: Plan, shape: F64) -> Spread {
  parts = plan.parts()
  panel = Bounds.of(part_of(parts, :body).piece.blank)
  small = parts
    .filter(part => part.kind != :body)
    .map(part => Block.of(part.kind, Bounds.of(part.piece.blank), 1, 1))
  var choices = List<List<Block>>()
  for columns in 1..=plan.panel_count() {
    body = Block.of(:body, panel, plan.panel_count(), columns)
    choices.push(small_below(body, small))
    choices.push(small_beside(body, small))
  }

  blocks = choices.min_by(choice => room_needed(choice, shape)) else panic("there's always a panel")
  hole = plan.panel_hole()
  groups = blocks.map(block => fill(block, part_of(parts, block.kind), hole))
  Spread { groups, bounds: bounds_of(blocks) }
}

// A grid of equal pieces, whose bottom left corner is at `corner`.
type Block {
  kind: Kind,
  corner: Point,
  columns: Int,
  rows: Int,
  width: F64,
  height: F64,
  pitch: Point,
}

fn Block.of(kind: Kind, size: Bounds, count: Int, columns: Int) -> Block {
  gap = 0.08 * min(size.width(), size.height())
  pitch = Point { x: size.width() + gap, y: size.height() + gap }
  rows = count.ceil_div(columns)
  (width, height) = (pitch.x * F64(columns) - gap, pitch.y * F64(rows) - gap)
  Block { kind, corner: Point { x: 0.0, y: 0.0 }, columns, rows, width, height, pitch }
}

fn Block.at(self, x: F64, y: F64) -> Block { Block { ..self, corner: Point { x, y } } }

fn Block.bounds(self) -> Bounds {
  Bounds { left: @corner.x, bottom: @corner.y, right: @corner.x + @width, top: @corner.y + @height }
}

// The gap between blocks has to hold a label.
fn gap_beside(body: Block) -> F64 { 0.085 * (body.width + body.height) }

fn small_below(body: Block, small: [Block]) -> List<Block> {
  gap = gap_beside(body)
  var x = (body.width - small.sum(block => block.width + gap) + gap) / 2.0
  var blocks: List<Block> = [body]
  for block in small {
    blocks.push(block.at(x, -gap - block.height))
    x += block.width + gap
  }

  blocks
}

fn small_beside(body: Block, small: [Block]) -> List<Block> {
  gap = gap_beside(body)
  middle = body.width + gap + (small.map(block => block.width).max() else 0.0) / 2.0
  var y = (body.height + small.sum(block => block.height + gap) - gap) / 2.0
  var blocks: List<Block> = [body]
  for block in small {
    blocks.push(block.at(middle - block.width / 2.0, y - block.height))
    y -= block.height + gap
  }

  blocks
}

fn bounds_of(blocks: [Block]) -> Bounds {
  Bounds.of(blocks.flat_map(block => [
    block.corner,
    block.corner.plus(Point { x: block.width, y: block.height }),
  ]))
}

fn room_needed(blocks: [Block], shape: F64) -> F64 {
  bounds = bounds_of(blocks)
  max(bounds.width(), bounds.height() * shape)
}

fn fill(block: Block, part: Part, hole: [Point]) -> Group {
  start = block.corner.minus(Bounds.of(part.piece.blank).corner())
  pieces = List.filled_by(part.count, i => {
    (column, row) = (i % block.columns, block.rows - 1 - i / block.columns)
    offset = start.plus(Point { x: F64(column) * block.pitch.x, y: F64(row) * block.pitch.y })
    Laid {
      net: moved(part.piece.net, offset),
      blank: moved(part.piece.blank, offset),
      hole: if part.kind == :body and i == 0 { moved(hole, offset) } else { [] },
    }
  })

  Group { kind: part.kind, pieces, bounds: block.bounds() }
}
