// A search for a layout that takes few sheets, each filled along its length.
//
// Each sheet is filled from the left with one kind of piece after another, and is then repeated as
// often as it can be. The whole batch is laid out like that in several ways, and the best is kept.
import math { pi }
import ./cutting { Cutting, Spot, sheet_count }
import ./geometry { Bounds }
import ./job { Counts, Job }
import ./parts { Kind, Part }
import ./piece { Piece }
import ./rows
import ./sheet { Sheet }
import ./strips { Board, Pose }

// With `in_rows`, each sheet starts as a plain grid. With `turned`, its first panels or spouts lie
// either way up at one angle, so arcs tuck into each other and tapers go head to tail. `side_on` is
// the same, but its angle is that of a straight side.
type Style = in_rows | any_way | turned(degrees: F64) | side_on(degrees: F64)

const turned_styles: List<Style> = [
  :turned(90.0), :turned(0.0), :turned(270.0), :side_on(0.0), :side_on(90.0),
  :turned(75.0), :turned(60.0), :turned(45.0), :turned(30.0), :turned(15.0),
]

// `order` has the parts as they take their turns on each sheet.
data Attempt { order: List<Kind>, style: Style }

// No layout beats one of a single sheet.
type Layout = List<Cutting> where sheet_count(it) >= 1

// No attempt is begun after this much work. It isn't timed, so that an order has just one layout.
pub const max_steps = 4_000_000

// The sheet that's used least comes last.
pub fn search(job: Job, wanted: Counts) -> Layout {
  var state = Search(job, wanted)
  var found = List<List<Cutting>>()
  for attempt in attempts(job, wanted) {
    if state.steps > max_steps { break }
    found.push(state.lay_out(wanted, attempt).sorted_by(cutting => -cutting.used_length(job.parts)))
  }

  found.min_by(cuttings => job.cost(cuttings)) else panic("the first attempt is always made")
}

// The likeliest come first, and win a tie. The very first is never worse than plain rows.
fn attempts(job: Job, wanted: Counts) -> List<Attempt> {
  kinds = job.parts.map(part => part.kind).filter(kind => wanted[kind] > 0)
  bulkiest_first = kinds.sorted_by(kind => {
    box = Bounds.of(job.part(kind).piece.blank)
    (rows.to_a_sheet(box, job.sheet, job.gap), -box.width() * box.height())
  })

  var plain = List<Attempt>()
  for first in bulkiest_first {
    order = [first] + bulkiest_first.filter(kind => kind != first)
    plain.extend([Attempt { order, style: :in_rows }, Attempt { order, style: :any_way }])
  }

  plain[..2] + turned_styles.map(style => Attempt { order: bulkiest_first, style }) + plain[2..]
}

// What the attempts share. `poses` has each part at its usual angles.
type Search { job: Job, empty: Board, poses: Map<Kind, List<Pose>>, steps: Int = 0 }

fn Search.new(job: Job, wanted: Counts) -> Search {
  empty = Board(job.sheet, job.gap, job.strip_height(wanted))
  poses = Map.of(job.parts, part => {
    angles: List<F64> = if wanted[part.kind] == 0 { [] } else { usual_angles(part, job.sheet) }
    (part.kind, angles.filter_map(angle => empty.pose(part.piece.blank, angle)))
  })

  Search { job, empty, poses }
}

// The angles at which a piece is tried in whatever room is left. At least one fits an empty sheet.
fn usual_angles(part: Part, sheet: Sheet) -> List<F64> {
  fitting = (sheet.place(part.piece.blank) else panic("every part fits the sheet")).angle
  if part.kind == :base { return [fitting] }
  if fitting == 0.0 or fitting == pi / 2.0 { return [0.0, pi, pi / 2.0, 1.5 * pi] }
  [fitting, fitting + pi, -fitting, pi - fitting]
}

fn Search.lay_out(edit self, wanted: Counts, attempt: Attempt) -> List<Cutting> {
  var left = wanted
  var cuttings = List<Cutting>()
  while left.any((_, count) => count > 0) {
    spots = @fill_sheet(attempt.order.filter(kind => left[kind] > 0), left, attempt.style)
    counts = @job.counts_in(spots)
    sheets = spots.map(spot => left[spot.kind] / counts[spot.kind]).min()
      else panic("no sheet is left empty")
    for kind, count in counts { left[kind] -= sheets * count }
    cuttings.push(Cutting { sheets, spots })
  }

  cuttings
}

fn Search.fill_sheet(edit self, order: [Kind], wanted: Counts, style: Style) -> List<Spot> {
  var board = copy @empty
  var spots = List<Spot>()
  first = order[0]

  // A piece that only just fits the sheet may have no pose, and then it has the sheet to itself.
  if style == :in_rows or @poses[first].is_empty() {
    spots = rows.grid(@job.part(first), wanted[first], @job.sheet, @job.gap)
    pose = board.pose(@job.part(first).piece.blank, spots[0].angle) else return spots
    for spot in spots { board.occupy(pose, spot.shift.plus(pose.box.corner())) }
  }

  styled = order.first_where(kind => kind != :base)
  for kind in order {
    if kind == styled {
      shape = @job.part(kind).piece
      poses = style.angles(shape).filter_map(angle => board.pose(shape.blank, angle))
      top_up(edit spots, edit board, kind, poses, wanted[kind])
    }

    top_up(edit spots, edit board, kind, @poses[kind], wanted[kind])
  }

  @steps += board.steps
  spots
}

fn Style.angles(self, shape: Piece) -> List<F64> {
  side = shape.net[shape.foot_size].minus(shape.net[shape.foot_size - 1])
  angle = match self {
    :in_rows | :any_way => return []
    :turned(degrees) => degrees.to_radians()
    :side_on(degrees) => degrees.to_radians() - side.y.atan2(side.x)
  }

  [angle, angle + pi]
}

// Adds pieces of this kind until there are `wanted`, or there's no more room.
pub fn top_up(edit spots: List<Spot>, edit board: Board, kind: Kind, poses: [Pose], wanted: Int) {
  more = wanted - spots.count(spot => spot.kind == kind)
  for (angle, shift) in board.fill(poses, more) { spots.push(Spot { kind, angle, shift }) }
}
