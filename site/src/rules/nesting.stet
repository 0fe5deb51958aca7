// A search for a layout that takes few sheets. It only proposes one, and purchase.stet checks it.
//
// Each sheet is filled from the left with one kind of piece after another, and is then repeated as
// often as it can be. The whole batch is laid out like that in several ways, and the best is kept.
// All that is done again with the sheet's sides swapped, since either way may take fewer.
import math { pi }
import ./batch { Batch, Gap }
import ./cutting { Cutting, Spot, sheet_count }
import ./geometry { Bounds }
import ./piece { Piece }
import ./parts { Kind, Part, part_of }
import ./rows
import ./sheet { Sheet, min_side }
import ./strips { Board, Pose }

// With `in_rows`, each sheet starts as a plain grid. With `turned`, its first panels or spouts lie
// either way up at one angle, so arcs tuck into each other and tapers go head to tail. `side_on` is
// the same, but its angle is that of a straight side.
type Style = in_rows | any_way | turned(degrees: F64) | side_on(degrees: F64)

const turned_styles: List<Style> = [
  :turned(90.0), :turned(0.0), :turned(270.0), :side_on(0.0), :side_on(90.0),
  :turned(75.0), :turned(60.0), :turned(45.0), :turned(30.0), :turned(15.0),
]

// `order` has the parts as they take their turns on each sheet.
data Attempt { order: List<Kind>, style: Style }

// So many pieces of each part.
type Counts = Map<Kind, Int>

// No layout beats one of a single sheet.
type Layout = List<Cutting> where sheet_count(it) >= 1

// No attempt is begun after this much work. It isn't timed, so that an order has just one layout.
const max_steps = 4_000_000

// Every part has to fit the sheet. The sheet that's used least comes last.
pub fn lay_out(parts: [Part], sheet: Sheet, batch: Batch) -> List<Cutting> {
  // Nobody buys more than the search takes, along the sheet or across it.
  claim search(parts, wanted_of(parts, batch), sheet, batch.gap) returns _
  claim if search(parts, wanted_of(parts, batch), sheet.swapped(), batch.gap) returns other_way {
    total(result)
      == min(total(search(parts, wanted_of(parts, batch), sheet, batch.gap)), total(other_way))
  }

  wanted = wanted_of(parts, batch)
  var along: List<Cutting> = search(parts, wanted, sheet, batch.gap)
  if sheet_count(along) == 1 { return along }

  // Filling along the length is the better for a remnant, so it wins a tie.
  across = search(parts, wanted, sheet.swapped(), batch.gap)
  if sheet_count(across) < sheet_count(along) {
    return turned_back(across, parts, sheet, batch.gap)
  }

  last = along.pop() else panic("there's always a piece")
  along + [gathered(last, parts, sheet, batch.gap)]
}

fn wanted_of(parts: [Part], batch: Batch) -> Counts {
  Map.of(parts, part => (part.kind, part.count * batch.pots))
}

// Which side of the sheet is called its length doesn't change how many are taken.
pub proof fn either_side_may_be_the_length(parts: [Part], sheet: Sheet, batch: Batch) {
  spec swapped = Sheet { length: sheet.width, width: sheet.length }
  claim if lay_out(parts, sheet, batch) returns one_way
      and lay_out(parts, swapped, batch) returns other_way {
    total(one_way) == total(other_way)
  }
}

// This is sheet_count, for claims, whose sums can't overflow.
pub spec fn total(cuttings: [Cutting]) -> Int { cuttings.sum(cutting => cutting.sheets) }

// Brings a layout of the swapped sheet onto the sheet itself.
fn turned_back(across: [Cutting], parts: [Part], sheet: Sheet, gap: Gap) -> List<Cutting> {
  claim total(result) == total(across)

  var cuttings = across.map(cutting => Cutting {
    ..cutting,
    spots: cutting.spots.map(spot => spot.turned_onto(sheet)),
  })

  // The emptiest is gathered first. If another is shorter even then, that one is the last.
  last = cuttings.size - 1
  emptiest = gathered(squeezed(cuttings[last], parts, sheet, gap), parts, sheet, gap)
  cuttings[last] = emptiest
  cuttings.sort_by(cutting => -cutting.used_length(parts))
  if cuttings[last] != emptiest {
    cuttings[last] = gathered(squeezed(cuttings[last], parts, sheet, gap), parts, sheet, gap)
  }

  cuttings
}

// The style that's best for the full sheets may not leave the best remnant.
fn gathered(cutting: Cutting, parts: [Part], sheet: Sheet, gap: Gap) -> Cutting {
  claim result.sheets == cutting.sheets

  again = search(parts, counts_in(cutting.spots, parts), sheet, gap)
  is_better = cost(again, parts) < cost([Cutting { ..cutting, sheets: 1 }], parts)
  Cutting { ..cutting, spots: if is_better { again[0].spots } else { cutting.spots } }
}

// Some pieces only share a sheet if it's filled across, which spreads them along its whole length.
// So this fills shorter sheets that way, and finds by halving how short one can be.
fn squeezed(cutting: Cutting, parts: [Part], sheet: Sheet, gap: Gap) -> Cutting {
  claim result.sheets == cutting.sheets

  height = strip_height(parts, counts_in(cutting.spots, parts), sheet.swapped(), gap)
  var spots = cutting.spots, enough = cutting.used_length(parts), too_short = min_side, steps = 0
  while enough - too_short > 1.0 and steps <= max_steps {
    length = ((too_short + enough) / 2.0).floor()
    var board = Board(Sheet { ..sheet, length }.swapped(), gap, height)
    laid = lay_again(edit board, cutting.spots, parts)
    steps += board.steps
    if laid.size == cutting.spots.size {
      spots = laid.map(spot => spot.turned_onto(sheet))
      enough = length
    } else {
      too_short = length
    }
  }

  Cutting { ..cutting, spots }
}

// Lays as many of these pieces as fit on a swapped sheet, each kind at the angles that it has now.
fn lay_again(edit board: Board, spots: [Spot], parts: [Part]) -> List<Spot> {
  var laid = List<Spot>()
  for kind, alike in spots.group_by(spot => spot.kind) {
    var angles = List<F64>()
    for spot in alike {
      if not angles.has(spot.angle) { angles.push(spot.angle) }
    }

    poses =
      angles.filter_map(angle => board.pose(part_of(parts, kind).piece.blank, angle + pi / 2.0))
    top_up(edit laid, edit board, kind, poses, alike.size)
  }

  laid
}

fn search(parts: [Part], wanted: Counts, sheet: Sheet, gap: Gap) -> Layout {
  empty = Board(sheet, gap, strip_height(parts, wanted, sheet, gap))
  poses = Map.of(parts, part => {
    angles: List<F64> = if wanted[part.kind] == 0 { [] } else { usual_angles(part, sheet) }
    (part.kind, angles.filter_map(angle => empty.pose(part.piece.blank, angle)))
  })

  var job = Job { parts, sheet, gap, empty, poses }
  var found = List<List<Cutting>>()
  for attempt in attempts(parts, wanted, sheet, gap) {
    if job.steps > max_steps { break }
    found.push(job.lay_out(wanted, attempt).sorted_by(cutting => -cutting.used_length(parts)))
  }

  found.min_by(cuttings => cost(cuttings, parts)) else panic("the first attempt is always made")
}

// The likeliest come first, and win a tie. The very first is never worse than plain rows.
fn attempts(parts: [Part], wanted: Counts, sheet: Sheet, gap: Gap) -> List<Attempt> {
  bulkiest_first = parts.map(part => part.kind).filter(kind => wanted[kind] > 0).sorted_by(kind => {
    box = Bounds.of(part_of(parts, kind).piece.blank)
    (rows.to_a_sheet(box, sheet, gap), -box.width() * box.height())
  })

  var plain = List<Attempt>()
  for first in bulkiest_first {
    order = [first] + bulkiest_first.filter(kind => kind != first)
    plain.extend([Attempt { order, style: :in_rows }, Attempt { order, style: :any_way }])
  }

  plain[..2] + turned_styles.map(style => Attempt { order: bulkiest_first, style }) + plain[2..]
}

// Fewer sheets, and then fewer whole millimeters of the last.
fn cost(cuttings: [Cutting], parts: [Part]) -> (Int, F64) {
  (sheet_count(cuttings), cuttings[cuttings.size - 1].used_length(parts))
}

fn counts_in(spots: [Spot], parts: [Part]) -> Counts {
  Map.of(parts, part => (part.kind, spots.count(spot => spot.kind == part.kind)))
}

// The most strips that are worth ruling across the largest piece, and across a sheet.
const strips_to_a_piece = 200.0
const strips_to_a_sheet = 1000.0

// The work for a piece grows with the square of the strips that it crosses. So the more pieces a
// sheet will have, the higher its strips are.
fn strip_height(parts: [Part], wanted: Counts, sheet: Sheet, gap: Gap) -> F64 {
  var largest = 0.0, squares = 0.0, copper = 0.0
  for part in parts {
    if wanted[part.kind] == 0 { continue }
    box = Bounds.of(part.piece.blank)
    size = min(max(box.width(), box.height()), sheet.width) + 2.0 * gap
    largest = max(largest, size)
    squares += F64(wanted[part.kind]) * size * size
    copper += F64(wanted[part.kind]) * geometry.area(part.piece.blank)
  }

  crowd = (squares * min(1.0, sheet.length * sheet.width / copper)).sqrt()
  max(largest / strips_to_a_piece, max(crowd, sheet.width) / strips_to_a_sheet)
}

// The angles at which a piece is tried in whatever room is left. At least one fits an empty sheet.
fn usual_angles(part: Part, sheet: Sheet) -> List<F64> {
  fitting = (sheet.place(part.piece.blank) else panic("every part fits the sheet")).angle
  if part.kind == :base { return [fitting] }
  if fitting == 0.0 or fitting == pi / 2.0 { return [0.0, pi, pi / 2.0, 1.5 * pi] }
  [fitting, fitting + pi, -fitting, pi - fitting]
}

// `poses` has each part at its usual angles.
type Job {
  parts: [Part],
  sheet: Sheet,
  gap: Gap,
  empty: Board,
  poses: Map<Kind, List<Pose>>,
  steps: Int = 0,
}

fn Job.lay_out(edit self, wanted: Counts, attempt: Attempt) -> List<Cutting> {
  var left = wanted
  var cuttings = List<Cutting>()
  while left.any((_, count) => count > 0) {
    spots = @fill_sheet(attempt.order.filter(kind => left[kind] > 0), left, attempt.style)
    counts = counts_in(spots, @parts)
    sheets = spots.map(spot => left[spot.kind] / counts[spot.kind]).min()
      else panic("no sheet is left empty")
    for kind, count in counts { left[kind] -= sheets * count }
    cuttings.push(Cutting { sheets, spots })
  }

  cuttings
}

fn Job.fill_sheet(edit self, order: [Kind], wanted: Counts, style: Style) -> List<Spot> {
  var board = copy @empty
  var spots = List<Spot>()
  first = order[0]

  // A piece that only just fits the sheet may have no pose, and then it has the sheet to itself.
  if style == :in_rows or @poses[first].is_empty() {
    spots = rows.grid(part_of(@parts, first), wanted[first], @sheet, @gap)
    pose = board.pose(part_of(@parts, first).piece.blank, spots[0].angle) else return spots
    for spot in spots { board.occupy(pose, spot.shift.plus(pose.box.corner())) }
  }

  styled = order.first_where(kind => kind != :base)
  for kind in order {
    if kind == styled {
      shape = part_of(@parts, kind).piece
      poses = style.angles(shape).filter_map(angle => board.pose(shape.blank, angle))
      top_up(edit spots, edit board, kind, poses, wanted[kind])
    }

    top_up(edit spots, edit board, kind, @poses[kind], wanted[kind])
  }

  @steps += board.steps
  spots
}

fn Style.angles(self, shape: Piece) -> List<F64> {
  side = shape.net[shape.foot_size].minus(shape.net[shape.foot_size - 1])
  angle = match self {
    :in_rows | :any_way => return []
    :turned(degrees) => degrees.to_radians()
    :side_on(degrees) => degrees.to_radians() - side.y.atan2(side.x)
  }

  [angle, angle + pi]
}

fn top_up(edit spots: List<Spot>, edit board: Board, kind: Kind, poses: [Pose], wanted: Int) {
  more = wanted - spots.count(spot => spot.kind == kind)
  for (angle, shift) in board.fill(poses, more) { spots.push(Spot { kind, angle, shift }) }
}
