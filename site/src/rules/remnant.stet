// Leaving as much of a layout's last sheet as can be, without changing the number of sheets.
//
// There's one way in for a layout that was filled along the sheet, and one for one that was filled
// across it. Both last sheets are gathered, and the second kind is squeezed before that.
import math { pi }
import ./cutting { Cutting, Spot }
import ./job { Job }
import ./nesting { total }
import ./search { max_steps, search, top_up }
import ./sheet { Sheet, min_side }
import ./strips { Board }

// The search has already put the sheet that's used least last.
pub fn improve_along(job: Job, take layout: List<Cutting>) -> List<Cutting> {
  claim total(result) == total(layout)

  var cuttings = layout
  last = cuttings.pop() else panic("there's always a piece")
  cuttings + [gathered(job, last)]
}

// The last sheet is the emptiest, but may not be the one that's used least far along. So if another
// is shorter even after that one is shortened, the other becomes the last, and is shortened too.
pub fn improve_across(job: Job, take layout: List<Cutting>) -> List<Cutting> {
  claim total(result) == total(layout)

  var cuttings = layout
  last = cuttings.size - 1
  emptiest = shortened(job, cuttings[last])
  cuttings[last] = emptiest
  cuttings.sort_by(cutting => -cutting.used_length(job.parts))
  if cuttings[last] != emptiest { cuttings[last] = shortened(job, cuttings[last]) }
  cuttings
}

fn shortened(job: Job, cutting: Cutting) -> Cutting { gathered(job, squeezed(job, cutting)) }

// The style that's best for the full sheets may not leave the best remnant. So this searches again
// with just the one sheet's pieces.
fn gathered(job: Job, cutting: Cutting) -> Cutting {
  claim result.sheets == cutting.sheets

  again = search(job, job.counts_in(cutting.spots))
  is_better = job.cost(again) < job.cost([Cutting { ..cutting, sheets: 1 }])
  Cutting { ..cutting, spots: if is_better { again[0].spots } else { cutting.spots } }
}

// Some pieces only share a sheet if it's filled across, which spreads them along its whole length.
// So this fills shorter sheets that way, and finds by halving how short one can be.
fn squeezed(job: Job, cutting: Cutting) -> Cutting {
  claim result.sheets == cutting.sheets

  height = job.swapped().strip_height(job.counts_in(cutting.spots))
  var spots = cutting.spots, steps = 0
  var too_short = min_side, enough = cutting.used_length(job.parts)
  while enough - too_short > 1.0 and steps <= max_steps {
    length = ((too_short + enough) / 2.0).floor()
    var board = Board(Sheet { ..job.sheet, length }.swapped(), job.gap, height)
    laid = lay_across(job, edit board, cutting.spots)
    steps += board.steps
    if laid.size == cutting.spots.size {
      spots = laid.map(spot => spot.turned_onto(job.sheet))
      enough = length
    } else {
      too_short = length
    }
  }

  Cutting { ..cutting, spots }
}

// Lays as many of these pieces as fit on a swapped sheet, each kind at the angles that it has now.
fn lay_across(job: Job, edit board: Board, spots: [Spot]) -> List<Spot> {
  var laid = List<Spot>()
  for kind, alike in spots.group_by(spot => spot.kind) {
    var angles = List<F64>()
    for spot in alike {
      if not angles.has(spot.angle) { angles.push(spot.angle) }
    }

    poses = angles.filter_map(angle => board.pose(job.part(kind).piece.blank, angle + pi / 2.0))
    top_up(edit laid, edit board, kind, poses, alike.size)
  }

  laid
}
