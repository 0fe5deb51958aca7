// Proposes a layout that takes few sheets, which purchase.stet then checks.
//
// search.stet only fills a sheet along its length. So it's tried with the sheet's sides swapped
// too, since either way may take fewer, and remnant.stet improves the last sheet of the one that's
// kept.
import ./batch { Batch }
import ./cutting { Cutting, sheet_count }
import ./job { Job }
import ./parts { Part }
import ./remnant
import ./search { search }
import ./sheet { Sheet }

// Every part has to fit the sheet. The sheet that's used least comes last.
pub fn lay_out(parts: [Part], sheet: Sheet, batch: Batch) -> List<Cutting> {
  spec typed = Job { parts, sheet, gap: batch.gap }
  spec pieces = typed.counts_for(batch.pots)

  // Nobody buys more than the search takes, along the sheet or across it.
  claim search(typed, pieces) returns _
  claim if search(typed.swapped(), pieces) returns other_way {
    total(result) == min(total(search(typed, pieces)), total(other_way))
  }

  job = Job { parts, sheet, gap: batch.gap }
  wanted = job.counts_for(batch.pots)
  along = search(job, wanted)

  // One sheet can't be beaten, and the search has already made it as short as it can.
  if sheet_count(along) == 1 { return along }

  // Filling along the length is the better for a remnant, so it wins a tie.
  across = search(job.swapped(), wanted)
  if sheet_count(across) < sheet_count(along) {
    remnant.improve_across(job, turned_back(across, sheet))
  } else {
    remnant.improve_along(job, along)
  }
}

// Brings a layout of the swapped sheet onto the sheet itself.
fn turned_back(across: [Cutting], sheet: Sheet) -> List<Cutting> {
  claim total(result) == total(across)

  across.map(cutting => Cutting {
    ..cutting,
    spots: cutting.spots.map(spot => spot.turned_onto(sheet)),
  })
}

// Which side of the sheet is called its length doesn't change how many are taken.
pub proof fn either_side_may_be_the_length(parts: [Part], sheet: Sheet, batch: Batch) {
  spec swapped = Sheet { length: sheet.width, width: sheet.length }
  claim if lay_out(parts, sheet, batch) returns one_way
      and lay_out(parts, swapped, batch) returns other_way {
    total(one_way) == total(other_way)
  }
}

// This is sheet_count, for claims, whose sums can't overflow.
pub spec fn total(cuttings: [Cutting]) -> Int { cuttings.sum(cutting => cutting.sheets) }
