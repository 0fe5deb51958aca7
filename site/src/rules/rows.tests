import ./parts { Kind }
import ./piece { Piece }

fn plate(width: F64, height: F64, kind: Kind = :body) -> Part {
  outline = piece.rectangle(width, height)
  Part { kind, count: 1, piece: Piece { net: outline, foot_size: 2, blank: outline } }
}

const stock = Sheet { length: 430.0, width: 218.0 }

// How many sheets are cut each way, and how many pieces those have.
fn counts(parts: [Part], batch: Batch) -> List<(Int, Int)> {
  lay_out(parts, stock, batch).map(cutting => (cutting.sheets, cutting.spots.size))
}

test "exactly the gap is enough between plain rows" {
  expect counts([plate(326.7, 108.0)], Batch { pots: 5, gap: 2.0 }) == [(2, 2), (1, 1)]
  expect counts([plate(326.7, 108.0)], Batch { pots: 5, gap: 2.1 }) == [(5, 1)]
}

// These go 4 by 1 as they stand, and 3 by 2 crosswise.
test "each kind has sheets of its own, and lies whichever way round holds more" {
  expect counts([plate(100.0, 140.0), plate(140.0, 100.0, kind: :spout)], Batch {
    pots: 7,
    gap: 2.0,
  }) == [(1, 6), (1, 1), (1, 6), (1, 1)]
}

test "a piece that only fits aslant has a sheet to itself" {
  expect counts([plate(440.0, 10.0)], Batch { pots: 3, gap: 2.0 }) == [(3, 1)]
}

test "a sheet that isn't full has its pieces at the left" {
  parts = [plate(140.0, 100.0)]
  lengths = [1, 2, 3].map(wanted => {
    Cutting { sheets: 1, spots: grid(parts[0], wanted, stock, 2.0) }.used_length(parts)
  })

  expect lengths == [100.0, 140.0, 282.0]
}
