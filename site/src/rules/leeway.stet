// The rounding errors that are let pass in laying out a batch, in millimeters.
//
// The code that finds a place for a piece may use a `hair` or the `slack`. The check of a layout
// allows a `margin` at the sheet's edge and an `inset` on each piece. The check has to allow more
// than the finders use, or it would refuse good layouts, and less than a smith could ever measure.

// In a row or on a board, a piece with exactly enough room mustn't be refused for a rounding error.
pub const hair = 4e-7

// Nor must a blank that's exactly the sheet's size.
pub const slack = 1e-6

// How far past the sheet's edge the check lets a blank go.
pub const margin = 2.0 * slack

// The check judges an outline as if it were this much smaller all round. So exactly the gap is
// enough, and with no gap, pieces that touch can be told from pieces that overlap.
pub const inset = 1e-5

// A piece may overhang the sheet by a hair or by the slack, and gets another rounding error when
// it's turned along with its sheet.
expect hair < margin and slack < margin

// On a board, a piece may come too near another by a hair along the sheet, and by up to three
// across it: one for each of their outlines, and one for where the first stands. Both are inset.
expect 4.0 * hair < 2.0 * inset

// The check has to refuse a piece that's 0.001 over the edge, or that much too near another.
expect margin < 0.001 and 2.0 * inset < 0.001
