// The parts of a pot. A plan has at most one of each kind, and that's what a part is known by.
import ./piece { Piece }

pub table Kind | label: Str {
  body         | "Body"
  base         | "Base"
  spout        | "Spout"
}

// One pot takes `count` of this piece.
pub data Part { kind: Kind, count: Int, piece: Piece }

pub fn part_of(parts: [Part], kind: Kind) -> read Part {
  parts.first_where(part => part.kind == kind) else panic("the pot has no such part")
}
