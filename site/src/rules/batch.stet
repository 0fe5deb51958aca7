// How many pots are cut together, and the room for the shears between their pieces.

pub const max_pots = 100
pub const max_gap = 20.0

pub type Pots = Int where 1 <= it <= max_pots
pub type Gap = F64 where 0.0 <= it <= max_gap

pub data Batch { pots: Pots, gap: Gap }
