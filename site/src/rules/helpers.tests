import random
import ./band { Band }
import ./batch { Batch }
import ./form { Field, Measure }
import ./geometry { Point }
import ./outline { distance_to_path }
import ./parts { Kind, part_of }
import ./piece { Allowances, Piece }
import ./plan { Order, Plan }
import ./pot { Pot }
import ./sheet { Sheet }
import ./spout { Spout }
import ../examples { Example }

// The plan for a first visit, with this example and then these entries.
pub fn ordered(
  example: Example,
  entries: [(Field, Text)],
  has_spout: Bool = true,
  unknown: Measure = :height,
) -> Plan {
  var typed = examples.first_form()
  example.fill_in(edit typed)
  typed.unknown = unknown
  if not has_spout { typed.has_spout = false }
  for (field, text) in entries { typed.texts[field] = text }
  typed.plan()
}

// The same for a pot with no spout, whose height, base and mouth are among the entries.
pub fn plain_pot(entries: [(Field, Text)]) -> Plan {
  ordered(:ewer, entries, has_spout: false, unknown: :capacity)
}

// A plan from anywhere in the form's ranges. Unlike a generated Order, it often has a spout that
// fits, and a sheet that's near the size of its pieces.
pub fn plan_from(seed: u32) -> Plan {
  var rng = random.new(seed)
  loop {
    order = draw_order(() => rng.float())
    return plan.make(order) catch :rim_too_wide { continue }
  }
}

fn draw_order(draw: fn() -> F64) -> Order {
  (height, base) = (between(10.0, 2000.0, draw()), between(10.0, 2000.0, draw()))
  mouth = if draw() < 0.2 { base } else { between(10.0, 2000.0, draw()) }
  root = between(4.0, min(300.0, height), draw())
  largest = max(50.0, max(height, max(base, mouth)))
  var order = Order {
    question: :capacity(Pot { height, base, mouth }),
    thickness: between(0.1, 6.0, draw()),
    spout: Spout {
      root,
      tip: between(4.0, root, draw()),
      length: between(2.5 * root, 1000.0, draw()),
      cut_angle: between(1.0, 76.0, draw()) - 1.0,
      level: height * between(0.3, 0.7, draw()),
    },
    allowances: Allowances {
      seam: between(1.0, 51.0, draw()) - 1.0,
      flange: between(1.0, 51.0, draw()) - 1.0,
      rim: between(1.0, 51.0, draw()) - 1.0,
      snip: 0.0,
    },
    sheet: Sheet {
      length: between(largest, 3.0 * largest, draw()),
      width: between(50.0, 2.0 * largest, draw()),
    },
    compass_reach: between(10.0, 5000.0, draw()),
    batch: Batch { pots: 1, gap: 2.0 },
  }

  if draw() < 0.6 { order.allowances.snip = between(0.5, 50.0, draw()) }
  order
}

// Small numbers are as likely as large ones, and each end of the range comes up one time in twelve.
fn between(low: F64, high: F64, share: F64) -> F64 {
  (low * (high / low).pow(1.2 * share - 0.1)).clamp(low, high)
}

pub fn piece_in(drawn: Plan, kind: Kind) -> Piece { part_of(drawn.parts(), kind).piece }

// The part of a spout's cut line that's beyond its root. The seams add a corner to each end of that
// and of the tip.
pub fn flange_of(tube: Piece) -> [Point] { tube.blank[1..tube.blank.size - tube.foot_size - 3] }

// Measures from each corner of that line, and from between them, to the nearest point of the root.
pub fn expect_flange(tube: Piece, width: F64) {
  edge = flange_of(tube)
  for i in 1..edge.size {
    for point in [edge[i], edge[i].plus(edge[i - 1]).times(0.5)] {
      expect distance_to_path(point, tube.foot()).is_near(width, 0.05)
    }
  }
}

pub fn straight(length: F64, slant: F64) -> Band {
  Band { base_length: length, mouth_length: length, slant }
}

pub const pipe = Spout { root: 27.0, tip: 27.0, length: 80.0, cut_angle: 45.0, level: 100.0 }

// The middle of this pot's wall is 100 across, and that of its spout is 28.
pub const can = Order {
  question: :capacity(Pot { height: 200.0, base: 99.0, mouth: 99.0 }),
  thickness: 1.0,
  spout: pipe,
  allowances: Allowances { seam: 5.0, flange: 6.0, rim: 8.0, snip: 0.0 },
  sheet: Sheet { length: 1000.0, width: 500.0 },
  compass_reach: 300.0,
  batch: Batch { pots: 1, gap: 2.0 },
}
