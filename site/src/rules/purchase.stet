// The sheets to buy for a batch, and where each piece lies on them.
import ./clearance { Border }
import ./cutting { Cutting, Spot, sheet_count }
import ./nesting
import ./panels
import ./parts { Kind }
import ./plan { Order, Plan }
import ./rows
import ./sheet { Sheet }
import ./weight

pub const max_pieces = 500

pub type NoLayout = uncuttable | too_many(pieces: Int)

// Nothing else can make one of these, so whatever is drawn or downloaded has been checked.
pub type Purchase { pub readonly plan: Plan, pub readonly cuttings: List<Cutting> }
  // Every piece of every pot is on exactly one sheet.
  claim every part in @plan.parts() {
    pieces_of(part.kind, @cuttings) == part.count * @plan.order.batch.pots
  }

  // One panel of each pot has the hole, unless that's cut after they're joined.
  claim holes_in(@cuttings)
    == if @plan.spout is none or @plan.hole_crosses_seams() { 0 } else { @plan.order.batch.pots }
  claim every cutting in @cuttings { is_sound(@plan, cutting) }

// Each blank lies whole on the sheet, and clear of every other by the order's own gap.
spec fn is_sound(plan: Plan, cutting: Cutting) -> Bool {
  parts = plan.parts()
  cutting.sheets >= 1 and cutting.spots.size >= 1 and every i, spot in cutting.spots {
    (any part in parts { part.kind == spot.kind })
      and (not spot.has_hole or spot.kind == :body)
      and (every point in spot.blank(parts) { plan.order.sheet.covers(point) })
      and every j in 0..i {
        Border.of(spot.blank(parts))
          .is_clear_of(Border.of(cutting.spots[j].blank(parts)), plan.order.batch.gap)
      }
  }
}

pub type Outcome = laid_out(Purchase) | no_layout(NoLayout)

pub fn outcome_for(plan: Plan) -> Outcome {
  spec is_cuttable =
    plan.division is not none and plan.misfit is none and plan.oversized().is_empty()
  spec pieces =
    plan.order.batch.pots * (plan.panel_count() + if plan.spout is none { 1 } else { 2 })

  // A batch is turned away only for these two reasons, and the first comes first.
  claim match result {
    :no_layout(:uncuttable) => not is_cuttable
    :no_layout(:too_many(count)) => is_cuttable and count == pieces and pieces > 500
    :laid_out(bought) => is_cuttable and pieces <= 500 and identical(bought.plan, plan)
  }

  // Nobody is told to buy more sheets than plain rows would take.
  claim if result is :laid_out(bought) {
    bought.sheets() <= sheet_count(rows.lay_out(plan.parts(), plan.order.sheet, plan.order.batch))
  }

  claim if result is :laid_out(bought) and nested(plan) is some(sound) { identical(bought, sound) }

  :laid_out(make(plan) catch why { return :no_layout(why) })
}

// Which side of the sheet is called its length changes neither whether there's a layout, nor how
// many sheets it takes. That leaves out only a nested layout that's refused for plain rows.
pub proof fn swapping_the_sides_keeps_the_count(typed: Plan, swapped: Plan) {
  require identical(swapped.order, Order {
    ..typed.order,
    sheet: Sheet { length: typed.order.sheet.width, width: typed.order.sheet.length },
  })

  // Every plan was made by such a call.
  require panels.divide(typed.wall.unrolled(), typed.order.allowances, typed.order.sheet) returns _
  require panels.divide(
    swapped.wall.unrolled(),
    swapped.order.allowances,
    swapped.order.sheet,
  ) returns _

  claim identical(typed.parts(), swapped.parts()) and weight.are_weighed_alike(typed, swapped)
  claim typed.oversized().is_empty() == swapped.oversized().is_empty()
  claim if nested(typed) returns some(one) and nested(swapped) returns some(other) {
    one.sheets() == other.sheets()
  }

  claim if outcome_for(typed) returns one_way and outcome_for(swapped) returns other_way {
    match (one_way, other_way) {
      (:no_layout(why), :no_layout(other)) => why == other
      (:laid_out(bought), :laid_out(other)) =>
        bought.sheets() == other.sheets() or nested(typed) is none or nested(swapped) is none
      else => false
    }
  }

  panels.divided_alike_either_way_round(
    typed.wall.unrolled(),
    typed.order.allowances,
    typed.order.sheet,
  )
  nesting.either_side_may_be_the_length(typed.parts(), typed.order.sheet, typed.order.batch)
}

pub fn make(plan: Plan) -> Purchase {
  if not plan.has_every_pattern() or not plan.oversized().is_empty() { fail NoLayout.uncuttable }
  pieces = plan.parts().sum(part => part.count) * plan.order.batch.pots
  if pieces > max_pieces { fail NoLayout.too_many(pieces) }

  if nested(plan) is some(sound) { return sound }
  plain = with_holes(plan, rows.lay_out(plan.parts(), plan.order.sheet, plan.order.batch))
  checked(plan, plain) else panic("plain rows are always sound")
}

// The search's layout, if it's sound and no worse than plain rows.
fn nested(plan: Plan) -> Purchase? {
  spec order = plan.order
  claim if result is some(bought) {
    identical(bought.plan, plan)
      and nesting.lay_out(plan.parts(), order.sheet, order.batch) returns _
      and bought.sheets() == nesting.total(nesting.lay_out(plan.parts(), order.sheet, order.batch))
      and bought.sheets() <= sheet_count(rows.lay_out(plan.parts(), order.sheet, order.batch))
  }

  Order { sheet, batch, .. } = plan.order
  parts = plan.parts()
  cuttings = with_holes(plan, nesting.lay_out(parts, sheet, batch))
  if sheet_count(cuttings) > sheet_count(rows.lay_out(parts, sheet, batch)) { return none }
  checked(plan, cuttings)
}

fn checked(plan: Plan, cuttings: [Cutting]) -> Purchase? {
  claim if result is some(bought) {
    identical(bought.plan, plan) and identical(bought.cuttings[..], cuttings)
  }

  parts = plan.parts()
  for part in parts {
    if pieces_of(part.kind, cuttings) != part.count * plan.order.batch.pots { return none }
  }

  if holes_in(cuttings) != holes_wanted(plan) { return none }
  if not cuttings.all(cutting => can_be_cut(plan, cutting)) { return none }
  Purchase { plan, cuttings }
}

fn pieces_of(kind: Kind, cuttings: [Cutting]) -> Int {
  cuttings.sum(cutting => cutting.sheets * cutting.spots.count(spot => spot.kind == kind))
}

fn holes_in(cuttings: [Cutting]) -> Int {
  cuttings.sum(cutting => cutting.sheets * cutting.spots.count(spot => spot.has_hole))
}

fn can_be_cut(plan: Plan, cutting: Cutting) -> Bool {
  claim if result { is_sound(plan, cutting) }

  if cutting.sheets < 1 or cutting.spots.is_empty() { return false }
  if cutting.spots.any(spot => spot.has_hole and not spot.is_panel()) { return false }
  parts = plan.parts()
  blanks = cutting.spots.map(spot => spot.blank(parts))
  if not blanks.all(blank => blank.all(point => plan.order.sheet.covers(point))) { return false }

  borders = blanks.map(blank => Border.of(blank))
  for i, border in borders {
    if not borders[..i].all(other => border.is_clear_of(other, plan.order.batch.gap)) {
      return false
    }
  }

  true
}

fn holes_wanted(plan: Plan) -> Int {
  if plan.has_hole_in_panel() { plan.order.batch.pots } else { 0 }
}

// Each sheet gets a hole for each whole pot's worth of its panels, so that sheets stay alike. The
// holes that are left go one each to the first sheets that have panels over.
fn with_holes(plan: Plan, cuttings: [Cutting]) -> List<Cutting> {
  claim result.sum(cutting => cutting.sheets) == cuttings.sum(cutting => cutting.sheets)

  if holes_wanted(plan) == 0 { return cuttings }
  per_pot = plan.panel_count()
  var left = holes_wanted(plan)
    - cuttings.sum(cutting => cutting.sheets * (cutting.spots.count(Spot.is_panel) / per_pot))
  var holed = List<Cutting>()
  for at, cutting in cuttings {
    invariant holed.sum(done => done.sheets) == cuttings[..at].sum(done => done.sheets)

    panels = cutting.spots.count(Spot.is_panel)
    with_extra = if panels % per_pot == 0 { 0 } else { min(left, cutting.sheets) }
    left -= with_extra
    holes = panels / per_pot
    if with_extra != 0 {
      holed.push(Cutting { sheets: with_extra, spots: pierced(cutting.spots, holes + 1) })
    }

    if with_extra != cutting.sheets {
      holed.push(Cutting {
        sheets: cutting.sheets - with_extra,
        spots: pierced(cutting.spots, holes),
      })
    }
  }

  holed
}

fn pierced(spots: [Spot], holes: Int) -> List<Spot> {
  List.filled_by(spots.size, i => Spot {
    ..spots[i],
    has_hole: spots[i].is_panel() and spots[..i].count(Spot.is_panel) < holes,
  })
}

pub fn Purchase.sheets(self) -> Int { sheet_count(@cuttings) }

pub fn Purchase.grams_to_buy(self) -> F64 {
  weight.of_area(F64(@sheets()) * @plan.order.sheet.length * @plan.order.sheet.width, @plan)
}

pub fn Purchase.grams_in_pots(self) -> F64 { F64(@plan.order.batch.pots) * weight.of_pot(@plan) }
pub fn Purchase.grams_of_offcuts(self) -> F64 { @grams_to_buy() - @grams_in_pots() }
pub fn Purchase.percent_offcuts(self) -> F64 { 100.0 * @grams_of_offcuts() / @grams_to_buy() }

// How much of the last sheet's length is used.
pub fn Purchase.last_length(self) -> F64 {
  (@cuttings.last() else panic("there's always a piece")).used_length(@plan.parts())
}
