// The sheets to buy for a batch, and where each piece lies on them.
import ./clearance { Border }
import ./cutting { Cutting, Spot, sheet_count }
import ./nesting
import ./plan { Plan }
import ./rows

pub const max_pieces = 500

pub type NoLayout = uncuttable | too_many(pieces: Int)

// Nothing else can make one of these, so whatever is drawn or downloaded has been checked.
pub type Purchase { pub readonly plan: Plan, pub readonly cuttings: List<Cutting> }

pub type Outcome = laid_out(Purchase) | no_layout(NoLayout)

pub fn outcome_for(plan: Plan) -> Outcome {
  :laid_out(make(plan) catch why { return :no_layout(why) })
}

pub fn make(plan: Plan) -> Purchase {
  if not plan.is_whole() or not plan.oversized().is_empty() { fail NoLayout.uncuttable }
  parts = plan.parts()
  pieces = parts.sum(part => part.count) * plan.order.batch.pots
  if pieces > max_pieces { fail NoLayout.too_many(pieces) }

  nested = with_holes(plan, nesting.lay_out(parts, plan.order.sheet, plan.order.batch))
  plain = with_holes(plan, rows.lay_out(parts, plan.order.sheet, plan.order.batch))
  if sheet_count(nested) <= sheet_count(plain) and checked(plan, nested) is some(sound) {
    return sound
  }

  checked(plan, plain) else panic("plain rows are always sound")
}

fn checked(plan: Plan, cuttings: [Cutting]) -> Purchase? {
  parts = plan.parts()
  for i, part in parts {
    if pieces_of(i, cuttings) != part.count * plan.order.batch.pots { return none }
  }

  if holes_in(cuttings) != holes_wanted(plan) { return none }
  if not cuttings.all(cut => can_be_cut(plan, cut)) { return none }
  Purchase { plan, cuttings }
}

fn pieces_of(part: Int, cuttings: [Cutting]) -> Int {
  cuttings.sum(cut => cut.sheets * cut.spots.count(spot => spot.part == part))
}

fn holes_in(cuttings: [Cutting]) -> Int {
  cuttings.sum(cut => cut.sheets * cut.spots.count(spot => spot.has_hole))
}

fn can_be_cut(plan: Plan, cut: Cutting) -> Bool {
  if cut.sheets < 1 or cut.spots.is_empty() { return false }
  if cut.spots.any(spot => spot.has_hole and not is_panel(spot)) { return false }
  parts = plan.parts()
  blanks = cut.spots.map(spot => spot.blank(parts))
  if not blanks.all(blank => blank.all(point => plan.order.sheet.covers(point))) { return false }

  borders = blanks.map(blank => Border.of(blank))
  for i, border in borders {
    if not borders[..i].all(other => border.is_clear_of(other, plan.order.batch.gap)) {
      return false
    }
  }

  true
}

// The body is the first of a plan's parts.
fn is_panel(spot: Spot) -> Bool { spot.part == 0 }

fn holes_wanted(plan: Plan) -> Int {
  if plan.spout is none or plan.hole_crosses_seams() { 0 } else { plan.order.batch.pots }
}

// Each sheet gets a hole for each whole pot's worth of its panels, so that sheets stay alike. The
// holes that are left go one each to the first sheets that have panels over.
fn with_holes(plan: Plan, cuttings: [Cutting]) -> List<Cutting> {
  if holes_wanted(plan) == 0 { return cuttings }
  per_pot = plan.panel_count()
  var left =
    holes_wanted(plan) - cuttings.sum(cut => cut.sheets * (cut.spots.count(is_panel) / per_pot))
  var holed = List<Cutting>()
  for cut in cuttings {
    panels = cut.spots.count(is_panel)
    with_extra = if panels % per_pot == 0 { 0 } else { min(left, cut.sheets) }
    left -= with_extra
    for (sheets, extra) in [(with_extra, 1), (cut.sheets - with_extra, 0)] {
      if sheets > 0 {
        holed.push(Cutting { sheets, spots: pierced(cut.spots, panels / per_pot + extra) })
      }
    }
  }

  holed
}

fn pierced(spots: [Spot], holes: Int) -> List<Spot> {
  List.filled_by(spots.size, i => Spot {
    ..spots[i],
    has_hole: is_panel(spots[i]) and spots[..i].count(is_panel) < holes,
  })
}

pub fn Purchase.sheets(self) -> Int { sheet_count(@cuttings) }

pub fn Purchase.grams_to_buy(self) -> F64 {
  @plan.grams_of(F64(@sheets()) * @plan.order.sheet.length * @plan.order.sheet.width)
}

pub fn Purchase.grams_in_pots(self) -> F64 { F64(@plan.order.batch.pots) * @plan.grams() }
pub fn Purchase.grams_of_offcuts(self) -> F64 { @grams_to_buy() - @grams_in_pots() }
pub fn Purchase.percent_offcuts(self) -> F64 { 100.0 * @grams_of_offcuts() / @grams_to_buy() }

// How much of the last sheet's length is used.
pub fn Purchase.last_length(self) -> F64 {
  (@cuttings.last() else panic("there's always a piece")).used_length(@plan.parts())
}
