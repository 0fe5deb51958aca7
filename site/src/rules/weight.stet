// What the copper weighs, in grams.
import ./geometry { area }
import ./parts { Part }
import ./plan { Plan }

// Copper's density is 8.96 g/cm³.
const grams_per_cubic_mm = 0.00896

// So much of the plan's copper.
pub fn of_area(square_mm: F64, plan: Plan) -> F64 {
  square_mm * plan.order.thickness * grams_per_cubic_mm
}

// All `count` of the part, with their allowances and without the spout's hole.
pub fn of_part(part: Part, plan: Plan) -> F64 {
  cut_away = if part.kind == :body and plan.spout is some(fitted) { area(fitted.hole) } else { 0.0 }
  of_area(area(part.piece.blank) * F64(part.count) - cut_away, plan)
}

pub fn of_pot(plan: Plan) -> F64 { plan.parts().sum(part => of_part(part, plan)) }

// For proofs about two plans that have the same parts.
pub spec fn are_weighed_alike(one: Plan, other: Plan) -> Bool {
  every part in one.parts() { identical(of_part(part, one), of_part(part, other)) }
}
