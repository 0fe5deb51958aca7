// Anything in the plan that needs the smith's attention.
import ../words
import ../rules/panels { seams_collide }
import ../rules/plan { Lap, Plan }

pub view Warnings(plan: Plan) {
  <div class="warnings" role="status">
    if plan.misfit is some(misfit) {
      <p class="alert danger">"The spout can't be fitted. {words.misfit(misfit)}"</p>
    }
    if plan.division is none {
      <p class="alert danger">{words.body_too_large(plan)}</p>
    } else if seams_collide(plan.wall.unrolled(), plan.order.allowances) {
      <p class="alert">
        "This body is so nearly a whole ring that, in one piece, its seam allowances would overlap."
      </p>
    }
    if plan.snip_clash() is some(clash) {
      <p class="alert warning">{words.smaller_snip(clash, plan.snip())}</p>
    }
    for kind in plan.oversized() {
      <p class="alert danger">"The {kind.name} won't fit this sheet, so it needs a larger one."</p>
    }
    for lap in Lap.all {
      if plan.hole_is_under(lap) { <p class="alert warning">{words.covered_hole(lap)}</p> }
    }
    if plan.shortfall_at_mouth() is some(shortfall) {
      <p class="alert warning">{words.shortfall(shortfall)}</p>
    }
    if plan.spill() is some(spill) {
      <p class="alert warning">
        "It will run out of the spout at {words.liters(spill.liters)}, which is {words.mm(plan.pot.height - spill.level)} below the mouth. {words.spill_remedy(spill)}"
      </p>
    }
  </div>
}
