// The plan's main figures, and anything in it that needs the smith's attention.
import ../words
import ../rules/form { unknown_in }
import ../rules/panels { seams_collide }
import ../rules/plan { Lap, Plan }
import ../rules/purchase { Outcome }

pub view Figures(plan: Plan, sheets: Outcome) {
  live unknown = unknown_in(plan.order.question)

  <dl class="figures">
    <div class="solved">
      <dt>{@unknown.field.label}</dt>
      <dd>"{words.measure(@unknown, plan.pot)} {@unknown.field.unit}"</dd>
    </div>
    <div>
      <dt>
        if plan.misfit is none { "Copper" } else { "Copper, without the spout" }
      </dt>
      <dd>{words.weight(plan.grams())}</dd>
    </div>
    <div>
      <dt>"Body"</dt>
      <dd>
        match plan.division?.count {
          none => "Won't fit"
          some(1) => "One piece"
          some(count) => "{count} panels"
        }
      </dd>
    </div>
    <div>
      <dt>"Sheets"</dt>
      <dd>
        if sheets is :laid_out(bought) { {bought.sheets()} } else { "No layout" }
      </dd>
    </div>
  </dl>
}

pub view Warnings(plan: Plan) {
  <div class="warnings" role="status">
    if plan.misfit is some(misfit) {
      <p class="alert danger">"The spout can't be fitted. {words.misfit(misfit)}"</p>
    }
    if plan.division is none {
      <p class="alert danger">{words.body_too_large(plan)}</p>
    } else if seams_collide(plan.wall.unrolled(), plan.order.allowances) {
      <p class="alert">
        "This body is so nearly a whole ring that, in one piece, its seam allowances would overlap."
      </p>
    }
    if plan.snip_clash() is some(clash) {
      <p class="alert warning">{words.smaller_snip(clash, plan.snip())}</p>
    }
    for kind in plan.oversized() {
      <p class="alert danger">"The {kind.name} won't fit this sheet, so it needs a larger one."</p>
    }
    for lap in Lap.all {
      if plan.hole_is_under(lap) { <p class="alert warning">{words.covered_hole(lap)}</p> }
    }
    if plan.shortfall_at_mouth() is some(shortfall) {
      <p class="alert warning">{words.shortfall(shortfall)}</p>
    }
    if plan.spill() is some(spill) {
      <p class="alert warning">
        "It will run out of the spout at {words.liters(spill.liters)}, which is {words.mm(plan.pot.height - spill.level)} below the mouth. {words.spill_remedy(spill)}"
      </p>
    }
  </div>
}
