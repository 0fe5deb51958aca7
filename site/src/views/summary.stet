// The plan's main figures.
import ../words
import ../rules/form { unknown_in }
import ../rules/plan { Plan }
import ../rules/purchase { Outcome }
import ../rules/weight

pub view Figures(plan: Plan, outcome: Outcome) {
  live unknown = unknown_in(plan.order.question)

  <dl class="figures">
    <div class="solved">
      <dt>{@unknown.field.label}</dt>
      <dd>"{words.measure(@unknown, plan.pot)} {@unknown.field.unit}"</dd>
    </div>
    <div>
      <dt>
        if plan.misfit is none { "Copper" } else { "Copper, without the spout" }
      </dt>
      <dd>{words.weight(weight.of_pot(plan))}</dd>
    </div>
    <div>
      <dt>"Body"</dt>
      <dd>
        match plan.division?.count {
          none => "Won't fit"
          some(1) => "One piece"
          some(count) => "{count} panels"
        }
      </dd>
    </div>
    <div>
      <dt>"Sheets"</dt>
      <dd>
        if outcome is :laid_out(bought) { {bought.sheets()} } else { "No layout" }
      </dd>
    </div>
  </dl>
}
