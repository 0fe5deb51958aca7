// Ways to take the plan to the bench: on paper, or as a file.
import browser
import icons { Icon }
import ../words { mm }
import ../drawing/template
import ../rules/plan { Plan }
import ../rules/purchase { Purchase }

pub view TakeAway(plan: Plan) {
  <div class="take-away">
    <button on.click={Window.print()}><Icon name={icons.printer}/>"Print"</button>
    <button class="primary" disabled={not plan.has_every_pattern()} on.click={download(plan)}>
      <Icon name={icons.download}/>"Full-size SVG"
    </button>
  </div>
}

pub fn download(plan: Plan) {
  // A file with the spout missing, or a body that fits no sheet, would only waste copper.
  claim Files.download.calls.size
    == if plan.division is none or plan.misfit is not none { 0 } else { 1 }

  if plan.has_every_pattern() {
    Files.download(File([template.svg(plan)], "pot-pattern.svg"))
  }
}

// It takes a whole Purchase, so that only a sheet that has been checked can be given out.
pub fn download_sheet(bought: Purchase, drawing: Int, name: Str) {
  Files.download(File([template.sheet_svg(bought.plan, bought.cuttings[drawing])], "{name}.svg"))
}

// A printout has no form, and its picture may be unrolled, so it gives the order here.
pub view PrintedOrder(plan: Plan) {
  <p class="printed-order">
    "Pot of {words.liters(plan.pot.liters())} and {mm(plan.pot.height)} high, with a base of {mm(plan.pot.base)} and a mouth of {mm(plan.pot.mouth)}, all inside."
    " Copper {words.plain(plan.order.thickness)} mm thick."
    if plan.order.spout is some(spout) {
      " Spout {mm(spout.length)} long, with a bore from {mm(spout.root)} to {mm(spout.tip)}, cut at {words.plain(spout.cut_angle)}° and set {mm(spout.level)} above the base."
    }
  </p>
}
