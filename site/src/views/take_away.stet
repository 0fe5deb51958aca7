// Ways to take the plan to the bench: on paper, or as a file.
import browser
import icons { Icon }
import ../words { mm }
import ../drawing/template
import ../rules/plan { Plan }

pub view TakeAway(plan: Plan) {
  // A plan with a piece missing, or too large to cut, would only waste copper.
  live is_whole = plan.misfit is none and plan.division is not none

  <div class="take-away">
    <button on.click={Window.print()}><Icon name={icons.printer}/>"Print"</button>
    <button
      class="primary"
      disabled={not @is_whole}
      on.click={Files.download(File([template.svg(plan)], "pot-pattern.svg"))}
    >
      <Icon name={icons.download}/>"Full-size SVG"
    </button>
  </div>
}

// A printout has no form, so it says here what the drawings leave out.
pub view PrintedOrder(plan: Plan) {
  <p class="printed-order">
    "Copper {words.plain(plan.order.thickness)} mm thick."
    if plan.order.spout is some(spout) {
      " Spout {mm(spout.length)} long, with a bore from {mm(spout.root)} to {mm(spout.tip)}, cut at {words.plain(spout.cut_angle)}° and set {mm(spout.level)} above the base."
    }
  </p>
}
