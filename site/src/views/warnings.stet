// The plan's warnings.
import ../words
import ../rules/plan { Plan }
import ../rules/warnings { Warning, warnings_for }

pub view Warnings(plan: Plan) {
  <div class="warnings" role="status">
    for i, warning in warnings_for(plan) key i {
      <p class={class_for(warning)}>{words.warning(warning)}</p>
    }
  </div>
}

// It's a danger if a piece can't be cut, and a plain note if there's nothing to change.
fn class_for(warning: Warning) -> Literal {
  match warning {
    :misfit(_) | :body_too_large(_, _) | :oversized(_) => "alert danger"
    :smaller_snip(_, _) | :covered_hole(_) | :shortfall(_) | :spill(_) => "alert warning"
    :seams_collide => "alert"
  }
}
