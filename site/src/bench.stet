// The page's state: the order that's being typed, and the plan that it gives.
import storage
import widgets/toasts
import ./examples { Example }
import ./rules/form { Field, Form, Measure, Problem }
import ./rules/plan { Plan }

type Reading = ready(Plan) | stuck(Problem)

live saved = storage.slot("order", examples.first_form())
live saved_by_tab = storage.slot("tab-order", examples.first_form(), area: :session)

// A tab starts from the order that was saved last, and then goes its own way even if it's reloaded,
// so that two pots can be compared.
pub var entries = @saved_by_tab.found else @saved.value

task keep_for_reload {
  restart on @entries

  @saved_by_tab.set(@entries)
}

// Typing "150" passes through "1", which is no pot. The plan from before stays on the page, marked
// as out of date, so that it doesn't jump about.
var earlier_plan: Plan? = none

live reading = reading_of(@entries)

pub live problem: Problem? = if @reading is :stuck(found) { found } else { none }
pub live current_plan: Plan? = if @reading is :ready(ready) { ready } else { none }
pub live shown_plan: Plan? = if @reading is :ready(ready) { ready } else { @earlier_plan }

fn reading_of(typed: Form) -> Reading {
  :ready(typed.plan() catch found { return :stuck(found) })
}

fn change(make_change: fn(edit Form)) {
  @earlier_plan = @shown_plan
  make_change(edit @entries)
  @saved.set(@entries)
}

pub fn set_text(field: Field, text: Str) { change(it => it.texts[field] = text) }

pub fn set_has_spout(has_spout: Bool) { change(it => it.has_spout = has_spout) }

pub fn solve_for(unknown: Measure) {
  earlier = @shown_plan?.pot
  change(it => it.solve_for(unknown, earlier))
}

pub action start_from(example: Example) {
  overlap if running

  before = @entries
  change(it => example.fill_in(edit it))
  if @entries != before and await toasts.show_with_button("Started from {example.label}", "Undo") {
    change(it => examples.undo(edit it, before))
  }
}
