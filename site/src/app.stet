// A calculator that unrolls a tapered copper pot and its spout into flat patterns.
import site
import widgets/toasts
import ./bench
import ./examples { Example }
import ./words
import ./rules/plan { Plan }
import ./rules/purchase
import ./views/base_card { BaseCard }
import ./views/body_card { BodyCard }
import ./views/cut_list { CutList }
import ./views/order_form { OrderForm }
import ./views/pieces { Pieces }
import ./views/portrait { Portrait }
import ./views/sheets_card { SheetsCard }
import ./views/spout_cards { HoleCard, SpoutCard }
import ./views/summary { Figures }
import ./views/take_away { PrintedOrder, TakeAway, download, download_sheet }
import ./views/warnings { Warnings }

const config = site.Config { base: "./" }

// No handler can give out a file without the check that `download` makes, or those of a Purchase.
claim never uses Files.download except [download, download_sheet]

view Page() {
  <div class="page">
    <header class="masthead">
      <hgroup>
        <h1>"Flat Pattern for a Pot"</h1>
        <p>"Give any three measures. Get the fourth, and every piece to cut."</p>
      </hgroup>
      <Examples/>
    </header>
    <OrderForm/>
    <main><Results/></main>
    <toasts.ToastList/>
  </div>
}

view Examples() {
  <div class="examples" role="group" aria-label="Examples">
    <span class="muted">"Start from"</span>
    for example in Example.all {
      <button class="small" on.click={bench.start_from(example)}>{example.label}</button>
    }
  </div>
}

view Results() {
  if bench.problem is some(problem) {
    <p class="alert danger problem" role="alert">{words.problem(problem, bench.entries.unknown)}</p>
  }
  if bench.shown_plan is some(plan) { <PlanResults plan={plan}/> }
}

view PlanResults(plan: Plan) {
  live outcome = purchase.outcome_for(plan)

  <div class="results" inert={bench.problem is not none}>
    <div class="headline">
      <Figures plan={plan} outcome={@outcome}/>
      <TakeAway plan={plan}/>
    </div>
    <PrintedOrder plan={plan}/>
    <section class="bench overview" aria-label="The pot and its pieces">
      <Portrait plan={plan}/>
      <Pieces plan={plan}/>
    </section>
    <Warnings plan={plan}/>
    <CutList plan={plan}/>
    <SheetsCard outcome={@outcome}/>
    <BodyCard plan={plan}/>
    <BaseCard plan={plan}/>
    if plan.spout is some(fitted) {
      <SpoutCard plan={plan} fitted={fitted}/>
      <HoleCard plan={plan} fitted={fitted}/>
    }
  </div>
}
