// How many sheets the batch takes, and where its pieces lie on them.
import ./card { WideCard }
import ../words
import ../rules/purchase { Outcome, Purchase }

const title = "Sheets to buy"

pub view SheetsCard(sheets: Outcome) {
  match sheets {
    :no_layout(why) => <WideCard title={title} id="sheets">
      <p>{words.no_layout(why)}</p>
    </WideCard>
    :laid_out(bought) => <WideCard title={title} method={what_to_buy(bought)} id="sheets">
      <Weights bought={bought}/>
      <p class="remnant">
        "{words.plain(bought.last_length())} mm of the last sheet's length is used."
      </p>
    </WideCard>
  }
}

fn what_to_buy(bought: Purchase) -> Text {
  order = bought.plan.order
  size = "{words.plain(order.sheet.length)} × {words.plain(order.sheet.width)} mm"
  "{bought.sheets().with_noun("sheet", "sheets")} of {size}, with a gap of {words.plain(order.batch.gap)} mm between pieces."
}

view Weights(bought: Purchase) {
  <dl class="settings">
    <div><dt>"Pots"</dt><dd>{bought.plan.order.batch.pots}</dd></div>
    <div><dt>"To buy"</dt><dd>{words.weight(bought.grams_to_buy())}</dd></div>
    <div><dt>"In the pots"</dt><dd>{words.weight(bought.grams_in_pots())}</dd></div>
    <div>
      <dt>"Offcuts"</dt>
      <dd>"{words.weight(bought.grams_of_offcuts())} · {bought.percent_offcuts().to_fixed(0)}%"</dd>
    </div>
  </dl>
}
