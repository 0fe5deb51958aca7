// How many sheets the batch takes, and where its pieces lie on them.
import icons { Icon }
import ./card { WideCard }
import ./sheet_drawing { SheetDrawing }
import ./sheet_table { SheetTable }
import ./take_away { download_sheet }
import ../words
import ../drawing/landmarks { Guide, guide_for }
import ../rules/cutting { sheet_count }
import ../rules/parts { Kind }
import ../rules/purchase { Outcome, Purchase }

const title = "Sheets to buy"

pub view SheetsCard(outcome: Outcome) {
  match outcome {
    :no_layout(why) => <WideCard title={title} id="sheets">
      <p>{words.no_layout(why)}</p>
    </WideCard>
    :laid_out(bought) => <WideCard title={title} method={what_to_buy(bought)} id="sheets">
      <Weights bought={bought}/>
      <p class="remnant">
        "{words.plain(bought.last_length())} mm of the last sheet's length is used."
      </p>
      if bought.sheets() > 1 {
        <p>
          "This may not be the fewest sheets. Repeating a smaller batch, or another size of sheet, sometimes takes less copper."
        </p>
      }
      <p class="note">
        "Place a base by its center, and a panel or a spout by the two ends of its center line, on the finished outline. Measure in millimeters, along and up from the sheet's lower left corner."
      </p>
      for part in bought.plan.parts() key part.kind {
        if other_points(guide_for(part, bought.plan), part.kind) is some(advice) {
          <p class="other-points">{advice}</p>
        }
      }
      for drawing in 0..bought.cuttings.size { <AlikeSheets bought={bought} drawing={drawing}/> }
    </WideCard>
  }
}

fn what_to_buy(bought: Purchase) -> Text {
  order = bought.plan.order
  size = "{words.plain(order.sheet.length)} × {words.plain(order.sheet.width)} mm"
  "{bought.sheets().with_noun("sheet", "sheets")} of {size}, with a gap of {words.plain(order.batch.gap)} mm between pieces."
}

// Which points the tables give, if they aren't the usual ones.
fn other_points(guide: Guide, kind: Kind) -> Text? {
  (piece, foot, top) = if kind == :body {
    ("panel", "base edge", "rim")
  } else {
    ("spout", "root", "tip")
  }

  points = match guide {
    :center_line => return none
    :corners => "the two corners at its {foot}"
    :corner_and_middle => "the left corner at its {foot} and the middle of its {top}"
  }

  "This {piece}'s center line is too short to place it by. Instead, use {points}, on the cut outline, allowances included. Left is as you look along the center line from the {foot} to the {top}."
}

view Weights(bought: Purchase) {
  <dl class="settings">
    <div><dt>"Pots"</dt><dd>{bought.plan.order.batch.pots}</dd></div>
    <div><dt>"To buy"</dt><dd>{words.weight(bought.grams_to_buy())}</dd></div>
    <div><dt>"In the pots"</dt><dd>{words.weight(bought.grams_in_pots())}</dd></div>
    <div>
      <dt>"Offcuts"</dt>
      <dd>"{words.weight(bought.grams_of_offcuts())} · {bought.percent_offcuts().to_fixed(0)}%"</dd>
    </div>
  </dl>
}

view AlikeSheets(bought: Purchase, drawing: Int) {
  live cutting = bought.cuttings[drawing]
  live first = sheet_count(bought.cuttings[..drawing]) + 1
  live name = if @cutting.sheets == 1 {
    "Sheet {@first}"
  } else {
    "Sheets {@first} to {@first + @cutting.sheets - 1}"
  }

  <div class="alike" role="group" aria-label={@name}>
    <div class="caption">
      <h3>{@name}</h3>
      <span class="count">
        if @cutting.sheets == 1 { "Cut 1" } else { "Cut {@cutting.sheets} alike" }
      </span>
      <div class="take-away">
        <button
          class="small"
          on.click={download_sheet(bought, drawing, @name.lower_ascii().replace(" ", "-"))}
        >
          <Icon name={icons.download}/>"SVG of {@name.lower_ascii()}"
        </button>
      </div>
    </div>
    <SheetDrawing name={@name} plan={bought.plan} cutting={@cutting}/>
    <SheetTable name={@name} plan={bought.plan} cutting={@cutting}/>
  </div>
}
