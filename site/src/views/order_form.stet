// The fields that the order is typed in.
import ../bench
import ../words
import ../rules/form { Field, Measure, read_number }

pub view OrderForm() {
  <form class="order" aria-label="The order" on.submit={}>
    <PotFields/>
    <SpoutFields/>
    <fieldset>
      <legend>"The batch"</legend>
      <Entries fields={[:pots, :gap]}/>
      <p class="hint">"The gap is the room for your shears between pieces."</p>
    </fieldset>
    <fieldset>
      <legend>"Copper and tools"</legend>
      <Entries fields={[:sheet_length, :sheet_width, :thickness, :compass_reach]}/>
    </fieldset>
    <fieldset>
      <legend>"Allowances"</legend>
      <Entries fields={[:seam, :flange, :rim, :snip]}/>
      <p class="hint">
        "The seam goes on both sides of each seam, the flange round the base and the spout's root, and the rim on the mouth. The snip comes off the body's corners at the mouth, and 0 leaves them on."
      </p>
    </fieldset>
  </form>
}

view PotFields() {
  <fieldset>
    <legend>"The pot"</legend>
    <div class="unknown">
      <span id="unknown-label">"Find"</span>
      <div class="segmented" role="group" aria-labelledby="unknown-label">
        for measure in Measure.all {
          <button
            type="button"
            aria-label="Find {measure.name}"
            aria-pressed={bench.entries.unknown == measure}
            on.click={bench.solve_for(measure)}
          >
            {measure.field.label}
          </button>
        }
      </div>
    </div>
    <div class="fields">
      for measure in Measure.all {
        if measure == bench.entries.unknown {
          <Answer measure={measure}/>
        } else {
          <Entry field={measure.field}/>
        }
      }
    </div>
    <p class="hint">"These are inside measures. The base and the mouth are diameters."</p>
  </fieldset>
}

view SpoutFields() {
  <fieldset>
    <legend>
      "The spout"
      <input
        type="checkbox"
        role="switch"
        aria-label="Has a spout"
        checked={bench.entries.has_spout}
        on.change={bench.set_has_spout(checked)}
      />
    </legend>
    if bench.entries.has_spout {
      <Entries fields={[:spout_root, :spout_tip, :spout_length, :spout_level]}/>
      <div class="fields">
        <Entry field={:cut_angle}/>
        <Slider field={:cut_angle}/>
      </div>
      <p class="hint">
        "At 0° the spout stands square to the wall. Its length and place are measured on its axis."
      </p>
    }
  </fieldset>
}

view Entries(fields: [Field]) {
  <div class="fields">
    for field in fields { <Entry field={field}/> }
  </div>
}

view Entry(field: Field) {
  live text = bench.entries.text(field)
  live is_wrong = read_number(@text, field) is none

  <label>
    {field.label}
    <span class="input">
      <input
        inputmode={if field.is_count() { "numeric" } else { "decimal" }}
        autocomplete="off"
        aria-label={field.label}
        aria-invalid={@is_wrong}
        value={@text}
        on.input={bench.set_text(field, value)}
      />
      <span class="unit">{field.unit}</span>
    </span>
    if @is_wrong { <small class="danger">{words.correction(field)}</small> }
  </label>
}

view Slider(field: Field) {
  live number: F64 = read_number(bench.entries.text(field), field) else field.low

  <input
    type="range"
    aria-label="{field.label} slider"
    min={field.low}
    max={field.high}
    value={@number}
    on.input={bench.set_text(field, words.plain(value))}
  />
}

view Answer(measure: Measure) {
  <label class="answer">
    {measure.field.label}
    <span class="answer-box">
      <output>
        if bench.current_plan is some(plan) { {words.measure(measure, plan.pot)} } else { "?" }
      </output>
      <span class="unit">{measure.field.unit}</span>
    </span>
  </label>
}
