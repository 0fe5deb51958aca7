// Pots to start from.
import ./rules/form { Field, Form }

pub table Example | label: Str {
  ewer            | "İbrik · ewer"
  coffee_pot      | "Cezve · coffee pot"
  watering_can    | "Sulama kabı · watering can"
  cauldron        | "Kazan · cauldron"
}

// The form on a first visit.
pub fn first_form() -> Form {
  var form = Form { unknown: :height, has_spout: true, texts: Map() }
  enter(edit form, [(:sheet_length, "1000"), (:sheet_width, "500"), (:compass_reach, "450")])
  enter(edit form, [(:seam, "5"), (:flange, "6"), (:rim, "8")])
  Example.ewer.fill_in(edit form)
  form
}

// These are the smith's own, so neither an example nor its undoing touches them.
const own_fields: List<Field> = [
  :sheet_length, :sheet_width, :compass_reach, :seam, :flange, :rim, :snip, :pots, :gap,
]

// Brings back the pot that an example replaced.
pub fn undo(edit form: Form, before: Form) {
  var restored = before
  for field in own_fields { restored.texts[field] = form.text(field) }
  form = restored
}

pub fn Example.fill_in(self, edit form: Form) {
  form.unknown = :height
  form.has_spout = self is :ewer | :watering_can
  match self {
    :ewer => {
      enter(edit form, [(:capacity, "2"), (:base, "160"), (:mouth, "100"), (:thickness, "0.8")])
      enter(edit form, [(:spout_root, "38"), (:spout_tip, "14"), (:spout_length, "140")])
      enter(edit form, [(:spout_level, "52"), (:cut_angle, "36")])
    }
    :coffee_pot =>
      enter(edit form, [(:capacity, "0.35"), (:base, "88"), (:mouth, "62"), (:thickness, "1")])
    :watering_can => {
      enter(edit form, [(:capacity, "7"), (:base, "190"), (:mouth, "190"), (:thickness, "0.6")])
      enter(edit form, [(:spout_root, "48"), (:spout_tip, "18"), (:spout_length, "280")])
      enter(edit form, [(:spout_level, "60"), (:cut_angle, "46")])
    }
    :cauldron =>
      enter(edit form, [(:capacity, "120"), (:base, "460"), (:mouth, "660"), (:thickness, "2")])
  }
}

fn enter(edit form: Form, entries: [(Field, Str)]) {
  for (field, text) in entries { form.texts[field] = text }
}
