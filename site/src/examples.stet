// Pots to start from.
import ./rules/form { Field, Form }

pub fn ewer() -> Form {
  texts: List<(Field, Text)> = [
    (:capacity, "2"), (:height, "148.1"), (:base, "160"), (:mouth, "100"),
    (:spout_root, "38"), (:spout_tip, "14"), (:spout_length, "140"), (:spout_level, "52"),
    (:cut_angle, "36"),
    (:thickness, "0.8"), (:sheet_length, "1000"), (:sheet_width, "500"), (:compass_reach, "450"),
    (:seam, "5"), (:flange, "6"), (:rim, "8"),
  ]
  Form { unknown: :height, has_spout: true, texts: Map.of(texts, entry => entry) }
}
