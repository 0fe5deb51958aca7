import ../rules/helpers { ordered, plan_from }

fn are_apart(a: Bounds, b: Bounds) -> Bool {
  a.right < b.left or b.right < a.left or a.top < b.bottom or b.top < a.bottom
}

test "every piece is spread out once, and no two touch" (length: u8, width: u8) {
  ewer =
    ordered(:ewer, [(:sheet_length, "{170 + Int(length)}"), (:sheet_width, "{50 + Int(width)}")])
  boxes =
    Spread.of(ewer, 1.5).groups.flat_map(group => group.pieces).map(laid => Bounds.of(laid.blank))
  expect boxes.size == ewer.panel_count() + 2
  for i, box in boxes { expect boxes[..i].all(other => are_apart(box, other)) }
}

test "no two pieces touch, whatever the pot and the shape of the space" (seed: u32) {
  set_time_limit(120s)
  plan = plan_from(seed)
  for shape in [0.2, 1.4, 8.0] {
    pieces = Spread.of(plan, shape).groups.flat_map(group => group.pieces)
    boxes = pieces.map(laid => Bounds.of(laid.blank))
    for i, box in boxes { expect boxes[..i].all(other => are_apart(box, other)) }
  }
}
