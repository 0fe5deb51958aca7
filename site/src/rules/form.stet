// The order as it's typed, and how it's read.
import json { Json }
import ./batch { Batch, Pots, max_gap, max_pots }
import ./piece { Allowances, max_allowance }
import ./plan { Order, Plan }
import ./pot { Pot, Question, max_liters, max_span, min_liters, min_span }
import ./sheet { Sheet, max_side, min_side }
import ./spout { Spout, max_bore, max_cut_angle, max_length, min_bore, min_length, min_level }
import ./wall { max_thickness, min_thickness }

pub table Field | label: Str      | unit: Str | low: F64      | high: F64 {
  capacity      | "Capacity"      | "L"       | min_liters    | max_liters
  height        | "Height"        | "mm"      | min_span      | max_span
  base          | "Base"          | "mm"      | min_span      | max_span
  mouth         | "Mouth"         | "mm"      | min_span      | max_span
  spout_root    | "Bore at root"  | "mm"      | min_bore      | max_bore
  spout_tip     | "Bore at tip"   | "mm"      | min_bore      | max_bore
  spout_length  | "Spout length"  | "mm"      | min_length    | max_length
  spout_level   | "Above base"    | "mm"      | min_level     | max_span
  cut_angle     | "Cut angle"     | "°"       | 0.0           | max_cut_angle
  thickness     | "Thickness"     | "mm"      | min_thickness | max_thickness
  sheet_length  | "Sheet length"  | "mm"      | min_side      | max_side
  sheet_width   | "Sheet width"   | "mm"      | min_side      | max_side
  compass_reach | "Compass reach" | "mm"      | 10.0          | 5000.0
  seam          | "Seam"          | "mm"      | 0.0           | max_allowance
  flange        | "Flange"        | "mm"      | 0.0           | max_allowance
  rim           | "Rim"           | "mm"      | 0.0           | max_allowance
  snip          | "Snip"          | "mm"      | 0.0           | max_allowance
  pots          | "Pots"          | ""        | 1.0           | F64(max_pots)
  gap           | "Gap"           | "mm"      | 0.0           | max_gap
}

pub fn Field.is_count(self) -> Bool { self == :pots }

// Any three of these give the fourth.
pub table Measure | field: Field {
  capacity        | :capacity
  height          | :height
  base            | :base
  mouth           | :mouth
}

pub fn Measure.of(self, solved: Pot) -> F64 {
  match self {
    :capacity => solved.liters()
    :height => solved.height
    :base => solved.base
    :mouth => solved.mouth
  }
}

pub table unknown_in(question: Question) -> Measure {
  :capacity(_)     => :capacity
  :height(_, _, _) => :height
  :base(_, _, _)   => :base
  :mouth(_, _, _)  => :mouth
}

pub data Form { unknown: Measure, has_spout: Bool, texts: Map<Field, Text> }
pub Form is Json

pub fn Form.text(self, field: Field) -> Text { @texts.get(field) else untyped(field) }

// What a field holds until it's typed in. Orders that were kept before there were batches or
// snips rely on it.
table untyped(field: Field) -> Str {
  :snip => "0"
  :pots => "1"
  :gap  => "2"
  else  => ""
}

// A Turkish smith writes one and a half as 1,5, so either decimal mark will do.
pub fn read_number(text: Str, field: Field) -> F64? {
  claim if result is some(number) { field.low <= number <= field.high }

  number = try text.trim().replace(",", ".").to_float()
  if field.is_count() and number != F64(try number.to_int()) { return none }
  if field.low <= number <= field.high { number } else { none }
}

// Why the form gives no plan.
pub type Problem = unreadable(Field) | refused(plan.Refusal)

// The field has this number in it.
spec fn Form.says(self, field: Field, number: F64) -> Bool {
  identical(read_number(@text(field), field), some(number))
}

// Each number of the order is the one that was typed in its own field.
spec fn Form.describes(self, order: Order) -> Bool {
  has_question = match order.question {
    :capacity(given) => @unknown == :capacity
      and @says(:height, given.height)
      and @says(:base, given.base)
      and @says(:mouth, given.mouth)
    :height(liters, base, mouth) => @unknown == :height
      and @says(:capacity, liters)
      and @says(:base, base)
      and @says(:mouth, mouth)
    :base(liters, height, mouth) => @unknown == :base
      and @says(:capacity, liters)
      and @says(:height, height)
      and @says(:mouth, mouth)
    :mouth(liters, height, base) => @unknown == :mouth
      and @says(:capacity, liters)
      and @says(:height, height)
      and @says(:base, base)
  }

  has_spout = match order.spout {
    none => not @has_spout
    some(wanted) => @has_spout
      and @says(:spout_root, wanted.root)
      and @says(:spout_tip, wanted.tip)
      and @says(:spout_length, wanted.length)
      and @says(:spout_level, wanted.level)
      and @says(:cut_angle, wanted.cut_angle)
  }

  has_question
    and has_spout
    and @says(:thickness, order.thickness)
    and @says(:sheet_length, order.sheet.length)
    and @says(:sheet_width, order.sheet.width)
    and @says(:compass_reach, order.compass_reach)
    and @says(:seam, order.allowances.seam)
    and @says(:flange, order.allowances.flange)
    and @says(:rim, order.allowances.rim)
    and @says(:snip, order.allowances.snip)
    and read_number(@text(:pots), :pots) == F64(order.batch.pots)
    and @says(:gap, order.batch.gap)
}

pub fn Form.plan(self) -> Plan {
  claim if succeeds { @describes(result.order) }

  order = @order()
  plan.make(order) catch refusal { fail Problem.refused(refusal) }
}

fn Form.number(self, field: Field) -> F64 {
  claim if succeeds { field.low <= result <= field.high and @says(field, result) }

  read_number(@text(field), field) else fail Problem.unreadable(field)
}

// The unknown measure isn't read, and nor are the spout's fields if there's no spout.
fn Form.order(self) -> Order {
  Order {
    question: @question(),
    spout: if @has_spout { @spout() } else { none },
    thickness: @number(:thickness),
    sheet: Sheet { length: @number(:sheet_length), width: @number(:sheet_width) },
    compass_reach: @number(:compass_reach),
    allowances: Allowances {
      seam: @number(:seam),
      flange: @number(:flange),
      rim: @number(:rim),
      snip: @number(:snip),
    },
    batch: Batch { pots: @pots(), gap: @number(:gap) },
  }
}

fn Form.pots(self) -> Pots {
  claim if succeeds { read_number(@text(:pots), :pots) == F64(result) }

  @number(:pots).to_int() else panic("it's in range")
}

fn Form.question(self) -> Question {
  match @unknown {
    :capacity =>
      :capacity(Pot { height: @number(:height), base: @number(:base), mouth: @number(:mouth) })
    :height => :height(@number(:capacity), @number(:base), @number(:mouth))
    :base => :base(@number(:capacity), @number(:height), @number(:mouth))
    :mouth => :mouth(@number(:capacity), @number(:height), @number(:base))
  }
}

fn Form.spout(self) -> Spout {
  Spout {
    root: @number(:spout_root),
    tip: @number(:spout_tip),
    length: @number(:spout_length),
    level: @number(:spout_level),
    cut_angle: @number(:cut_angle),
  }
}

// Makes the measure that was being found an entry, and keeps the pot as it is. If the form gives no
// pot just now, that entry comes from an `earlier` one.
pub fn Form.solve_for(edit self, unknown: Measure, earlier: Pot?) {
  claim @unknown == unknown and @has_spout == old @has_spout

  // Nothing that was typed is changed, apart from the capacity.
  claim every field: Field {
    field == :capacity or field == (old @unknown).field or @text(field) == (old self).text(field)
  }

  current = @pot()
  if (if current is none { earlier } else { current }) is some(known) {
    @texts[@unknown.field] = @unknown.entry_for(known)
  }

  @unknown = unknown
  if current is some(kept) { @texts[:capacity] = @capacity_entry(kept.liters()) }
}

// The pot that the three given measures lead to, whatever is wrong with the other fields.
fn Form.pot(self) -> Pot? {
  pot.solve(@question()) catch _ { return none }
}

// A length keeps all its digits, since a straight pot's diameter may lie between two tenths.
fn Measure.entry_for(self, known: Pot) -> Text {
  if self == :capacity { known.liters().to_fixed(3) } else { "{@of(known)}" }
}

// A rounded capacity may lead to another pot than these liters do. So this is the entry as it
// stands if that will do, and otherwise the liters with as many decimals as it takes.
fn Form.capacity_entry(self, liters: F64) -> Text {
  (typed, exact) = (@text(:capacity), "{liters}")
  wanted = @pot_holding(exact) else return typed
  entries = [typed] + List.filled_by(7, extra => liters.to_fixed(3 + extra))
  entries.first_where(entry => @pot_holding(entry) == wanted) else exact
}

fn Form.pot_holding(self, capacity: Str) -> Pot? {
  var trial = self
  trial.texts[:capacity] = capacity
  trial.pot()
}

expect read_number(" 1,5 ", :capacity) == 1.5
expect read_number("1.200", :capacity) == 1.2
expect read_number("10", :height) == 10.0
expect read_number("100", :pots) == 100.0 and read_number("1,5", :gap) == 1.5

expect ["", "9.9", "2000.1", "-20", "tall", "NaN", "1,2,3"].all(
  text => read_number(text, :height) is none
)
