// Finding room on a sheet for a piece of any shape.
//
// The sheet is ruled into thin strips along its length, and a piece counts as covering a strip
// wherever it reaches into it. So a little room is lost across the sheet, and none along it.
import ./geometry { Bounds, Point }
import ./leeway { hair }
import ./sheet { Sheet }

data Span { from: F64, to: F64 }

const nowhere = Span { from: 1e9, to: -1e9 }

fn Span.joined(self, other: Span) -> Span {
  Span { from: min(@from, other.from), to: max(@to, other.to) }
}

// What's covered of one strip, from left to right. No two spans meet.
type Strip { spans: List<Span> = [] }

fn Strip.cover(edit self, span: Span) {
  at = @spans.partition_point(other => other.to < span.from)
  if at == @spans.size or @spans[at].from > span.to {
    @spans.insert(at, span)
    return
  }

  @spans[at] = @spans[at].joined(span)
  while at + 1 < @spans.size and @spans[at + 1].from <= span.to {
    next = @spans.remove(at + 1)
    @spans[at] = @spans[at].joined(next)
  }
}

// How far to the right the stretch has to move, to be past whatever it now overlaps.
fn Strip.push_from(self, from: F64, to: F64) -> F64 {
  after = @spans.partition_point(other => other.from < to - hair)
  if after == 0 { 0.0 } else { @spans[after - 1].to - from }
}

// What a shape covers of one strip.
data Slice { strip: Int, from: F64, to: F64 }

// All that's within `reach` of an outline, which stands on the x axis.
fn slices_of(outline: [Point], reach: F64, height: F64) -> List<Slice> {
  first = strip_at(hair - reach, height)
  last = strip_at(Bounds.of(outline).top + reach - hair, height)
  var strips = List.filled(last - first + 1, Strip {})
  var crossings = List.filled(strips.size, List<(F64, Int)>())
  for i, a in outline {
    b = outline[(i + 1) % outline.size]
    lowest = max(first, strip_at(min(a.y, b.y) - reach, height))
    for strip in lowest..=min(last, strip_at(max(a.y, b.y) + reach, height)) {
      low = F64(strip) * height
      span = span_near(a, b, reach, low, low + height)
      if span.from <= span.to { strips[strip - first].cover(span) }
      middle = low + height / 2.0
      if (a.y <= middle) != (b.y <= middle) {
        crossings[strip - first].push((x_at(a, b, middle), if a.y < b.y { 1 } else { -1 }))
      }
    }
  }

  // Where no edge passes through a strip, its middle line tells inside from outside.
  var slices = List<Slice>()
  for i in 0..strips.size {
    var turns = 0, from = 0.0
    for (x, turn) in crossings[i].sorted_by(crossing => crossing.0) {
      if turns != 0 { strips[i].cover(Span { from, to: x }) }
      turns += turn
      from = x
    }

    for span in strips[i].spans {
      slices.push(Slice { strip: first + i, from: span.from, to: span.to })
    }
  }

  slices
}

fn strip_at(y: F64, height: F64) -> Int {
  (y / height).floor().to_int() else panic("a strip has a height")
}

// What's within `reach` of an edge, between two levels.
fn span_near(a: Point, b: Point, reach: F64, low: F64, high: F64) -> Span {
  if reach == 0.0 { return span_of_line(a, b, low, high) }
  span = span_of_disc(a, reach, low, high).joined(span_of_disc(b, reach, low, high))
  Point { x, y } = b.minus(a)
  length = (x * x + y * y).sqrt()
  if length == 0.0 { return span }
  aside = Point { x: y, y: -x }.times(reach / length)
  span
    .joined(span_of_line(a.plus(aside), b.plus(aside), low, high))
    .joined(span_of_line(a.minus(aside), b.minus(aside), low, high))
}

fn span_of_disc(center: Point, radius: F64, low: F64, high: F64) -> Span {
  off = max(0.0, max(low - center.y, center.y - high))
  if off > radius { return nowhere }
  half = (radius * radius - off * off).sqrt()
  Span { from: center.x - half, to: center.x + half }
}

fn span_of_line(a: Point, b: Point, low: F64, high: F64) -> Span {
  if max(a.y, b.y) < low or min(a.y, b.y) > high { return nowhere }
  start = if low <= a.y <= high { a.x } else { x_at(a, b, a.y.clamp(low, high)) }
  end = if low <= b.y <= high { b.x } else { x_at(a, b, b.y.clamp(low, high)) }
  Span { from: min(start, end), to: max(start, end) }
}

fn x_at(a: Point, b: Point, y: F64) -> F64 { a.x + (b.x - a.x) * (y - a.y) / (b.y - a.y) }

// A blank at one angle, whose bounds are then `box`. The slices are measured from that box's
// corner, and those of its `halo` take in the gap too.
pub type Pose {
  pub readonly angle: F64,
  pub readonly box: Bounds,
  slices: List<Slice>,
  halo: List<Slice>,
}

// A sheet that's being filled. `steps` counts the work that its searches have done.
pub type Board {
  length: F64,
  gap: F64,
  height: F64,
  strips: List<Strip>,
  pub readonly steps: Int = 0,
}

// An empty sheet, whose strips are no more than `height` high.
pub fn Board.new(sheet: Sheet, gap: F64, height: F64) -> Board {
  count = strip_at(sheet.width, height) + 1
  Board {
    length: sheet.length,
    gap,
    height: sheet.width / F64(count),
    strips: List.filled(count, Strip {}),
  }
}

// It's none if the blank is too large for the sheet at that angle.
pub fn Board.pose(self, blank: [Point], angle: F64) -> Pose? {
  turned = geometry.turned(blank, angle)
  box = Bounds.of(turned)
  if box.width() > @length + hair or @levels_for(box) < 1 { return none }
  outline = geometry.moved(turned, box.corner().times(-1.0))

  // Neighboring slices mostly hit the same thing, so a search is quicker if they're shuffled.
  slices = slices_of(outline, 0.0, @height).sorted_by(slice => slice.strip * 55 % 89)
  Pose { angle, box, slices, halo: slices_of(outline, @gap, @height) }
}

// How many strips the box could stand on, and still be on the sheet.
fn Board.levels_for(self, box: Bounds) -> Int {
  @strips.size - strip_at(box.height() - hair, @height)
}

// Takes up the room for a piece whose box has its corner here. One that stands partway up a strip
// counts as standing both on that one and on the next.
pub fn Board.occupy(edit self, pose: Pose, corner: Point) {
  for level in strip_at(corner.y + hair, @height)..=strip_at(corner.y - hair, @height) + 1 {
    for slice in pose.halo {
      if 0 <= level + slice.strip < @strips.size {
        @strips[level + slice.strip].cover(Span {
          from: corner.x + slice.from,
          to: corner.x + slice.to,
        })
      }
    }
  }
}

// Lays up to `wanted` pieces, each in whichever pose and place reaches least far along the sheet.
// Returns the angle and the shift of each.
pub fn Board.fill(edit self, poses: [Pose], wanted: Int) -> List<(F64, Point)> {
  // The sheet only gets fuller, so at each level a search goes on from where the last one stopped.
  var reached = poses.map(pose => List.filled(@levels_for(pose.box), 0.0))
  var laid = List<(F64, Point)>()
  while laid.size < wanted {
    var best: (Int, Point)? = none
    var furthest = @length + hair
    for i, pose in poses {
      width = pose.box.width()
      edit starts = reached[i]
      for level in 0..starts.size {
        if starts[level] > furthest - width { continue }
        x = @slide(pose, level, starts[level], furthest - width)
        starts[level] = x
        if x <= furthest - width {
          best = (i, Point { x, y: F64(level) * @height })
          furthest = x + width - hair
        }
      }
    }

    (chosen, corner) = best else break
    @occupy(poses[chosen], corner)
    laid.push((poses[chosen].angle, corner.minus(poses[chosen].box.corner())))
  }

  laid
}

// Slides a piece to the right from `start`, until it's clear of everything or has passed `limit`.
fn Board.slide(edit self, pose: Pose, level: Int, start: F64, limit: F64) -> F64 {
  var x = start, at = 0, clear = 0
  while clear < pose.slices.size and x <= limit {
    @steps += 1
    slice = pose.slices[at]
    push = @strips[level + slice.strip].push_from(x + slice.from, x + slice.to)
    if push > hair {
      x += push
      clear = 0
    } else {
      clear += 1
      at = if at + 1 == pose.slices.size { 0 } else { at + 1 }
    }
  }

  x
}
