// Decides which of the numbers in a stretch of road may go to the center that its addresses have.
// Those that the county doesn't list may still serve homes.
import ./routing { Range, Side, has_number, sends_to }
import ./streets { Point, Street }

// Numbers that are to go to one center and no other.
pub data Stretch { low: Int, high: Int, center: Text }

pub spec fn gives(stretches: [Stretch], number: Int, center: Str) -> Bool {
  any stretch in stretches {
    stretch.low <= number <= stretch.high and stretch.center == center
  }
}

// The numbers from the first to the second, inclusive.
type Span = (Int, Int)

spec fn is_in(number: Int, spans: [Span]) -> Bool {
  any span in spans { span.0 <= number <= span.1 }
}

// Returns what is left of the stretch once the holes are taken out, in order.
fn Stretch.without(self, holes: [Span]) -> List<Stretch> {
  proved require every hole in holes { hole.0 <= hole.1 }
  claim every stretch in result { stretch.center == @center and stretch.low <= stretch.high }
  claim every number: Int {
    gives(result, number, @center) == (@low <= number <= @high and not is_in(number, holes))
  }

  sorted = holes.sorted_by(hole => hole.0)
  var left = List<Stretch>(), next = @low
  for at, (low, high) in sorted {
    invariant next >= @low
      and every stretch in left { stretch.center == @center and stretch.low <= stretch.high }
    invariant every hole in sorted[..at] { hole.1 < next }
    invariant every number: Int {
      gives(left, number, @center)
        == (@low <= number <= @high and number < next and not is_in(number, sorted))
    }

    if low > @high { break }
    if next < low { left.push(Stretch { ..self, low: next, high: low - 1 }) }
    next = max(next, high + 1)
  }

  if next <= @high { left.push(Stretch { ..self, low: next }) }
  left
}

// Returns what the stretch has in common with the spans, in order.
fn Stretch.within(self, spans: [Span]) -> List<Stretch> {
  proved require every span in spans { span.0 <= span.1 }
  claim every stretch in result { stretch.center == @center }
  claim every number: Int {
    gives(result, number, @center) == (@low <= number <= @high and is_in(number, spans))
  }

  @without(@without(spans).map(gap => (gap.low, gap.high)))
}

fn claims(ranges: [Range], number: Int, center: Str) -> Bool {
  ranges.any(range => range.has(number) and range.center == center)
}

fn goes_only_to(ranges: [Range], number: Int, center: Str) -> Bool {
  claims(ranges, number, center)
    and not ranges.any(range => range.has(number) and range.center != center)
}

// Two neighboring points show that the road between them has passed to the center. One that's right
// already shows nothing, and two that the center claims only show that its ranges overlap others.
fn has_passed_to(center: Str, a: Point, b: Point, ranges: [Range]) -> Bool {
  a.center == center
    and b.center == center
    and not (claims(ranges, a.number, center) and claims(ranges, b.number, center))
    and not goes_only_to(ranges, a.number, center)
    and not goes_only_to(ranges, b.number, center)
}

pub spec fn has_one_center(ranges: [Range], number: Int, center: Str) -> Bool {
  sends_to(ranges, number, center) and every range in ranges {
    if range.has(number) { range.center == center }
  }
}

// The county gives the number to the center, or it lies between two neighboring addresses on `side`
// that call for that.
pub spec fn is_called_for(number: Int, center: Str, side: Side, street: Street) -> Bool {
  opaque
  any a in street.points {
    a.center == center
      and (a.number == number or any b in street.points {
        b.center == center
          and a.number < number < b.number
          and streets.are_neighbors(a, b, side, street.points)
          and not has_one_center(street.ranges, a.number, center)
          and not has_one_center(street.ranges, b.number, center)
          and not (sends_to(street.ranges, a.number, center)
            and sends_to(street.ranges, b.number, center))
      })
  }
}

// Returns what the center has a claim to in this stretch: its points, the numbers that it has in
// `parts`, and the road that has passed to it. `parts` are a group's ranges, cut down to `side`.
pub fn Stretch.where_justified(self, side: Side, parts: [Range], street: Street) -> List<Stretch> {
  proved require every part in parts { part.side == side or part.side == :both }
  claim every stretch in result { stretch.center == @center }
  claim every number: Int {
    if side.has(number) and gives(result, number, @center) {
      sends_to(parts, number, @center) or is_called_for(number, @center, side, street)
    }
  }

  var spans: List<Span> =
    parts.filter(part => part.center == @center).map(part => (part.low, part.high))
  points = street.points_on(side, @low, @high)
  for at, point in points {
    invariant every number: Int {
      if side.has(number) and is_in(number, spans) {
        sends_to(parts, number, @center) or is_called_for(number, @center, side, street)
      }
    }

    if point.center != @center { continue }
    if points.get(at + 1) is some(next) and has_passed_to(@center, point, next, street.ranges) {
      spans.push((point.number, next.number))
    } else {
      spans.push((point.number, point.number))
    }
  }

  @within(spans)
}

// The number has just this center, and is in both the group and a row outside it. Moving it would
// give it a second center.
pub spec fn is_held(number: Int, center: Str, group: [Range], ranges: [Range]) -> Bool {
  has_one_center(ranges, number, center)
    and ranges.count(it => it.has(number)) > group.count(it => it.has(number)) > 0
}

// Returns the group's held numbers, in ranges that are each for one side.
pub fn held_ranges(group: [Range], ranges: [Range]) -> List<Range> {
  proved require every row in group { ranges.has(row) }
  claim every number: Int {
    every center: Text {
      sends_to(result, number, center) == is_held(number, center, group, ranges)
    }
  }

  low = group.map(row => row.low).min() else return []
  high = group.map(row => row.high).max() else return []
  nearby = ranges.filter(range => range.low <= high and low <= range.high)
  var edges = nearby.flat_map(range => [Int(range.low), range.high + 1]).sorted()
  edges.dedup()

  prove every range in nearby { edges.has(range.low) and edges.has(range.high + 1) }
  prove every row in group { nearby.has(row) }
  var held = List<Range>()
  for at in 1..edges.size {
    invariant every number: Int {
      every center: Text {
        sends_to(held, number, center)
          == (number < edges[at - 1] and is_held(number, center, group, nearby))
      }
    }

    held.append(held_between(edges[at - 1], edges[at], group, nearby))
  }

  prove every number: Int {
    if has_number(group, number) {
      nearby.count(it => it.has(number)) == ranges.count(it => it.has(number))
    }
  }

  held
}

// No range begins or ends between the two, so the first number on each side stands for the rest.
fn held_between(start: Int, end: Int, group: [Range], ranges: [Range]) -> List<Range> {
  proved require every row in group { ranges.has(row) }
  proved require every range in ranges {
    not (start < range.low < end) and not (start < range.high + 1 < end)
  }

  claim every number: Int {
    every center: Text {
      sends_to(result, number, center)
        == (start <= number < end and is_held(number, center, group, ranges))
    }
  }

  var held = List<Range>()
  for first in start..min(start + 2, end) {
    invariant every number: Int {
      every center: Text {
        sends_to(held, number, center)
          == (start <= number < end
            and start + (number - start) % 2 < first
            and is_held(number, center, group, ranges))
      }
    }

    prove every number: Int {
      every center: Text {
        if start <= number < end and start + (number - start) % 2 == first {
          is_held(number, center, group, ranges) == is_held(first, center, group, ranges)
        }
      }
    } by {
      if start <= number < end and start + (number - start) % 2 == first {
        are_held_alike(number, first, center, group, ranges)
      }
    }

    row = group.first_where(it => it.has(first)) else continue
    is_shared = ranges.count(it => it.has(first)) > group.count(it => it.has(first))
    if is_shared and goes_only_to(ranges, first, row.center) {
      side: Side = if Side.odd.has(first) { :odd } else { :even }
      held.push(Range { ..row, side, low: first, high: end - 1 })
    }
  }

  held
}

proof fn are_held_alike(a: Int, b: Int, center: Str, group: [Range], ranges: [Range]) {
  require every row in group { ranges.has(row) }
  require every range in ranges { range.has(a) == range.has(b) }
  claim is_held(a, center, group, ranges) == is_held(b, center, group, ranges)
}

// Returns the held numbers on one side that the stretch would take from another center.
fn Stretch.obstacles(self, held: [Range], side: Side) -> List<Range> {
  held.filter_map(range => if range.center == @center {
    none
  } else {
    range.part(@low, @high, side)
  })
}

fn Stretch.free_parts(self, held: [Range], side: Side) -> List<Stretch> {
  claim every stretch in result { stretch.center == @center }
  claim every number: Int {
    if side.has(number) and gives(result, number, @center) {
      @low <= number <= @high and every range in held {
        if range.has(number) { range.center == @center }
      }
    }
  }

  @without(@obstacles(held, side).map(range => (range.low, range.high)))
}

// Cuts out of the stretches each held number on `side` that they'd take from another center.
pub fn around_held(stretches: [Stretch], held: [Range], side: Side) -> List<Stretch> {
  claim every number: Int {
    every center: Text {
      if side.has(number) and gives(result, number, center) {
        gives(stretches, number, center) and every range in held {
          if range.has(number) { range.center == center }
        }
      }
    }
  }

  stretches.flat_map(stretch => stretch.free_parts(held, side))
}

// The stretch has to go around several numbers on one side of the road, but not those between them.
pub fn Stretch.is_held_on_one_side(self, held: [Range]) -> Bool {
  @obstacles(held, :both).any(range => {
    range.low < range.high and not held.any(other => other.has(range.low + 1))
  })
}
