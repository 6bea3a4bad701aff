// Finds the stretches of road that should each go to one center. Each run of points with one center
// gives a stretch. That's then cut down to what the points justify, since the numbers that the
// county doesn't list may still serve homes.
import ./routing { Range, Side, goes_only_to, goes_to, has_one_center, sends_to }
import ./streets { Point, Street }

// Numbers that are to go to one center and no other.
pub data Stretch { low: Int, high: Int, center: Text }

pub spec fn gives(stretches: [Stretch], number: Int, center: Str) -> Bool {
  any stretch in stretches {
    stretch.low <= number <= stretch.high and stretch.center == center
  }
}

// The numbers from the first to the second, inclusive.
pub type Span = (Int, Int)

spec fn is_in(number: Int, spans: [Span]) -> Bool {
  any span in spans { span.0 <= number <= span.1 }
}

// Returns what is left of the stretch once the holes are taken out, in order.
pub fn Stretch.without(self, holes: [Span]) -> List<Stretch> {
  proved require every hole in holes { hole.0 <= hole.1 }
  claim every stretch in result { stretch.center == @center and stretch.low <= stretch.high }
  claim every number: Int {
    gives(result, number, @center) == (@low <= number <= @high and not is_in(number, holes))
  }

  sorted = holes.sorted_by(hole => hole.0)
  var left = List<Stretch>(), next = @low
  for at, (low, high) in sorted {
    invariant next >= @low
      and every stretch in left { stretch.center == @center and stretch.low <= stretch.high }
    invariant every hole in sorted[..at] { hole.1 < next }
    invariant every number: Int {
      gives(left, number, @center)
        == (@low <= number <= @high and number < next and not is_in(number, sorted))
    }

    if low > @high { break }
    if next < low { left.push(Stretch { ..self, low: next, high: low - 1 }) }
    next = max(next, high + 1)
  }

  if next <= @high { left.push(Stretch { ..self, low: next }) }
  left
}

// Returns what the stretch has in common with the spans, in order.
fn Stretch.within(self, spans: [Span]) -> List<Stretch> {
  proved require every span in spans { span.0 <= span.1 }
  claim every stretch in result { stretch.center == @center }
  claim every number: Int {
    gives(result, number, @center) == (@low <= number <= @high and is_in(number, spans))
  }

  @without(@without(spans).map(gap => (gap.low, gap.high)))
}

// Two neighboring points show that the road between them has passed to the center. One that's right
// already shows nothing, and two that the center claims only show that its ranges overlap others.
fn has_passed_to(center: Str, a: Point, b: Point, ranges: [Range]) -> Bool {
  a.center == center
    and b.center == center
    and not (goes_to(ranges, a.number, center) and goes_to(ranges, b.number, center))
    and not goes_only_to(ranges, a.number, center)
    and not goes_only_to(ranges, b.number, center)
}

// The county gives the number to the center, or it lies between two neighboring addresses on `side`
// that call for that.
pub spec fn is_called_for(number: Int, center: Str, side: Side, street: Street) -> Bool {
  opaque
  any a in street.points {
    a.center == center
      and (a.number == number or any b in street.points {
        b.center == center
          and a.number < number < b.number
          and streets.are_neighbors(a, b, side, street.points)
          and not has_one_center(street.ranges, a.number, center)
          and not has_one_center(street.ranges, b.number, center)
          and not (sends_to(street.ranges, a.number, center)
            and sends_to(street.ranges, b.number, center))
      })
  }
}

// Returns what the center has a claim to in this stretch: its points, the numbers that it has in
// `parts`, and the road that has passed to it. `parts` are a group's ranges, cut down to `side`.
fn Stretch.where_justified(self, side: Side, parts: [Range], street: Street) -> List<Stretch> {
  proved require every part in parts { part.side == side or part.side == :both }
  claim every stretch in result { stretch.center == @center }
  claim every number: Int {
    if side.has(number) and gives(result, number, @center) {
      sends_to(parts, number, @center) or is_called_for(number, @center, side, street)
    }
  }

  var spans: List<Span> =
    parts.filter(part => part.center == @center).map(part => (part.low, part.high))
  points = street.points_on(side, @low, @high)
  for at, point in points {
    invariant every number: Int {
      if side.has(number) and is_in(number, spans) {
        sends_to(parts, number, @center) or is_called_for(number, @center, side, street)
      }
    }

    if point.center != @center { continue }
    if points.get(at + 1) is some(next) and has_passed_to(@center, point, next, street.ranges) {
      spans.push((point.number, next.number))
    } else {
      spans.push((point.number, point.number))
    }
  }

  @within(spans)
}

// Returns the numbers that a run of points with one center may take. Those are its own, and any on
// either side that the same center already claims, so that an overlap ends at one boundary.
fn reach(parts: [Range], run: [Point]) -> Span {
  first = run[0].number
  last = run[run.size - 1].number
  var low: Int = first, high: Int = last
  for part in parts {
    if run[0].center != part.center { continue }
    if part.has(first) { low = min(low, part.low) }
    if part.has(last) { high = max(high, part.high) }
  }

  (low, high)
}

// Returns a stretch for each run of points with one center. They're in order, and don't overlap
// each other or a disputed point.
fn run_stretches(parts: [Range], points: [Point]) -> List<Stretch> {
  runs = points.chunks_by(point => point.center)
  var found = List<Stretch>(), first_free = 0
  for at, run in runs {
    (low, farthest) = reach(parts, run)
    var high = farthest
    if runs.get(at + 1) is some(next) {
      // Prefer a boundary that the table already has. Otherwise stop just short of the next run.
      (next_low, _) = reach(parts, next)
      high =
        min(high, (if next_low > run[run.size - 1].number { next_low } else { next[0].number }) - 1)
    }

    if run[0].center is some(center) {
      found.push(Stretch { low: max(low, first_free), high, center })
    }

    first_free = high + 1
  }

  found
}

// Returns the stretches on one side of a group, in order. `parts` are the group's ranges, cut down
// to that side, and `points` are the ones that the group has.
pub fn stretches_on(side: Side, parts: [Range], points: [Point], street: Street) -> List<Stretch> {
  proved require every part in parts { part.side == side }
  claim every number: Int {
    every center: Text {
      if side.has(number) and gives(result, number, center) {
        sends_to(parts, number, center) or is_called_for(number, center, side, street)
      }
    }
  }

  run_stretches(parts, points.filter(point => side.has(point.number)))
    .flat_map(stretch => stretch.where_justified(side, parts, street))
}
