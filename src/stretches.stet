// Decides which of the numbers in a stretch of road may go to the center that its addresses have.
// Those that the county doesn't list may still serve homes.
import ./points { Point }
import ./routing { Range, Side }

// Numbers that are to go to one center and no other.
pub data Stretch { low: Int, high: Int, center: Text }

// The numbers from the first to the second, inclusive.
type Span = (Int, Int)

// Returns the parts of the stretch that are in none of the holes, in order.
fn Stretch.without(self, holes: [Span]) -> List<Stretch> {
  var parts = List<Stretch>(), next = @low
  for (low, high) in holes.sorted_by(hole => hole.0) {
    if low > @high { break }
    if next < low { parts.push(Stretch { ..self, low: next, high: low - 1 }) }
    next = max(next, high + 1)
  }

  if next <= @high { parts.push(Stretch { ..self, low: next }) }
  parts
}

// Returns the parts of the stretch that are in some of the spans, in order.
fn Stretch.within(self, spans: [Span]) -> List<Stretch> {
  @without(@without(spans).map(gap => (gap.low, gap.high)))
}

fn claims(ranges: [Range], number: Int, center: Str) -> Bool {
  ranges.any(range => range.has(number) and range.center == center)
}

fn goes_only_to(ranges: [Range], number: Int, center: Str) -> Bool {
  claims(ranges, number, center)
    and not ranges.any(range => range.has(number) and range.center != center)
}

// Two neighboring points show that the road between them has passed to the center. One that's right
// already shows nothing, and two that the center claims only show that its ranges overlap others.
fn has_passed_to(center: Str, a: Point, b: Point, ranges: [Range]) -> Bool {
  a.center == center
    and b.center == center
    and not (claims(ranges, a.number, center) and claims(ranges, b.number, center))
    and not goes_only_to(ranges, a.number, center)
    and not goes_only_to(ranges, b.number, center)
}

// Returns the parts that the center has a claim to: its points, the numbers that it has in `group`,
// and the road that has passed to it. `ranges` and `wanted` are the whole street's.
pub fn Stretch.justified_parts(
  self,
  side: Side,
  group: [Range],
  ranges: [Range],
  wanted: [Point],
) -> List<Stretch> {
  var spans: List<Span> =
    group.filter(range => range.center == @center).map(range => (range.low, range.high))
  listed = points.between(wanted, @low, @high).filter(point => side.has(point.number))
  for at, point in listed {
    if point.center != @center { continue }
    if listed.get(at + 1) is some(next) and has_passed_to(@center, point, next, ranges) {
      spans.push((point.number, next.number))
    } else {
      spans.push((point.number, point.number))
    }
  }

  @within(spans)
}

// Returns the group's numbers that have one center, and are in a row outside the group too. Moving
// one would give it a second center. Each range that's returned is for one side.
pub fn held_ranges(group: [Range], ranges: [Range]) -> List<Range> {
  low = group.map(row => row.low).min() else return []
  high = group.map(row => row.high).max() else return []
  nearby = ranges.filter(range => range.low <= high and low <= range.high)
  var edges = nearby.flat_map(range => [Int(range.low), range.high + 1]).sorted()
  edges.dedup()

  // From one edge to the next, the first number on each side stands for the rest.
  var held = List<Range>()
  for at in 1..edges.size {
    (start, end) = (edges[at - 1], edges[at])
    for number in start..min(start + 2, end) {
      row = group.first_where(it => it.has(number)) else continue
      is_shared = nearby.count(it => it.has(number)) > group.count(it => it.has(number))
      if is_shared and goes_only_to(nearby, number, row.center) {
        held.push(Range {
          ..row,
          side: if Side.odd.has(number) { :odd } else { :even },
          low: number,
          high: end - 1,
        })
      }
    }
  }

  held
}

// Returns the held numbers on one side that the stretch would take from another center.
fn Stretch.obstacles(self, held: [Range], side: Side) -> List<Range> {
  held.filter_map(range => if range.center == @center {
    none
  } else {
    range.part(@low, @high, side)
  })
}

pub fn Stretch.free_parts(self, held: [Range], side: Side) -> List<Stretch> {
  @without(@obstacles(held, side).map(range => (range.low, range.high)))
}

// The stretch has to go around several numbers on one side of the road, but not those between them.
pub fn Stretch.is_held_on_one_side(self, held: [Range]) -> Bool {
  @obstacles(held, :both).any(range => {
    range.low < range.high and not held.any(other => other.has(range.low + 1))
  })
}
