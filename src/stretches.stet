// Decides which of the numbers in a stretch of road may go to the center that its addresses have.
// Those that the county doesn't list may still serve homes.
import ./points { Point }
import ./routing { Range, Side }

// Numbers that are to go to one center and no other.
pub data Stretch { low: Int, high: Int, center: Text }

// The numbers from the first to the second, inclusive.
type Span = (Int, Int)

// Returns the parts of the stretch that are in none of the holes, in order.
fn Stretch.without(self, holes: [Span]) -> List<Stretch> {
  var parts = List<Stretch>(), next = @low
  for (low, high) in holes.sorted_by(hole => hole.0) {
    if low > @high { break }
    if next < low { parts.push(Stretch { ..self, low: next, high: low - 1 }) }
    next = max(next, high + 1)
  }

  if next <= @high { parts.push(Stretch { ..self, low: next }) }
  parts
}

// Returns the parts of the stretch that are in some of the spans, in order.
fn Stretch.within(self, spans: [Span]) -> List<Stretch> {
  @without(@without(spans).map(gap => (gap.low, gap.high)))
}

fn claims(ranges: [Range], number: Int, center: Str) -> Bool {
  ranges.any(range => range.has(number) and range.center == center)
}

fn goes_only_to(ranges: [Range], number: Int, center: Str) -> Bool {
  claims(ranges, number, center)
    and not ranges.any(range => range.has(number) and range.center != center)
}

// Two neighboring points show that the road between them has passed to the center. One that's right
// already shows nothing, and two that the center claims only show that its ranges overlap others.
fn has_passed_to(center: Str, a: Point, b: Point, ranges: [Range]) -> Bool {
  a.center == center
    and b.center == center
    and not (claims(ranges, a.number, center) and claims(ranges, b.number, center))
    and not goes_only_to(ranges, a.number, center)
    and not goes_only_to(ranges, b.number, center)
}

// Returns the parts that the center has a claim to: its points, the numbers that it has in `group`,
// and the road that has passed to it. `ranges` and `wanted` are the whole street's.
pub fn Stretch.justified_parts(
  self,
  side: Side,
  group: [Range],
  ranges: [Range],
  wanted: [Point],
) -> List<Stretch> {
  var spans: List<Span> =
    group.filter(range => range.center == @center).map(range => (range.low, range.high))
  listed = points.between(wanted, @low, @high).filter(point => side.has(point.number))
  for at, point in listed {
    if point.center != @center { continue }
    if listed.get(at + 1) is some(next) and has_passed_to(@center, point, next, ranges) {
      spans.push((point.number, next.number))
    } else {
      spans.push((point.number, point.number))
    }
  }

  @within(spans)
}
