// Covers the points that none of a street's ranges has, by taking numbers that nobody claims.
import ./routing { HouseNumber, Range, Side }
import ./streets { Point, points_between }

// Returns the range lengthened to reach `number`, or none if it would run into another range, or
// take a point that isn't for its center.
fn extended(range: Range, number: HouseNumber, ranges: [Range], points: [Point]) -> Range? {
  longer = Range { ..range, low: min(range.low, number), high: max(range.high, number) }
  (low, high) = if number > range.high { (range.high + 1, number) } else { (number, range.low - 1) }
  if ranges.any(other => other.part(low, high, range.side) is not none) { return none }

  takes_another = points_between(points, low, high)
    .any(point => range.side.has(point.number) and point.center != range.center)
  if takes_another { none } else { longer }
}

// Returns the positions of the center's closest ranges below and above `number`, the closer first.
fn neighbors(ranges: [Range], number: Int, center: Str) -> List<Int> {
  var below: Int? = none, above: Int? = none
  for at, range in ranges {
    if not range.side.has(number) or range.center != center { continue }
    if range.high < number {
      if below is not some(best) or ranges[best].high < range.high { below = at }
    } else {
      if above is not some(best) or ranges[best].low > range.low { above = at }
    }
  }

  [below, above]
    .filter_map(at => at)
    .sorted_by(at => max(number - ranges[at].high, ranges[at].low - number))
}

// Each range is still in its place, with its name and all the numbers that it had.
pub spec fn have_only_grown(before: [Range], after: [Range]) -> Bool {
  before.size <= after.size and every at, range in before {
    after[at].origin == range.origin
      and after[at].side == range.side
      and after[at].low <= range.low
      and after[at].high >= range.high
  }
}

// Extends the ranges in place. Where neither neighbor can reach a point, it adds a new one at the
// end.
pub fn cover(edit ranges: List<Range>, points: [Point]) {
  require not ranges.is_empty()
  claim have_only_grown(old ranges, ranges)

  for point in points {
    if point.center is some(center) and not ranges.any(range => range.has(point.number)) {
      cover_number(edit ranges, point.number, center, points)
    }
  }
}

fn cover_number(edit ranges: List<Range>, number: HouseNumber, center: Str, points: [Point]) {
  claim have_only_grown(old ranges, ranges)

  for at in neighbors(ranges, number, center) {
    ranges[at] = extended(ranges[at], number, ranges, points) else continue
    return
  }

  ranges.push(Range {
    ..ranges[0],
    side: Side.of_number(number),
    low: number,
    high: number,
    center,
  })
}
