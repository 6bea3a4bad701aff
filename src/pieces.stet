// Cuts ranges into pieces, and joins pieces into ranges. Nothing here decides what moves.
import ./routing { Range, Side, has_number, has_under_current_name, loses_no_number, sends_to }
import ./stretches { Stretch, gives }

// Returns the part of each range that's on `side`.
pub fn parts_on(side: Side, group: [Range]) -> List<Range> {
  proved require side != :both or every range in group { range.side == :both }
  claim every part in result { part.side == side }
  claim every number: Int {
    every center: Text {
      sends_to(result, number, center) == (side.has(number) and sends_to(group, number, center))
    }
  }

  claim every number: Int {
    if side.has(number) and has_number(group, number) { has_number(result, number) }
  }

  claim every number: Int {
    if side.has(number) and has_under_current_name(group, number) {
      has_under_current_name(result, number)
    }
  }

  group.filter_map(range => range.part(range.low, range.high, side))
}

pub fn cut_all(ranges: [Range], stretches: [Stretch]) -> List<Range> {
  claim loses_no_number(ranges, result)
  claim every piece in result {
    piece.has_its_ends() and any range in ranges { range.side == piece.side }
  }

  claim every number: Int {
    every center: Text {
      if sends_to(result, number, center) {
        sends_to(ranges, number, center) or gives(stretches, number, center)
      }
    }
  }

  ranges.flat_map(range => cut(range, stretches))
}

// Cuts a range at the ends of the stretches. What lies outside them keeps its center.
fn cut(range: Range, stretches: [Stretch]) -> List<Range> {
  claim every number: Int {
    if range.has(number) { has_number(result, number) }
  }

  claim every number: Int {
    every center: Text {
      if sends_to(result, number, center) {
        range.has(number) and (center == range.center or gives(stretches, number, center))
      }
    }
  }

  claim every piece in result { piece.side == range.side and piece.origin == range.origin }
  claim every piece in result { piece.has_its_ends() }

  var pieces = List<Range>(), next: Int = range.low
  for stretch in stretches {
    invariant every number: Int {
      if range.has(number) and number < next { has_number(pieces, number) }
    }

    inside = range.part(stretch.low, stretch.high, :both) else continue
    if range.part(next, stretch.low - 1, :both) is some(before) { pieces.push(before) }
    pieces.push(Range { ..inside, center: stretch.center })
    next = stretch.high + 1
  }

  if range.part(next, range.high, :both) is some(rest) { pieces.push(rest) }
  pieces
}

// Joins pieces that have one center, if they overlap or touch. They're all on the same side. The
// joined range has the street's current name if any of its pieces does.
pub fn join_neighbors(take pieces: List<Range>) -> List<Range> {
  proved require every a in pieces {
    every b in pieces { a.side == b.side }
  }

  proved require every piece in pieces { piece.has_its_ends() }
  claim every range in result { range.has_its_ends() and range.side == (old pieces)[0].side }
  claim loses_no_number(old pieces, result)
  claim every number: Int {
    every center: Text {
      sends_to(result, number, center) == sends_to(old pieces, number, center)
    }
  }

  pieces.sort_by(piece => (piece.center[..], piece.low))
  spec sorted = pieces
  var joined = List<Range>()
  for at, piece in take pieces {
    invariant every range in joined { range.has_its_ends() and range.side == sorted[0].side }
    invariant loses_no_number(sorted[..at], joined)
    invariant every number: Int {
      every center: Text {
        sends_to(joined, number, center) == sends_to(sorted[..at], number, center)
      }
    }

    invariant if joined.last() is some(latest) {
      every later in at..sorted.size {
        latest.side == sorted[later].side
          and (latest.center != sorted[later].center or latest.low <= sorted[later].low)
      }
    }

    if edit joined.last() is some(last)
        and last.center == piece.center
        and piece.low <= last.high + piece.side.step() {
      last.high = max(last.high, piece.high)
      if last.origin.has_former_name and not piece.origin.has_former_name {
        last.origin = piece.origin
      }
    } else {
      joined.push(piece)
    }
  }

  joined.sort_by(range => range.low)
  joined
}
