// A stub is a piece at the end of a split row that has kept the row's center. With --stubs, a short
// one goes to the center of the piece beside it.
import ./held_numbers { held_ranges, moves_no_held_number }
import ./pieces { join_neighbors }
import ./routing { Range, loses_no_number, sends_to }
import ./streets { Point, Street }

// The number is in a piece that has at most `limit` numbers, and none that the county lists.
pub spec fn is_in_short_piece(number: Int, pieces: [Range], points: [Point], limit: Int) -> Bool {
  any piece in pieces {
    piece.has(number)
      and piece.number_count() <= limit
      and every point in points { not piece.has(point.number) }
  }
}

// Every other number goes to just the centers that it did.
pub spec fn moves_only_short_pieces(
  before: [Range],
  after: [Range],
  points: [Point],
  limit: Int,
) -> Bool {
  every number: Int {
    every center: Text {
      sends_to(after, number, center) == sends_to(before, number, center)
        or is_in_short_piece(number, before, points, limit)
    }
  }
}

// `pieces` are what `group` was redrawn as. Every condition for a stub to move is here.
pub fn move_short(
  group: [Range],
  take pieces: List<Range>,
  street: Street,
  limit: Int,
) -> List<Range> {
  proved require every row in group { street.ranges.has(row) }
  proved require pieces == group or every piece in pieces { piece.has_its_ends() }
  proved require moves_no_held_number(group, pieces, street.ranges)
  claim loses_no_number(old pieces, result)
  claim moves_only_short_pieces(old pieces, result, street.points, limit)
  claim moves_no_held_number(group, result, street.ranges)

  if limit == 0 or pieces.size < 2 { return pieces }

  // Rivals keep their stubs. Those that share only disputed points aren't in one group.
  [row] = group else return pieces
  has_rival = street.points.any(point => {
    row.has(point.number) and street.ranges.count(range => range.has(point.number)) > 1
  })

  if has_rival { return pieces }

  // A point in a stub is either right already or disputed, so no edit may change its center. Like a
  // held number, it keeps the whole stub where it is.
  held = held_ranges(group, street.ranges)
  move_ends(pieces, end => {
    end.center == row.center
      and end.number_count() <= limit
      and not street.points.any(point => end.has(point.number))
      and not held.any(range => end.overlaps(range))
  })
}

// If the sides were redrawn apart, each has its own two ends.
inline fn move_ends(pieces: [Range], may_move: fn(Range) -> Bool) -> List<Range> {
  move_ends_of_side(pieces.filter(piece => piece.side == :odd), may_move)
    + move_ends_of_side(pieces.filter(piece => piece.side == :even), may_move)
    + move_ends_of_side(pieces.filter(piece => piece.side == :both), may_move)
}

// The pieces are in order. The first and the last each join the one beside it, if they may move.
fn move_ends_of_side(pieces: [Range], may_move: fn(Range) -> Bool) -> List<Range> {
  proved require every a in pieces {
    every b in pieces { a.side == b.side }
  }

  proved require every piece in pieces { piece.has_its_ends() }
  claim loses_no_number(pieces, result)
  claim every number: Int {
    every center: Text {
      sends_to(result, number, center) == sends_to(pieces, number, center)
        or any piece in pieces { piece.has(number) and may_move(piece) }
    }
  }

  if pieces.size < 2 { return pieces }

  var moved = copy pieces
  last = pieces.size - 1
  if may_move(pieces[0]) { moved[0].center = pieces[1].center }
  if may_move(pieces[last]) { moved[last].center = pieces[last - 1].center }
  join_neighbors(moved)
}
