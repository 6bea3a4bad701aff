// Redraws one street's ranges, within the numbers that they already cover, so that each point has
// just one range and the right center.
import ./held_numbers { around_held, held_ranges, is_held_on_one_side, keeps_held }
import ./routing { Range, Side, has_number, has_under_current_name, loses_no_number, sends_to }
import ./streets { Point, Street }
import ./stretches { Stretch, gives, is_called_for }

// Groups the ranges that claim an undisputed point together. A group is redrawn in one edit, so
// that no edit relies on another being accepted.
pub fn rival_groups(street: Street) -> List<List<Range>> {
  claim every group in result {
    every row in group { street.ranges.has(row) }
  }

  var labels = List.filled_by(street.ranges.size, at => at)
  for point in street.points {
    if point.center is none { continue }
    var first_label: Int? = none
    for at, range in street.ranges {
      if not range.has(point.number) { continue }
      label = labels[at]
      kept = first_label else label
      first_label = kept
      if label != kept {
        labels = labels.map(other => if other == label { kept } else { other })
      }
    }
  }

  var groups = Map<Int, List<Range>>()
  for at, range in street.ranges { groups.get_or_insert(labels[at], []).push(range) }
  groups.values()
}

fn needs_redrawing(group: [Range], point: Point) -> Bool {
  center = point.center else return false
  group.count(range => range.has(point.number)) > 1
    or group.any(range => range.has(point.number) and range.center != center)
}

// Wherever a piece has a number that the group didn't send to its center, the county calls for
// that.
pub spec fn moves_only_as_called_for(group: [Range], pieces: [Range], street: Street) -> Bool {
  every piece in pieces {
    every number: Int {
      if piece.has(number) and not sends_to(group, number, piece.center) {
        is_called_for(number, piece.center, piece.side, street)
      }
    }
  }
}

// Returns what should replace a group of the street's ranges, which is the group itself if nothing
// is wrong with it.
pub fn redraw(group: [Range], street: Street) -> List<Range> {
  proved require every row in group { street.ranges.has(row) }
  claim loses_no_number(group, result)
  claim moves_only_as_called_for(group, result, street)
  claim held_numbers.moves_no_held_number(group, result, street.ranges)
  claim result == group or every piece in result { piece.has_its_ends() }

  points = street.points.filter(point => group.any(range => range.has(point.number)))
  if not points.any(point => needs_redrawing(group, point)) { return group }

  held = held_ranges(group, street.ranges)
  by_side = redraw_side(group, stretches_on(:odd, group, points, street), held, :odd)
    + redraw_side(group, stretches_on(:even, group, points, street), held, :even)
  if group.any(range => range.side != :both) { return by_side }
  stretches = stretches_on(:both, group, points, street)
  if stretches.any(stretch => is_held_on_one_side(stretch, held)) { return by_side }

  // Where a boundary runs down the middle of a road, taking each side alone needs fewer ranges.
  together = redraw_side(group, stretches, held, :both)
  if together.size <= by_side.size { together } else { by_side }
}

// Returns what a group's centers are to get on one side, in order. `points` are the group's.
fn stretches_on(side: Side, group: [Range], points: [Point], street: Street) -> List<Stretch> {
  proved require side != :both or every range in group { range.side == :both }
  claim every number: Int {
    every center: Text {
      if side.has(number) and gives(result, number, center) {
        sends_to(group, number, center) or is_called_for(number, center, side, street)
      }
    }
  }

  parts = parts_on(side, group)
  run_stretches(parts, points.filter(point => side.has(point.number)))
    .flat_map(stretch => stretch.where_justified(side, parts, street))
}

fn redraw_side(group: [Range], stretches: [Stretch], held: [Range], side: Side) -> List<Range> {
  proved require side != :both or every range in group { range.side == :both }
  claim every piece in result { piece.has_its_ends() and piece.side == side }
  claim every number: Int {
    every center: Text {
      if sends_to(result, number, center) and not sends_to(group, number, center) {
        gives(stretches, number, center)
      }
    }
  }

  claim keeps_held(held, group, result)
  claim every number: Int {
    if side.has(number) and has_number(group, number) { has_number(result, number) }
  }

  claim every number: Int {
    if side.has(number) and has_under_current_name(group, number) {
      has_under_current_name(result, number)
    }
  }

  join_neighbors(cut_all(parts_on(side, group), around_held(stretches, held, side)))
}

fn parts_on(side: Side, group: [Range]) -> List<Range> {
  proved require side != :both or every range in group { range.side == :both }
  claim every part in result { part.side == side }
  claim every number: Int {
    every center: Text {
      sends_to(result, number, center) == (side.has(number) and sends_to(group, number, center))
    }
  }

  claim every number: Int {
    if side.has(number) and has_number(group, number) { has_number(result, number) }
  }

  claim every number: Int {
    if side.has(number) and has_under_current_name(group, number) {
      has_under_current_name(result, number)
    }
  }

  group.filter_map(range => range.part(range.low, range.high, side))
}

fn cut_all(ranges: [Range], stretches: [Stretch]) -> List<Range> {
  claim loses_no_number(ranges, result)
  claim every piece in result {
    piece.has_its_ends() and any range in ranges { range.side == piece.side }
  }

  claim every number: Int {
    every center: Text {
      if sends_to(result, number, center) {
        sends_to(ranges, number, center) or gives(stretches, number, center)
      }
    }
  }

  ranges.flat_map(range => cut(range, stretches))
}

// Returns the numbers that a run of points with one center may take. Those are its own, and any on
// either side that the same center already claims, so that an overlap ends at one boundary.
fn reach(parts: [Range], run: [Point]) -> (Int, Int) {
  first = run[0].number
  last = run[run.size - 1].number
  var low: Int = first, high: Int = last
  for part in parts {
    if run[0].center != part.center { continue }
    if part.has(first) { low = min(low, part.low) }
    if part.has(last) { high = max(high, part.high) }
  }

  (low, high)
}

// Returns a stretch for each run of points with one center. They're in order, and don't overlap
// each other or a disputed point.
fn run_stretches(parts: [Range], points: [Point]) -> List<Stretch> {
  runs = points.chunks_by(point => point.center)
  var found = List<Stretch>(), first_free = 0
  for at, run in runs {
    (low, farthest) = reach(parts, run)
    var high = farthest
    if runs.get(at + 1) is some(next) {
      // Prefer a boundary that the table already has. Otherwise stop just short of the next run.
      (next_low, _) = reach(parts, next)
      high =
        min(high, (if next_low > run[run.size - 1].number { next_low } else { next[0].number }) - 1)
    }

    if run[0].center is some(center) {
      found.push(Stretch { low: max(low, first_free), high, center })
    }

    first_free = high + 1
  }

  found
}

// Cuts a range at the ends of the stretches. What lies outside them keeps its center.
fn cut(range: Range, stretches: [Stretch]) -> List<Range> {
  claim every number: Int {
    if range.has(number) { has_number(result, number) }
  }

  claim every number: Int {
    every center: Text {
      if sends_to(result, number, center) {
        range.has(number) and (center == range.center or gives(stretches, number, center))
      }
    }
  }

  claim every piece in result { piece.side == range.side and piece.origin == range.origin }
  claim every piece in result { piece.has_its_ends() }

  var pieces = List<Range>(), next: Int = range.low
  for stretch in stretches {
    invariant every number: Int {
      if range.has(number) and number < next { has_number(pieces, number) }
    }

    inside = range.part(stretch.low, stretch.high, :both) else continue
    if range.part(next, stretch.low - 1, :both) is some(before) { pieces.push(before) }
    pieces.push(Range { ..inside, center: stretch.center })
    next = stretch.high + 1
  }

  if range.part(next, range.high, :both) is some(rest) { pieces.push(rest) }
  pieces
}

// Another of the street's ranges claims one of the row's points too, even if it's a disputed one.
pub fn has_rival(row: Range, street: Street) -> Bool {
  street.points.any(
    point => row.has(point.number) and street.ranges.count(range => range.has(point.number)) > 1
  )
}

// The number is in a piece that has at most `limit` numbers, and none that the county lists.
pub spec fn is_in_short_piece(number: Int, pieces: [Range], points: [Point], limit: Int) -> Bool {
  any piece in pieces {
    piece.has(number)
      and piece.number_count() <= limit
      and every point in points { not piece.has(point.number) }
  }
}

// Every other number goes to just the centers that it did.
pub spec fn moves_only_short_pieces(
  before: [Range],
  after: [Range],
  points: [Point],
  limit: Int,
) -> Bool {
  every number: Int {
    every center: Text {
      sends_to(after, number, center) == sends_to(before, number, center)
        or is_in_short_piece(number, before, points, limit)
    }
  }
}

// `pieces` are what `row` was redrawn as. Each stub of up to `limit` numbers goes to the center of
// the piece beside it, and joins that piece, unless some of it is `held`.
pub fn move_stubs(
  row: Range,
  pieces: [Range],
  points: [Point],
  held: [Range],
  limit: Int,
) -> List<Range> {
  proved require every piece in pieces { piece.has_its_ends() }
  claim loses_no_number(pieces, result)
  claim moves_only_short_pieces(pieces, result, points, limit)
  claim keeps_held(held, pieces, result)

  move_end_pieces(row, pieces.filter(piece => piece.side == :odd), points, held, limit)
    + move_end_pieces(row, pieces.filter(piece => piece.side == :even), points, held, limit)
    + move_end_pieces(row, pieces.filter(piece => piece.side == :both), points, held, limit)
}

// The pieces are one side's, in order.
fn move_end_pieces(
  row: Range,
  pieces: [Range],
  points: [Point],
  held: [Range],
  limit: Int,
) -> List<Range> {
  proved require every a in pieces {
    every b in pieces { a.side == b.side }
  }

  proved require every piece in pieces { piece.has_its_ends() }
  claim loses_no_number(pieces, result)
  claim moves_only_short_pieces(pieces, result, points, limit)
  claim keeps_held(held, pieces, result)

  if pieces.size < 2 { return pieces }

  var moved = copy pieces
  last = pieces.size - 1
  if may_move(pieces[0], row, points, held, limit) { moved[0].center = pieces[1].center }
  if may_move(pieces[last], row, points, held, limit) {
    moved[last].center = pieces[last - 1].center
  }

  join_neighbors(moved)
}

// A point in a piece that kept the row's center is either right already or disputed. No edit may
// change its center, so it holds the whole piece back.
fn may_move(piece: Range, row: Range, points: [Point], held: [Range], limit: Int) -> Bool {
  piece.center == row.center
    and piece.number_count() <= limit
    and not points.any(point => piece.has(point.number))
    and not held.any(range => piece.overlaps(range))
}

// Joins pieces that have one center, if they overlap or touch. They're all on the same side. The
// joined range has the street's current name if any of its pieces does.
fn join_neighbors(take pieces: List<Range>) -> List<Range> {
  proved require every a in pieces {
    every b in pieces { a.side == b.side }
  }

  proved require every piece in pieces { piece.has_its_ends() }
  claim every range in result { range.has_its_ends() and range.side == (old pieces)[0].side }
  claim loses_no_number(old pieces, result)
  claim every number: Int {
    every center: Text {
      sends_to(result, number, center) == sends_to(old pieces, number, center)
    }
  }

  pieces.sort_by(piece => (piece.center[..], piece.low))
  spec sorted = pieces
  var joined = List<Range>()
  for at, piece in take pieces {
    invariant every range in joined { range.has_its_ends() and range.side == sorted[0].side }
    invariant loses_no_number(sorted[..at], joined)
    invariant every number: Int {
      every center: Text {
        sends_to(joined, number, center) == sends_to(sorted[..at], number, center)
      }
    }

    invariant if joined.last() is some(latest) {
      every later in at..sorted.size {
        latest.side == sorted[later].side
          and (latest.center != sorted[later].center or latest.low <= sorted[later].low)
      }
    }

    step = if piece.side == :both { 1 } else { 2 }
    if edit joined.last() is some(last)
        and last.center == piece.center
        and piece.low <= last.high + step {
      last.high = max(last.high, piece.high)
      if last.origin.has_former_name and not piece.origin.has_former_name {
        last.origin = piece.origin
      }
    } else {
      joined.push(piece)
    }
  }

  joined.sort_by(range => range.low)
  joined
}
