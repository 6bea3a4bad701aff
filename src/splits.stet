// Redraws a group of rivals, within the numbers that they already cover, so that each undisputed
// point has just one range and the right center. It finds the stretches, takes the held numbers out
// of them, cuts the ranges at their ends, and joins the pieces that have one center.
import ./held_numbers { around_held, held_ranges, is_held_on_one_side, keeps_held }
import ./pieces { cut_all, join_neighbors, parts_on }
import ./routing { Range, Side, loses_no_number, sends_to }
import ./streets { Point, Street }
import ./stretches { Stretch, gives, is_called_for, stretches_on }

fn needs_redrawing(group: [Range], point: Point) -> Bool {
  center = point.center else return false
  group.count(range => range.has(point.number)) > 1
    or group.any(range => range.has(point.number) and range.center != center)
}

// Wherever a piece has a number that the group didn't send to its center, the county calls for
// that.
pub spec fn moves_only_as_called_for(group: [Range], pieces: [Range], street: Street) -> Bool {
  every piece in pieces {
    every number: Int {
      if piece.has(number) and not sends_to(group, number, piece.center) {
        is_called_for(number, piece.center, piece.side, street)
      }
    }
  }
}

// Returns what should replace a group of the street's ranges, which is the group itself if nothing
// is wrong with it.
pub fn redraw(group: [Range], street: Street) -> List<Range> {
  proved require every row in group { street.ranges.has(row) }
  claim loses_no_number(group, result)
  claim moves_only_as_called_for(group, result, street)
  claim held_numbers.moves_no_held_number(group, result, street.ranges)
  claim result == group or every piece in result { piece.has_its_ends() }

  points = street.points.filter(point => group.any(range => range.has(point.number)))
  if not points.any(point => needs_redrawing(group, point)) { return group }

  held = held_ranges(group, street.ranges)
  (odd, even) = (parts_on(:odd, group), parts_on(:even, group))
  apart = redraw_side(:odd, odd, stretches_on(:odd, odd, points, street), held)
    + redraw_side(:even, even, stretches_on(:even, even, points, street), held)

  // A row for one side can't become a range for both, which would take the numbers across the road.
  if group.any(range => range.side != :both) { return apart }

  // Ranges for both sides could only go around numbers held on just one side a number at a time.
  stretches = stretches_on(:both, group, points, street)
  if stretches.any(stretch => is_held_on_one_side(stretch, held)) { return apart }

  // Where a boundary runs down the middle of a road, taking each side alone needs fewer ranges.
  together = redraw_side(:both, group, stretches, held)
  if apart.size < together.size { apart } else { together }
}

// `parts` are a group's ranges, cut down to `side`.
fn redraw_side(side: Side, parts: [Range], stretches: [Stretch], held: [Range]) -> List<Range> {
  proved require every part in parts { part.side == side }
  claim every piece in result { piece.has_its_ends() and piece.side == side }
  claim every number: Int {
    every center: Text {
      if sends_to(result, number, center) and not sends_to(parts, number, center) {
        gives(stretches, number, center)
      }
    }
  }

  claim keeps_held(held, parts, result)
  claim loses_no_number(parts, result)

  join_neighbors(cut_all(parts, around_held(stretches, held, side)))
}
