// Finds the numbers that a group's edit has to go around. A number is held if it has one center,
// and a row outside the group has it too. That row stays, so moving the number would give it two.
import ./routing { Range, Side, has_number, has_one_center, sends_to }
import ./stretches { Stretch, gives }

// The number has just this center, and is in both the group and a row outside it.
pub spec fn is_held(number: Int, center: Str, group: [Range], ranges: [Range]) -> Bool {
  has_one_center(ranges, number, center)
    and ranges.count(it => it.has(number)) > group.count(it => it.has(number)) > 0
}

// No number that has one center, and is in a row outside the group too, is given another.
pub spec fn moves_no_held_number(group: [Range], pieces: [Range], ranges: [Range]) -> Bool {
  every number: Int {
    every center: Text {
      every other: Text {
        if is_held(number, center, group, ranges) and sends_to(pieces, number, other) {
          other == center
        }
      }
    }
  }
}

// A number that's in `held` goes to no new center but its own.
pub spec fn keeps_held(held: [Range], before: [Range], after: [Range]) -> Bool {
  every number: Int {
    every center: Text {
      if sends_to(after, number, center) and not sends_to(before, number, center) {
        every range in held {
          if range.has(number) { range.center == center }
        }
      }
    }
  }
}

// Returns the group's held numbers, in ranges that are each for one side.
pub fn held_ranges(group: [Range], ranges: [Range]) -> List<Range> {
  proved require every row in group { ranges.has(row) }
  claim every number: Int {
    every center: Text {
      sends_to(result, number, center) == is_held(number, center, group, ranges)
    }
  }

  low = group.map(row => row.low).min() else return []
  high = group.map(row => row.high).max() else return []
  nearby = ranges.filter(range => range.low <= high and low <= range.high)
  var edges = nearby.flat_map(range => [Int(range.low), range.high + 1]).sorted()
  edges.dedup()

  prove every range in nearby { edges.has(range.low) and edges.has(range.high + 1) }
  prove every row in group { nearby.has(row) }
  var held = List<Range>()
  for at in 1..edges.size {
    invariant every number: Int {
      every center: Text {
        sends_to(held, number, center)
          == (number < edges[at - 1] and is_held(number, center, group, nearby))
      }
    }

    held.append(held_between(edges[at - 1], edges[at], group, nearby))
  }

  prove every number: Int {
    if has_number(group, number) {
      nearby.count(it => it.has(number)) == ranges.count(it => it.has(number))
    }
  }

  held
}

// No range begins or ends between the two, so the first number on each side stands for the rest.
fn held_between(start: Int, end: Int, group: [Range], ranges: [Range]) -> List<Range> {
  proved require every row in group { ranges.has(row) }
  proved require every range in ranges {
    not (start < range.low < end) and not (start < range.high + 1 < end)
  }

  claim every number: Int {
    every center: Text {
      sends_to(result, number, center)
        == (start <= number < end and is_held(number, center, group, ranges))
    }
  }

  var held = List<Range>()
  for first in start..min(start + 2, end) {
    invariant every number: Int {
      every center: Text {
        sends_to(held, number, center)
          == (start <= number < end
            and start + (number - start) % 2 < first
            and is_held(number, center, group, ranges))
      }
    }

    prove every number: Int {
      every center: Text {
        if start <= number < end and start + (number - start) % 2 == first {
          is_held(number, center, group, ranges) == is_held(first, center, group, ranges)
        }
      }
    } by {
      if start <= number < end and start + (number - start) % 2 == first {
        are_held_alike(number, first, center, group, ranges)
      }
    }

    row = group.first_where(it => it.has(first)) else continue
    is_shared = ranges.count(it => it.has(first)) > group.count(it => it.has(first))
    if is_shared and routing.goes_only_to(ranges, first, row.center) {
      held.push(Range { ..row, side: Side.of_number(first), low: first, high: end - 1 })
    }
  }

  held
}

proof fn are_held_alike(a: Int, b: Int, center: Str, group: [Range], ranges: [Range]) {
  require every row in group { ranges.has(row) }
  require every range in ranges { range.has(a) == range.has(b) }
  claim is_held(a, center, group, ranges) == is_held(b, center, group, ranges)
}

// Returns the held numbers on one side that the stretch would take from another center.
fn obstacles(stretch: Stretch, held: [Range], side: Side) -> List<Range> {
  held.filter_map(range => if range.center == stretch.center {
    none
  } else {
    range.part(stretch.low, stretch.high, side)
  })
}

fn around_obstacles(stretch: Stretch, held: [Range], side: Side) -> List<Stretch> {
  claim every free in result { free.center == stretch.center }
  claim every number: Int {
    if side.has(number) and gives(result, number, stretch.center) {
      stretch.low <= number <= stretch.high and every range in held {
        if range.has(number) { range.center == stretch.center }
      }
    }
  }

  stretch.without(obstacles(stretch, held, side).map(range => (range.low, range.high)))
}

// Cuts out of the stretches each held number on `side` that they'd take from another center.
pub fn around_held(stretches: [Stretch], held: [Range], side: Side) -> List<Stretch> {
  claim every number: Int {
    every center: Text {
      if side.has(number) and gives(result, number, center) {
        gives(stretches, number, center) and every range in held {
          if range.has(number) { range.center == center }
        }
      }
    }
  }

  stretches.flat_map(stretch => around_obstacles(stretch, held, side))
}

// The stretch has to go around several numbers on one side of the road, but not those between them.
pub fn is_held_on_one_side(stretch: Stretch, held: [Range]) -> Bool {
  obstacles(stretch, held, :both).any(range => {
    range.low < range.high and not held.any(other => other.has(range.low + 1))
  })
}
