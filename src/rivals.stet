// Ranges are rivals if they claim the same point. Each group of them is redrawn in one edit, so
// that no edit relies on another being accepted.
import ./routing { Range }
import ./streets { Street }

// A range with no rival is a group by itself. A disputed point joins no groups, since no edit
// settles it.
pub fn groups(street: Street) -> List<List<Range>> {
  claim every group in result {
    every row in group { street.ranges.has(row) }
  }

  var labels = List.filled_by(street.ranges.size, at => at)
  for point in street.points {
    if point.center is none { continue }
    var first_label: Int? = none
    for at, range in street.ranges {
      if not range.has(point.number) { continue }
      label = labels[at]
      kept = first_label else label
      first_label = kept
      if label != kept {
        labels = labels.map(other => if other == label { kept } else { other })
      }
    }
  }

  var by_label = Map<Int, List<Range>>()
  for at, range in street.ranges { by_label.get_or_insert(labels[at], []).push(range) }
  by_label.values()
}
