// One street as drafting sees it: what the table has there, and what the county wants.
import ./routing { Address, HouseNumber, Range, Side }

// A house number that the county lists, and the center that it gives that number. `center` is none
// if the number is disputed: the county's rows for it name different centers.
pub data Point { number: HouseNumber, center: Text? }

pub type Street { pub readonly ranges: [Range], pub readonly points: List<Point> }
  claim are_in_order(@points)

// The ranges and the addresses are all of one street's.
pub fn Street.new(ranges: [Range], addresses: [Address]) -> Street {
  from ranges

  Street { ranges, points: points_of(addresses) }
}

pub spec fn are_in_order(points: [Point]) -> Bool {
  every j in 0..points.size {
    every i in 0..j { points[i].number <= points[j].number }
  }
}

// Returns one point for each number, from lowest to highest.
fn points_of(addresses: [Address]) -> List<Point> {
  claim are_in_order(result)
  claim every point in result {
    if point.center is none {
      any a in addresses {
        any b in addresses {
          a.number == point.number and b.number == point.number and a.center != b.center
        }
      }
    }
  }

  sorted = addresses.sorted_by(address => address.number)
  proof runs_are_in_order(sorted)
  sorted.chunks_by(address => address.number).map(rows => {
    is_agreed = rows.all(row => row.center == rows[0].center)
    Point { number: rows[0].number, center: if is_agreed { rows[0].center } else { none } }
  })
}

pub fn points_between(points: [Point], low: Int, high: Int) -> [Point] {
  claim if are_in_order(points) {
    every point in result { low <= point.number <= high and points.has(point) }
  }

  rest = points[points.partition_point(point => point.number < low)..]
  rest[..rest.partition_point(point => point.number <= high)]
}

// Both are on `side`, and no other point there comes between them.
pub spec fn are_neighbors(a: Point, b: Point, side: Side, points: [Point]) -> Bool {
  side.has(a.number) and side.has(b.number) and every point in points {
    not (side.has(point.number) and a.number < point.number < b.number)
  }
}

pub fn Street.points_on(self, side: Side, low: Int, high: Int) -> List<Point> {
  claim are_in_order(result) and every point in result { @points.has(point) }
  claim every at in 1..result.size { are_neighbors(result[at - 1], result[at], side, @points) }

  points_between(@points, low, high).filter(point => side.has(point.number))
}

proof fn runs_are_in_order(sorted: [Address]) {
  require every j in 0..sorted.size {
    every i in 0..j { sorted[i].number <= sorted[j].number }
  }

  decreases sorted.size

  spec runs = sorted.chunks_by(address => address.number)
  claim every run in runs { sorted[0].number <= run[0].number }
  claim every j in 0..runs.size {
    every i in 0..j { runs[i][0].number <= runs[j][0].number }
  }

  if runs.first() is some(first) { runs_are_in_order(sorted[first.size..]) }
}
