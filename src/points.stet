// What the county wants for each house number on one street.
import ./routing { Address, HouseNumber, Side }

// `center` is none if the number is disputed: the county's rows for it name different centers.
pub data Point { number: HouseNumber, center: Text? }

pub spec fn are_in_order(points: [Point]) -> Bool {
  every j in 0..points.size {
    every i in 0..j { points[i].number <= points[j].number }
  }
}

// Returns one point for each number, from lowest to highest.
pub fn of(addresses: [Address]) -> List<Point> {
  claim are_in_order(result)
  claim every point in result {
    if point.center is none {
      any a in addresses {
        any b in addresses {
          a.number == point.number and b.number == point.number and a.center != b.center
        }
      }
    }
  }

  sorted = addresses.sorted_by(address => address.number)
  proof runs_are_in_order(sorted)
  sorted.chunks_by(address => address.number).map(rows => {
    is_agreed = rows.all(row => row.center == rows[0].center)
    Point { number: rows[0].number, center: if is_agreed { rows[0].center } else { none } }
  })
}

pub fn between(points: [Point], low: Int, high: Int) -> [Point] {
  claim if are_in_order(points) {
    every point in result { low <= point.number <= high and points.has(point) }
  }

  rest = points[points.partition_point(point => point.number < low)..]
  rest[..rest.partition_point(point => point.number <= high)]
}

// Both are on `side`, and no other point there comes between them.
pub spec fn are_neighbors(a: Point, b: Point, side: Side, points: [Point]) -> Bool {
  side.has(a.number) and side.has(b.number) and every point in points {
    not (side.has(point.number) and a.number < point.number < b.number)
  }
}

pub fn on_side(points: [Point], low: Int, high: Int, side: Side) -> List<Point> {
  proved require are_in_order(points)
  claim are_in_order(result) and every point in result { points.has(point) }
  claim every at in 1..result.size { are_neighbors(result[at - 1], result[at], side, points) }

  between(points, low, high).filter(point => side.has(point.number))
}

proof fn runs_are_in_order(sorted: [Address]) {
  require every j in 0..sorted.size {
    every i in 0..j { sorted[i].number <= sorted[j].number }
  }

  decreases sorted.size

  spec runs = sorted.chunks_by(address => address.number)
  claim every run in runs { sorted[0].number <= run[0].number }
  claim every j in 0..runs.size {
    every i in 0..j { runs[i][0].number <= runs[j][0].number }
  }

  if runs.first() is some(first) { runs_are_in_order(sorted[first.size..]) }
}
