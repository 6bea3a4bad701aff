// What the county wants for each house number on one street.
import ./routing { Address, HouseNumber }

// `center` is none if the number is disputed: the county's rows for it name different centers.
pub data Point { number: HouseNumber, center: Text? }

// Returns one point for each number, from lowest to highest.
pub fn of(addresses: [Address]) -> List<Point> {
  sorted = addresses.sorted_by(address => address.number)
  sorted.chunks_by(address => address.number).map(rows => {
    is_agreed = rows.all(row => row.center == rows[0].center)
    Point { number: rows[0].number, center: if is_agreed { rows[0].center } else { none } }
  })
}

pub fn between(points: [Point], low: Int, high: Int) -> [Point] {
  rest = points[points.partition_point(point => point.number < low)..]
  rest[..rest.partition_point(point => point.number <= high)]
}
