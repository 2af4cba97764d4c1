fn at(east: Longitude, north: Latitude) -> Position {
  Position { latitude: north, longitude: east }
}

fn square(low: Latitude, high: Latitude) -> Ring {
  [at(low, low), at(high, low), at(high, high), at(low, high)]
}

test "degrees are rounded to seven places, and have to be on Earth" {
  expect Position.from_degrees(45.1234567, -122.00000016) == at(-1_220_000_002, 451_234_567)
  expect Position.from_degrees(-90.0, 180.0) == at(1_800_000_000, -900_000_000)
  expect Position.from_degrees(90.0000001, 0.0) is none
  expect Position.from_degrees(0.0, -180.0000001) is none
  expect Position.from_degrees(1e300, 0.0) is none
}

test "a position is described in degrees" {
  expect at(-5_000_000, 400_000_000).describe() == "latitude 40, longitude -0.5"
}

test "a hole is outside, and its edge is boundary" {
  polygon = Polygon(square(0, 10), [square(4, 6)])
  expect polygon.place(at(2, 4)) == :inside
  expect polygon.place(at(5, 5)) == :outside
  expect polygon.place(at(4, 5)) == :on_boundary
  expect polygon.place(at(10, 10)) == :on_boundary
  expect polygon.place(at(11, 5)) == :outside
}

test "every hole counts" {
  polygon = Polygon(square(0, 10), [square(1, 3), square(4, 6), square(7, 9)])
  middle = each(2, 5, 8)
  expect polygon.place(at(middle, middle)) == :outside
  expect polygon.place(at(middle + 1, middle)) == :on_boundary
  expect polygon.place(at(2, 8)) == :inside
}

test "a diagonal across the whole Earth is exact" {
  west = -1_800_000_000
  south = -900_000_000
  polygon = Polygon([at(west, south), at(-west, south), at(-west, -south)])
  expect polygon.place(at(2, 1)) == :on_boundary
  expect polygon.place(at(3, 1)) == :inside
  expect polygon.place(at(1, 1)) == :outside
  expect polygon.place(at(west, -south)) == :outside
}

// On a small grid, rays often run through corners and along edges.
type Small = Int where 0 <= it <= 6

fn turn(a: Position, b: Position, c: Position) -> Int {
  (b.longitude - a.longitude) * (c.latitude - a.latitude)
    - (b.latitude - a.latitude) * (c.longitude - a.longitude)
}

// Works another way: it steps along each edge's grid points to find the boundary, and otherwise
// counts the edges that cross a slanted line, which passes through no other point of the grid.
fn model(ring: Ring, position: Position) -> Placement {
  far = at(position.longitude + 1000, position.latitude + 1001)
  var crossings = 0
  for index, a in ring {
    b = ring[(index + 1) % ring.size]
    (east, north) = (b.longitude - a.longitude, b.latitude - a.latitude)
    steps = max(east.abs().gcd(north.abs()), 1)
    for step in 0..=steps {
      on_edge = at(a.longitude + east * step / steps, a.latitude + north * step / steps)
      if on_edge == position { return :on_boundary }
    }

    if turn(a, b, position) * turn(a, b, far) < 0
        and turn(position, far, a) * turn(position, far, b) < 0 {
      crossings += 1
    }
  }

  if crossings % 2 == 1 { :inside } else { :outside }
}

test "any ring matches a model" (first: [(Small, Small); 3], more: List<(Small, Small)>) {
  ring: Ring = (first + more).map(((east, north)) => at(east, north))
  polygon = Polygon(ring)
  for east in -1..=7 {
    for north in -1..=7 {
      expect polygon.place(at(east, north)) == model(ring, at(east, north))
    }
  }
}

test "nothing falls between two neighbors" (border: [Small; 3]) {
  line: List<Position> = [at(border[0], 0), at(border[1], 3), at(border[2], 6)]
  west = Polygon([at(-1, 6), at(-1, 0)] + line)
  east = Polygon([at(7, 0), at(7, 6)] + line.reversed())
  for x in 0..=6 {
    for y in 1..=5 {
      expect (west.place(at(x, y)), east.place(at(x, y))) is (:inside, :outside)
        | (:outside, :inside)
        | (:on_boundary, :on_boundary)
    }
  }
}
