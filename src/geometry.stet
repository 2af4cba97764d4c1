// Positions and polygons. Coordinates are whole numbers, so whether a position is on an edge has an
// exact answer, and two areas that share the edge can't disagree about it.

// In ten-millionths of a degree, which is about a centimeter.
pub type Latitude = Int where -900_000_000 <= it <= 900_000_000
pub type Longitude = Int where -1_800_000_000 <= it <= 1_800_000_000

type Degrees = Decimal(7)

pub data Position { latitude: Latitude, longitude: Longitude }

// Rounds to the nearest unit. Returns none if there is no such place on Earth.
pub fn Position.from_degrees(latitude: F64, longitude: F64) -> Position? {
  Position {
    latitude: try Latitude.of(try to_units(latitude)),
    longitude: try Longitude.of(try to_units(longitude)),
  }
}

fn to_units(degrees: F64) -> Int? { (degrees * 1e7).round().to_int() }

pub fn Position.describe(self) -> Text {
  latitude = Degrees.units(@latitude).text().without_trailing_zeros()
  longitude = Degrees.units(@longitude).text().without_trailing_zeros()
  "latitude {latitude}, longitude {longitude}"
}

pub type Placement = inside | on_boundary | outside

// How a straight edge meets a position, or the ray that runs due east from it.
type Contact = touches | crosses_ray | misses

fn contact(start: Position, end: Position, position: Position) -> Contact {
  (south, north) = if start.latitude <= end.latitude { (start, end) } else { (end, start) }
  if not south.latitude <= position.latitude <= north.latitude { return :misses }

  // This compares the edge's longitude at this latitude with the position's, without dividing.
  edge_east = (north.longitude - south.longitude) * (position.latitude - south.latitude)
  position_east = (position.longitude - south.longitude) * (north.latitude - south.latitude)
  if edge_east == position_east and is_between(position.longitude, start.longitude, end.longitude) {
    return :touches
  }

  // An edge's north end doesn't count, so a ray through a corner crosses the boundary only once.
  if position.latitude < north.latitude and position_east < edge_east {
    :crosses_ray
  } else {
    :misses
  }
}

fn is_between(value: Int, a: Int, b: Int) -> Bool { min(a, b) <= value <= max(a, b) }

// Two neighbors may list the edge that they share in opposite directions.
pub proof fn an_edge_is_the_same_from_both_ends(a: Position, b: Position, position: Position) {
  claim contact(a, b, position) == contact(b, a, position)
}

// The corners in order. An edge joins the last to the first.
pub type Ring = List<Position> where it.size >= 3

fn place_in_ring(ring: Ring, position: Position) -> Placement {
  var is_inside = false, previous = ring[ring.size - 1]
  for corner in ring {
    match contact(previous, corner, position) {
      :touches => return :on_boundary
      :crosses_ray => is_inside = not is_inside
      :misses => {}
    }

    previous = corner
  }

  if is_inside { :inside } else { :outside }
}

// The smallest box around a ring. It rules out most polygons without a look at their edges.
type Bounds { south: Int, north: Int, west: Int, east: Int }

fn Bounds.around(ring: Ring) -> Bounds {
  Position { latitude, longitude } = ring[0]
  var bounds = Bounds { south: latitude, north: latitude, west: longitude, east: longitude }
  for corner in ring {
    bounds.south = min(bounds.south, corner.latitude)
    bounds.north = max(bounds.north, corner.latitude)
    bounds.west = min(bounds.west, corner.longitude)
    bounds.east = max(bounds.east, corner.longitude)
  }

  bounds
}

fn Bounds.has(self, position: Position) -> Bool {
  @south <= position.latitude <= @north and @west <= position.longitude <= @east
}

pub type Polygon { outline: Ring, holes: List<Ring>, bounds: Bounds }

pub fn Polygon.new(take outline: Ring, take holes: List<Ring> = []) -> Polygon {
  bounds = Bounds.around(outline)
  Polygon { outline, holes, bounds }
}

// The edge of a hole is part of the boundary.
pub fn Polygon.place(self, position: Position) -> Placement {
  if not @bounds.has(position) { return :outside }
  in_outline = place_in_ring(@outline, position)
  if in_outline is not :inside { return in_outline }

  in_holes = @holes.map(hole => place_in_ring(hole, position))
  if in_holes.has(:on_boundary) {
    :on_boundary
  } else if in_holes.has(:inside) {
    :outside
  } else {
    :inside
  }
}
