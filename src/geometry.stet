// Positions and polygons. Coordinates are whole numbers, so whether a position is on an edge has an
// exact answer, and two areas that share the edge can't disagree about it.
import ./holes { hole_has_point_in_outline }

// In ten-millionths of a degree, which is about a centimeter.
pub type Latitude = Int where -900_000_000 <= it <= 900_000_000
pub type Longitude = Int where -1_800_000_000 <= it <= 1_800_000_000

type Degrees = Decimal(7)

pub data Position { latitude: Latitude, longitude: Longitude }

// Rounds to the nearest unit. Returns none if there is no such place on Earth.
pub fn Position.from_degrees(latitude: F64, longitude: F64) -> Position? {
  Position {
    latitude: try Latitude.of(try to_units(latitude)),
    longitude: try Longitude.of(try to_units(longitude)),
  }
}

fn to_units(degrees: F64) -> Int? { (degrees * 1e7).round().to_int() }

// A position on the 180th meridian can also be written with the opposite longitude.
pub fn Position.other_spelling(self) -> Position? {
  if @longitude.abs() != 1_800_000_000 { return none }
  Position { latitude: @latitude, longitude: -@longitude }
}

pub fn Position.describe(self) -> Text {
  latitude = Degrees.units(@latitude).text().without_trailing_zeros()
  longitude = Degrees.units(@longitude).text().without_trailing_zeros()
  "latitude {latitude}, longitude {longitude}"
}

pub type Placement = inside | on_boundary | outside

// How a straight edge meets a position, or the ray that runs due east from it.
pub type Contact = touches | crosses_ray | misses

// The position is in line with the two ends, and between them.
pub spec fn is_on_edge(a: Position, b: Position, position: Position) -> Bool {
  (b.longitude - a.longitude) * (position.latitude - a.latitude)
      == (b.latitude - a.latitude) * (position.longitude - a.longitude)
    and min(a.latitude, b.latitude) <= position.latitude <= max(a.latitude, b.latitude)
    and min(a.longitude, b.longitude) <= position.longitude <= max(a.longitude, b.longitude)
}

pub fn contact(start: Position, end: Position, position: Position) -> Contact {
  claim (result is :touches) == is_on_edge(start, end, position)

  // The ray crosses no edge that is wholly west of it, and each one to the east that spans it.
  claim if position.longitude > max(start.longitude, end.longitude) { result is :misses }
  claim if position.longitude < min(start.longitude, end.longitude) {
    (result is :crosses_ray)
      == ((start.latitude <= position.latitude) != (end.latitude <= position.latitude))
  }

  (south, north) = if start.latitude <= end.latitude { (start, end) } else { (end, start) }
  if not south.latitude <= position.latitude <= north.latitude { return :misses }

  // This compares the edge's longitude at this latitude with the position's, without dividing.
  edge_east = (north.longitude - south.longitude) * (position.latitude - south.latitude)
  position_east = (position.longitude - south.longitude) * (north.latitude - south.latitude)
  if edge_east == position_east and is_between(position.longitude, start.longitude, end.longitude) {
    return :touches
  }

  // An edge's north end doesn't count, so a ray through a corner crosses the boundary only once.
  if position.latitude < north.latitude and position_east < edge_east {
    :crosses_ray
  } else {
    :misses
  }
}

fn is_between(value: Int, a: Int, b: Int) -> Bool { min(a, b) <= value <= max(a, b) }

// Two neighbors may list the edge that they share in opposite directions.
pub proof fn an_edge_is_the_same_from_both_ends(a: Position, b: Position, position: Position) {
  claim contact(a, b, position) == contact(b, a, position)
}

// The corners in order. An edge joins the last to the first.
pub type Ring = List<Position> where it.size >= 3

pub spec fn corner_before(ring: Ring, index: Int) -> Position {
  if 0 < index <= ring.size { ring[index - 1] } else { ring[ring.size - 1] }
}

pub spec fn is_on_ring(ring: Ring, position: Position) -> Bool {
  any index, corner in ring { is_on_edge(corner_before(ring, index), corner, position) }
}

pub fn place_in_ring(ring: Ring, position: Position) -> Placement {
  claim (result is :on_boundary) == is_on_ring(ring, position)

  // So a box around the corners can be used to rule a position out.
  claim if every corner in ring { corner.latitude < position.latitude } { result is :outside }
  claim if every corner in ring { corner.latitude > position.latitude } { result is :outside }
  claim if every corner in ring { corner.longitude < position.longitude } { result is :outside }
  claim if every corner in ring { corner.longitude > position.longitude } { result is :outside }

  var is_inside = false, previous = ring[ring.size - 1]
  for index, corner in ring {
    invariant previous == corner_before(ring, index)
    invariant if every other in ring { other.longitude > position.longitude } {
      is_inside
        == ((previous.latitude <= position.latitude)
          != (ring[ring.size - 1].latitude <= position.latitude))
    }

    match contact(previous, corner, position) {
      :touches => return :on_boundary
      :crosses_ray => is_inside = not is_inside
      :misses => {}
    }

    previous = corner
  }

  if is_inside { :inside } else { :outside }
}

// The smallest box around a ring. It rules out most polygons without a look at their edges.
pub data Bounds { south: Int, north: Int, west: Int, east: Int }

pub fn Bounds.around(ring: Ring) -> Bounds {
  claim every corner in ring { result.has(corner) }

  Position { latitude, longitude } = ring[0]
  var bounds = Bounds { south: latitude, north: latitude, west: longitude, east: longitude }
  for corner in ring {
    bounds.south = min(bounds.south, corner.latitude)
    bounds.north = max(bounds.north, corner.latitude)
    bounds.west = min(bounds.west, corner.longitude)
    bounds.east = max(bounds.east, corner.longitude)
  }

  bounds
}

fn Bounds.has(self, position: Position) -> Bool {
  @south <= position.latitude <= @north and @west <= position.longitude <= @east
}

pub type Polygon { pub readonly outline: Ring, pub readonly holes: List<Ring>, bounds: Bounds }
  claim every corner in @outline { @bounds.has(corner) }
  // A ring that has nothing to do with the outline can't pass for a hole, and be ignored.
  claim every hole in @holes { hole_has_point_in_outline(hole, @outline) }

pub fn Polygon.new(take outline: Ring, take holes: List<Ring> = []) -> Polygon {
  proved require every hole in holes { hole_has_point_in_outline(hole, outline) }
  claim result.outline == old outline and result.holes == old holes

  bounds = Bounds.around(outline)
  Polygon { outline, holes, bounds }
}

pub spec fn Polygon.is_cut_out(self, position: Position) -> Bool {
  any hole in @holes { place_in_ring(hole, position) is :inside }
}

// The edge of a hole is part of the boundary.
pub fn Polygon.place(self, position: Position) -> Placement {
  // What a hole cuts out isn't in the area, whatever edges run through it.
  claim if @is_cut_out(position) { result is :outside }

  // Every hole counts, and the box never changes the answer.
  claim (result is :inside)
    == (place_in_ring(@outline, position) is :inside
      and every hole in @holes { place_in_ring(hole, position) is :outside })
  claim if not @is_cut_out(position) {
    (result is :on_boundary)
      == (is_on_ring(@outline, position)
        or (place_in_ring(@outline, position) is :inside
          and any hole in @holes { is_on_ring(hole, position) }))
  }

  if not @bounds.has(position) { return :outside }
  in_outline = place_in_ring(@outline, position)
  if in_outline is :outside { return :outside }

  in_holes = @holes.map(hole => place_in_ring(hole, position))
  if in_holes.has(:inside) {
    :outside
  } else if in_holes.has(:on_boundary) {
    :on_boundary
  } else {
    in_outline
  }
}
