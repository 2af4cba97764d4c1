import ./addresses { Address, Block }
import ./decisions { route_record }
import ./geometry { Ring }
import ./sample_tables { example_json, named, rectangle, table_json }
import ./tables

fn at(east: Int, north: Int) -> Position { Position { latitude: north, longitude: east } }

// A square with sides of 10, whose south-west corner is given.
fn square(name: Str, west: Int, south: Int) -> AnsweringPoint {
  (east, north) = (west + 10, south + 10)
  polygon = Polygon([at(west, south), at(east, south), at(east, north), at(west, north)])
  AnsweringPoint { name, polygons: [polygon], addresses: AddressSet() }
}

fn names(points: [AnsweringPoint], location: Location) -> Text {
  choice = choose(points, location) else return "nobody"
  ([choice.winner] + choice.tied).map(candidate => candidate.name).join(" ")
}

test "shared edges and corners go the same way in every order" {
  var points: List<AnsweringPoint> = [
    square("d", 0, 0),
    square("b", 10, 0),
    square("c", 0, 10),
    square("a", 10, 10),
  ]
  for index in 0..3 { points.swap(index, each(index..4)) }

  expect names(points, :position(at(9, 5))) == "d"
  expect names(points, :position(at(0, 5))) == "d"
  expect names(points, :position(at(10, 5))) == "b d"
  expect names(points, :position(at(5, 10))) == "c d"
  expect names(points, :position(at(10, 10))) == "a b c d"
  expect names(points, :position(at(21, 5))) == "nobody"
}

test "an area may have several polygons" {
  var point = square("a", 0, 0)
  point.polygons.append(square("a", 10, 5).polygons)
  point.polygons.append(square("a", 5, 0).polygons)
  expect point.fit(:position(at(19, 14))) == :inside
  expect point.fit(:position(at(10, 2))) == :inside
  expect point.fit(:position(at(0, 2))) == :on_boundary
}

test "the narrowest entry wins an address, whatever its name" {
  var town = square("a", 0, 0), street = square("b", 0, 0), block = square("c", 0, 0)
  town.addresses.add_town("Alder")
  street.addresses.add_street("Alder", "Mill Road")
  block.addresses.add_block("Alder", "Mill Road", Block { first: 1, last: 9 })
  points = [town, street, block]

  expect names(points, :address(Address("Alder", "Mill Road", "9"))) == "c"
  expect names(points, :address(Address("Alder", "Mill Road", "10"))) == "b"
  expect names(points, :address(Address("Alder", "High Street", "9"))) == "a"
  expect names(points, :address(Address("Birch", "Mill Road", "9"))) == "nobody"
}

test "an edge that runs through a hole takes no calls there" {
  enclave: Ring = [at(8, 4), at(12, 4), at(12, 6), at(8, 6)]
  port = AnsweringPoint { name: "port", polygons: [Polygon(enclave)], addresses: AddressSet() }

  // The port straddles the border of two areas, and is cut out of both.
  var west = square("west", 0, 0), east = square("east", 10, 0)
  west.polygons = [Polygon(west.polygons[0].outline, [enclave])]
  east.polygons = [Polygon(east.polygons[0].outline, [enclave])]
  expect names([west, east, port], :position(at(10, 5))) == "port"

  // The edge of another hole runs through it.
  east.polygons = [Polygon(east.polygons[0].outline, [[at(11, 1), at(15, 1), at(11, 9)], enclave])]
  expect names([east, port], :position(at(11, 5))) == "port"
}

test "a boundary on the 180th meridian goes one way, however it's written" {
  points = [square("a", 1_799_999_990, 0), square("b", -1_800_000_000, 5)]
  meridian = each(1_800_000_000, -1_800_000_000)
  expect names(points, :position(at(meridian, 7))) == "a b"
  expect names(points, :position(at(meridian, 2))) == "a"
  expect names(points, :position(at(meridian, 12))) == "b"
  expect names(points, :position(at(meridian, 16))) == "nobody"
  expect names(points, :position(at(-1_799_999_999, 7))) == "b"
}

test "a position is rounded before it's placed in a hole, on its edge or on a border" {
  tie = "is on the boundary shared with west, and the first name wins"
  (longitude, routed) = each(
    ("-122.5", "airport: latitude 45.5, longitude -122.5 is inside its area"),
    ("-122.6", "airport: latitude 45.5, longitude -122.6 {tie}"),
    ("-122.00000004", "east: latitude 45.5, longitude -122 {tie}"),
    ("-122.00000006", "west: latitude 45.5, longitude -122.0000001 is inside its area"),
  )
  expect route_record("latitude: 45.5\nlongitude: {longitude}") == routed
}

test "a capital sorts first, on either side of the 180th meridian" {
  routes = tables.parse(table_json("isles", [
    "{named("isles")}, {rectangle(179, 0, 180, 1)}",
    "{named("Reef")}, {rectangle(-180, 0, -179, 1)}",
  ]))
  longitude = each(180, -180)
  expect route_record("latitude: 0.5\nlongitude: {longitude}", routes)
    == "Reef: latitude 0.5, longitude {longitude} is on the boundary shared with isles, "
      + "and the first name wins"
}

test "two ranges of house numbers tie, however narrow one is" {
  one_house = `{"town": "Alder", "street": "Mill Road", "numbers": [120, 120]}`
  routes =
    tables.parse(example_json.replace(`{"town": "Alder"}`, `{"town": "Alder"}, ` + one_house))
  expect route_record("town: Alder\nstreet: Mill Road\nnumber: 120", routes)
    == "east: 120 Mill Road, Alder is in an overlap with west, and the first name wins"
}
