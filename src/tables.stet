// Reads the routing table, and refuses one that is ambiguous or misspelled.
import json
import unicode
import ./addresses { AddressSet, Block }
import ./areas { AnsweringPoint }
import ./geometry { Polygon, Position, Ring }
import ./holes { hole_reaches_outline }

pub type RoutingTable {
  pub readonly points: List<AnsweringPoint>,
  pub readonly origins: Map<Text, Text>,  // the name of each origin's answering point
  pub readonly default_point: Text,
  pub readonly former_names: Map<Text, Text>,  // by present name, for those that have a `formerly`
}
  // A call that falls back has somewhere to go.
  claim has_point(@points, @default_point)
  claim every _, name in @origins { has_point(@points, name) }
  // A name in the report is the table's own, and means just one answering point.
  claim every point in @points { is_printable(point.name) }
  claim every i in 0..@points.size {
    every j in 0..i { @points[i].name != @points[j].name }
  }
  // So does a former name, and it's nobody's name now.
  claim has_no_repeats(@former_names)
  claim every _, former in @former_names { not has_point(@points, former) }

spec fn has_no_repeats(former_names: Map<Text, Text>) -> Bool {
  every name, former in former_names {
    every other, its_former in former_names { other == name or its_former != former }
  }
}

pub spec fn has_point(points: [AnsweringPoint], name: Text) -> Bool {
  any point in points { point.name == name }
}

pub spec fn is_printable(text: Str) -> Bool {
  not text.chars.remaining().any(c => c.is_unsafe_to_print())
}

pub fn parse(source: [u8]) -> RoutingTable {
  document = json.parse(source)
  document.deny_unknown_names(["default", "answering_points"])

  var points = List<AnsweringPoint>(), names = Set<Text>(), origins = Map<Text, Text>()
  for node in document.at("answering_points").items() {
    invariant every name in names { has_point(points, name) }
    invariant every earlier in points { names.has(earlier.name) and is_printable(earlier.name) }
    invariant every _, name in origins { names.has(name) }
    invariant every i in 0..points.size {
      every j in 0..i { points[i].name != points[j].name }
    }

    point = read_point(node)
    if not names.add(point.name) { fail node.at("name").error("is already in use") }
    for origin_node in optional_items(node.at("origins")) {
      origin = read_identifier(origin_node)
      if origins.has(origin) { fail origin_node.error("is already listed") }
      origins[origin] = point.name
    }

    points.push(point)
  }

  default_point = document.at("default").text()
  if not names.has(default_point) {
    fail document.at("default").error("isn't an answering point")
  }

  former_names = read_former_names(document.at("answering_points"), names)
  RoutingTable { points, origins, default_point, former_names }
}

// This waits for all the names, since a `formerly` may clash with one further down.
fn read_former_names(points: json.Node, names: Set<Text>) -> Map<Text, Text> {
  claim if succeeds {
    has_no_repeats(result) and every _, former in result { not names.has(former) }
  }

  var former_names = Map<Text, Text>(), in_use = copy names
  for point in points.items() {
    invariant every name in names { in_use.has(name) }
    invariant every _, former in former_names { in_use.has(former) and not names.has(former) }

    node = point.at("formerly")
    if not node.has_value() { continue }
    former = read_identifier(node)
    if not in_use.add(former) { fail node.error("is already in use") }
    former_names[point.at("name").text()] = former
  }

  former_names
}

fn read_point(node: json.Node) -> AnsweringPoint {
  node.deny_unknown_names(["name", "formerly", "origins", "polygons", "addresses"])
  name = read_identifier(node.at("name"))
  polygons = node.at("polygons").opt_list(f: read_polygon) else []
  var addresses = AddressSet()
  for entry in optional_items(node.at("addresses")) { add_address_entry(edit addresses, entry) }
  AnsweringPoint { name, polygons, addresses }
}

fn optional_items(node: json.Node) -> json.Items {
  if node.has_value() { node.items() } else { json.no_items }
}

// The name of an answering point or an origin, which is compared and printed exactly.
fn read_identifier(node: json.Node) -> Text {
  claim if succeeds { is_printable(result) }

  text = node.text(min: 1)
  if text != text.trim() or text.char_list().any(c => c.is_unsafe_to_print()) {
    fail node.error("has a control character, or a space at either end")
  }

  text
}

// As in GeoJSON, the first ring is the outline and the others are holes.
fn read_polygon(node: json.Node) -> Polygon {
  var rings = node.list(f: read_ring)
  if rings.is_empty() { fail node.error("needs an outline") }
  outline = rings.remove(0)
  for index, hole in rings {
    if not hole_reaches_outline(hole, outline) {
      fail node.item(index + 1)
        .error("is a hole that lies outside its outline, which is the polygon's first ring")
    }
  }

  Polygon(outline, rings)
}

fn read_ring(node: json.Node) -> Ring {
  corners = node.list(f: read_corner)
  if Set.of(corners).size < 3 { fail node.error("needs at least three different corners") }
  corners
}

fn read_corner(node: json.Node) -> Position {
  [longitude, latitude] =
    node.list(f: number => number.float()) else fail node.error("must be [longitude, latitude]")
  Position.from_degrees(latitude, longitude)
    else fail node.error("must be a longitude from -180 to 180, then a latitude from -90 to 90")
}

fn add_address_entry(edit addresses: AddressSet, node: json.Node) {
  node.deny_unknown_names(["town", "street", "numbers"])
  town = read_place_name(node.at("town"))
  if node.at("numbers").has_value() {
    addresses.add_block(town, read_place_name(node.at("street")), read_block(node.at("numbers")))
  } else if node.at("street").has_value() {
    addresses.add_street(town, read_place_name(node.at("street")))
  } else {
    addresses.add_town(town)
  }
}

fn read_place_name(node: json.Node) -> Text {
  name = node.text()
  if unicode.name_key(name).is_empty() { fail node.error("can't be blank") }
  name
}

fn read_block(node: json.Node) -> Block {
  [first, last] =
    node.list(f: number => number.int(min: 0)) else fail node.error("must be [first, last]")
  if first > last { fail node.error("must have the lower number first") }
  Block { first, last }
}
