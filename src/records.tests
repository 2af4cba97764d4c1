import ./decisions { cut_in_west, route_record, row_for }
import ./messages { cut_after, located, wrapped_after }
import ./white_space { Gap, spaced }

test "a record gives a position or an address" {
  expect parse("Latitude: 45.5\r\n\r\nlongitude:-120\r\nmethod: gps\r\n")
    == :position(Position { latitude: 455_000_000, longitude: -1_200_000_000 })
  expect parse("number: 12\nstreet: Mill Road\ntown: Alder")
    == :address(Address("Alder", "Mill Road", "12"))
  expect parse("latitude:\nlongitude:\ntown: Alder") == :address(Address("Alder"))
}

test "a line that is skipped doesn't end the record" {
  expect parse("town: Alder\n{each("", "floor: 2", "number:")}\nstreet: Mill Road")
    == :address(Address("Alder", "Mill Road"))
}

test "a position comes before an address" {
  expect parse("town: Alder\nlatitude: 1\nlongitude: 2") is :position(_)
}

test "a flawed record gives no location" {
  expect parse(each("", "street: Mill Road", "town: ")) fails Flaw.empty
  expect parse("town Alder") fails Flaw.bad_line
  expect parse("town: Alder\nTown: Birch") fails Flaw.repeated_field
  expect parse("{each("latitude", "longitude")}: 1\ntown: Alder") fails Flaw.bad_position
  expect parse(
    "longitude: 1\nlatitude: {each("91", "nan", "inf", "1,5", "45 N", "1e999")}"
  ) fails Flaw.bad_position
}

test "every position reads back exactly" (position: Position) {
  text = position.describe().replace("itude ", "itude: ").replace(", ", "\n")
  expect parse(text) == :position(position)
}

test "a no-break space beside a record's name or value loses nothing" {
  (fields, routed) = each(
    ("street: Mill Road\nnumber:\u{a0}120", "east: 120 Mill Road, Alder is listed by house number"),
    (
      "street: Mill Road\nnumber: \u{3000}#120\u{a0}",
      "east: #120 Mill Road, Alder is listed by house number",
    ),
    ("street\u{a0}: Terminal Way", "airport: Terminal Way, Alder is listed by street"),
    (
      "latitude:\u{a0}45.2\nlongitude: -122.8\u{a0}",
      "west: latitude 45.2, longitude -122.8 is inside its area",
    ),
    (
      "street\u{a0}: Terminal Way\nstreet: Mill Road",
      "east: the part named by reference <loc@caller> gives a field twice; routed by origin trunk-12",
    ),
  )
  expect route_record("town: Alder\n{fields}") == routed
}

// White space for each side of a field's name, and each side of its value.
type Padding = [Gap?; 4]

fn padded_line(name: Str, value: Str?, padding: Padding) -> Text {
  gaps = padding.map(gap => if gap is some(kinds) { spaced(" ", kinds) } else { "" })
  start = "{gaps[0]}{name}{gaps[1]}"
  if value is some(text) { "{start}:{gaps[2]}{text}{gaps[3]}" } else { start }
}

fn padded_record(fields: Str, paddings: [Padding]) -> Text {
  var lines = List<Text>()
  for at, line in fields.lines() {
    (name, value) = line.cut(':')
    lines.push(padded_line(name, value, paddings[at]))
  }

  lines.join("\r\n")
}

test "white space around names and values never changes a call's line" (paddings: [Padding; 3]) {
  for fields in [
    "town:Alder\nstreet:Mill Road\nnumber:120",
    "town:Alder\nstreet:Terminal Way\nnumber:",
    "town:Cedar\n\nfloor:2",
    "town:Alder\ntown:Birch",
    "latitude:45.2\nlongitude:-122.8\ntown:Birch",
    "latitude:45.2\nlongitude:-122.8\ntow",
    "latitude:45.2\nlongitude:-122.8\nlatitude:",
  ] {
    padded = padded_record(fields, paddings)
    expect row_for(located(padded)) == row_for(located(fields))
    expect row_for(cut_after(padded)) == row_for(cut_after(fields))
    expect row_for(wrapped_after(padded)) == row_for(wrapped_after(fields))
  }
}

test "every kind of white space is ignored in every place" {
  space = each(white_space.every_kind.char_list())
  fields = "_town_:_Alder_\r\n_\r\n_street_:_Mill Road_\r\n_number_:_120_"
  expect route_record(fields.replace("_", "{space}"))
    == "east: 120 Mill Road, Alder is listed by house number"

  cut = "_latitude_:_45.2_\r\n_longitude_:_-122.8_\r\n_latitude_:_\r\n_tow_"
  expect row_for(cut_after(cut.replace("_", "{space}"))).line() == cut_in_west
}
