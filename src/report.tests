import json
import extra/mime
import ./areas { Candidate, Fit }
import ./bodies { Condition }
import ./decisions { cut_in_west, route_record, row_for }
import ./defects { Defect }
import ./geometry { Position }
import ./messages {
  alder_message, alder_record, cut_after, in_west, invite, located, multipart, record, session,
  wrapped_after,
}
import ./sample_tables { example_json, table_json }
import ./tables

test "a location's reason says how the area contains it" {
  (fields, reason) = each(
    (
      "latitude: 45.2\nlongitude: -123",
      "latitude 45.2, longitude -123 is on the boundary of its area",
    ),
    ("latitude: 45.5\nlongitude: -122.5", "latitude 45.5, longitude -122.5 is inside its area"),
    ("town: alder", "alder is listed by town"),
    ("town: Alder\nstreet: Terminal Way", "Terminal Way, Alder is listed by street"),
    (
      "town: Alder\nstreet: Mill Road\nnumber: 100",
      "100 Mill Road, Alder is listed by house number",
    ),
  )
  expect row_for(located(fields)).reason == reason
}

// In each of these, west overlaps east.
const wider_west =
  tables.parse(example_json.replace("[-122, 45], [-122, 46]", "[-121.9, 45], [-121.9, 46]"))

const two_alders = tables.parse(example_json.replace("Birch", "Alder"))

test "a shared boundary is told from an overlap" {
  message = located("latitude: 45.2\nlongitude: -122")
  expect row_for(message).reason
    == "latitude 45.2, longitude -122 is on the boundary shared with west, and the first name wins"

  expect row_for(message, wider_west).reason
    == "latitude 45.2, longitude -122 is in an overlap with west, and the first name wins"
  expect row_for(alder_message, two_alders).reason
    == "Alder is in an overlap with west, and the first name wins"
}

test "a row is marked as an overlap by its areas, and not by a caller's words" {
  on_boundary = located("latitude: 45.2\nlongitude: -122")
  expect row_for(on_boundary, wider_west).is_in_overlap
  expect row_for(alder_message, two_alders).is_in_overlap
  expect not row_for(on_boundary).is_in_overlap
  expect not row_for(located("town: Alder\nstreet: Terminal Way"), two_alders).is_in_overlap
  expect not row_for(located("town: Alder\nstreet: it is in an overlap with east")).is_in_overlap
}

test "a boundary is only called shared if the position is on every area's boundary" {
  location: Location = :position(Position { latitude: 0, longitude: 0 })
  (a, b, c) = each(
    (Fit.inside, Fit.on_boundary, Fit.on_boundary),
    (Fit.on_boundary, Fit.inside, Fit.on_boundary),
  )
  tied: List<Candidate> = [Candidate { name: "b", fit: b }, Candidate { name: "c", fit: c }]
  expect explain_choice(location, Choice { winner: Candidate { name: "a", fit: a }, tied })
    == "latitude 0, longitude 0 is in an overlap with b, c, and the first name wins"
}

test "a fallback's reason gives the cause and the origin" {
  (message, cause) = each(
    (invite([session]), "reference <loc@caller> names no body part"),
    (
      invite([alder_record, alder_record, alder_record]),
      "reference <loc@caller> names 3 body parts",
    ),
    (invite([alder_record]).replace("cid:", "https:"), "the Geolocation header names no body part"),
    (invite([alder_record]).replace("Geolocation", "Subject"), "there is no location reference"),
    (located("town: Cedar"), "Cedar is in no area"),
    (
      located("oops"),
      "the part named by reference <loc@caller> has a line that isn't a name and a value",
    ),
  )
  expect row_for(message).line() == "f\tc1\teast\torigin\t{cause}; routed by origin trunk-12"
  expect row_for(message.replace("trunk-12", "x")).line()
    == "f\tc1\tregional\tdefault\t{cause}; origin x isn't in the table"
}

test "oddities in the capture are added to the reason" {
  message = alder_message
  expect row_for(message.replace("<cid:loc@caller>", "<cid:loc@caller>, <cid:b>")).reason
    == "Alder is listed by town; there are several references, and only the first cid: counts"
  expect row_for(message.replace("Content-Type: application/sdp", "oops")).reason
    == "reference <loc@caller> may name more than one body part; routed by origin trunk-12; "
      + "the message is malformed: {mime.RecoverableError.stray_line}"
  expect row_for("").line()
    == "f\t-\tregional\tdefault\tthere is no location reference; the call has no origin; "
      + "the first line isn't an INVITE; the message was cut short"
}

test "a caller can't forge a line or a column" {
  message = invite([]).replace("cid:loc", "cid:%0A%09%1B").replace("c1", "c\t1")
  expect row_for(message)
    .line()
    .starts_with("f\tc�1\teast\torigin\treference <���@caller> names no")
}

test "a damaged message still gets a line" (damage: List<(u16, u8?)>) {
  var message = located("latitude: 45.2\r\nlongitude: -122").into_bytes()
  for (position, new_byte) in damage {
    if message.is_empty() { break }
    at = Int(position) % message.size
    if new_byte is some(byte) { message[at] = byte } else { message.truncate(at) }
  }

  expect row_for(message).line().split('\t').get(2)
    is some("west" | "east" | "airport" | "regional")
}

test "a line that only begins with the boundary can't hide a part" {
  west = record("loc@caller", in_west)
  east = record("loc@caller", "latitude: 45.5\r\nlongitude: -121.5")
  several = "may name more than one body part"
  (message, cause) = each(
    (invite([west, "{session}--outer x\r\n{east}"]), several),
    (invite([west]).replace("--outer\r\n", "--outer x\r\n{east}--outer\r\n"), several),
    (invite([west]) + "--outerx\r\n{east}", several),
    (invite(["{session}--outer x\r\n{west}"]), "names no body part"),
    (invite([multipart("in", [west, "{session}--in x\r\n{east}"])]), several),
  )
  expect row_for(message).line()
    == "f\tc1\teast\torigin\treference <loc@caller> {cause}; routed by origin trunk-12; "
      + "the message is malformed: a line begins with a boundary but isn't one"
}

test "a real boundary, a cut one or a mention of one hides nothing" {
  west = record("loc@caller", in_west)
  (message, warning) = each(
    (invite([multipart("outer2", [west])]), ""),
    (invite([west]).replace("--outer\r", "--outer  \r").replace("--outer--", "--outer-- "), ""),
    (invite([west, session]).trim_suffix("-\r\n"), "; the message was cut short"),
    (invite([west, "{session}--oute\r\ns=see --outer x"]), ""),
  )
  expect row_for(message).line()
    == "f\tc1\twest\tlocation\tlatitude 45.2, longitude -122.8 is inside its area{warning}"
}

test "a run of white space in a town or a street counts as one space" {
  expect route_record("town: Alder\nstreet: Terminal  Way")
    == "airport: Terminal  Way, Alder is listed by street"
  expect route_record("town: Alder\nstreet: mill\u{a0} road\nnumber: 120")
    == "east: 120 mill\u{a0} road, Alder is listed by house number"
  expect route_record("town: Fern Hill", tables.parse(example_json.replace("Birch", "Fern  Hill")))
    == "east: Fern Hill is listed by town"

  street = each("MillRoad", "Mill Rd")
  expect route_record("town: Alder\nstreet: {street}\nnumber: 120")
    == "west: 120 {street}, Alder is listed by town"
}

// Unicode's white space, but for the line feed, which would end a record's line.
const white_space = " \t\u{b}\u{c}\r\u{85}\u{a0}\u{1680}\u{2000}\u{2001}\u{2002}\u{2003}\u{2004}"
  + "\u{2005}\u{2006}\u{2007}\u{2008}\u{2009}\u{200a}\u{2028}\u{2029}\u{202f}\u{205f}\u{3000}"

type Gap = List<u8> where 1 <= it.size <= 3

fn spaced(name: Str, gap: Gap) -> Text {
  kinds = white_space.char_list()
  name.replace(" ", gap.map(choice => "{kinds[Int(choice) % kinds.size]}").join(""))
}

test "white space never moves a call, in its record or in the table" (gaps: [Gap; 4]) {
  town = `"town": ` + json.encode(spaced("Fern Hill", gaps[0]))
  street = `"street": ` + json.encode(spaced("Old Mill Road", gaps[1]))
  routes = tables.parse(table_json("town", [
    `"name": "town", "addresses": [{` + town + "}]",
    `"name": "street", "addresses": [{` + "{town}, {street}}]",
    `"name": "block", "addresses": [{` + "{town}, {street}" + `, "numbers": [1, 9]}]`,
  ]))

  for (street_name, number, point) in [
    ("Old Mill Road", 9, "block"),
    ("Old Mill Road", 10, "street"),
    ("Old MillRoad", 9, "town"),
    ("Ol dMill Road", 9, "town"),
  ] {
    (given_town, given_street) = (spaced("Fern Hill", gaps[2]), spaced(street_name, gaps[3]))
    routed =
      row_for(located("town: {given_town}\nstreet: {given_street}\nnumber: {number}"), routes)
    expect (routed.point, routed.routed_by) == (point, :location)
    expect routed.reason.starts_with("{number} {given_street}, {given_town} is listed")
  }
}

test "a house number may have a # in front, or a comma after its thousands" {
  (number, point, detail) = each(
    ("#120", "east", "house number"),
    ("1,200", "east", "house number"),
    ("# 1,200B", "east", "house number"),
    ("12,14", "airport", "house number"),
    ("12,1400", "airport", "house number"),
    ("100,102", "east", "house number"),
    ("12,140", "west", "town"),
    ("##120", "west", "town"),
  )
  mill_road = `{"town": "Alder", "street": "Mill Road", "numbers": `
  routes = tables.parse(
    example_json
      .replace(`{"town": "Birch"}`, mill_road + "[1000, 1999]}")
      .replace(`"Terminal Way"}`, `"Terminal Way"}, ` + mill_road + "[1, 99]}")
  )
  expect route_record("town: Alder\nstreet: Mill Road\nnumber: {number}", routes)
    == "{point}: {number} Mill Road, Alder is listed by {detail}"
}

test "a no-break space beside a record's name or value loses nothing" {
  (fields, routed) = each(
    ("street: Mill Road\nnumber:\u{a0}120", "east: 120 Mill Road, Alder is listed by house number"),
    (
      "street: Mill Road\nnumber: \u{3000}#120\u{a0}",
      "east: #120 Mill Road, Alder is listed by house number",
    ),
    ("street\u{a0}: Terminal Way", "airport: Terminal Way, Alder is listed by street"),
    (
      "latitude:\u{a0}45.2\nlongitude: -122.8\u{a0}",
      "west: latitude 45.2, longitude -122.8 is inside its area",
    ),
    (
      "street\u{a0}: Terminal Way\nstreet: Mill Road",
      "east: the part named by reference <loc@caller> gives a field twice; routed by origin trunk-12",
    ),
  )
  expect route_record("town: Alder\n{fields}") == routed
}

// White space for each side of a field's name, and each side of its value.
type Padding = [Gap?; 4]

fn padded_line(name: Str, value: Str?, padding: Padding) -> Text {
  gaps = padding.map(gap => if gap is some(kinds) { spaced(" ", kinds) } else { "" })
  start = "{gaps[0]}{name}{gaps[1]}"
  if value is some(text) { "{start}:{gaps[2]}{text}{gaps[3]}" } else { start }
}

fn padded_record(fields: Str, paddings: [Padding]) -> Text {
  var lines = List<Text>()
  for at, line in fields.lines() {
    (name, value) = line.cut(':')
    lines.push(padded_line(name, value, paddings[at]))
  }

  lines.join("\r\n")
}

test "white space around names and values never changes a call's line" (paddings: [Padding; 3]) {
  for fields in [
    "town:Alder\nstreet:Mill Road\nnumber:120",
    "town:Alder\nstreet:Terminal Way\nnumber:",
    "town:Cedar\n\nfloor:2",
    "town:Alder\ntown:Birch",
    "latitude:45.2\nlongitude:-122.8\ntown:Birch",
    "latitude:45.2\nlongitude:-122.8\ntow",
    "latitude:45.2\nlongitude:-122.8\nlatitude:",
  ] {
    padded = padded_record(fields, paddings)
    expect row_for(located(padded)) == row_for(located(fields))
    expect row_for(cut_after(padded)) == row_for(cut_after(fields))
    expect row_for(wrapped_after(padded)) == row_for(wrapped_after(fields))
  }
}

test "every kind of white space is ignored in every place" {
  space = each(white_space.char_list())
  fields = "_town_:_Alder_\r\n_\r\n_street_:_Mill Road_\r\n_number_:_120_"
  expect route_record(fields.replace("_", "{space}"))
    == "east: 120 Mill Road, Alder is listed by house number"

  cut = "_latitude_:_45.2_\r\n_longitude_:_-122.8_\r\n_latitude_:_\r\n_tow_"
  expect row_for(cut_after(cut.replace("_", "{space}"))).line() == cut_in_west
}

test "a Turkish name matches in capitals" {
  routes = tables.parse(
    example_json
      .replace(`{"town": "Alder"}`, `{"town": "Alder"}, {"town": "İzmir"}`)
      .replace(`"Terminal Way"}`, `"Terminal Way"}, {"town": "Alder", "street": "Işık Sokak"}`)
  )
  street = each("IŞIK SOKAK", "ışık sokak")
  expect route_record("town: Alder\nstreet: {street}", routes)
    == "airport: {street}, Alder is listed by street"

  town = each("İZMİR", "izmir", "I\u{307}zmir")
  expect route_record("town: {town}", routes) == "west: {town} is listed by town"
  expect route_record("town: Alder\nstreet: Isik Sokak", routes)
    == "west: Isik Sokak, Alder is listed by town"
}

test "no reason for a malformed message has a name from the code" {
  defects = mime.RecoverableError.all.map(problem => Defect.mime(problem)) + [:false_boundary]
  condition: Condition = :malformed(each(defects))
  [reason] = warnings(Call { ..calls.parse(located(in_west)), condition }) else panic("it has one")
  expect (reason, reason.has('_') or reason.has('.')) == (reason, false)
}
