import extra/mime
import ./areas { Candidate, Fit }
import ./bodies { Condition }
import ./decisions { row_for }
import ./defects { Defect }
import ./geometry { Position }
import ./messages {
  alder_message, alder_record, in_west, invite, located, multipart, record, session,
}
import ./sample_tables { example_json }
import ./tables

test "a location's reason says how the area contains it" {
  (fields, reason) = each(
    (
      "latitude: 45.2\nlongitude: -123",
      "latitude 45.2, longitude -123 is on the boundary of its area",
    ),
    ("latitude: 45.5\nlongitude: -122.5", "latitude 45.5, longitude -122.5 is inside its area"),
    ("town: alder", "alder is listed by town"),
    ("town: Alder\nstreet: Terminal Way", "Terminal Way, Alder is listed by street"),
    (
      "town: Alder\nstreet: Mill Road\nnumber: 100",
      "100 Mill Road, Alder is listed by house number",
    ),
  )
  expect row_for(located(fields)).reason == reason
}

// In each of these, west overlaps east.
const wider_west =
  tables.parse(example_json.replace("[-122, 45], [-122, 46]", "[-121.9, 45], [-121.9, 46]"))

const two_alders = tables.parse(example_json.replace("Birch", "Alder"))

test "a shared boundary is told from an overlap" {
  message = located("latitude: 45.2\nlongitude: -122")
  expect row_for(message).reason
    == "latitude 45.2, longitude -122 is on the boundary shared with west, and the first name wins"

  expect row_for(message, wider_west).reason
    == "latitude 45.2, longitude -122 is in an overlap with west, and the first name wins"
  expect row_for(alder_message, two_alders).reason
    == "Alder is in an overlap with west, and the first name wins"
}

test "a row is marked as an overlap by its areas, and not by a caller's words" {
  on_boundary = located("latitude: 45.2\nlongitude: -122")
  expect row_for(on_boundary, wider_west).is_in_overlap
  expect row_for(alder_message, two_alders).is_in_overlap
  expect not row_for(on_boundary).is_in_overlap
  expect not row_for(located("town: Alder\nstreet: Terminal Way"), two_alders).is_in_overlap
  expect not row_for(located("town: Alder\nstreet: it is in an overlap with east")).is_in_overlap
}

test "a boundary is only called shared if the position is on every area's boundary" {
  location: Location = :position(Position { latitude: 0, longitude: 0 })
  (a, b, c) = each(
    (Fit.inside, Fit.on_boundary, Fit.on_boundary),
    (Fit.on_boundary, Fit.inside, Fit.on_boundary),
  )
  tied: List<Candidate> = [Candidate { name: "b", fit: b }, Candidate { name: "c", fit: c }]
  expect explain_choice(location, Choice { winner: Candidate { name: "a", fit: a }, tied })
    == "latitude 0, longitude 0 is in an overlap with b, c, and the first name wins"
}

test "a fallback's reason gives the cause and the origin" {
  (message, cause) = each(
    (invite([session]), "reference <loc@caller> names no body part"),
    (
      invite([alder_record, alder_record, alder_record]),
      "reference <loc@caller> names 3 body parts",
    ),
    (invite([alder_record]).replace("cid:", "https:"), "the Geolocation header names no body part"),
    (invite([alder_record]).replace("Geolocation", "Subject"), "there is no location reference"),
    (located("town: Cedar"), "Cedar is in no area"),
    (
      located("oops"),
      "the part named by reference <loc@caller> has a line that isn't a name and a value",
    ),
  )
  expect row_for(message).line() == "f\tc1\teast\torigin\t{cause}; routed by origin trunk-12"
  expect row_for(message.replace("trunk-12", "x")).line()
    == "f\tc1\tregional\tdefault\t{cause}; origin x isn't in the table"
}

test "the reason says why the reference gave no location" {
  west = record("loc@caller", in_west)
  nested = multipart("inner", [west])
  part = "the part named by reference <loc@caller>"
  (message, cause) = each(
    (
      invite([west]).replace("cid:loc@caller", "https://example.org/a"),
      "the Geolocation header names no body part",
    ),
    (invite([west]).replace("cid:loc", "cid:LOC"), "reference <LOC@caller> names no body part"),
    (
      invite([west.replace("application/x-location-record", "text/plain")]),
      "{part} isn't a location record",
    ),
    (located("town Alder"), "{part} has a line that isn't a name and a value"),
    (
      located("latitude: 91\r\nlongitude: -122.8\r\ntown: Alder"),
      "{part} has no valid latitude and longitude",
    ),
    (located("street: Mill Road"), "{part} has neither a position nor a town"),
    (
      invite([west, nested.replace("mixed", "related")]),
      "reference <loc@caller> names 2 body parts",
    ),
    (
      invite(["Content-Type: message/rfc822\r\n\r\n{nested}"]),
      "reference <loc@caller> names no body part",
    ),
  )
  expect row_for(message).line() == "f\tc1\teast\torigin\t{cause}; routed by origin trunk-12"
}

test "oddities in the capture are added to the reason" {
  message = alder_message
  expect row_for(message.replace("<cid:loc@caller>", "<cid:loc@caller>, <cid:b>")).reason
    == "Alder is listed by town; there are several references, and only the first cid: counts"
  expect row_for(message.replace("Content-Type: application/sdp", "oops")).reason
    == "reference <loc@caller> may name more than one body part; routed by origin trunk-12; "
      + "the message is malformed: {mime.RecoverableError.stray_line}"
  expect row_for("").line()
    == "f\t-\tregional\tdefault\tthere is no location reference; the call has no origin; "
      + "the first line isn't an INVITE; the message was cut short"
}

test "a caller can't forge a line or a column" {
  message = invite([]).replace("cid:loc", "cid:%0A%09%1B").replace("c1", "c\t1")
  expect row_for(message)
    .line()
    .starts_with("f\tc�1\teast\torigin\treference <���@caller> names no")
}

test "a damaged message still gets a line" (damage: List<(u16, u8?)>) {
  var message = located("latitude: 45.2\r\nlongitude: -122").into_bytes()
  for (position, new_byte) in damage {
    if message.is_empty() { break }
    at = Int(position) % message.size
    if new_byte is some(byte) { message[at] = byte } else { message.truncate(at) }
  }

  expect row_for(message).line().split('\t').get(2)
    is some("west" | "east" | "airport" | "regional")
}

test "no reason for a malformed message has a name from the code" {
  defects = mime.RecoverableError.all.map(problem => Defect.mime(problem)) + [:false_boundary]
  condition: Condition = :malformed(each(defects))
  [reason] = warnings(Call { ..calls.parse(located(in_west)), condition }) else panic("it has one")
  expect (reason, reason.has('_') or reason.has('.')) == (reason, false)
}
