// cuts.tests also checks these rules, on generated bodies that are cut at each byte.
import codec
import ./decisions { by_origin, cut_in_west, decision_for, row_for }
import ./messages { cut_after, in_west, invite, multipart, record, session, wrapped_after }

const both = "latitude: 45.2\nlongitude: -122.8"

test "a cut record gives its position once both of its lines have ended" {
  expect position_before_cut(both + each("\n", "\r\n", "\r", "\n\n", "\ntown: Ald", "\nfloor:"))
    == Position { latitude: 452_000_000, longitude: -1_228_000_000 }
  expect position_before_cut(each(both, "{both} ", "longitude: -122.8\nlatitude: 4")) is none
}

test "a cut record gives no address, and no flawed position" {
  text = each(
    "town: Alder\n",
    "latitude: 45.2\n",
    "latitude: 95\nlongitude: -122.8\n",
    "{both}\nlongitude: -121.5\n",
    "{both}\nlongitude: -122.8",
    "town: Alder\n{both}\ntown: B",
    "{both}\noops\n",
  )
  expect position_before_cut(text) is none
}

test "no cut turns a position into another" (position: Position, is_swapped: Bool, has_cr: Bool) {
  lines = position.describe().replace("itude ", "itude: ").split_text(", ").map(line => "{line}")
  text =
    (if is_swapped { lines.reversed() } else { lines }).join(if has_cr { "\r\n" } else { "\n" })
  for size in 0..=text.size {
    expect (size, position_before_cut(text[..size])) == (size, none)
  }

  expect position_before_cut(text + each("\r", "\n")) == position
}

const cut_and_unused =
  "f\tc1\teast\torigin\tthe part named by reference <loc@caller> was cut short; "
    + "routed by origin trunk-12; the message was cut short"

test "a position is used from a record that lacks its boundary" {
  fields = each(in_west, "longitude: -122.8\r\nlatitude: 45.2")
  message = cut_after(fields + each("\r\n", "\r\n\r\n", "\r\nmeth", "\r\nmethod: g"))
  expect row_for(message.replace("\r\n", each("\r\n", "\n"))).line() == cut_in_west
}

test "a cut record's position may be in a tie, or in no area" {
  expect row_for(cut_after("latitude: 45.5\nlongitude: -122\n")).line()
    == "f\tc1\teast\tlocation\tlatitude 45.5, longitude -122 is on the boundary shared with west, "
      + "and the first name wins; the message was cut short"

  outside = cut_after("latitude: 47.5\nlongitude: -122.8\n")
  cause = "latitude 47.5, longitude -122.8 is in no area"
  expect row_for(outside).line()
    == "f\tc1\teast\torigin\t{cause}; routed by origin trunk-12; the message was cut short"
  expect row_for(outside.replace("trunk-12", "trunk-9")).line()
    == "f\tc1\tregional\tdefault\t{cause}; origin trunk-9 isn't in the table; "
      + "the message was cut short"
}

test "a coordinate that may have lost its end isn't used" {
  // The first would go to east by its location, though the caller is in west.
  fields = each("latitude: 45.2\r\nlongitude: -122", in_west, "longitude: -122.8\r\nlatitude: 45")
  expect row_for(cut_after(fields)).line() == cut_and_unused
}

test "any other part that was cut short isn't used" {
  message = each(
    cut_after("town: Alder\nstreet: Mill Road\nnumber: 120\n"),
    cut_after("latitude: 45.2\n"),
    cut_after("latitude: 95\nlongitude: -122.8\n"),
    cut_after("{in_west}\nlongitude: -121.5\n"),
    cut_after("{in_west}\n").replace("application/x-location-record", "text/plain"),
    cut_after("{in_west}\n").replace("Content-ID", "Content-Transfer-Encoding: rot13\nContent-ID"),
  )
  expect row_for(message).line() == cut_and_unused
}

test "a cut record has to be the only part that's named, in a sound message" {
  message = cut_after("{in_west}\r\n")
  expect row_for(
    message.replace(session, record("loc@caller", "latitude: 45.5\nlongitude: -121.5"))
  ).line()
    == "f\tc1\teast\torigin\treference <loc@caller> names 2 body parts; routed by origin trunk-12; "
      + "the message was cut short"
  expect row_for(message.replace("v=0", "v=0\r\n--outer x")).line()
    == "f\tc1\teast\torigin\treference <loc@caller> may name more than one body part; routed by "
      + "origin trunk-12; the message is malformed: a line begins with a boundary but isn't one"
}

test "an outer boundary's line ending doesn't end a coordinate" {
  expect row_for(wrapped_after("{in_west}\r\n")).line() == cut_in_west
  expect row_for(wrapped_after(in_west)).line() == cut_and_unused
}

test "the start of a boundary line isn't part of the record" {
  message = cut_after("{in_west}\r\n{each("-", "--", "--ou", "--outer-")}")
  expect row_for(message.replace("\r\n", each("\r\n", "\n"))).line() == cut_in_west
}

test "the start of a boundary line doesn't make any other record usable" {
  fields = each("town: Alder", "latitude: 45.2", "{in_west}\r\nlatitude: 45.2", "{in_west}\r\noops")
  expect row_for(cut_after("{fields}\r\n{each("-", "--ou")}")).line() == cut_and_unused
}

test "dashes that aren't the start of a boundary line at the very end spoil a record" {
  dashes = each("--other", "--outer x", "--outer-x", "--ou\r\n", "-\r\n", "--ou\r\n--ou")
  expect row_for(cut_after("{in_west}\r\n{dashes}")).line() == cut_and_unused
  expect row_for(wrapped_after("{in_west}\r\n--inn")).line() == cut_and_unused
}

test "a nested record may end in the start of its own boundary, or of an outer one" {
  start = wrapped_after(in_west).trim_suffix("--outer--\r\n")
  expect row_for(start + each("", "-", "--inn", "--inner-")).line() == cut_in_west

  // Here the inner multipart was cut first, so the longitude needs a line ending of its own.
  outer = each("--o", "--outer-")
  expect row_for(start + outer).line() == cut_and_unused
  expect row_for("{start}\r\n{outer}").line() == cut_in_west
}

fn encoded(encoding: Str, body: Str) -> Text {
  cut_after(body).replace("Content-ID", "Content-Transfer-Encoding: {encoding}\r\nContent-ID")
}

test "a cut record's lines are those of its decoded text" {
  expect row_for(encoded("base64", codec.base64("{in_west}\r\n") + each("", "\r\n"))).line()
    == cut_in_west
  expect row_for(encoded("base64", codec.base64("{in_west}\r\n\n"))).line() == cut_in_west
  expect row_for(encoded("base64", codec.base64(in_west) + "\r\n")).line() == cut_and_unused
  expect row_for(encoded("base64", codec.base64(in_west) + each("\r\n-", "\n--ou"))).line()
    == cut_in_west

  first_line = "latitude: 45.2\r\nlongitude: -122=\r\n"
  expect row_for(encoded("quoted-printable", first_line)).line() == cut_and_unused
  expect row_for(encoded("quoted-printable", first_line + ".8\r\n")).line() == cut_in_west
}

test "a cut in a character after the position doesn't lose it" {
  expect row_for(concat([cut_after("{in_west}\r\ntown: Z"), [0xc3]])).line() == cut_in_west
}

test "half a record isn't used because an outer multipart goes on after it" {
  inner = multipart("inner", [record("loc@caller", in_west)])
  half = inner.trim_suffix(".8\r\n\r\n--inner--\r\n")
  expect decision_for(invite([inner, session])).point == "west"
  expect decision_for(invite([half, session])) == by_origin(:flawed_part(:cut_short))
}
