import ./decisions { by_origin, decision_for }
import ./messages { in_west, invite, multipart, record, session }
import ./sample_tables { example_json }
import ./tables

// Identifiers that are nearly the reference's, to catch a loose comparison.
table Part | id: Str       | fields: Str {
  west     | "loc@caller"  | in_west
  airport  | "loc@caller"  | "town: Alder\r\nstreet: Terminal Way"
  longer   | "loc@caller2" | in_west
  shorter  | "oc@caller"   | in_west
  capital  | "LOC@caller"  | in_west
}

test "a reference is used just when it names one part, at any depth" (parts: List<(Part, Bool)>) {
  var texts: List<Text> = [session]
  for (part, is_nested) in parts {
    text = record(part.id, part.fields)
    texts.push(if is_nested { multipart("inner", [text]) } else { text })
  }

  decision = decision_for(invite(texts))
  named = parts.filter(((part, _)) => part is :west | :airport)
  match named {
    [] => expect decision == by_origin(:names_no_part)
    [(part, _)] => expect decision.point == part.name and decision.basis is :by_location(_, _)
    else => expect decision == by_origin(:names_several_parts(named.size))
  }
}

test "a part that isn't a record counts too" {
  named_session = "Content-ID: <loc@caller>\r\n{session}"
  expect decision_for(invite([named_session])) == by_origin(:flawed_part(:not_a_record))
  expect decision_for(invite([named_session, record("loc@caller", in_west)]))
    == by_origin(:names_several_parts(2))
}

test "a whole record is used from a short body, but not from a malformed one" {
  message = invite([record("loc@caller", in_west), session])
  expect decision_for(message[..message.size - 30]).point == "west"
  expect decision_for(message + "--outer\r\n{record("loc@caller", "town: Birch")}\r\n--outer--\r\n")
    == by_origin(:parts_may_be_hidden)
  expect decision_for(message + invite([session])) == by_origin(:parts_may_be_hidden)
}

test "a location in no area falls back to the origin, and then to the default" {
  message = invite([record("loc@caller", each("town: Cedar", "latitude: 0\r\nlongitude: 0"))])
  expect decision_for(message) is Decision { point: "east", basis: :by_origin(:in_no_area(_)) }
  expect decision_for(message.replace(each("trunk-12", "Origin"), "other"))
    is Decision { point: "regional", basis: :by_default(:in_no_area(_)) }
  expect decision_for("") == Decision { point: "regional", basis: :by_default(:no_reference) }
}

test "a byte that isn't UTF-8 doesn't pass for another identifier" {
  message = invite([record("loc@caller", in_west)]).replace("cid:loc", "cid:%EF%BF%BD")
  expect decision_for(message.bytes.replace("<loc", ['<', 0xff])) == by_origin(:names_no_part)
}

// Different bytes, some of which a decoder would turn into the same character.
table Oddity  | escaped: Str {
  plain       | "e"
  utf8        | "%C3%A9"
  latin1      | "%E9"
  invalid     | "%FF"
  replacement | "%EF%BF%BD"
  file_escape | "%F4%8F%BB%BF"
  no_break    | "%C2%A0"
}

fn Oddity.bytes(self) -> List<u8> {
  @escaped.bytes.percent_decode() else panic("it's well formed")
}

const charsets: List<Text> = ["", "; charset=utf-8", "; charset=iso-8859-1"]

test "a reference names a part just when they have the same bytes" {
  (reference, id) = (each(Oddity.all), each(Oddity.all))
  message = invite([record("ID", in_west)])
    .replace("-record", "-record{each(charsets)}").bytes
    .replace("loc@caller", each(copy reference.escaped.bytes, reference.bytes()))
    .replace("<ID>", concat(["<", id.bytes(), "> (", each(Oddity.plain, :invalid).bytes(), ")"]))
  decision = decision_for(message)
  if reference == id {
    expect decision.point == "west"
  } else {
    expect decision == by_origin(:names_no_part)
  }
}

test "an origin is the table's just when they have the same bytes" {
  (listed, origin) = (each(Oddity.plain, :utf8, :replacement), each(Oddity.all))
  message = invite([session])
    .replace("=outer", "=outer{each(charsets)}").bytes
    .replace("trunk-12", origin.bytes())
  routes = tables.parse(example_json.bytes.replace("trunk-12", listed.bytes()))
  expect decision_for(message, routes).point == if listed == origin { "east" } else { "regional" }
}
