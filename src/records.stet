// The network's location record, which is a `name: value` on each line.
import unicode
import ./addresses { Address }
import ./geometry { Position }

pub const content_type = "application/x-location-record"

pub type Location = position(Position) | address(Address)

pub fn Location.describe(self) -> Text {
  match self {
    :position(position) => position.describe()
    :address(address) => address.description
  }
}

// Why a body part gives no location.
pub table Flaw   | message: Str {
  not_a_record   | "isn't a location record"
  cut_short      | "was cut short"
  undecodable    | "can't be decoded as text"
  bad_line       | "has a line that isn't a name and a value"
  repeated_field | "gives a field twice"
  bad_position   | "has no valid latitude and longitude"
  empty          | "has neither a position nor a town"
}

type Field = latitude | longitude | town | street | number

// A record that has both a position and an address gives the position.
pub fn parse(text: Str) -> Location {
  fields = read_fields(text)
  if fields.has(:latitude) or fields.has(:longitude) {
    return :position(read_position(fields) else fail Flaw.bad_position)
  }

  town = fields.get(:town) else fail Flaw.empty
  :address(Address(town, fields.get(:street) else "", fields.get(:number) else ""))
}

// Leaves out the fields that are blank, and those that routing doesn't use.
fn read_fields(text: Str) -> Map<Field, Text> {
  var fields = Map<Field, Text>()
  for line in text.lines() {
    if line.is_blank() { continue }
    (name, some(value)) = line.cut(':') else fail Flaw.bad_line
    field = Field.from_name(unicode.trim(name).lower_ascii()) else continue
    if value.is_blank() { continue }
    if fields.has(field) { fail Flaw.repeated_field }
    fields[field] = unicode.trim(value)
  }

  fields
}

fn read_position(fields: Map<Field, Text>) -> Position? {
  latitude = try fields.get(:latitude)
  longitude = try fields.get(:longitude)
  Position.from_degrees(try latitude.to_float(), try longitude.to_float())
}
