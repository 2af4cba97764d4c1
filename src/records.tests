test "a record gives a position or an address" {
  expect parse("Latitude: 45.5\r\n\r\nlongitude:-120\r\nmethod: gps\r\n")
    == :position(Position { latitude: 455_000_000, longitude: -1_200_000_000 })
  expect parse("number: 12\nstreet: Mill Road\ntown: Alder")
    == :address(Address("Alder", "Mill Road", "12"))
  expect parse("latitude:\nlongitude:\ntown: Alder") == :address(Address("Alder"))
}

test "a line that is skipped doesn't end the record" {
  expect parse("town: Alder\n{each("", "floor: 2", "number:")}\nstreet: Mill Road")
    == :address(Address("Alder", "Mill Road"))
}

test "a position comes before an address" {
  expect parse("town: Alder\nlatitude: 1\nlongitude: 2") is :position(_)
}

test "a flawed record gives no location" {
  expect parse(each("", "street: Mill Road", "town: ")) fails Flaw.empty
  expect parse("town Alder") fails Flaw.bad_line
  expect parse("town: Alder\nTown: Birch") fails Flaw.repeated_field
  expect parse("{each("latitude", "longitude")}: 1\ntown: Alder") fails Flaw.bad_position
  expect parse(
    "longitude: 1\nlatitude: {each("91", "nan", "inf", "1,5", "45 N", "1e999")}"
  ) fails Flaw.bad_position
}

test "every position reads back exactly" (position: Position) {
  text = position.describe().replace("itude ", "itude: ").replace(", ", "\n")
  expect parse(text) == :position(position)
}
