import json
import ./decisions { route_record, row_for }
import ./messages { located }
import ./sample_tables { example_json, table_json }
import ./tables
import ./white_space { Gap, spaced }

test "the narrowest entry is found, whatever the case" {
  var set = AddressSet()
  set.add_town("Évry")
  set.add_street("Évry", "Mill Road")
  set.add_block("Évry", "Mill Road", Block { first: 10, last: 20 })

  expect set.find(Address("éVRY", "MILL ROAD", each("10", "12B", "20"))) == :house_number
  expect set.find(Address("Évry", "Mill Road", each("9", "21", "", "B12", "9".repeat(30))))
    == :street
  expect set.find(Address("Évry", each("High Street", ""), "12")) == :town
  expect set.find(Address("Alder", "Mill Road", "12")) is none
}

test "every range of numbers on a street is kept" {
  var set = AddressSet()
  for first in [30, 10, 50] {
    set.add_block("Alder", "Mill Road", Block { first, last: first + 9 })
  }

  expect set.find(Address("Alder", "Mill Road", each("10", "39", "55"))) == :house_number
  expect set.find(Address("Alder", "Mill Road", each("9", "20", "49", "60"))) is none
}

test "an address is described as it was written" {
  expect Address("Alder", "Mill Road", "12B").description == "12B Mill Road, Alder"
  expect Address("Alder").description == "Alder"
}

fn number_in(text: Str) -> HouseNumber? { Address("Alder", "Mill Road", text).number }

type UpToFiveDigits = Int where 0 <= it <= 99_999

test "a house number reads back in each way of writing it" (number: UpToFiveDigits) {
  for before in ["", "#", "# ", "#\t\u{a0}\u{2003}"] {
    for digits in ["{number}", number.with_commas()] {
      for after in ["", "B", " 1/2", "-14", ",", ",14", ",1400", ", 200", ".200"] {
        expect (before, digits, after, number_in(before + digits + after))
          == (before, digits, after, some(number))
      }
    }
  }
}

test "a comma joins just one or two digits to exactly three" {
  (first, second) = (each(0..=4), each(0..=5))
  (before, after) = ("1234".first_bytes(first), "05678".first_bytes(second))
  digits = if first is 1 | 2 and second == 3 { before + after } else { before }
  expect number_in("{each("", "#")}{before},{after}{each("", "B", ",999")}") == digits.to_int()
}

test "nothing but one # is skipped" {
  expect number_in(each("##120", "# #120", "No. 120", "B#120", "-120", "+120", "#+120", "#"))
    is none
}

fn matches(listed: Str, given: Str) -> Bool {
  var set = AddressSet()
  set.add_street(listed, listed)
  set.find(Address(given, given)) == :street
}

test "every letter matches itself in each case, and with its accents typed apart" {
  for code in 0..0x2_0000 {
    letter = Char.of(u32(code)) else continue
    if not unicode.is_upper(letter) and not unicode.is_lower(letter) { continue }
    name = "a{letter}b"
    for other in [unicode.upper(name), unicode.lower(name), unicode.lower_simple(name)] {
      expect (name, matches(name, other), matches(name, unicode.nfd(other))) == (name, true, true)
    }
  }
}

// Each way of writing the letter, including with a separate dot.
const i_spellings: List<Text> = ["I", "i", "İ", "ı", "I\u{307}", "i\u{307}"]

test "the four letters are one, whatever accent follows them" {
  accent = each("", "\u{301}", "\u{307}", "\u{323}", "\u{328}\u{301}", "\u{301}\u{307}")
  (listed, given) = (each(i_spellings), each(i_spellings))
  expect matches("{listed}{accent}ş{given}k", "{given}{accent}Ş{listed}K")
}

test "other letters and accents still tell names apart" {
  (listed, given) = each(("i", "í"), ("İ", "î"), ("ı", "l"), ("ış", "is"), ("iż", "iz"), ("ė", "e"))
  expect not matches(listed, given)
}

test "a run of white space in a town or a street counts as one space" {
  expect route_record("town: Alder\nstreet: Terminal  Way")
    == "airport: Terminal  Way, Alder is listed by street"
  expect route_record("town: Alder\nstreet: mill\u{a0} road\nnumber: 120")
    == "east: 120 mill\u{a0} road, Alder is listed by house number"
  expect route_record("town: Fern Hill", tables.parse(example_json.replace("Birch", "Fern  Hill")))
    == "east: Fern Hill is listed by town"

  street = each("MillRoad", "Mill Rd")
  expect route_record("town: Alder\nstreet: {street}\nnumber: 120")
    == "west: 120 {street}, Alder is listed by town"
}

test "white space never moves a call, in its record or in the table" (gaps: [Gap; 4]) {
  town = `"town": ` + json.encode(spaced("Fern Hill", gaps[0]))
  street = `"street": ` + json.encode(spaced("Old Mill Road", gaps[1]))
  routes = tables.parse(table_json("town", [
    `"name": "town", "addresses": [{` + town + "}]",
    `"name": "street", "addresses": [{` + "{town}, {street}}]",
    `"name": "block", "addresses": [{` + "{town}, {street}" + `, "numbers": [1, 9]}]`,
  ]))

  for (street_name, number, point) in [
    ("Old Mill Road", 9, "block"),
    ("Old Mill Road", 10, "street"),
    ("Old MillRoad", 9, "town"),
    ("Ol dMill Road", 9, "town"),
  ] {
    (given_town, given_street) = (spaced("Fern Hill", gaps[2]), spaced(street_name, gaps[3]))
    routed =
      row_for(located("town: {given_town}\nstreet: {given_street}\nnumber: {number}"), routes)
    expect (routed.point, routed.routed_by) == (point, :location)
    expect routed.reason.starts_with("{number} {given_street}, {given_town} is listed")
  }
}

test "a house number may have a # in front, or a comma after its thousands" {
  (number, point, detail) = each(
    ("#120", "east", "house number"),
    ("1,200", "east", "house number"),
    ("# 1,200B", "east", "house number"),
    ("12,14", "airport", "house number"),
    ("12,1400", "airport", "house number"),
    ("100,102", "east", "house number"),
    ("12,140", "west", "town"),
    ("##120", "west", "town"),
  )
  mill_road = `{"town": "Alder", "street": "Mill Road", "numbers": `
  routes = tables.parse(
    example_json
      .replace(`{"town": "Birch"}`, mill_road + "[1000, 1999]}")
      .replace(`"Terminal Way"}`, `"Terminal Way"}, ` + mill_road + "[1, 99]}")
  )
  expect route_record("town: Alder\nstreet: Mill Road\nnumber: {number}", routes)
    == "{point}: {number} Mill Road, Alder is listed by {detail}"
}

test "a Turkish name matches in capitals" {
  routes = tables.parse(
    example_json
      .replace(`{"town": "Alder"}`, `{"town": "Alder"}, {"town": "İzmir"}`)
      .replace(`"Terminal Way"}`, `"Terminal Way"}, {"town": "Alder", "street": "Işık Sokak"}`)
  )
  street = each("IŞIK SOKAK", "ışık sokak")
  expect route_record("town: Alder\nstreet: {street}", routes)
    == "airport: {street}, Alder is listed by street"

  town = each("İZMİR", "izmir", "I\u{307}zmir")
  expect route_record("town: {town}", routes) == "west: {town} is listed by town"
  expect route_record("town: Alder\nstreet: Isik Sokak", routes)
    == "west: Isik Sokak, Alder is listed by town"
}
