// Civic addresses, and the sets of them that answering points cover.
import unicode

pub type HouseNumber = Int where it >= 0

// The town and street are kept as keys that ignore case and spacing. A missing street is empty.
pub type Address { town: Text, street: Text, number: HouseNumber?, pub readonly description: Text }

// `street` and `number` may be empty.
pub fn Address.new(town: Str, street: Str = "", number: Str = "") -> Address {
  place = "{number} {street}".trim()
  Address {
    town: place_key(town),
    street: place_key(street),
    number: read_house_number(number),
    description: if place.is_empty() { town } else { "{place}, {town}" },
  }
}

// Any run of white space counts as one space.
fn place_key(name: Str) -> Text {
  with_plain_i(unicode.name_key(unicode.words(name).join(" ")))
}

// Turkish pairs İ with i and I with ı, so all four count as one letter. In a key, İ has become an i
// and a separate dot, which may come after another accent.
fn with_plain_i(key: Str) -> Text {
  if key.is_ascii() { return key }

  var plain = "", is_on_i = false
  for char in unicode.nfd(key.replace("ı", "i")).chars {
    if unicode.category(char) is not :nonspacing_mark { is_on_i = char == 'i' }
    if not (is_on_i and char == dot_above) { plain.push_char(char) }
  }

  plain
}

const dot_above: Char = '\u{307}'

// 12B is 12, #120 is 120 and 1,200 is 1200. But 12,14 and 100,102 list houses, so the first counts.
fn read_house_number(text: Str) -> HouseNumber? {
  number = if text.strip_prefix("#") is some(rest) { unicode.trim(rest) } else { text }
  first = leading_digits(number)
  second = if number.strip_prefix("{first},") is some(rest) { leading_digits(rest) } else { "" }
  digits = if 1 <= first.size <= 2 and second.size == 3 { first + second } else { first }
  HouseNumber.of(try digits.to_int())
}

fn leading_digits(text: Str) -> Str { text.first_bytes(text.bytes.skip(0, decimal_digits)) }

const decimal_digits = ascii_set("0123456789")

pub data Block { first: HouseNumber, last: HouseNumber } where first <= last

// The narrowest kind of entry that covers an address.
pub type Detail = house_number | street | town

pub type AddressSet {
  towns: Set<Text> = Set(),
  streets: Set<(Text, Text)> = Set(),
  blocks: Map<(Text, Text), List<Block>> = Map(),
}

spec fn Address.is_in(self, town: Str) -> Bool { @town == place_key(town) }

spec fn Address.is_on(self, town: Str, street: Str) -> Bool {
  @is_in(town) and @street == place_key(street)
}

// Together, the claims from here on say what `find` gives after any entries, in any order. An entry
// covers just its own addresses, and never displaces another of its kind or a narrower one.
pub fn AddressSet.new() -> AddressSet {
  claim every address: Address { result.find(address) is none }

  AddressSet {}
}

pub fn AddressSet.add_town(edit self, town: Str) {
  claim every address: Address {
    had = (old self).find(address)
    @find(address) == if address.is_in(town) and had is none { some(Detail.town) } else { had }
  }

  @towns.add(place_key(town))
}

pub fn AddressSet.add_street(edit self, town: Str, street: Str) {
  claim every address: Address {
    had = (old self).find(address)
    is_narrowest = address.is_on(town, street) and had != :house_number
    @find(address) == if is_narrowest { some(Detail.street) } else { had }
  }

  @streets.add((place_key(town), place_key(street)))
}

pub fn AddressSet.add_block(edit self, town: Str, street: Str, block: Block) {
  claim every address: Address {
    is_covered = address.is_on(town, street)
      and address.number is some(number)
      and block.first <= number <= block.last
    @find(address) == if is_covered { some(Detail.house_number) } else { (old self).find(address) }
  }

  @blocks.get_or_insert((place_key(town), place_key(street)), []).push(block)
}

pub fn AddressSet.find(self, address: Address) -> Detail? {
  street = (address.town, address.street)
  if address.number is some(number)
      and @blocks.get(street) is some(blocks)
      and blocks.any(block => block.first <= number <= block.last) {
    return :house_number
  }

  if @streets.has(street) { return :street }
  if @towns.has(address.town) { :town } else { none }
}

// Only the words of a town and a street count, and not the white space around them.
pub proof fn spacing_does_not_matter(town: Str, street: Str, other_town: Str, other_street: Str) {
  require unicode.words(town) == unicode.words(other_town)
  require unicode.words(street) == unicode.words(other_street)

  // A caller's address finds the same entry.
  claim every set: AddressSet, number: Text {
    set.find(Address(town, street, number)) == set.find(Address(other_town, other_street, number))
  }

  // An entry covers the same addresses.
  claim every address: Address {
    address.is_in(town) == address.is_in(other_town)
      and address.is_on(town, street) == address.is_on(other_town, other_street)
  }
}

test "the narrowest entry is found, whatever the case" {
  var set = AddressSet()
  set.add_town("Évry")
  set.add_street("Évry", "Mill Road")
  set.add_block("Évry", "Mill Road", Block { first: 10, last: 20 })

  expect set.find(Address("éVRY", "MILL ROAD", each("10", "12B", "20"))) == :house_number
  expect set.find(Address("Évry", "Mill Road", each("9", "21", "", "B12", "9".repeat(30))))
    == :street
  expect set.find(Address("Évry", each("High Street", ""), "12")) == :town
  expect set.find(Address("Alder", "Mill Road", "12")) is none
}

test "every range of numbers on a street is kept" {
  var set = AddressSet()
  for first in [30, 10, 50] {
    set.add_block("Alder", "Mill Road", Block { first, last: first + 9 })
  }

  expect set.find(Address("Alder", "Mill Road", each("10", "39", "55"))) == :house_number
  expect set.find(Address("Alder", "Mill Road", each("9", "20", "49", "60"))) is none
}

test "an address is described as it was written" {
  expect Address("Alder", "Mill Road", "12B").description == "12B Mill Road, Alder"
  expect Address("Alder").description == "Alder"
}

fn number_in(text: Str) -> HouseNumber? { Address("Alder", "Mill Road", text).number }

type UpToFiveDigits = Int where 0 <= it <= 99_999

test "a house number reads back in each way of writing it" (number: UpToFiveDigits) {
  for before in ["", "#", "# ", "#\t\u{a0}\u{2003}"] {
    for digits in ["{number}", number.with_commas()] {
      for after in ["", "B", " 1/2", "-14", ",", ",14", ",1400", ", 200", ".200"] {
        expect (before, digits, after, number_in(before + digits + after))
          == (before, digits, after, some(number))
      }
    }
  }
}

test "a comma joins just one or two digits to exactly three" {
  (first, second) = (each(0..=4), each(0..=5))
  (before, after) = ("1234".first_bytes(first), "05678".first_bytes(second))
  digits = if first is 1 | 2 and second == 3 { before + after } else { before }
  expect number_in("{each("", "#")}{before},{after}{each("", "B", ",999")}") == digits.to_int()
}

test "nothing but one # is skipped" {
  expect number_in(each("##120", "# #120", "No. 120", "B#120", "-120", "+120", "#+120", "#"))
    is none
}

fn matches(listed: Str, given: Str) -> Bool {
  var set = AddressSet()
  set.add_street(listed, listed)
  set.find(Address(given, given)) == :street
}

test "every letter matches itself in each case, and with its accents typed apart" {
  for code in 0..0x2_0000 {
    letter = Char.of(u32(code)) else continue
    if not unicode.is_upper(letter) and not unicode.is_lower(letter) { continue }
    name = "a{letter}b"
    for other in [unicode.upper(name), unicode.lower(name), unicode.lower_simple(name)] {
      expect (name, matches(name, other), matches(name, unicode.nfd(other))) == (name, true, true)
    }
  }
}

// Each way of writing the letter, including with a separate dot.
const i_spellings: List<Text> = ["I", "i", "İ", "ı", "I\u{307}", "i\u{307}"]

test "the four letters are one, whatever accent follows them" {
  accent = each("", "\u{301}", "\u{307}", "\u{323}", "\u{328}\u{301}", "\u{301}\u{307}")
  (listed, given) = (each(i_spellings), each(i_spellings))
  expect matches("{listed}{accent}ş{given}k", "{given}{accent}Ş{listed}K")
}

test "other letters and accents still tell names apart" {
  (listed, given) = each(("i", "í"), ("İ", "î"), ("ı", "l"), ("ış", "is"), ("iż", "iz"), ("ė", "e"))
  expect not matches(listed, given)
}
