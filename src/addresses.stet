// Civic addresses, and the sets of them that answering points cover.
import unicode

pub type HouseNumber = Int where it >= 0

// The town and street are kept as keys that ignore case and spacing. A missing street is empty.
pub type Address { town: Text, street: Text, number: HouseNumber?, pub readonly description: Text }

// `street` and `number` may be empty.
pub fn Address.new(town: Str, street: Str = "", number: Str = "") -> Address {
  place = "{number} {street}".trim()
  Address {
    town: place_key(town),
    street: place_key(street),
    number: read_house_number(number),
    description: if place.is_empty() { town } else { "{place}, {town}" },
  }
}

// Any run of white space counts as one space.
fn place_key(name: Str) -> Text {
  with_plain_i(unicode.name_key(unicode.words(name).join(" ")))
}

// Turkish pairs İ with i and I with ı, so all four count as one letter. In a key, İ has become an i
// and a separate dot, which may come after another accent.
fn with_plain_i(key: Str) -> Text {
  if key.is_ascii() { return key }

  var plain = "", is_on_i = false
  for char in unicode.nfd(key.replace("ı", "i")).chars {
    if unicode.category(char) is not :nonspacing_mark { is_on_i = char == 'i' }
    if not (is_on_i and char == dot_above) { plain.push_char(char) }
  }

  plain
}

const dot_above: Char = '\u{307}'

// 12B is 12, #120 is 120 and 1,200 is 1200. But 12,14 and 100,102 list houses, so the first counts.
fn read_house_number(text: Str) -> HouseNumber? {
  number = if text.strip_prefix("#") is some(rest) { unicode.trim(rest) } else { text }
  first = leading_digits(number)
  second = if number.strip_prefix("{first},") is some(rest) { leading_digits(rest) } else { "" }
  digits = if 1 <= first.size <= 2 and second.size == 3 { first + second } else { first }
  HouseNumber.of(try digits.to_int())
}

fn leading_digits(text: Str) -> Str { text.first_bytes(text.bytes.skip(0, decimal_digits)) }

const decimal_digits = ascii_set("0123456789")

pub data Block { first: HouseNumber, last: HouseNumber } where first <= last

// The narrowest kind of entry that covers an address.
pub type Detail = house_number | street | town

pub type AddressSet {
  towns: Set<Text> = Set(),
  streets: Set<(Text, Text)> = Set(),
  blocks: Map<(Text, Text), List<Block>> = Map(),
}

spec fn Address.is_in(self, town: Str) -> Bool { @town == place_key(town) }

spec fn Address.is_on(self, town: Str, street: Str) -> Bool {
  @is_in(town) and @street == place_key(street)
}

// Together, the claims from here on say what `find` gives after any entries, in any order. An entry
// covers just its own addresses, and never displaces another of its kind or a narrower one.
pub fn AddressSet.new() -> AddressSet {
  claim every address: Address { result.find(address) is none }

  AddressSet {}
}

pub fn AddressSet.add_town(edit self, town: Str) {
  claim every address: Address {
    had = (old self).find(address)
    @find(address) == if address.is_in(town) and had is none { some(Detail.town) } else { had }
  }

  @towns.add(place_key(town))
}

pub fn AddressSet.add_street(edit self, town: Str, street: Str) {
  claim every address: Address {
    had = (old self).find(address)
    is_narrowest = address.is_on(town, street) and had != :house_number
    @find(address) == if is_narrowest { some(Detail.street) } else { had }
  }

  @streets.add((place_key(town), place_key(street)))
}

pub fn AddressSet.add_block(edit self, town: Str, street: Str, block: Block) {
  claim every address: Address {
    is_covered = address.is_on(town, street)
      and address.number is some(number)
      and block.first <= number <= block.last
    @find(address) == if is_covered { some(Detail.house_number) } else { (old self).find(address) }
  }

  @blocks.get_or_insert((place_key(town), place_key(street)), []).push(block)
}

pub fn AddressSet.find(self, address: Address) -> Detail? {
  street = (address.town, address.street)
  if address.number is some(number)
      and @blocks.get(street) is some(blocks)
      and blocks.any(block => block.first <= number <= block.last) {
    return :house_number
  }

  if @streets.has(street) { return :street }
  if @towns.has(address.town) { :town } else { none }
}

// Only the words of a town and a street count, and not the white space around them.
pub proof fn spacing_does_not_matter(town: Str, street: Str, other_town: Str, other_street: Str) {
  require unicode.words(town) == unicode.words(other_town)
  require unicode.words(street) == unicode.words(other_street)

  // A caller's address finds the same entry.
  claim every set: AddressSet, number: Text {
    set.find(Address(town, street, number)) == set.find(Address(other_town, other_street, number))
  }

  // An entry covers the same addresses.
  claim every address: Address {
    address.is_in(town) == address.is_in(other_town)
      and address.is_on(town, street) == address.is_on(other_town, other_street)
  }
}
