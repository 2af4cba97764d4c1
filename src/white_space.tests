// Generates white space for the tests of records and addresses.

// Unicode's white space, but for the line feed, which would end a record's line.
pub const every_kind = " \t\u{b}\u{c}\r\u{85}\u{a0}\u{1680}\u{2000}\u{2001}\u{2002}\u{2003}\u{2004}"
  + "\u{2005}\u{2006}\u{2007}\u{2008}\u{2009}\u{200a}\u{2028}\u{2029}\u{202f}\u{205f}\u{3000}"

pub type Gap = List<u8> where 1 <= it.size <= 3

pub fn spaced(name: Str, gap: Gap) -> Text {
  kinds = every_kind.char_list()
  name.replace(" ", gap.map(choice => "{kinds[Int(choice) % kinds.size]}").join(""))
}
