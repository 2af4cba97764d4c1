// Splits a SIP message into its header and its body, and reads the header's fields.
import system
import extra/mime

// What SIP allows in a method or a field's name (RFC 3261).
pub const token_bytes = ascii_set_where(c => c.is_letter() or c.is_digit() or "-.!%*_+`'~".has(c))

// `body` is none if the capture ends before the header does.
pub data Message { first_line: [u8], header: List<u8>, has_stray_line: Bool, body: [u8]? }

// The header keeps only whole lines that belong to a field. Otherwise a cut could turn the origin
// trunk-12 into trunk-1, and a stray line could join the origin's value or hide it.
pub fn split(capture: [u8]) -> Message {
  (first_line, after_first_line) = capture.cut('\n')
  var message = Message { first_line, header: [], has_stray_line: false, body: none }
  var rest = if starts_field(first_line) { capture } else { after_first_line else [] }
  var is_in_field = false, field_at = 0
  while rest.cut('\n') is (line, some(after)) {
    rest = after
    if line is [] | ['\r'] {
      message.body = after
      return message
    }

    if starts_field(line) { field_at = message.header.size }
    is_in_field = starts_field(line) or (is_in_field and line[0] is ' ' | '\t')
    if is_in_field {
      message.header.append(concat([with_long_name(line), "\n"]))
    } else {
      message.has_stray_line = true
    }
  }

  // The capture ends in a folded line, so the field that it continues isn't whole either.
  if is_in_field and rest is [' ' | '\t', ..] { message.header.truncate(field_at) }
  message
}

fn starts_field(line: [u8]) -> Bool {
  if line.starts_with("--") { return false }  // It's a boundary, which may have a colon in it.
  (padded_name, some(_)) = line.cut(':') else return false
  name = padded_name.trim_end()
  not name.is_empty() and name.all(byte => byte is '!'..='~')
}

// Whether a line that a capture ends in may be the start of a field's name, and not of a boundary.
pub fn is_cut_name(line: [u8]) -> Bool {
  line.all(byte => token_bytes.has(byte)) and not line.starts_with("--")
}

// SIP lets some names be shortened, which MIME doesn't. A short name is the same field as its long
// one, so whichever comes first counts.
fn with_long_name(line: [u8]) -> List<u8> {
  (name, some(value)) = line.cut(':') else return line
  match name.trim_end() {
    ['i' | 'I'] => concat(["Call-ID:", value])
    ['c' | 'C'] => concat(["Content-Type:", value])
    else => line
  }
}

// Returns the message with a header that the MIME parser can read.
pub fn Message.mime_entity(self) -> List<u8> {
  var entity = copy @header
  entity.extend("\r\n")
  if @body is some(body) { entity.extend(body) }
  entity
}

// The bytes as they were sent. `Headers.get_all` would convert some by the body's charset.
pub fn values_of(headers: mime.Headers, name: Str) -> List<List<u8>> {
  headers.fields()
    .filter(field => field.name.equals_no_case_ascii(name))
    .map(field => field.unfolded_value())
}

// Different bytes give different text, even if they aren't UTF-8.
pub fn exact_text(bytes: [u8]) -> Text { system.decode_file_name(bytes) }

// The first field with this name, unless it's blank.
pub fn field_text(headers: mime.Headers, name: Str) -> Text? {
  [value, ..] = values_of(headers, name) else return none
  if value.is_empty() { none } else { exact_text(value) }
}
