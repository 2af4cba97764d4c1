// Finds lines that begin with a multipart's boundary, but aren't boundary lines. The parser takes
// one for text, where other MIME readers begin a new part.
import extra/mime

// A line that begins with two dashes. `text` is what's between those and its line feed.
type DashLine { at: Int, text: [u8], is_boundary: Bool = false }

// `root` is what the parser made of `entity`.
pub fn has_false_boundary(entity: [u8], root: mime.Part) -> Bool {
  var lines = dash_lines(entity)
  search(root, edit lines)
}

// A last line with no line ending is left out. It may be a cut boundary, and no part follows it.
fn dash_lines(entity: [u8]) -> List<DashLine> {
  var lines = List<DashLine>(), rest = entity
  while rest.cut('\n') is (line, some(after)) {
    if line.strip_prefix("--") is some(text) {
      lines.push(DashLine { at: entity.size - rest.size, text })
    }

    rest = after
  }

  lines
}

// Inner multiparts, even those of an attached message, mark their boundary lines first, since those
// may begin with an outer boundary.
fn search(part: mime.Part, edit lines: [DashLine]) -> Bool {
  for inner in part.parts {
    if search(inner, edit lines) { return true }
  }

  if not part.is_multipart { return false }
  boundary = boundary_of(part) else return true  // Then any line might hide a part.
  first = lines.partition_point(line => line.at < part.body_start)
  var is_closed = false
  for edit line in lines[first..] {
    if line.at >= part.end { break }
    if line.is_boundary { continue }
    rest = line.text.strip_prefix(boundary) else continue
    if not is_padding(rest.strip_prefix("--") else rest) { return true }
    line.is_boundary = not is_closed
    if rest.starts_with("--") { is_closed = true }
  }

  false
}

// What the parser allows between a boundary and the line feed. With more, it takes the line for
// text.
fn is_padding(rest: [u8]) -> Bool {
  rest.size <= 999 and rest.trim_start_chars(blanks) is [] | ['\r']
}

const blanks = ascii_set(" \t")

// The boundary that the parser found this multipart's parts by. It's none if that can't be known.
pub fn boundary_of(multipart: mime.Part) -> List<u8>? {
  padded = try boundary_parameter(multipart.headers)
  copy padded.trim_end_chars(blanks)
}

// The parser matches a plain `boundary=` by the bytes that were sent, and only without one does it
// decode the forms with a `*`. `param_lossy` prefers those, and decodes charsets and `=?` words, so
// it's first asked with all of that escaped.
fn boundary_parameter(headers: mime.Headers) -> List<u8>? {
  field = try headers.fields().first_where(field => field.name.equals_no_case_ascii("content-type"))
  value = field.unfolded_value()
  escaped = mime.Headers.parse("Content-Type: {value.percent_encode(keep: never_decoded)}\r\n")
  if escaped.param_lossy("content-type", "boundary") is some(plain) {
    return plain.bytes.percent_decode()
  }

  if not value.all(byte => ascii_text.has(byte)) { return none }  // A charset might change it.
  (try headers.param_lossy("content-type", "boundary")).into_bytes()
}

const ascii_text = ascii_set_where(c => c is '\t' | ' '..='~')
const never_decoded = ascii_set_where(c => ascii_text.has(c) and c is not '%' | '*' | '?')
