// Rescues the position from a record that no boundary line of its own multipart follows. An address
// is never taken from one, since a lost line may have had the street, or a position.
import unicode
import extra/mime
import ./defects
import ./geometry { Position }
import ./multiparts
import ./records
import ./sip

// `part` is somewhere in `root`, which was parsed from `entity`.
pub fn read_position(part: mime.Part, root: mime.Part, entity: [u8]) -> Position? {
  if part.headers.content_type() != records.content_type { return none }

  // An outer multipart goes on after the record, so it was cut before it was wrapped.
  if part.end < root.end {
    return position_before_cut(try decode(try entity.slice(part.start, part.end)))
  }

  // The capture ends in the record, or in a boundary line. The line ending before a boundary
  // belongs to it, so it doesn't show that the record's last line had ended.
  captured = try entity.slice(part.start, entity.size)
  (lines, some(last_line)) = captured.cut_last('\n') else return none
  before_boundary = lines.strip_suffix("\r") else lines
  match boundary_begun_by(last_line, root) {
    some(:own) => position_in(try decode(before_boundary))  // None of the record was lost.
    some(:outer) => position_before_cut(try decode(before_boundary))
    none => position_before_cut(try decode(captured))
  }
}

// Whose boundary it is: that of the record's own multipart, or that of one further out.
type Boundary = own | outer

// Follows the last parts down to the record. If the line could begin several multiparts' boundary
// lines, the innermost counts.
fn boundary_begun_by(line: [u8], multipart: mime.Part) -> Boundary? {
  last = try multipart.parts.last()
  if last.is_multipart and boundary_begun_by(line, last) is some(found) { return found }
  if not line.starts_with("-") { return none }
  closing_line = concat(["--", try multiparts.boundary_of(multipart), "--"])
  if not closing_line.starts_with(line) { return none }
  if last.is_multipart { :outer } else { :own }
}

// Returns the text of a part, given its header and as much of its body as was captured.
fn decode(captured: [u8]) -> Text? {
  (part, problems) = mime.parse(captured.trim_partial_char(), defects.limits)
  if not problems.is_empty() { return none }
  part.text_strict() catch _ { return none }
}

// Reads the start of a record whose end may be lost.
fn position_before_cut(text: Str) -> Position? {
  (ended_lines, some(last_line)) = text.cut_last('\n') else return none

  // A record's names may be any text, so a cut name can't be told for sure from a damaged line.
  // Records are written like headers, so only what could begin a header's name is skipped. Any
  // other line with no colon spoils the record, as it would a whole one.
  if sip.is_cut_name(unicode.trim(last_line)) { return position_in(ended_lines) }

  // In a line that hasn't ended, a longitude of -12 may be the start of -122.5.
  position = try position_in(text)
  if last_line.ends_with("\r") or position_in(ended_lines) == position { position } else { none }
}

fn position_in(text: Str) -> Position? {
  location = records.parse(text) catch _ { return none }
  if location is :position(position) { position } else { none }
}
