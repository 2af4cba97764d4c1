// Walks a call's body, to find each part's identifiers and the location that it gives.
import extra/mime
import ./cut_records
import ./defects { Defect }
import ./multiparts
import ./records { Flaw, Location }
import ./sip { Message }

pub type Content = location(Location) | flawed(Flaw)

// A malformed part may have several identifiers, and each of them names it.
// A part is cut short if no boundary line of its own multipart follows it.
pub data BodyPart { ids: List<Text>, content: Content, is_cut_short: Bool = false }

// If a body is `cut_short`, all its captured parts were found. If it's worse, some may be hidden.
pub type Condition = whole | cut_short | malformed(Defect) | several_messages

pub spec fn gives_no_cut_address(part: BodyPart) -> Bool {
  not part.is_cut_short or part.content is :location(:position(_)) | :flawed(:cut_short)
}

pub fn read(message: Message) -> (List<BodyPart>, Condition) {
  entity = message.mime_entity()
  (root, problems) = mime.parse(without_cut_field_name(entity), defects.limits)
  var parts = List<BodyPart>()
  collect_parts(root, root, entity, edit parts)
  (parts, condition_of(message, parts, problems, multiparts.has_false_boundary(entity, root)))
}

// A cut in the middle of a field's name would make a short body look like a malformed one. Any
// other last line is kept, since it may be a boundary or the rest of a folded Content-ID. This
// only serves to find the parts: cut_records.stet reads a cut record from the whole entity.
fn without_cut_field_name(entity: [u8]) -> [u8] {
  last_line_at = if entity.find_last('\n') is some(at) { at + 1 } else { 0 }
  if sip.is_cut_name(entity[last_line_at..].trim_end()) { entity[..last_line_at] } else { entity }
}

fn condition_of(
  message: Message,
  parts: [BodyPart],
  problems: [mime.RecoverableError],
  has_false_boundary: Bool,
) -> Condition {
  // If the blank line was lost, the stray line is a boundary, and the first part is hidden.
  if message.has_stray_line { return :malformed(:mime(:stray_line)) }
  if message.body is none { return :cut_short }
  if problems.first_where(problem => problem is not :missing_final_boundary) is some(problem) {
    return :malformed(:mime(problem))
  }

  if has_false_boundary { return :malformed(:false_boundary) }

  // The parser doesn't report a nested multipart that lacks its closing boundary.
  has_cut_part = parts.any(part => part.is_cut_short)
  if problems.is_empty() and not has_cut_part { :whole } else { :cut_short }
}

// Nested multiparts are searched too. An attached message isn't, since its parts are its own.
fn collect_parts(parent: mime.Part, root: mime.Part, entity: [u8], edit found: List<BodyPart>) {
  claim if (old found).all(part => gives_no_cut_address(part)) {
    found.all(part => gives_no_cut_address(part))
  }

  if not parent.is_multipart { return }
  for part in parent.parts {
    is_cut_short = part.end == parent.end
    content = if is_cut_short { read_cut_record(part, root, entity) } else { read_record(part) }
    found.push(BodyPart { ids: content_ids(part), content, is_cut_short })
    collect_parts(part, root, entity, edit found)
  }
}

fn content_ids(part: mime.Part) -> List<Text> {
  sip.values_of(part.headers, "content-id").flat_map(value => read_ids(sip.exact_text(value)))
}

// Some senders leave out the angle brackets, and a cut may lose the closing one, so they're put
// back. A spare bracket is ignored.
fn read_ids(value: [u8]) -> List<Text> {
  ids = mime.parse_message_ids(concat([value, ">"]))
  if not ids.is_empty() { return ids }
  mime.parse_message_ids(concat(["<", without_open_comment(value), ">"]))
}

// A comment that was cut short would swallow the closing bracket. Comments may nest.
fn without_open_comment(value: [u8]) -> [u8] {
  var opened = List<Size>(), is_escaped = false
  for at, byte in value {
    if byte == '(' and not is_escaped { opened.push(at) }
    if byte == ')' and not is_escaped { _ = opened.pop() }
    is_escaped = byte == '\\' and not is_escaped and not opened.is_empty()
  }

  if opened.first() is some(at) { value.first_items(at) } else { value }
}

fn read_record(part: mime.Part) -> Content {
  if part.headers.content_type() != records.content_type { return :flawed(:not_a_record) }

  text = part.text_strict() catch _ { return :flawed(:undecodable) }
  location = records.parse(text) catch flaw { return :flawed(flaw) }
  :location(location)
}

// Whatever else is wrong with a part that was cut short, the cut may be to blame.
fn read_cut_record(part: mime.Part, root: mime.Part, entity: [u8]) -> Content {
  position = cut_records.read_position(part, root, entity) else return :flawed(:cut_short)
  :location(:position(position))
}
