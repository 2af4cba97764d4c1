// Finds where a second message begins in a call's file. Its first line may have other text in
// front, such as the end of a call that was cut short.
import extra/mime
import ./defects
import ./sip

// If the file holds more than the call, returns what should be read as the call. That stops inside
// the line where the next message begins, so the header leaves out that line, and any field that it
// continues.
pub fn cut_off(file: [u8]) -> [u8]? {
  call = after_timestamp(file) else file

  // The call may be cut in its own request line, so the search begins after its method.
  rest = call.strip_prefix("INVITE ") else call[call.find_or_end('\n')..]
  if cut_at_next_message(file, file.size - rest.size) is some(own) { return own }

  // A timestamp counts as more than the call too, but the call keeps its header.
  if call.size < file.size { file } else { none }
}

// After the call's closing boundary, only an INVITE counts, so a whole call may have its answer.
fn cut_at_next_message(file: [u8], from: Size) -> [u8]? {
  own = try cut_in_line(file, from, is_start_line)
  if has_closed_body(own) { cut_in_line(file, from, is_invite) } else { own }
}

// Cuts the capture just before the line feed of the first wanted line, looking from `from` on.
fn cut_in_line(capture: [u8], from: Size, is_wanted: fn([u8]) -> Bool) -> [u8]? {
  var start: Int = from
  while start < capture.size {
    end = start + capture[start..].find_or_end('\n')
    if is_wanted(capture[start..end]) { return capture[..end] }
    start = end + 1
  }

  none
}

// Whether the message's own multipart has its closing boundary.
fn has_closed_body(capture: [u8]) -> Bool {
  entity = sip.split(capture).mime_entity()
  (root, problems) = mime.parse(entity, defects.limits)
  has_no_boundary = root.parts.is_empty() and problems.has(:boundary_not_found)
  root.is_multipart and not has_no_boundary and not problems.has(:missing_final_boundary)
}

const sip_version = "SIP/2.0"

fn is_start_line(line: [u8]) -> Bool {
  if not line.contains("/2.0") { return false }  // This saves splitting most lines into words.
  is_invite(line) or is_request(line) or is_status(line)
}

// After other text, it needs a URI, so that free text such as a Subject isn't taken for one.
pub fn is_invite(line: [u8]) -> Bool {
  if not ends_with_version(line) { return false }

  line.starts_with("INVITE ")
    or (line.words().list() is [.., method, uri, _] and method.ends_with("INVITE") and uri.has(':'))
}

// Any token is a method, so it takes a URI, or capitals at the start, to tell one from free text.
fn is_request(line: [u8]) -> Bool {
  if not ends_with_version(line) { return false }
  [.., method, uri, _] = line.words().list() else return false
  if method is [.., last] and sip.token_bytes.has(last) and is_uri(uri) { return true }

  (first_word, _) = line.cut(' ')
  not first_word.is_empty() and first_word.all(byte => byte is 'A'..='Z')
}

fn is_uri(word: [u8]) -> Bool {
  word.cut(':') is ([first, ..], some([_, ..])) and first.is_letter()
}

fn is_status(line: [u8]) -> Bool {
  var follows_version = false
  for word in line.words() {
    if follows_version and word.size == 3 and word.all(byte => byte.is_digit()) { return true }
    follows_version = ends_with_version(word)
  }

  false
}

fn ends_with_version(text: [u8]) -> Bool {
  text.trim_end().last_items(sip_version.size).equals_no_case_ascii(sip_version)
}

// Returns the capture from its INVITE line on, if just a timestamp comes before that.
fn after_timestamp(capture: [u8]) -> [u8]? {
  (first_line, some(after)) = capture.cut('\n') else return none
  rest = after.trim_start()
  if not rest.starts_with("INVITE ") or not is_invite(rest.cut('\n').0) { return none }
  if is_timestamp(first_line) { rest } else { none }
}

// Capture tools write the time in many ways, so this only rules out what's left of a message.
fn is_timestamp(line: [u8]) -> Bool {
  if line.contains("INVITE") or is_start_line(line) { return false }
  name = line.cut(':').0.trim_end().lower_ascii()
  is_field = name.all(byte => byte.is_letter() or byte == '-')
  if is_field and name.utf8() is not some("date" | "time" | "timestamp") { return false }
  line.count(byte => byte.is_digit()) >= 4
}
