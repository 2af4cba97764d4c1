// Recognizes the line that begins a SIP message. It may have other text in front, such as the end
// of a message that was cut short.
import ./sip

const sip_version = "SIP/2.0"

pub fn is_start_line(line: [u8]) -> Bool {
  if not line.contains("/2.0") { return false }  // This saves splitting most lines into words.
  is_invite(line) or is_request(line) or is_status(line)
}

// After other text, it needs a URI, so that free text such as a Subject isn't taken for one.
pub fn is_invite(line: [u8]) -> Bool {
  if not ends_with_version(line) { return false }

  line.starts_with("INVITE ")
    or (line.words().list() is [.., method, uri, _] and method.ends_with("INVITE") and uri.has(':'))
}

// Any token is a method, so it takes a URI, or capitals at the start, to tell one from free text.
fn is_request(line: [u8]) -> Bool {
  if not ends_with_version(line) { return false }
  [.., method, uri, _] = line.words().list() else return false
  if method is [.., last] and sip.token_bytes.has(last) and is_uri(uri) { return true }

  (first_word, _) = line.cut(' ')
  not first_word.is_empty() and first_word.all(byte => byte is 'A'..='Z')
}

fn is_uri(word: [u8]) -> Bool {
  word.cut(':') is ([first, ..], some([_, ..])) and first.is_letter()
}

fn is_status(line: [u8]) -> Bool {
  var follows_version = false
  for word in line.words() {
    if follows_version and word.size == 3 and word.all(byte => byte.is_digit()) { return true }
    follows_version = ends_with_version(word)
  }

  false
}

fn ends_with_version(text: [u8]) -> Bool {
  text.trim_end().last_items(sip_version.size).equals_no_case_ascii(sip_version)
}

// Returns the capture from its INVITE line on, if just a timestamp comes before that.
pub fn after_timestamp(capture: [u8]) -> [u8]? {
  (first_line, some(after)) = capture.cut('\n') else return none
  rest = after.trim_start()
  if not rest.starts_with("INVITE ") or not is_invite(rest.cut('\n').0) { return none }
  if is_timestamp(first_line) { rest } else { none }
}

// Capture tools write the time in many ways, so this only rules out what's left of a message.
fn is_timestamp(line: [u8]) -> Bool {
  if line.contains("INVITE") or is_start_line(line) { return false }
  name = line.cut(':').0.trim_end().lower_ascii()
  is_field = name.all(byte => byte.is_letter() or byte == '-')
  if is_field and name.utf8() is not some("date" | "time" | "timestamp") { return false }
  line.count(byte => byte.is_digit()) >= 4
}
