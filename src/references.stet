// Reads the location reference in a call's Geolocation headers.
import extra/mime
import ./sip

// The first cid: reference in the Geolocation headers. It's `unusable` if those headers have no
// cid: reference, or the first one can't be decoded.
pub type Reference = missing | unusable | content_id(Text)

// Returns the reference that counts, and whether the headers have several URIs.
pub fn read(headers: mime.Headers) -> (Reference, Bool) {
  geolocations = sip.values_of(headers, "geolocation")
  if geolocations.is_empty() { return (:missing, false) }
  uris = geolocations.flat_map(value => bracketed_uris(value))
  (first_reference(uris), uris.size > 1)
}

// Brackets inside a parameter's quoted value don't count.
fn bracketed_uris(value: [u8]) -> List<List<u8>> {
  var uris = List<List<u8>>(), rest = value
  while rest.find_in(openers) is some(at) {
    if rest[at] == '"' {
      rest = after_closing_quote(rest[at + 1..])
      continue
    }

    (uri, some(after)) = rest[at + 1..].cut('>') else break
    uris.push(uri.trim())
    rest = after
  }

  uris
}

const openers = ascii_set(`<"`)

fn after_closing_quote(quoted: [u8]) -> [u8] {
  var is_escaped = false
  for at, byte in quoted {
    if byte == '"' and not is_escaped { return quoted[at + 1..] }
    is_escaped = byte == '\\' and not is_escaped
  }

  []
}

// A cid: URL is a content identifier with percent escapes (RFC 2392).
fn first_reference(uris: [List<u8>]) -> Reference {
  for uri in uris {
    (scheme, some(escaped)) = uri.cut(':') else continue
    if not scheme.equals_no_case_ascii("cid") { continue }
    id = escaped.percent_decode() else break
    if id.is_empty() { break }
    return :content_id(sip.exact_text(id))
  }

  :unusable
}
