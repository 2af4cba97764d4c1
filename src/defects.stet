// The ways in which a message can be malformed, which include being over a limit.
import extra/mime

const max_depth = 100
const max_parts = 10_000
const max_header_mib = 1

pub const limits = mime.Limits {
  max_depth,
  max_header_bytes: max_header_mib << 20,
  max_parts: max_parts + 1,  // The parser counts the message itself as a part.
}

pub type Defect = mime(mime.RecoverableError) | false_boundary

// For a limit, the library's own words would give its name, and not its value.
pub fn Defect.describe(self) -> Text {
  match self {
    :mime(:too_deep) => "parts are nested more than {max_depth} deep"
    :mime(:too_many_parts) => "it has more than {max_parts.with_commas()} parts"
    :mime(:header_too_long) =>
      "a header is longer than {max_header_mib} MiB, or a boundary doesn't fit on a line"
    :mime(problem) => "{problem}"
    :false_boundary => "a line begins with a boundary but isn't one"
  }
}
