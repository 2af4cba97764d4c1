// Builds messages whose parts are known, to check what is found when one is cut at each byte.
import ./addresses { Address }
import ./bodies { Condition, Content }
import ./calls
import ./geometry { Position }

// The ways of writing a part's identifier, which goes between `before` and `after`.
table Spelling | before: Str                      | after: Str {
  usual        | "Content-ID: <"                  | ">"
  tight        | "content-id:<"                   | ">"
  commented    | "Content-ID : (a:b) <"           | "> (c)"
  bare         | "Content-ID: "                   | ""
  bare_noted   | "Content-ID: (a) "               | " (<c> (d))"
  open_escaped | `Content-ID: (a \( \\) `         | ` (\()`
  shut_escaped | `Content-ID: (a \)) `            | ` (\) \\)`
  unopened     | "Content-ID: "                   | ">"
  unclosed     | "Content-ID: <"                  | ""
  listed       | "Content-ID: <x> <"              | ">"
  folded       | "Content-ID:\n <"                | ">"
  folded_bare  | "Content-ID:\n\t"                | ""
  repeated     | "Content-ID: <x>\nContent-ID: <" | ">"
}

// Neither begins with the other, so a cut can't turn one into the other.
table Id | text: Str {
  first  | "loc@a"
  second | "loc@b"
}

type Kind = session | address | position | multipart

// A multipart holds the next part. Any other part ends this many of the multiparts that it's in.
pub data Part { kind: Kind, id: (Id, Spelling)?, ends: Depth }
type Depth = Int where 0 <= it <= 2
pub type Parts = List<Part> where it.size <= 4

// How many bytes have to be captured for a part's identifier, for its text without the last line
// ending, and for the part to be whole.
data Landmark { part: Part, id_end: Int, text_end: Int, whole_at: Int? }

type Sample {
  newline: Text,
  text: Text = "",
  landmarks: List<Landmark> = [],
  open: Int = 0,  // the multiparts that haven't ended
  // The sizes at which a multipart has been announced, but its boundary hasn't appeared.
  gaps: List<(Int, Int)> = [],
  announced_at: Int? = none,
}

fn Sample.write(edit self, text: Str) { @text.add(text.replace("\n", @newline)) }

fn Sample.begin_multipart(edit self) {
  @open += 1
  @write("Content-Type: multipart/m")
  @announced_at = @text.size
  @write("ixed; boundary=b{@open}\n")
}

fn Sample.write_boundary(edit self, is_last: Bool) {
  @write("\n--b{@open}")
  if @announced_at.take() is some(start) { @gaps.push((start, @text.size)) }
  if @landmarks.size > 0 {
    edit latest = @landmarks[@landmarks.size - 1]
    if latest.whole_at is none { latest.whole_at = @text.size }
  }

  if is_last { @open -= 1 }
  @write(if is_last { "--" } else { "\n" })
}

fn Sample.write_part(edit self, part: Part) {
  @write_boundary(is_last: false)
  match part.kind {
    :session => @write("Content-Type: application/sdp\n")
    :address | :position => @write("Content-Type: application/x-location-record\n")
    :multipart => @begin_multipart()
  }

  var id_end = 0
  if part.id is some((id, spelling)) {
    @write("{spelling.before}{id.text}")
    id_end = @text.size
    @write("{spelling.after}\n")
  }

  match part.kind {
    :session | :address => @write("\ntown: Alder\nstreet: Mill Road\nnumber: 120")
    :position => @write("\ntown: Alder\nlatitude: 45.25\nlongitude: -122.75")
    :multipart => {}
  }

  @landmarks.push(Landmark { part, id_end, text_end: @text.size, whole_at: none })
  if part.kind is :multipart { return }
  for _ in 0..min(part.ends, @open - 1) { @write_boundary(is_last: true) }
}

fn Sample.of(parts: [Part], newline: Str) -> Sample {
  var sample = Sample { newline }
  sample.write("INVITE urn:service:sos SIP/2.0\n")
  sample.begin_multipart()
  for part in parts { sample.write_part(part) }
  sample.write_part(Part { kind: :session, id: none, ends: 0 })
  while sample.open > 0 { sample.write_boundary(is_last: true) }
  sample
}

pub fn whole_text(parts: [Part], newline: Str) -> Text { Sample.of(parts, newline).text }

fn Sample.condition_at(self, size: Int) -> Condition {
  if size == @text.size { return :whole }
  body_start = (@text.find_bytes(@newline.repeat(2)) else panic("it's there")) + 2 * @newline.size
  if size >= body_start and @gaps.any(((start, end)) => start <= size < end) {
    :malformed(:mime(:boundary_not_found))
  } else {
    :cut_short
  }
}

// A closing boundary with only one of its last two dashes isn't a boundary line.
fn Sample.is_whole_at(self, mark: Landmark, size: Int) -> Bool {
  end = mark.whole_at else return false
  end <= size and @text[end..size] != "-"
}

fn whole_record(kind: Kind) -> Content {
  if kind is :position {
    return :location(:position(Position { latitude: 452_500_000, longitude: -1_227_500_000 }))
  }

  :location(:address(Address("Alder", "Mill Road", "120")))
}

// A position only needs the first byte of its line ending.
fn Sample.is_usable_at(self, mark: Landmark, size: Int) -> Bool {
  match mark.part.kind {
    :address => @is_whole_at(mark, size)
    :position => size > mark.text_end
    :session | :multipart => false
  }
}

// In a wrapped body, a last CR is the wrapper's, and a cut boundary is a line of the record. One
// dash passes for the start of a name.
fn Sample.is_usable_when_wrapped_at(self, mark: Landmark, size: Int) -> Bool {
  if mark.part.kind is :address | :position and @is_whole_at(mark, size) { return true }
  mark.part.kind is :position and (size - mark.text_end - @newline.size) is 0 | 1
}

fn check_each_cut(sample: Sample) {
  for size in 0..=sample.text.size {
    call = calls.parse(sample.text[..size])
    expect (size, call.condition) == (size, sample.condition_at(size))

    for id in Id.all {
      captured = sample.landmarks.filter(mark => mark.part.id?.0 == id and mark.id_end <= size)
      found = call.parts.filter(part => part.ids.has(id.text))
      expect (size, found.size) == (size, captured.size)
      for index, mark in captured {
        is_usable = sample.is_usable_at(mark, size)
        content = found[index].content
        expect (size, content == whole_record(mark.part.kind)) == (size, is_usable)
        expect is_usable or content is :flawed(_)
      }
    }
  }
}

test "a second part's identifier is found as soon as it's captured" {
  first = Part { kind: each(Kind.address, :position), id: (:first, :usual), ends: 0 }
  second = Part { kind: each(Kind.all), id: (:first, each(Spelling.all)), ends: 0 }
  check_each_cut(Sample.of([first, second], each("\r\n", "\n")))
}

test "a cut loses no captured identifier, and leaves no half record" (parts: Parts, has_cr: Bool) {
  check_each_cut(Sample.of(parts, if has_cr { "\r\n" } else { "\n" }))
}

// The cut needn't be at the end of the file: a gateway may put what it got in a body of its own.
test "a body that was cut and then wrapped gives no half record" (parts: Parts, has_cr: Bool) {
  sample = Sample.of(parts, if has_cr { "\r\n" } else { "\n" })
  (request_line, _) = sample.text.cut('\n')
  before = "{request_line}\nContent-Type: multipart/mixed; boundary=w\r\n\r\n--w\r\n"
  for size in request_line.size + 1..=sample.text.size {
    call = calls.parse(concat([before, sample.text[request_line.size + 1..size], "\n--w--\n"]))
    usable = sample.landmarks.filter(mark => sample.is_usable_when_wrapped_at(mark, size))
    locations = call.parts.map(part => part.content).filter(content => content is :location(_))
    expect (size, locations) == (size, usable.map(mark => whole_record(mark.part.kind)))

    // The reason has to warn of any part that was lost with the cut.
    expect call.condition != :whole or call.parts.all(part => part.content != :flawed(:cut_short))
    if usable.any(mark => not sample.is_whole_at(mark, size)) {
      expect call.condition == :cut_short
    }
  }
}
