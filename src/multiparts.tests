// Puts lines that look like boundaries into messages whose multiparts are known.
import ./decisions { row_for }
import ./messages { alder_record, in_west, invite, multipart, record, session }

const routed = "Alder is listed by town"

const refused = "reference <loc@caller> may name more than one body part; routed by origin "
  + "trunk-12; the message is malformed: a line begins with a boundary but isn't one"

// Some begin with others.
type Boundary = part | part2 | par | inner

type Step = open(Boundary) | open_attached(Boundary) | close | add_part
type Steps = List<Step> where it.size <= 5

// An offset at which a line can be added, and the multiparts that it would be in.
data Slot { at: Int, inside: List<Boundary> }

type Sample { newline: Text, text: Text = "", open: List<Boundary> = [], slots: List<Slot> = [] }

// Writes some lines, and leaves a slot after them.
fn Sample.write(edit self, lines: Str) {
  @text.add("{lines}\n".replace("\r\n", "\n").replace("\n", @newline))
  @slots.push(Slot { at: @text.size, inside: @open })
}

fn Sample.delimiter(self) -> Text { "--{@open[@open.size - 1].name}" }

fn Sample.begin(edit self, before: Str, boundary: Boundary) {
  @open.push(boundary)
  @write("{before}Content-Type: multipart/mixed; boundary={boundary.name}\n")
}

fn Sample.close(edit self) {
  @write("{@delimiter()}--")
  _ = @open.pop()
}

fn Sample.of(outermost: Boundary, steps: [Step], newline: Str) -> Sample {
  var sample = Sample { newline }
  sample.begin(invite([]).trim_suffix(multipart("outer", [])), outermost)

  // The record has no slot, since a line in it would spoil it.
  sample.write("{sample.delimiter()}\n{alder_record}{sample.delimiter()}\n{session}")
  has_attached = steps.any(step => step is :open_attached(_))
  for step in steps {
    next = "{sample.delimiter()}\n"
    match step {
      // An outer boundary would end an attached message, so it can't be used again inside one.
      :open(boundary) | :open_attached(boundary) if has_attached and sample.open.has(boundary) => {}
      :open(boundary) => sample.begin(next, boundary)
      :open_attached(boundary) => sample.begin("{next}Content-Type: message/rfc822\n\n", boundary)
      :close => if sample.open.size > 1 { sample.close() }
      :add_part => sample.write(next + session)
    }
  }

  while not sample.open.is_empty() { sample.close() }
  sample
}

const endings: List<Text> = ["", "--", " x", "x", "-", "---", "-- x", " --", "\u{c}", "\r "]

test "a line counts just inside a multipart whose boundary it begins with" (
  outermost: Boundary,
  steps: Steps,
  has_cr: Bool,
) {
  sample = Sample.of(outermost, steps, if has_cr { "\r\n" } else { "\n" })
  expect row_for(sample.text).reason == routed

  lines = Boundary.all.flat_map(boundary => endings.map(ending => "--{boundary.name}{ending}"))
  for slot in sample.slots {
    delimiters = slot.inside.map(boundary => "--{boundary.name}")
    for line in lines {
      // A real boundary would make it another message.
      if delimiters.any(delimiter => line == delimiter or line == "{delimiter}--") { continue }

      (before, after) = (sample.text[..slot.at], sample.text[slot.at..])
      is_false = delimiters.any(delimiter => line.starts_with(delimiter))
      message = "{before}{line}{sample.newline}{after}"
      expect (message, row_for(message).reason)
        == (message, if is_false { refused } else { routed })
    }
  }
}

// A call whose second record for the reference is behind `line`.
fn with_second_record(line: [u8]) -> List<u8> {
  // In a header, the line may be taken for a field.
  first = invite([alder_record, each(session, "Subject: x\r\n")]).trim_suffix("\r\n--outer--\r\n")
  concat([first, line, each("\r\n", "\n"), alder_record, "--outer--\r\n"])
}

test "no byte after a boundary makes two parts pass for one" {
  byte = u8(each(0..256))
  if byte == '\n' { return }  // It would end the line.
  line = concat(["--outer", [byte], each("", "x")])
  expect row_for(with_second_record(line)).reason.contains("routed by origin")
}

test "a boundary may have trailing spaces, but too many don't hide a part" {
  spaces = each(" ", "\t").repeat(each(1, 997, 998, 999, 1000, 5000))
  expect row_for(with_second_record("--outer{spaces}")).reason.contains("routed by origin")

  padded = invite([session, alder_record]).replace("\r\n--outer\r\n", "\r\n--outer{spaces}\r\n")
  expect (row_for(padded).reason == routed) == (spaces.size <= 998)
}

test "the boundary is the one that the parts were found by, however it's written" {
  // Both are percent-encoded here.
  (parameter, boundary) = each(
    (`boundary="a b"`, "a b"),
    (`boundary="ab "`, "ab"),
    (`boundary="a\"b"`, `a"b`),
    ("boundary=a%2541*", "a%2541*"),
    ("boundary=%C3%A9", "%C3%A9"),
    ("boundary=%E9", "%E9"),
    ("charset=iso-2022-jp; boundary=a%1B$B", "a%1B$B"),
    (`boundary="=?utf-8?Q?a?="`, "=?utf-8?Q?a?="),
    ("boundary*=utf-8''%2561", "a"),
    ("boundary*0=a; boundary*1=b", "ab"),
    ("boundary*=utf-8''b; boundary=a", "a"),
  )
  decoded =
    [parameter, boundary].map(text => text.bytes.percent_decode() else panic("it's well formed"))
  for (line, expected) in [("--@@", routed), ("--@@ x", refused)] {
    message = invite([alder_record, multipart("@@", ["{session}{line}\r\n{session}"])]).bytes
      .replace("boundary=@@", decoded[0])
      .replace("@@", decoded[1])
    expect row_for(message).reason == expected
  }
}

test "a boundary that a charset might change can't hide a part" {
  message = invite([alder_record, multipart("é", ["{session}--é x\r\n{alder_record}"])]).bytes
    .replace("boundary=", concat(["charset=iso-8859-1; x=", [0xe9], "; boundary*0="]))
  expect row_for(message).reason == refused
}

test "a closing boundary may be repeated, unless it then begins with an outer one" {
  expect row_for(invite([alder_record]) + "--outer--\r\n").reason == routed
  expect row_for(invite([
    alder_record,
    "{multipart("inner", [session])}--inner--\r\n{alder_record}",
  ])).reason == routed
  expect row_for(invite([
    alder_record,
    "{multipart("outer2", [session])}--outer2--\r\n{alder_record}",
  ])).reason == refused
}

test "other damage is reported first, but a cut isn't" {
  message = invite([alder_record, "{session}--outer x\r\n"])
  damaged = each(
    message.replace("Content-Type: application/sdp", "oops"),
    message.replace("Origin:", "oops\r\nOrigin:"),
    message + "--outer\r\n{session}",
    message + invite([]),
  )
  expect row_for(damaged).reason == row_for(damaged.replace("--outer x", "x")).reason

  (before, _) = message.cut_text(" x\r\n")
  expect row_for(before + each(" x", " x\r")).reason == "{routed}; the message was cut short"
  expect row_for(before + each(" x\r\n", " x\n", " x\r\nContent-I")).reason == refused
}

test "a line that only begins with the boundary can't hide a part" {
  west = record("loc@caller", in_west)
  east = record("loc@caller", "latitude: 45.5\r\nlongitude: -121.5")
  several = "may name more than one body part"
  (message, cause) = each(
    (invite([west, "{session}--outer x\r\n{east}"]), several),
    (invite([west]).replace("--outer\r\n", "--outer x\r\n{east}--outer\r\n"), several),
    (invite([west]) + "--outerx\r\n{east}", several),
    (invite(["{session}--outer x\r\n{west}"]), "names no body part"),
    (invite([multipart("in", [west, "{session}--in x\r\n{east}"])]), several),
  )
  expect row_for(message).line()
    == "f\tc1\teast\torigin\treference <loc@caller> {cause}; routed by origin trunk-12; "
      + "the message is malformed: a line begins with a boundary but isn't one"
}

test "a real boundary, a cut one or a mention of one hides nothing" {
  west = record("loc@caller", in_west)
  (message, warning) = each(
    (invite([multipart("outer2", [west])]), ""),
    (invite([west]).replace("--outer\r", "--outer  \r").replace("--outer--", "--outer-- "), ""),
    (invite([west, session]).trim_suffix("-\r\n"), "; the message was cut short"),
    (invite([west, "{session}--oute\r\ns=see --outer x"]), ""),
  )
  expect row_for(message).line()
    == "f\tc1\twest\tlocation\tlatitude 45.2, longitude -122.8 is inside its area{warning}"
}
