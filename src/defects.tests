import ./calls { parse }
import ./decisions { by_origin, decision_for, row_for }
import ./messages {
  alder_message, alder_record, in_alder, in_west, invite, multipart, record, session,
}

test "a body that may hide parts is marked" {
  hidden = "--outer\r\n{alder_record}\r\n--outer--\r\n"
  expect parse(alder_message + hidden).condition == :malformed(:mime(:early_final_boundary))
  expect parse(invite(["oops\r\n{record("a", in_alder)}"])).condition
    == :malformed(:mime(:stray_line))
  expect parse(invite(List.filled(10_001, "\r\n"))).condition == :malformed(:mime(:too_many_parts))
  expect parse(alder_message + alder_message).condition == :several_messages
  expect parse(alder_message[..alder_message.size - 20] + alder_message).condition
    == :several_messages

  var nested = record("a", in_alder)
  for depth in 0..200 { nested = multipart("level{depth}x", [nested]) }
  expect parse(invite([nested])).condition == :malformed(:mime(:too_deep))
}

test "a piece of a message, or a header that is too long, may hide parts" {
  piece = "Content-Type: message/partial; id=a; number=1\r\n\r\nx"
  expect parse(alder_message.replace(session, piece)).condition
    == :malformed(:mime(:partial_message))

  padded = "Subject: {"x".repeat(1 << 20)}\r\n{alder_record}"
  expect parse(invite([padded])).condition == :malformed(:mime(:header_too_long))
}

test "a cut doesn't excuse other damage" {
  message = invite(["oops\r\n{record("a", in_alder)}", session])
  expect parse(message.trim_suffix("--outer--\r\n")).condition == :malformed(:mime(:stray_line))
}

test "a message that is just within the limits is read in full" {
  var nested = record("a", in_alder)
  for depth in 0..99 { nested = multipart("level{depth}x", [nested]) }
  var many: List<Text> = List.filled(9_999, "\r\n")
  many.push(record("a", in_alder))
  padded = "Subject: {"x".repeat((1 << 20) - 100)}\r\n{record("a", in_alder)}"
  call = parse(each(invite([nested]), invite(many), invite([padded])))
  expect call.condition == :whole and call.parts[call.parts.size - 1].ids == ["a"]
}

test "a lost blank line can't hide a second part with the same identifier" {
  twice = invite([alder_record, alder_record])
  expect parse(twice.replace("outer\r\n\r\n", "outer\r\n")).condition
    == :malformed(:mime(:stray_line))
}

fn nested_call(depth: Int) -> Text {
  var part = record("loc@caller", in_west)
  for level in 1..depth { part = multipart("b{level}-", [part]) }
  invite([part])
}

test "a reason gives the limit that a message is over" {
  (message, problem) = each(
    (nested_call(101), "parts are nested more than 100 deep"),
    (invite(List.filled(10_001, "\r\n")), "it has more than 10,000 parts"),
    (
      invite(["Subject: {"x".repeat(1 << 20)}\r\n{session}"]),
      "a header is longer than 1 MiB, or a boundary doesn't fit on a line",
    ),
    (
      invite([multipart("b".repeat(999), [session])]),
      "a header is longer than 1 MiB, or a boundary doesn't fit on a line",
    ),
  )
  expect row_for(message).line()
    == "f\tc1\teast\torigin\treference <loc@caller> names no body part; routed by origin trunk-12; "
      + "the message is malformed: {problem}"
}

test "a lost blank line can't hide a part behind a boundary that has a colon" {
  twice = invite([record("loc@caller", "town: Birch"), record("loc@caller", in_west)])
    .replace("--outer", "--a:b")
    .replace("=outer\r\n", "=\"a:b\"\r\n")
  expect decision_for(twice) == by_origin(:names_several_parts(2))
  expect decision_for(twice.replace("\"\r\n\r\n", "\"\r\n")) == by_origin(:parts_may_be_hidden)
}

test "losing a blank line never makes two parts pass for one, whatever the boundary" {
  // These are the marks that MIME allows in a boundary (RFC 2046).
  mark = each("'()+_,-./:=? ".char_list())
  boundary = each("{mark}b", "a{mark}b")
  records: List<Text> = [record("loc@caller", "town: Birch"), record("loc@caller", in_west)]
  body = multipart(boundary, records).replace("boundary={boundary}", "boundary=\"{boundary}\"")
  message = each(invite([body]), invite([]).replace(multipart("outer", []), body))
  expect decision_for(message) == by_origin(:names_several_parts(2))

  lines = message.lines()
  for index, line in lines {
    if not line.is_empty() { continue }
    damaged = (lines[..index] + lines[index + 1..]).join("\r\n")
    if parse(damaged).condition is :malformed(_) {
      expect decision_for(damaged).basis is :by_origin(_)
    } else {
      expect decision_for(damaged) == by_origin(:names_several_parts(2))
    }
  }
}
