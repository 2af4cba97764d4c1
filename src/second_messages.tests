import ./bodies { Condition }
import ./calls { Call }
import ./cuts { Part, Parts }
import ./decisions { decision_for, row_for }
import ./messages {
  alder_call, alder_message, alder_record, cut_after, in_west, invite, located, multipart, record,
  session,
}

const has_more = "the file holds more messages, which weren't routed"

const fell_back_for_more = "f\tc1\teast\torigin\treference <loc@caller> may name more than one "
  + "body part; routed by origin trunk-12"

// Another caller's message, whose position and origin are both west's.
fn other_caller(method: Str) -> Text {
  located(in_west).replace("INVITE", method).replace("c1", "c2").replace("trunk-12", "trunk-1")
}

test "a call that's cut in its header takes nothing from the next message" {
  next = other_caller(each("MESSAGE", "INVITE"))
  start = "INVITE urn:service:sos SIP/2.0\r\nCall-ID: c1\r\n"
  cause = "there is no location reference"
  expect row_for("{start}Origin: trunk-12\r\nVia: SIP/2.0/UDP gw{next}").line()
    == "f\tc1\teast\torigin\t{cause}; routed by origin trunk-12; {has_more}"
  expect row_for(start + each("", "Origin: trunk-1") + next).line()
    == "f\tc1\tregional\tdefault\t{cause}; the call has no origin; {has_more}"
}

test "the next message's boundary doesn't make a cut address whole" {
  start_line =
    each("UPDATE sip:psap@net SIP/2.0\r\n", "street: TermSIP/2.0 183 Session Progress\r\n")
  message = cut_after("town: Alder\r\n{start_line}Call-ID: c1\r\n{multipart("outer", [session])}")
  expect row_for(message).line() == "{fell_back_for_more}; {has_more}"
  expect row_for(message).may_have_missed_a_call
}

test "a whole call may be followed by its answer, and may mention SIP in its header" {
  answer = "SIP/2.0 200 OK\r\nCall-ID: c1\r\n\r\nACK urn:service:sos SIP/2.0\r\nCall-ID: c1\r\n\r\n"
  mentions = "Via: SIP/2.0/UDP gw.example:5060\r\nAllow: INVITE, ACK, UPDATE\r\n"
    + "Subject: test of SIP/2.0\r\nOrigin:"
  message = located(in_west)
  expect row_for(each(message + answer, message.replace("Origin:", mentions))).line()
    == "f\tc1\twest\tlocation\tlatitude 45.2, longitude -122.8 is inside its area"
}

test "a word in lower case is a method, even in a subject" {
  message =
    located(in_west).replace("Geolocation", "Subject: try sip:desk@net SIP/2.0\r\nGeolocation")
  expect row_for(message).line()
    == "f\tc1\teast\torigin\tthere is no location reference; routed by origin trunk-12; {has_more}"
}

test "a call whose body isn't multipart can't be followed by its answer" {
  message = invite([]).replace(multipart("outer", []), session)
  expect row_for(message + "SIP/2.0 200 OK\r\nCall-ID: c1\r\n\r\n").line()
    == "f\tc1\teast\torigin\treference <loc@caller> names no body part; "
      + "routed by origin trunk-12; {has_more}"
}

test "after a banner of two lines, the INVITE is a second message" {
  expect row_for("captured at gateway 4\r\n2027-01-07 10:00:00 UDP\r\n{located(in_west)}").line()
    == "f\t-\tregional\tdefault\tthere is no location reference; the call has no origin; "
      + "the first line isn't an INVITE; {has_more}"
}

test "a call with a timestamp on the line before it keeps its origin" {
  timestamp = each(
    "2027-01-07 10:00:00 UDP",
    "2027-01-07T10:00:00Z",
    "[10:00:00.123] from 10.0.0.1:5060",
    "Thu Jan  7 10:00:00 2027",
    "1799316000",
    "Time: 10:00",
  )
  expect row_for("{timestamp}\r\n{located(in_west)}").line()
    == "{fell_back_for_more}; the first line isn't an INVITE; {has_more}"
}

test "a mention of INVITE in a subject isn't a second call" {
  message = invite([session, record("loc@caller", in_west)])
  expect decision_for(
    message.replace("Origin:", "Subject: test INVITE over SIP/2.0\r\nOrigin:")
  ).point == "west"
}

test "a second call isn't missed for writing its version in lower case" {
  message = invite([record("loc@caller", in_west)])
  second = message.replace("SIP/2.0", "sip/2.0").replace("outer", "other")
  expect calls.parse(message + second).condition == :several_messages
}

type Word = invite | request_uri | version | other

table word_text(word: Word) -> Str {
  :invite      => "INVITE"
  :request_uri => "urn:service:sos"
  :version     => "SIP/2.0"
  :other       => "test"
}

test "free text changes nothing, unless it ends with a whole request line" {
  words = [each(Word.all), each(Word.all), each(Word.all), each(Word.all)]
  text = words.map(word => word_text(word)).join(" ")
  is_in_header = each(true, false)
  (from, to) = if is_in_header {
    ("Origin:", "Subject: {text}\r\nOrigin:")
  } else {
    ("v=0", "v=0\r\ns={text}")
  }

  call = calls.parse(alder_message.replace(from, to))
  if words is [_, _, :request_uri, :version] {
    (before, _) = alder_message.cut_text(from)
    expect call == Call { ..calls.parse(before), condition: :several_messages }
  } else {
    expect call == alder_call()
  }
}

test "a second message is noticed wherever the first was cut after its request line" {
  request_line = each("INVITE urn:service:sos SIP/2.0", "INVITE  sip:911@example.org\tsip/2.0 ")
  second = alder_message.replace("INVITE urn:service:sos SIP/2.0", request_line)
  for size in "INVITE urn:service:sos SIP/2.0\r\n".size..=alder_message.size {
    expect (size, calls.parse(alder_message[..size] + second).condition)
      == (size, :several_messages)
  }

  // One that begins a line counts even if its URI is wrong.
  expect calls.parse(
    alder_message + alder_message.replace("urn:service:sos", each("911", "a b", ""))
  ).condition == :several_messages
}

test "a status line needs a code of three digits" {
  text = each("SIP/2.0", "SIP/2.0 20 OK", "SIP/2.0 2027", "SIP/2.0 OK 200", "SIP/2.0/UDP 100")
  expect calls.parse(alder_message.replace("v=0", "v=0\r\n{each("", "s=")}{text}")) == alder_call()
}

test "a request line needs a URI, unless its method is in capitals and begins the line" {
  text = each("We tested SIP/2.0", "NOT SIP/2.0", "s=BYE 911 SIP/2.0", "s=at 10:30 SIP/2.0")
  expect calls.parse(alder_message.replace("v=0", "v=0\r\n{text}")) == alder_call()

  request_line = each("OPTIONS * SIP/2.0", "MESSAGE 911 SIP/2.0", "> BYE tel:911 SIP/2.0")
  expect calls.parse(alder_message.replace("v=0", "v=0\r\n{request_line}")).condition
    == :several_messages
}

test "what's left of a message isn't taken for a timestamp" {
  left = each(
    "INVITE sip:5551234@net",
    "SIP/2.0 200 OK 2027",
    "Via: SIP/2.0/UDP gw:5060",
    "CSeq: 314159",
    "v=0",
    "10:00:00\r\nSubject: help",
  )
  call = calls.parse("{left}\r\n{alder_message}")
  expect (call.id, call.origin, call.condition) == (none, none, :several_messages)
}

test "only the call's own closing boundary ends its body" {
  inner = multipart(each("inner", "outer"), [alder_record])
  unclosed = each(
    invite([inner]).trim_suffix("--outer--\r\n"),
    invite([]).trim_suffix("--outer--\r\n"),
    invite([]).replace(multipart("outer", []), session),
  )
  answer = "SIP/2.0 200 OK\r\n\r\n"
  expect calls.parse(unclosed + answer).condition == :several_messages

  closed = each(invite([]), invite([multipart("inner", []).trim_suffix("--inner--\r\n")]))
  expect calls.parse(closed + answer) == calls.parse(closed)
}

// The ways in which the next message in a file may begin.
table Start | line: Str {
  invite    | "INVITE urn:service:sos SIP/2.0"
  message   | "MESSAGE urn:service:sos SIP/2.0"
  extension | "x-Note2  sips:psap@net\tsip/2.0 "
  progress  | "SIP/2.0 183 Session Progress"
  no_phrase | "sip/2.0\t603"
}

// Another caller's message, with the same boundary as a sample.
fn next_message(start: Start, newline: Str) -> Text {
  header = "{start.line}\nCall-ID: c2\nOrigin: trunk-1\nGeolocation: <cid:other>\n"
  part = "Content-Type: application/x-location-record\nContent-ID: <other>\n\ntown: Birch"
  "{header}Content-Type: multipart/mixed; boundary=b1\n\n--b1\n{part}\n--b1--\n".replace(
    "\n",
    newline,
  )
}

fn call_text(parts: [Part], newline: Str) -> Text {
  fields = "SIP/2.0\nCall-ID: c1\nOrigin: cell\n 17\nGeolocation: <cid:loc@a>"
  cuts.whole_text(parts, newline).replace("SIP/2.0", fields.replace("\n", newline))
}

test "wherever a call is cut, the next message is noticed and adds nothing to it" (
  parts: Parts,
  start: Start,
  has_cr: Bool,
  has_timestamp: Bool,
) {
  newline = if has_cr { "\r\n" } else { "\n" }
  (text, next) = (call_text(parts, newline), next_message(start, newline))
  timestamp = if has_timestamp { "2027-01-07 10:00:00 UDP{newline}" } else { "" }
  for size in "INVITE ".size..=text.size {
    (alone, call) = (calls.parse(text[..size]), calls.parse(timestamp + text[..size] + next))
    expect (size, call.condition) == (size, :several_messages)
    expect (size, call.id, call.origin, call.reference, call.has_several_references)
      == (size, alone.id, alone.origin, alone.reference, false)
    expect not call.parts.any(part => part.ids.has("other"))
  }
}

test "after the closing boundary, just an INVITE begins a second message" (
  parts: Parts,
  starts: List<Start>,
  has_cr: Bool,
) {
  newline = if has_cr { "\r\n" } else { "\n" }
  text = call_text(parts, newline) + newline
  later = starts.map(start => next_message(start, newline).replace("b1", "c1")).join("")
  condition: Condition = if starts.has(:invite) { :several_messages } else { :whole }
  expect calls.parse(text + later) == Call { ..calls.parse(text), condition }
}
