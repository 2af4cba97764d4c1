import ./calls { Call, parse }
import ./messages { alder_call, alder_message }

test "a stray line in the header doesn't disturb the fields around it" {
  field = each("Call-ID", "Origin", "Geolocation", "Content-Type: multi")
  stray = each("oops", "oops\r\n and more", "not a: field")
  expect parse(alder_message.replace(field, "{stray}\r\n{field}"))
    == Call { ..alder_call(), condition: :malformed(:mime(:stray_line)) }
}

test "a capture with no request line keeps its first field" {
  expect parse(alder_message.trim_prefix("INVITE urn:service:sos SIP/2.0\r\n"))
    == Call { ..alder_call(), is_invite: false }
}

test "the first of a repeated field counts, by its long name or its short one" {
  later = each(
    "Origin: trunk-1",
    "ORIGIN:",
    "Call-ID: c2",
    "i: c2",
    "Content-Type: text/plain",
    "c: text/plain",
  )
  message = alder_message
    .replace("Call-ID:", each("Call-ID:", "I :"))
    .replace("Content-Type: multi", each("Content-Type: multi", "c: multi"))
  expect parse(message.replace("=outer\r\n", "=outer\r\n{later}\r\n")) == alder_call()
}

test "a blank field isn't replaced by a later one" {
  expect parse(alder_message.replace("Origin:", "Origin:\r\nOrigin:")).origin is none
  expect parse(alder_message.replace("Call-ID:", "Call-ID: \r\n{each("Call-ID", "i")}:")).id is none
}

test "an origin that is cut in its second line isn't taken for a shorter one" {
  start = "INVITE urn:service:sos SIP/2.0\r\nCall-ID: c1\r\nOrigin: cell\r\n"
  expect parse(start + " 17\r\n").origin == "cell 17"
  expect parse(start + "Geo").origin == "cell"

  call = parse(start + each(" ", " 1", "\t17\r", " 17\r\n n"))
  expect call.origin is none and call.id == "c1"
}
