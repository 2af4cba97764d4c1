import ./messages {
  alder_call, alder_message, alder_record, in_alder, invite, multipart, record, session,
}

test "a message reads the same in each way of writing it" {
  (from, to) = each(
    ("INVITE", "\r\nINVITE"),
    ("\r\n", "\n"),
    ("Call-ID:", "i:"),
    ("Origin:", "Origin :"),
    ("Content-Type: multi", "c: multi"),
    ("Geolocation: ", "GEOLOCATION:\r\n "),
    ("<cid:loc@caller>", "<CID:loc%40caller>;inserted-by=phone"),
    ("<cid:loc@caller>", "< cid:loc@caller >"),
    ("ID: <loc@caller>", "id: loc@caller"),
    ("ID: <loc@caller>", "ID: <loc@caller> (from the phone)"),
    ("--outer--\r\n", "--outer--"),
    ("\r\ntown: Alder", "Content-Transfer-Encoding: base64\r\n\r\ndG93bjogQWxkZXI="),
  )
  expect parse(alder_message.replace(from, to)) == alder_call()
}

test "nested parts are found, but not those of an attached message" {
  inner = multipart("inner", [record("a", in_alder)])
  attached = "Content-Type: message/rfc822\r\n\r\n{multipart("other", [record("b", in_alder)])}"
  call = parse(invite(["Content-ID: <c>\r\nContent-ID: <d>\r\n{inner}", attached]))
  expect call.parts.flat_map(part => part.ids) == ["c", "d", "a"]
  expect call.condition == :whole
}

test "a cut never changes an origin or a location" {
  whole = invite([record("loc@caller", "latitude: 45.25\r\nlongitude: -122.75"), session])
  position_end = (whole.find_bytes("-122.75") else panic("it's there")) + "-122.75\r".size
  location = parse(whole).parts[0].content
  expect location is :location(_)

  for size in 0..whole.size - 2 {
    call = parse(whole[..size])
    expect call.origin is none or call.origin == "trunk-12"
    if size >= position_end {
      expect call.parts[0].content == location and call.condition == :cut_short
    } else {
      expect call.parts.all(part => part.content == :flawed(:cut_short))
      expect call.condition is :cut_short | :malformed(:mime(:boundary_not_found))
    }
  }
}

test "a record that can't be read says why" {
  damaged = alder_message.replace("\r\ntown", "Content-Transfer-Encoding: rot13\r\n\r\ntown")
  expect parse(damaged).parts[1].content == :flawed(:undecodable)
  expect parse(alder_message.replace(in_alder, "town:")).parts[1].content == :flawed(:empty)
}

type Word = invite | request_uri | version | other

table word_text(word: Word) -> Str {
  :invite      => "INVITE"
  :request_uri => "urn:service:sos"
  :version     => "SIP/2.0"
  :other       => "test"
}

test "free text changes nothing, unless it ends with a whole request line" {
  words = [each(Word.all), each(Word.all), each(Word.all), each(Word.all)]
  text = words.map(word => word_text(word)).join(" ")
  is_in_header = each(true, false)
  (from, to) = if is_in_header {
    ("Origin:", "Subject: {text}\r\nOrigin:")
  } else {
    ("v=0", "v=0\r\ns={text}")
  }

  call = parse(alder_message.replace(from, to))
  if words is [_, _, :request_uri, :version] {
    (before, _) = alder_message.cut_text(from)
    expect call == Call { ..parse(before), condition: :several_messages }
  } else {
    expect call == alder_call()
  }
}

test "a second message is noticed wherever the first was cut after its request line" {
  request_line = each("INVITE urn:service:sos SIP/2.0", "INVITE  sip:911@example.org\tsip/2.0 ")
  second = alder_message.replace("INVITE urn:service:sos SIP/2.0", request_line)
  for size in "INVITE urn:service:sos SIP/2.0\r\n".size..=alder_message.size {
    expect (size, parse(alder_message[..size] + second).condition) == (size, :several_messages)
  }

  // One that begins a line counts even if its URI is wrong.
  expect parse(
    alder_message + alder_message.replace("urn:service:sos", each("911", "a b", ""))
  ).condition == :several_messages
}

test "a status line needs a code of three digits" {
  text = each("SIP/2.0", "SIP/2.0 20 OK", "SIP/2.0 2027", "SIP/2.0 OK 200", "SIP/2.0/UDP 100")
  expect parse(alder_message.replace("v=0", "v=0\r\n{each("", "s=")}{text}")) == alder_call()
}

test "a request line needs a URI, unless its method is in capitals and begins the line" {
  text = each("We tested SIP/2.0", "NOT SIP/2.0", "s=BYE 911 SIP/2.0", "s=at 10:30 SIP/2.0")
  expect parse(alder_message.replace("v=0", "v=0\r\n{text}")) == alder_call()

  request_line = each("OPTIONS * SIP/2.0", "MESSAGE 911 SIP/2.0", "> BYE tel:911 SIP/2.0")
  expect parse(alder_message.replace("v=0", "v=0\r\n{request_line}")).condition == :several_messages
}

test "what's left of a message isn't taken for a timestamp" {
  left = each(
    "INVITE sip:5551234@net",
    "SIP/2.0 200 OK 2027",
    "Via: SIP/2.0/UDP gw:5060",
    "CSeq: 314159",
    "v=0",
    "10:00:00\r\nSubject: help",
  )
  call = parse("{left}\r\n{alder_message}")
  expect (call.id, call.origin, call.condition) == (none, none, :several_messages)
}

test "only the call's own closing boundary ends its body" {
  inner = multipart(each("inner", "outer"), [alder_record])
  unclosed = each(
    invite([inner]).trim_suffix("--outer--\r\n"),
    invite([]).trim_suffix("--outer--\r\n"),
    invite([]).replace(multipart("outer", []), session),
  )
  answer = "SIP/2.0 200 OK\r\n\r\n"
  expect parse(unclosed + answer).condition == :several_messages

  closed = each(invite([]), invite([multipart("inner", []).trim_suffix("--inner--\r\n")]))
  expect parse(closed + answer) == parse(closed)
}
