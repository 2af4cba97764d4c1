// Builds captured messages for the other tests.

pub const session = "Content-Type: application/sdp\r\n\r\nv=0\r\nm=audio 49170 RTP/AVP 0\r\n"

pub fn record(id: Str, fields: Str) -> Text {
  "Content-Type: application/x-location-record\r\nContent-ID: <{id}>\r\n\r\n{fields}\r\n"
}

pub fn multipart(boundary: Str, parts: [Text]) -> Text {
  body = parts.map(part => "--{boundary}\r\n{part}\r\n").join("")
  "Content-Type: multipart/mixed; boundary={boundary}\r\n\r\n{body}--{boundary}--\r\n"
}

// A call from trunk-12 whose reference is cid:loc@caller.
pub fn invite(parts: [Text]) -> Text {
  "INVITE urn:service:sos SIP/2.0\r\nCall-ID: c1\r\nOrigin: trunk-12\r\n"
    + "Geolocation: <cid:loc@caller>\r\n{multipart("outer", parts)}"
}
