// Builds captured messages for the other tests.
import ./addresses { Address }
import ./bodies { BodyPart }
import ./calls { Call }

// A record's fields, for two places that the example's table gives to west.
pub const in_west = "latitude: 45.2\r\nlongitude: -122.8"
pub const in_alder = "town: Alder"

pub const session = "Content-Type: application/sdp\r\n\r\nv=0\r\nm=audio 49170 RTP/AVP 0\r\n"

pub fn record(id: Str, fields: Str) -> Text {
  "Content-Type: application/x-location-record\r\nContent-ID: <{id}>\r\n\r\n{fields}\r\n"
}

// A record that the call's reference names.
pub const alder_record = record("loc@caller", in_alder)

pub fn multipart(boundary: Str, parts: [Text]) -> Text {
  body = parts.map(part => "--{boundary}\r\n{part}\r\n").join("")
  "Content-Type: multipart/mixed; boundary={boundary}\r\n\r\n{body}--{boundary}--\r\n"
}

// A call from trunk-12 whose reference is cid:loc@caller.
pub fn invite(parts: [Text]) -> Text {
  "INVITE urn:service:sos SIP/2.0\r\nCall-ID: c1\r\nOrigin: trunk-12\r\n"
    + "Geolocation: <cid:loc@caller>\r\n{multipart("outer", parts)}"
}

// A sound call whose record has these fields.
pub fn located(fields: Str) -> Text { invite([session, record("loc@caller", fields)]) }

pub const alder_message = located(in_alder)

// What is read from `alder_message`.
pub fn alder_call() -> Call {
  Call {
    is_invite: true,
    id: "c1",
    origin: "trunk-12",
    reference: :content_id("loc@caller"),
    has_several_references: false,
    parts: [
      BodyPart { ids: [], content: :flawed(:not_a_record) },
      BodyPart { ids: ["loc@caller"], content: :location(:address(Address("Alder"))) },
    ],
    condition: :whole,
  }
}

// A call whose capture ends with these bytes of its record.
pub fn cut_after(fields: Str) -> Text { located(fields).trim_suffix("\r\n\r\n--outer--\r\n") }

// A call whose inner multipart ends with these bytes of its record, though the outer one goes on.
pub fn wrapped_after(fields: Str) -> Text {
  invite([multipart("inner", [record("loc@caller", fields)]).trim_suffix("\r\n\r\n--inner--\r\n")])
}

pub fn call_from(origin: Str, fields: Str) -> Text {
  invite([record("loc@caller", fields)]).replace("trunk-12", origin)
}

pub fn call_at(origin: Str, latitude: F64, longitude: F64) -> Text {
  call_from(origin, "latitude: {latitude}\r\nlongitude: {longitude}")
}
