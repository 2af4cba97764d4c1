import codec
import ./decisions { row_for }
import ./messages { alder_call, alder_message, in_west, invite, located, record, session }

test "a message reads the same in each way of writing it" {
  (from, to) = each(
    ("INVITE", "\r\nINVITE"),
    ("\r\n", "\n"),
    ("Call-ID:", "i:"),
    ("Origin:", "Origin :"),
    ("Content-Type: multi", "c: multi"),
    ("Geolocation: ", "GEOLOCATION:\r\n "),
    ("<cid:loc@caller>", "<CID:loc%40caller>;inserted-by=phone"),
    ("<cid:loc@caller>", "< cid:loc@caller >"),
    ("ID: <loc@caller>", "id: loc@caller"),
    ("ID: <loc@caller>", "ID: <loc@caller> (from the phone)"),
    ("--outer--\r\n", "--outer--"),
    ("\r\ntown: Alder", "Content-Transfer-Encoding: base64\r\n\r\ndG93bjogQWxkZXI="),
  )
  expect parse(alder_message.replace(from, to)) == alder_call()
}

test "a cut never changes an origin or a location" {
  whole = invite([record("loc@caller", "latitude: 45.25\r\nlongitude: -122.75"), session])
  position_end = (whole.find_bytes("-122.75") else panic("it's there")) + "-122.75\r".size
  location = parse(whole).parts[0].content
  expect location is :location(_)

  for size in 0..whole.size - 2 {
    call = parse(whole[..size])
    expect call.origin is none or call.origin == "trunk-12"
    if size >= position_end {
      expect call.parts[0].content == location and call.condition == :cut_short
    } else {
      expect call.parts.all(part => part.content == :flawed(:cut_short))
      expect call.condition is :cut_short | :malformed(:mime(:boundary_not_found))
    }
  }
}

test "a position is routed the same in each way of writing its call" {
  encoding = "Content-Transfer-Encoding:"
  (from, to, warning) = each(
    ("Call-ID:", "i:", ""),
    ("Content-Type: multi", "c: multi", ""),
    ("<cid:loc@caller>", "\r\n <CID:loc%40caller>;note=\"<cid:other>\"", ""),
    ("ID: <loc@caller>", "ID: loc@caller (from the phone)", ""),
    ("\r\n{in_west}", "{encoding} base64\r\n\r\n{codec.base64("{in_west}\r\n")}", ""),
    ("\r\n{in_west}", "{encoding} quoted-printable\r\n\r\n{in_west.replace(".8", "=\r\n.8")}", ""),
    (
      "<cid:",
      "<https://example.org/a>, <cid:",
      "; there are several references, and only the first cid: counts",
    ),
  )
  expect row_for(located(in_west).replace(from, to)).line()
    == "f\tc1\twest\tlocation\tlatitude 45.2, longitude -122.8 is inside its area{warning}"
}
