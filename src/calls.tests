import ./messages { alder_call, alder_message, invite, record, session }

test "a message reads the same in each way of writing it" {
  (from, to) = each(
    ("INVITE", "\r\nINVITE"),
    ("\r\n", "\n"),
    ("Call-ID:", "i:"),
    ("Origin:", "Origin :"),
    ("Content-Type: multi", "c: multi"),
    ("Geolocation: ", "GEOLOCATION:\r\n "),
    ("<cid:loc@caller>", "<CID:loc%40caller>;inserted-by=phone"),
    ("<cid:loc@caller>", "< cid:loc@caller >"),
    ("ID: <loc@caller>", "id: loc@caller"),
    ("ID: <loc@caller>", "ID: <loc@caller> (from the phone)"),
    ("--outer--\r\n", "--outer--"),
    ("\r\ntown: Alder", "Content-Transfer-Encoding: base64\r\n\r\ndG93bjogQWxkZXI="),
  )
  expect parse(alder_message.replace(from, to)) == alder_call()
}

test "a cut never changes an origin or a location" {
  whole = invite([record("loc@caller", "latitude: 45.25\r\nlongitude: -122.75"), session])
  position_end = (whole.find_bytes("-122.75") else panic("it's there")) + "-122.75\r".size
  location = parse(whole).parts[0].content
  expect location is :location(_)

  for size in 0..whole.size - 2 {
    call = parse(whole[..size])
    expect call.origin is none or call.origin == "trunk-12"
    if size >= position_end {
      expect call.parts[0].content == location and call.condition == :cut_short
    } else {
      expect call.parts.all(part => part.content == :flawed(:cut_short))
      expect call.condition is :cut_short | :malformed(:mime(:boundary_not_found))
    }
  }
}
