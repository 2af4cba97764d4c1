const both = "latitude: 45.2\nlongitude: -122.8"

test "a cut record gives its position once both of its lines have ended" {
  expect position_before_cut(both + each("\n", "\r\n", "\r", "\n\n", "\ntown: Ald", "\nfloor:"))
    == Position { latitude: 452_000_000, longitude: -1_228_000_000 }
  expect position_before_cut(each(both, "{both} ", "longitude: -122.8\nlatitude: 4")) is none
}

test "a cut record gives no address, and no flawed position" {
  text = each(
    "town: Alder\n",
    "latitude: 45.2\n",
    "latitude: 95\nlongitude: -122.8\n",
    "{both}\nlongitude: -121.5\n",
    "{both}\nlongitude: -122.8",
    "town: Alder\n{both}\ntown: B",
    "{both}\noops\n",
  )
  expect position_before_cut(text) is none
}

test "no cut turns a position into another" (position: Position, is_swapped: Bool, has_cr: Bool) {
  lines = position.describe().replace("itude ", "itude: ").split_text(", ").map(line => "{line}")
  text =
    (if is_swapped { lines.reversed() } else { lines }).join(if has_cr { "\r\n" } else { "\n" })
  for size in 0..=text.size {
    expect (size, position_before_cut(text[..size])) == (size, none)
  }

  expect position_before_cut(text + each("\r", "\n")) == position
}
