import ./calls { Call, parse }
import ./messages { alder_call, alder_message }

fn with_reference(value: Str) -> Call { parse(alder_message.replace("<cid:loc@caller>", value)) }

test "the first cid: reference is the one that counts" {
  call = with_reference(
    each("<cid:a>, <cid:b>", "<cid:a>\r\nGeolocation: <cid:b>", "<https://example.org/b>, <cid:a>")
  )
  expect call.reference == :content_id("a") and call.has_several_references

  unusable =
    each("", "<https://example.org/a>", "<cid:a", "<cid:>", "<cid:%fg>", "<cid:%>, <cid:b>")
  expect with_reference(unusable).reference == :unusable
  expect parse(alder_message.replace("Geolocation:", "Subject:")).reference == :missing
}

test "a quoted parameter isn't a reference" {
  quoted = each(`"<cid:b>"`, `"\"<cid:b>"`, `"\\"`)
  expect with_reference("<cid:loc@caller>;note={quoted}") == alder_call()
  expect with_reference("<tel>;note={quoted}, <cid:a>").reference == :content_id("a")
}
