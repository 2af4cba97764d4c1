// cuts.tests also checks the parts that are found, in generated bodies that are cut at each byte.
import ./calls { parse }
import ./decisions { by_origin, decision_for }
import ./messages { alder_message, in_alder, in_west, invite, multipart, record }

test "nested parts are found, but not those of an attached message" {
  inner = multipart("inner", [record("a", in_alder)])
  attached = "Content-Type: message/rfc822\r\n\r\n{multipart("other", [record("b", in_alder)])}"
  call = parse(invite(["Content-ID: <c>\r\nContent-ID: <d>\r\n{inner}", attached]))
  expect call.parts.flat_map(part => part.ids) == ["c", "d", "a"]
  expect call.condition == :whole
}

test "a record that can't be read says why" {
  damaged = alder_message.replace("\r\ntown", "Content-Transfer-Encoding: rot13\r\n\r\ntown")
  expect parse(damaged).parts[1].content == :flawed(:undecodable)
  expect parse(alder_message.replace(in_alder, "town:")).parts[1].content == :flawed(:empty)
}

test "a second part counts when the capture ends with its identifier" {
  first = invite([record("loc@caller", in_west)]).replace("--outer--", "--outer")
  expect decision_for(first + "Content-ID:\r\n <loc@caller>") == by_origin(:names_several_parts(2))
  expect decision_for(first + "Content-ID: <loc\r\n\t@caller>")
    == by_origin(:names_several_parts(2))
  expect decision_for(first + "Content-ID:\r\n<loc@caller>") == by_origin(:parts_may_be_hidden)
  expect decision_for(first + each("Content-I", "X_y.z", "Content-ID:\r\n ")).point == "west"
}

test "an escaped parenthesis in a comment doesn't hide a second part" {
  second = record("x", "town: Birch").replace("<x>", `(a \( b) loc@caller`)
  expect decision_for(invite([record("loc@caller", in_west), second]))
    == by_origin(:names_several_parts(2))
}
