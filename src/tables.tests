import ./addresses { Address }

const example: [u8] = embed "../example/table.json"

test "the example table is read in full" {
  routes = parse(example)
  expect routes.points.map(point => point.name) == ["west", "east", "airport", "regional"]
  expect routes.default_point == "regional"
  expect routes.origins
    == Map.of_pairs([("trunk-1", "west"), ("cell-17", "west"), ("trunk-12", "east")])

  in_hole = Position { latitude: 455_000_000, longitude: -1_225_000_000 }
  expect routes.points.map(point => point.fit(:position(in_hole))) == [none, none, :inside, none]
  expect routes.points.map(point => point.fit(:address(Address("Alder", "Mill Road", "199"))))
    == [:town, :house_number, none, none]
  expect routes.points[2].fit(:address(Address("Alder", "Terminal Way"))) == :street
}

// Returns where the mistake is, in a table whose second answering point has these fields.
fn mistake(fields: Str) -> Text {
  first = `{"name": "a", "origins": ["t"]}`
  _ = parse(`{"default": "a", "answering_points": [` + first + ", \{{fields}}]}") catch e {
    return e.path.trim_prefix("answering_points[1].")
  }

  "no mistake"
}

test "an ambiguous or misspelled table is refused, with the place" {
  expect mistake(`"name": "b"`) == "no mistake"
  expect mistake(each(`"name": "a"`, `"name": ""`, `"name": "b\tc"`, `"name": "b "`, "")) == "name"
  expect mistake(`"name": "b", "origins": ["u", "t"]`) == "origins[1]"
  expect mistake(`"name": "b", "polygon": []`) == "polygon"
  expect parse(`{"default": "a", "answering_points": []}`) fails json.Error { path: "default", .. }
  expect parse(example.replace(`"default"`, `"origins": [], "default"`)) fails json.Error {
    path: "origins",
    ..,
  }
}

test "a bad polygon is refused" {
  start = `"name": "b", "polygons": `
  expect mistake(start + "[[]]") == "polygons[0]"
  expect mistake(start + "[[[[0, 0], [1, 1], [0, 0]]]]") == "polygons[0][0]"
  expect mistake(start + "[[[[0, 0], [1, 1], {each("[45, -122]", "[1]", "[1, 2, 3]")}]]]")
    == "polygons[0][0][2]"
}

test "a bad address entry is refused" {
  start = `"name": "b", "addresses": `
  expect mistake(start + `[{"street": "s"}]`) == "addresses[0].town"
  expect mistake(start + `[{"town": "t", "stret": "s"}]`) == "addresses[0].stret"
  expect mistake(start + `[{"town": "t", "street": "s", "numbers": [1]}]`) == "addresses[0].numbers"
  expect mistake(start + `[{"town": "t", "street": " "}]`) == "addresses[0].street"
  expect mistake(start + `[{"town": "t", "numbers": [1, 2]}]`) == "addresses[0].street"
  expect mistake(start + `[{"town": "t", "street": "s", "numbers": [2, 1]}]`)
    == "addresses[0].numbers"
}
