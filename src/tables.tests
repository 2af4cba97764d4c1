import ./addresses { Address }
import ./sample_tables { example_json, mistake, named, table_json }

test "the example table is read in full" {
  routes = parse(example_json)
  expect routes.points.map(point => point.name) == ["west", "east", "airport", "regional"]
  expect routes.default_point == "regional"
  expect routes.origins
    == Map.of_pairs([("trunk-1", "west"), ("cell-17", "west"), ("trunk-12", "east")])

  in_hole = Position { latitude: 455_000_000, longitude: -1_225_000_000 }
  expect routes.points.map(point => point.fit(:position(in_hole))) == [none, none, :inside, none]
  expect routes.points.map(point => point.fit(:address(Address("Alder", "Mill Road", "199"))))
    == [:town, :house_number, none, none]
  expect routes.points[2].fit(:address(Address("Alder", "Terminal Way"))) == :street
}

test "an ambiguous or misspelled table is refused, with the place" {
  expect mistake(`"name": "b"`) == "no mistake"
  expect mistake(each(`"name": "a"`, `"name": ""`, `"name": "b\tc"`, `"name": "b "`, "")) == "name"
  expect mistake(`"name": "b", "origins": ["u", "t"]`) == "origins[1]"
  expect mistake(`"name": "b", "polygon": []`) == "polygon"
  expect parse(table_json("a", [])) fails json.Error { path: "default", .. }
  expect parse(example_json.replace(`"default"`, `"origins": [], "default"`)) fails json.Error {
    path: "origins",
    ..,
  }
}

test "a former name is written as any name is" {
  start = `"name": "b", "formerly": `
  expect mistake(start + each(`"c"`, `"A"`, `"t"`, "null")) == "no mistake"
  expect mistake(start + each(`""`, `"c "`, `" c"`, `"c\td"`, `["c"]`, "1")) == "formerly"
}

test "a former name can't be a name in the table, or another's former name" {
  names: List<Text> = ["a", "b", "c"]
  formers: List<Text> = [0, 1, 2].map(_ => each("a", "b", "c", "x", "y", "z"))
  source = table_json("a", [0, 1, 2].map(at => named(names[at], formers[at])))

  clash = [0, 1, 2].find_where(at => names.has(formers[at]) or formers[..at].has(formers[at]))
  if clash is some(at) {
    expect parse(source) fails json.Error { path, .. } and path == "answering_points[{at}].formerly"
  } else {
    expect parse(source).former_names == Map.of([0, 1, 2], at => (names[at], formers[at]))
  }
}

test "a bad polygon is refused" {
  start = `"name": "b", "polygons": `
  expect mistake(start + "[[]]") == "polygons[0]"
  expect mistake(start + "[[[[0, 0], [1, 1], [0, 0]]]]") == "polygons[0][0]"
  expect mistake(start + "[[[[0, 0], [1, 1], {each("[45, -122]", "[1]", "[1, 2, 3]")}]]]")
    == "polygons[0][0][2]"
}

test "a bad address entry is refused" {
  start = `"name": "b", "addresses": `
  expect mistake(start + `[{"street": "s"}]`) == "addresses[0].town"
  expect mistake(start + `[{"town": "t", "stret": "s"}]`) == "addresses[0].stret"
  expect mistake(start + `[{"town": "t", "street": "s", "numbers": [1]}]`) == "addresses[0].numbers"
  expect mistake(start + `[{"town": "t", "street": " "}]`) == "addresses[0].street"
  expect mistake(start + `[{"town": "t", "numbers": [1, 2]}]`) == "addresses[0].street"
  expect mistake(start + `[{"town": "t", "street": "s", "numbers": [2, 1]}]`)
    == "addresses[0].numbers"
}
