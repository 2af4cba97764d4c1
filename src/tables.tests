import ./addresses { Address }
import ./sample_tables { example_json, named, one_polygon, table_json }

test "the example table is read in full" {
  routes = parse(example_json)
  expect routes.points.map(point => point.name) == ["west", "east", "airport", "regional"]
  expect routes.default_point == "regional"
  expect routes.origins
    == Map.of_pairs([("trunk-1", "west"), ("cell-17", "west"), ("trunk-12", "east")])

  in_hole = Position { latitude: 455_000_000, longitude: -1_225_000_000 }
  expect routes.points.map(point => point.fit(:position(in_hole))) == [none, none, :inside, none]
  expect routes.points.map(point => point.fit(:address(Address("Alder", "Mill Road", "199"))))
    == [:town, :house_number, none, none]
  expect routes.points[2].fit(:address(Address("Alder", "Terminal Way"))) == :street
}

// Returns where the mistake is, in a table whose second answering point has these fields.
fn mistake(fields: Str) -> Text {
  _ = parse(table_json("a", [`"name": "a", "origins": ["t"]`, fields])) catch e {
    return e.path.trim_prefix("answering_points[1].")
  }

  "no mistake"
}

test "an ambiguous or misspelled table is refused, with the place" {
  expect mistake(`"name": "b"`) == "no mistake"
  expect mistake(each(`"name": "a"`, `"name": ""`, `"name": "b\tc"`, `"name": "b "`, "")) == "name"
  expect mistake(`"name": "b", "origins": ["u", "t"]`) == "origins[1]"
  expect mistake(`"name": "b", "polygon": []`) == "polygon"
  expect parse(table_json("a", [])) fails json.Error { path: "default", .. }
  expect parse(example_json.replace(`"default"`, `"origins": [], "default"`)) fails json.Error {
    path: "origins",
    ..,
  }
}

test "a former name is written as any name is" {
  start = `"name": "b", "formerly": `
  expect mistake(start + each(`"c"`, `"A"`, `"t"`, "null")) == "no mistake"
  expect mistake(start + each(`""`, `"c "`, `" c"`, `"c\td"`, `["c"]`, "1")) == "formerly"
}

test "a former name can't be a name in the table, or another's former name" {
  names: List<Text> = ["a", "b", "c"]
  formers: List<Text> = [0, 1, 2].map(_ => each("a", "b", "c", "x", "y", "z"))
  source = table_json("a", [0, 1, 2].map(at => named(names[at], formers[at])))

  clash = [0, 1, 2].find_where(at => names.has(formers[at]) or formers[..at].has(formers[at]))
  if clash is some(at) {
    expect parse(source) fails json.Error { path, .. } and path == "answering_points[{at}].formerly"
  } else {
    expect parse(source).former_names == Map.of([0, 1, 2], at => (names[at], formers[at]))
  }
}

test "a bad polygon is refused" {
  start = `"name": "b", "polygons": `
  expect mistake(start + "[[]]") == "polygons[0]"
  expect mistake(start + "[[[[0, 0], [1, 1], [0, 0]]]]") == "polygons[0][0]"
  expect mistake(start + "[[[[0, 0], [1, 1], {each("[45, -122]", "[1]", "[1, 2, 3]")}]]]")
    == "polygons[0][0][2]"
}

test "a bad address entry is refused" {
  start = `"name": "b", "addresses": `
  expect mistake(start + `[{"street": "s"}]`) == "addresses[0].town"
  expect mistake(start + `[{"town": "t", "stret": "s"}]`) == "addresses[0].stret"
  expect mistake(start + `[{"town": "t", "street": "s", "numbers": [1]}]`) == "addresses[0].numbers"
  expect mistake(start + `[{"town": "t", "street": " "}]`) == "addresses[0].street"
  expect mistake(start + `[{"town": "t", "numbers": [1, 2]}]`) == "addresses[0].street"
  expect mistake(start + `[{"town": "t", "street": "s", "numbers": [2, 1]}]`)
    == "addresses[0].numbers"
}

type Small = Int where 0 <= it <= 4
type Shift = Int where -3 <= it <= 3
type Corners = List<(Small, Small)> where it.size <= 4

// Tries the points along each edge, on a grid that's made up to 32 times finer. That's enough to
// land on any crossing of two edges that each span at most 4 by 4.
fn has_point_in(hole: [(Int, Int)], outline: [(Int, Int)]) -> Bool {
  for steps in 17..=32 {
    area = Polygon(outline.map(((x, y)) => Position { longitude: x * steps, latitude: y * steps }))
    for index, (x, y) in hole {
      (next_x, next_y) = hole[(index + 1) % hole.size]
      for step in 0..steps {
        longitude = x * steps + (next_x - x) * step
        latitude = y * steps + (next_y - y) * step
        if area.place(Position { longitude, latitude }) is not :outside { return true }
      }
    }
  }

  false
}

fn polygon_mistake(rings: [List<(Int, Int)>]) -> Text {
  texts = rings.map(ring => "[" + ring.map(((x, y)) => "[{x}, {y}]").join(", ") + "]")
  mistake("{named("b")}, {one_polygon(texts)}")
}

test "a hole is refused just when no point on its edges is inside or on its outline" (
  first_corners: [[(Small, Small); 3]; 2],
  more_corners: [Corners; 2],
  shift: (Shift, Shift),
) {
  outline = (first_corners[0] + more_corners[0]).map(((x, y)) => (Int(x), Int(y)))
  hole = (first_corners[1] + more_corners[1]).map(((x, y)) => (x + shift.0, y + shift.1))
  if Set.of(outline).size < 3 or Set.of(hole).size < 3 { return }  // It's refused for that.

  // The outline serves as a hole that's sound, on each side of the one that's tried.
  expect polygon_mistake([outline, outline, hole, outline])
    == if has_point_in(hole, outline) { "no mistake" } else { "polygons[0][2]" }
}

test "a hole is placed exactly, even if its edges span the Earth" {
  outline: List<(Int, Int)> = [(-180, -90), (180, -90), (180, 90)]
  expect polygon_mistake([outline, [(-180, 90), (180, -89), (-179, 90)]]) == "no mistake"
  expect polygon_mistake([outline, [(-180, 90), (0, 0), (-179, 90)]]) == "no mistake"
  expect polygon_mistake([outline, [(-180, 90), (-180, -89), (179, 90)]]) == "polygons[0][1]"
}
