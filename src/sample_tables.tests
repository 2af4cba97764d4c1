// Builds routing tables for the other tests.
import ./tables

pub const example_json: Str = embed "../example/table.json"
pub const example_table = tables.parse(example_json)

// Each of `points` is the fields of one answering point, with commas between them.
pub fn table_json(default_point: Str, points: [Text]) -> Text {
  entries = points.map(fields => "\{{fields}}").join(", ")
  `{"default": "` + default_point + `", "answering_points": [` + entries + "]}"
}

// The fields for an answering point's name, and any former one.
pub fn named(name: Str, formerly: Str? = none) -> Text {
  field = `"name": "` + name + `"`
  if formerly is some(former) { field + `, "formerly": "` + former + `"` } else { field }
}

// The field for an area that's one polygon, whose first ring is its outline.
pub fn one_polygon(rings: [Text]) -> Text { `"polygons": ` + "[[{rings.join(", ")}]]" }

pub fn rectangle(left: F64, bottom: F64, right: F64, top: F64) -> Text {
  one_polygon(["[[{left}, {bottom}], [{right}, {bottom}], [{right}, {top}], [{left}, {top}]]"])
}

pub fn towns(names: [Str]) -> Text {
  `"addresses": [` + names.map(name => `{"town": "` + name + `"}`).join(", ") + "]"
}

// Returns where the mistake is, in a table whose second answering point has these fields.
pub fn mistake(fields: Str) -> Text {
  _ = tables.parse(table_json("a", [`"name": "a", "origins": ["t"]`, fields])) catch e {
    return e.path.trim_prefix("answering_points[1].")
  }

  "no mistake"
}
