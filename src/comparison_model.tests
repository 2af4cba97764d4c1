// Compares generated pairs of tables, and checks each run against a plain model of the two reports.
import server/scenarios { CommandResult, run_command }
import ./comparison_runs { with_change }
import ./messages { call_at, call_from }
import ./sample_tables { named, rectangle, table_json, towns }

// With so few names, tables often share them. A capital sorts first, and so does a prefix.
const point_names: List<Text> = ["a", "Z", "a b", "b", "c"]

type NameIndex = Int where 0 <= it <= 4
type Column = Int where 0 <= it <= 2

// Its area is two degrees wide, so neighbors overlap or share a boundary.
data Point {
  name: NameIndex,
  formerly: NameIndex?,
  column: Column?,
  has_town: Bool,
  has_trunk: Bool,
}

data Draft { first: Point, others: List<Point> } where others.size <= 3

// Leaves out whatever would have the table refused.
fn Draft.points(self) -> List<Point> {
  var points = List<Point>()
  for point in [@first] + @others {
    if not points.any(other => other.name == point.name) { points.push(point) }
  }

  var in_use = Set.of(points.map(point => point.name)), is_trunk_listed = false
  for edit point in points {
    if point.formerly is some(former) and not in_use.add(former) { point.formerly = none }
    point.has_trunk = point.has_trunk and not is_trunk_listed
    is_trunk_listed = is_trunk_listed or point.has_trunk
  }

  points
}

fn Point.fields(self) -> Text {
  var fields: List<Text> = [named(point_names[@name], @formerly.map(at => point_names[at][..]))]
  if @column is some(column) { fields.push(rectangle(F64(column), 0, F64(column + 2), 2)) }
  if @has_town { fields.push(towns(["Alder"])) }
  if @has_trunk { fields.push(`"origins": ["trunk-1"]`) }
  fields.join(", ")
}

fn Draft.json(self) -> Text {
  table_json(point_names[@first.name], @points().map(point => point.fields()))
}

// The name that an answering point of the old table goes by in a comparison.
fn model_name(older: [Point], newer: [Point], old_name: Str) -> Text {
  for point in newer {
    same = if older.any(other => other.name == point.name) {
      some(point.name)
    } else {
      point.formerly
    }

    if same is some(index) and point_names[index] == old_name { return point_names[point.name] }
  }

  old_name
}

// Goes by the columns of the two reports alone.
fn model_kind(before: [Text], after: [Text], is_same_point: Bool) -> Str {
  ways = "{before[3]} {after[3]}"
  if ways is "location origin" | "location default" | "origin default" { return "worse" }
  if after[4].contains("in an overlap") and not before[4].contains("in an overlap") {
    return "overlap"
  }

  if ways is "origin location" | "default location" | "default origin" { return "better" }
  if is_same_point { "unchanged" } else { "moved" }
}

// `trips` has each call's answering point before and after.
fn model_totals(listed: [Text], trips: [(Text, Text)]) -> Text {
  var points = "", moves = ""
  for name in Set.of(listed).keys().sorted() {
    (before, after) = (trips.count(trip => trip.0 == name), trips.count(trip => trip.1 == name))
    stayed = trips.count(trip => trip == (name, name))
    points.add("point\t{name}\t{before}\t{before - stayed}\t{after - stayed}\t{after}\n")
    for to in point_names.sorted() {
      count = trips.count(trip => trip == (name, to))
      if to != name and count > 0 { moves.add("move\t{name}\t{to}\t{count}\n") }
    }
  }

  points + moves
}

fn report_columns(table_file: Str) -> List<List<Text>> {
  run_command("{table_file} calls").stdout
    .lines()
    .map(line => line.split('\t').map(cell => "{cell}"))
}

test "a comparison agrees with a plain model of the two reports" (older: Draft, newer: Draft)
    with scenarios {
  calls = [0.5, 1, 2, 2.5, 4].map(longitude => call_at("trunk-1", 1, longitude)) + [
    call_at("trunk-9", 1, 3),
    call_at("trunk-1", 1, 1.5).trim_suffix("ter--\r\n"),
    call_from("trunk-1", "town: Alder"),
    call_from("trunk-\t9", "town: Alder"),
    "",
  ]
  (old_points, new_points) = (older.points(), newer.points())
  with_change(older.json(), newer.json(), calls, () => {
    (old_report, new_report) = (report_columns("old.json"), report_columns("new.json"))
    var lines = "", kinds = List<Text>(), trips = List<(Text, Text)>()
    for at in 0..calls.size {
      (before, after) = (old_report[at], new_report[at])
      from = model_name(old_points, new_points, before[2])
      kind = model_kind(before, after, is_same_point: from == after[2])
      kinds.push(kind)
      trips.push((from, after[2]))
      if kind != "unchanged" {
        lines.add("{before[..2].join("\t")}\t{kind}\t{(before[2..] + after[2..]).join("\t")}\n")
      }
    }

    counts = ["worse", "overlap", "better", "moved", "unchanged"].map(
      kind => "{kinds.count(other => other == kind)} {kind}"
    )
    expected = CommandResult {
      exit_code: if kinds.has("worse") or kinds.has("overlap") { 4 } else { 0 },
      stdout: lines,
      stderr: "10 calls: {counts.join(", ")}\n",
    }

    expect run_command("--since old.json new.json calls") == expected

    listed = old_points.map(point => model_name(old_points, new_points, point_names[point.name]))
      + new_points.map(point => point_names[point.name])
    expect run_command("--since old.json --totals new.json calls")
      == CommandResult { ..expected, stdout: model_totals(listed, trips) }
  })
}
