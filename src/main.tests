// These tests run the real main on a simulated machine.
import server/scenarios { CommandResult, main_host, run_command, write_file }
import ./messages { alder_message, invite, record }
import ./sample_tables { example_json, named, one_polygon, rectangle, table_json, towns }

fn with_tool(scene: fn()) {
  files = [
    ("table.json", example_json.bytes),
    ("calls/b", alder_message.bytes),
    ("calls/a/empty", "".bytes),
  ]
  scenarios.run(main, autostart: false, files: files, scene)
}

const alder_columns = "c1\twest\tlocation\tAlder is listed by town"

test "each file below the folder gets a line, in order of name" with scenarios {
  with_tool(() => {
    write_file("calls/c\td", alder_message)
    expect run_command("table.json calls") == CommandResult {
      stdout: "a/empty\t-\tregional\tdefault\tthere is no location reference; the call has no "
        + "origin; the first line isn't an INVITE; the message was cut short\n"
        + "b\t{alder_columns}\nc�d\t{alder_columns}\n",
      stderr: "3 calls: 2 by location, 0 by origin, 1 by default\n",
    }
  })
}

test "no file is left out for its name, its folder or being a copy" with scenarios {
  names = [".call", ".hidden/.deeper/c", ".hidden/c", "B", "a-b", "a/b/c/d/e.txt", "a0", "b", "b~"]
  with_tool(() => {
    for name in names.reversed() { write_file("more/{name}", alder_message) }
    expect run_command("table.json more") == CommandResult {
      stdout: names.map(name => "{name}\t{alder_columns}\n").join(""),
      stderr: "9 calls: 9 by location, 0 by origin, 0 by default\n",
    }
  })
}

test "a folder that can't be listed isn't passed over" with scenarios {
  with_tool(() => {
    // On the fake disk, this makes the listing of calls/a fail, and not just the read.
    main_host().edit_disk(disk => { disk.denied = ["calls/a/empty"] })
    expect run_command("table.json calls")
      == CommandResult { exit_code: 2, stderr: "route-calls: \"calls/a\": access is denied\n" }
  })
}

test "one call can be routed by itself" with scenarios {
  with_tool(() => {
    expect run_command("table.json calls/b") == CommandResult {
      stdout: "calls/b\t{alder_columns}\n",
      stderr: "1 call: 1 by location, 0 by origin, 0 by default\n",
    }
  })
}

test "a file with two messages isn't passed off as one call" with scenarios {
  with_tool(() => {
    write_file("two", alder_message + alder_message)
    expect run_command("table.json two") == CommandResult {
      exit_code: 1,
      stdout: "two\tc1\teast\torigin\treference <loc@caller> may name more than one body part; "
        + "routed by origin trunk-12; the file holds more messages, which weren't routed\n",
      stderr: "1 call: 0 by location, 1 by origin, 0 by default\n"
        + "route-calls: 1 file couldn't be read, or held several messages\n",
    }
  })
}

test "nothing is routed without a good table and a batch" with scenarios {
  with_tool(() => {
    missing = CommandResult { exit_code: 2, stderr: "route-calls: \"x\": no such file or folder\n" }
    expect run_command("x calls") == missing
    expect run_command("table.json x") == missing

    write_file("bad", table_json("a", []))
    expect run_command("bad calls") == CommandResult {
      exit_code: 2,
      stderr: "route-calls: bad: \"default\": isn't an answering point\n",
    }

    expect run_command("table.json").exit_code == 2
  })
}

const east_by_origin = `"name": "east", "origins": ["trunk-12"]`
const west_outline = "[[-123, 45], [-122, 45], [-122, 46], [-123, 46], [-123, 45]]"

test "a table with a hole outside its outline is refused" with scenarios {
  second_outline = "[[-125, 45], [-124, 45], [-124, 46], [-125, 46], [-125, 45]]"
  hole = "[[-122.6, 45.4], [-122.4, 45.4], [-122.4, 45.6], [-122.6, 45.6], [-122.6, 45.4]]"
  with_tool(() => {
    area = each(one_polygon([west_outline, second_outline]), one_polygon([hole, west_outline]))
    write_file("bad", table_json("east", [east_by_origin, "{named("west")}, {area}"]))
    expect run_command("bad calls") == CommandResult {
      exit_code: 2,
      stderr: "route-calls: bad: \"answering_points[1].polygons[0][1]\": is a hole that lies "
        + "outside its outline, which is the polygon's first ring\n",
    }
  })
}

test "a hole that only crosses or touches its outline is accepted" with scenarios {
  crossing = "[[-123.5, 45.4], [-121.9, 45.4], [-121.9, 45.6], [-123.5, 45.6], [-123.5, 45.4]]"
  touching = "[[-124, 46], [-123, 46], [-123, 47], [-124, 47], [-124, 46]]"
  with_tool(() => {
    area = one_polygon([west_outline, crossing, touching])
    write_file("good", table_json("east", [east_by_origin, "{named("west")}, {area}"]))
    for latitude in ["45.2", "45.5"] {
      fields = "latitude: {latitude}\r\nlongitude: -122.8"
      write_file("at/{latitude}", invite([record("loc@caller", fields)]))
    }

    expect run_command("good at") == CommandResult {
      stdout: "45.2\tc1\twest\tlocation\tlatitude 45.2, longitude -122.8 is inside its area\n"
        + "45.5\tc1\teast\torigin\tlatitude 45.5, longitude -122.8 is in no area; "
        + "routed by origin trunk-12\n",
      stderr: "2 calls: 1 by location, 1 by origin, 0 by default\n",
    }
  })
}

fn call_from(origin: Str, fields: Str) -> Text {
  invite([record("loc@caller", fields)]).replace("trunk-12", origin)
}

fn call_at(origin: Str, latitude: F64, longitude: F64) -> Text {
  call_from(origin, "latitude: {latitude}\r\nlongitude: {longitude}")
}

// Writes the tables to old.json and new.json, and the calls to calls/1.sip and onward.
fn with_change(older: Str, newer: Str, calls: [Text], scene: fn()) {
  scenarios.run(main, autostart: false, () => {
    write_file("old.json", older)
    write_file("new.json", newer)
    for at, call in calls {
      write_file("calls/{at + 1}.sip", call.replace("c1", "call-{at + 1}"))
    }

    scene()
  })
}

const west_area = rectangle(-123, 45, -122, 46)
const east_area = rectangle(-122, 45, -121, 46)
const west = `"name": "west", "origins": ["trunk-1"], ` + west_area
const east = `"name": "east", "origins": ["trunk-12"], ` + east_area
const regional = `"name": "regional"`

// West grows and loses a cell site. East shrinks, leaving a gap, and gains a town.
fn with_moved_boundary(scene: fn()) {
  older = table_json("regional", [
    `"name": "west", "origins": ["trunk-1", "cell-17"], ` + "{west_area}, {towns(["Alder"])}",
    east,
    regional,
  ])
  newer = table_json("regional", [
    `"name": "west", "origins": ["trunk-1"], `
      + rectangle(-123, 45, -121.8, 46)
      + `, "addresses": [{"town": "Alder"}, {"town": "Alder", "street": "Mill Road"}]`,
    `"name": "east", "origins": ["trunk-12"], `
      + "{rectangle(-121.8, 45.1, -121, 46)}, {towns(["Birch"])}",
    regional,
  ])
  calls = [
    call_at("trunk-1", 45.2, -122.8),
    call_at("trunk-12", 45.5, -121.9),
    call_at("trunk-12", 45.05, -121.5),
    call_at("cell-17", 45.2, -122.8).replace("cid:loc", "cid:gone"),
    call_from("trunk-1", "town: Birch"),
    call_from("trunk-1", "town: Alder\r\nstreet: Mill Road"),
    call_at("trunk-12", 45.5, -122),
  ]
  with_change(older, newer, calls, scene)
}

test "a comparison lists the changed calls, and exits with 4 if one is worse" with scenarios {
  with_moved_boundary(() => {
    expect run_command("--since old.json new.json calls") == CommandResult {
      exit_code: 4,
      stdout: "2.sip\tcall-2\tmoved\t"
        + "east\tlocation\tlatitude 45.5, longitude -121.9 is inside its area\t"
        + "west\tlocation\tlatitude 45.5, longitude -121.9 is inside its area\n"
        + "3.sip\tcall-3\tworse\t"
        + "east\tlocation\tlatitude 45.05, longitude -121.5 is inside its area\t"
        + "east\torigin\tlatitude 45.05, longitude -121.5 is in no area; routed by origin trunk-12\n"
        + "4.sip\tcall-4\tworse\t"
        + "west\torigin\treference <gone@caller> names no body part; routed by origin cell-17\t"
        + "regional\tdefault\treference <gone@caller> names no body part; "
        + "origin cell-17 isn't in the table\n"
        + "5.sip\tcall-5\tbetter\t"
        + "west\torigin\tBirch is in no area; routed by origin trunk-1\t"
        + "east\tlocation\tBirch is listed by town\n"
        + "7.sip\tcall-7\tmoved\t"
        + "east\tlocation\tlatitude 45.5, longitude -122 is on the boundary shared with west, "
        + "and the first name wins\t"
        + "west\tlocation\tlatitude 45.5, longitude -122 is inside its area\n",
      stderr: "7 calls: 2 worse, 0 overlap, 1 better, 2 moved, 2 unchanged\n",
    }

    expect run_command("--since old.json new.json calls/1.sip")
      == CommandResult { stderr: "1 call: 0 worse, 0 overlap, 0 better, 0 moved, 1 unchanged\n" }
  })
}

test "a comparison shows that a boundary moved the calls that were cut short" with scenarios {
  older = table_json("regional", [west, east, regional])
  newer = table_json("regional", [
    west.replace("-122", "-121.8"),
    east.replace(east_area, rectangle(-121.8, 45.1, -121, 46)),
    regional,
  ])
  ending = "\r\n--outer--\r\n"
  calls = [
    call_at("trunk-12", 45.2, -122.8).trim_suffix(ending),
    call_at("trunk-12", 45.5, -121.9).trim_suffix(ending),
    call_at("trunk-12", 45.05, -121.5).trim_suffix(ending) + "--ou",
    call_at("trunk-12", 45.5, -121.95).trim_suffix("5\r\n{ending}"),
  ]
  cut = "the message was cut short"
  moved = "location\tlatitude 45.5, longitude -121.9 is inside its area; {cut}"
  with_change(older, newer, calls, () => {
    expect run_command("--since old.json new.json calls") == CommandResult {
      exit_code: 4,
      stdout: "2.sip\tcall-2\tmoved\teast\t{moved}\twest\t{moved}\n"
        + "3.sip\tcall-3\tworse\t"
        + "east\tlocation\tlatitude 45.05, longitude -121.5 is inside its area; {cut}\t"
        + "east\torigin\tlatitude 45.05, longitude -121.5 is in no area; "
        + "routed by origin trunk-12; {cut}\n",
      stderr: "4 calls: 1 worse, 0 overlap, 0 better, 1 moved, 2 unchanged\n",
    }
  })
}

test "a rename only lists the calls whose tie it changes" with scenarios {
  coast = west.replace(`"west"`, `"coast", "formerly": "west"`)
  calls = [
    call_at("trunk-1", 45.2, -122.8),
    call_at("trunk-1", 45.5, -122),
    call_at("trunk-1", 10, 10),
    call_at("trunk-9", 10, 10),
  ]
  shared = "location\tlatitude 45.5, longitude -122 is on the boundary shared with"
  to_coast = "coast\t{shared} east, and the first name wins\n"
  with_change(table_json("west", [west, east]), table_json("coast", [coast, east]), calls, () => {
    expect run_command("--since old.json new.json calls") == CommandResult {
      stdout: "2.sip\tcall-2\tmoved\teast\t{shared} west, and the first name wins\t{to_coast}",
      stderr: "4 calls: 0 worse, 0 overlap, 0 better, 1 moved, 3 unchanged\n",
    }

    report = run_command("new.json calls")
    expect report.exit_code == 0
      and report.stdout.starts_with(
        "1.sip\tcall-1\tcoast\tlocation\tlatitude 45.2, longitude -122.8 is inside its area\n"
          + "2.sip\tcall-2\t{to_coast}"
      )
  })
}

test "a new overlap is listed, but an old one or a shared boundary isn't one" with scenarios {
  older = table_json("regional", [
    "{west}, {towns(["Alder", "Cedar"])}",
    "{east}, {towns(["Birch", "Cedar"])}",
    regional,
  ])
  newer = table_json("regional", [
    "{west.replace("-122", "-121.8")}, {towns(["Alder", "Cedar", "Dock"])}",
    "{east}, {towns(["Alder", "Birch", "Cedar", "Dock"])}",
    `"name": "north", ` + rectangle(-123, 46, -122, 47),
    regional,
  ])
  calls = [call_at("trunk-1", 45.5, -121.9)]
    + ["Alder", "Cedar", "Dock"].map(town => call_from("trunk-1", "town: {town}"))
    + [call_at("trunk-1", 46, -122.5)]
  overlap = "is in an overlap with west, and the first name wins"
  with_change(older, newer, calls, () => {
    expect run_command("--since old.json new.json calls") == CommandResult {
      exit_code: 4,
      stdout: "1.sip\tcall-1\toverlap\t"
        + "east\tlocation\tlatitude 45.5, longitude -121.9 is inside its area\t"
        + "east\tlocation\tlatitude 45.5, longitude -121.9 {overlap}\n"
        + "2.sip\tcall-2\toverlap\twest\tlocation\tAlder is listed by town\t"
        + "east\tlocation\tAlder {overlap}\n"
        + "4.sip\tcall-4\toverlap\twest\torigin\tDock is in no area; routed by origin trunk-1\t"
        + "east\tlocation\tDock {overlap}\n"
        + "5.sip\tcall-5\tmoved\t"
        + "west\tlocation\tlatitude 46, longitude -122.5 is on the boundary of its area\t"
        + "north\tlocation\tlatitude 46, longitude -122.5 is on the boundary shared with west, "
        + "and the first name wins\n",
      stderr: "5 calls: 0 worse, 3 overlap, 0 better, 1 moved, 1 unchanged\n",
    }
  })
}

test "a file with two messages is compared, and its warning stays with code 4" with scenarios {
  older = table_json("west", [west, `"name": "east"`])
  newer =
    table_json("east", [west.replace("trunk-1", "trunk-9"), east.replace("trunk-12", "trunk-1")])
  var calls = ["trunk-1", "trunk-9", "trunk-5"].map(origin => call_from(origin, "town: Alder"))
  calls[0] += call_from("trunk-1", "town: Alder").replace("c1", "call-9")
  several = "origin\treference <loc@caller> may name more than one body part; "
    + "routed by origin trunk-1; the file holds more messages, which weren't routed"
  unlisted = "default\tAlder is in no area; origin trunk-5 isn't in the table"
  warning = "route-calls: 1 file couldn't be read, or held several messages\n"
  with_change(older, newer, calls, () => {
    expect run_command("--since old.json new.json calls") == CommandResult {
      exit_code: 1,
      stdout: "1.sip\tcall-1\tmoved\twest\t{several}\teast\t{several}\n"
        + "2.sip\tcall-2\tbetter\t"
        + "west\tdefault\tAlder is in no area; origin trunk-9 isn't in the table\t"
        + "west\torigin\tAlder is in no area; routed by origin trunk-9\n"
        + "3.sip\tcall-3\tmoved\twest\t{unlisted}\teast\t{unlisted}\n",
      stderr: "3 calls: 0 worse, 0 overlap, 1 better, 2 moved, 0 unchanged\n{warning}",
    }

    undone = run_command("--since new.json old.json calls")
    expect undone.exit_code == 4
    expect undone.stderr == "3 calls: 1 worse, 0 overlap, 0 better, 2 moved, 0 unchanged\n{warning}"
  })
}

test "nothing is compared without two good tables and a batch" with scenarios {
  bad = table_json("coast", [`"name": "coast", "formerly": "east"`, `"name": "east"`])
  with_change(table_json("west", [west, east]), bad, [alder_message], () => {
    expect run_command("--since {each("old.json new.json", "new.json old.json")} calls")
      == CommandResult {
        exit_code: 2,
        stderr: "route-calls: new.json: \"answering_points[0].formerly\": is already in use\n",
      }

    for operands in ["x old.json calls", "old.json x calls", "old.json old.json x"] {
      expect run_command("--since {operands}")
        == CommandResult { exit_code: 2, stderr: "route-calls: \"x\": no such file or folder\n" }
    }
  })
}

test "totals count a call that changes its answering point, whatever its kind" with scenarios {
  with_moved_boundary(() => {
    expect run_command("--since old.json --totals new.json calls") == CommandResult {
      exit_code: 4,
      stdout: "point\teast\t3\t2\t1\t2\npoint\tregional\t0\t0\t1\t1\npoint\twest\t4\t2\t2\t4\n"
        + "move\teast\twest\t2\nmove\twest\teast\t1\nmove\twest\tregional\t1\n",
      stderr: "7 calls: 2 worse, 0 overlap, 1 better, 2 moved, 2 unchanged\n",
    }
  })
}

test "totals have each answering point of either table, under its new name" with scenarios {
  older = table_json("regional", [
    `"name": "west", ` + towns(["Alder"]),
    `"name": "east", ` + towns(["Birch"]),
    `"name": "hills", ` + towns(["Cedar"]),
    `"name": "port", "formerly": "Harbor", ` + towns(["Dock"]),
    `"name": "spare"`,
    regional,
  ])
  newer = table_json("regional", [
    `"name": "coast", "formerly": "west", ` + towns(["Alder"]),
    `"name": "east", "formerly": "hills", ` + towns(["Birch", "Cedar"]),
    `"name": "Harbor", ` + towns(["Dock"]),
    `"name": "regional", "formerly": "state"`,
  ])
  calls = ["Alder", "Alder", "Birch", "Cedar", "Cedar", "Dock", "Elm"].map(
    town => call_from("trunk-9", "town: {town}")
  )
  with_change(older, newer, calls, () => {
    expect run_command("--since old.json --totals new.json calls") == CommandResult {
      stdout: "point\tHarbor\t0\t0\t1\t1\npoint\tcoast\t2\t0\t0\t2\npoint\teast\t1\t0\t2\t3\n"
        + "point\thills\t2\t2\t0\t0\npoint\tport\t1\t1\t0\t0\npoint\tregional\t1\t0\t0\t1\n"
        + "point\tspare\t0\t0\t0\t0\nmove\thills\teast\t2\nmove\tport\tHarbor\t1\n",
      stderr: "7 calls: 0 worse, 0 overlap, 0 better, 3 moved, 4 unchanged\n",
    }
  })
}

test "totals need an older table" with scenarios {
  with_tool(() => {
    run = run_command("--totals table.json calls")
    expect (run.exit_code, run.stdout) == (2, "")
    expect run.stderr.contains("--totals needs --since")
  })
}

// With so few names, tables often share them. A capital sorts first, and so does a prefix.
const point_names: List<Text> = ["a", "Z", "a b", "b", "c"]

type NameIndex = Int where 0 <= it <= 4
type Column = Int where 0 <= it <= 2

// Its area is two degrees wide, so neighbors overlap or share a boundary.
data Point {
  name: NameIndex,
  formerly: NameIndex?,
  column: Column?,
  has_town: Bool,
  has_trunk: Bool,
}

data Draft { first: Point, others: List<Point> } where others.size <= 3

// Leaves out whatever would have the table refused.
fn Draft.points(self) -> List<Point> {
  var points = List<Point>()
  for point in [@first] + @others {
    if not points.any(other => other.name == point.name) { points.push(point) }
  }

  var in_use = Set.of(points.map(point => point.name)), is_trunk_listed = false
  for edit point in points {
    if point.formerly is some(former) and not in_use.add(former) { point.formerly = none }
    point.has_trunk = point.has_trunk and not is_trunk_listed
    is_trunk_listed = is_trunk_listed or point.has_trunk
  }

  points
}

fn Point.fields(self) -> Text {
  var fields: List<Text> = [named(point_names[@name], @formerly.map(at => point_names[at][..]))]
  if @column is some(column) { fields.push(rectangle(F64(column), 0, F64(column + 2), 2)) }
  if @has_town { fields.push(towns(["Alder"])) }
  if @has_trunk { fields.push(`"origins": ["trunk-1"]`) }
  fields.join(", ")
}

fn Draft.json(self) -> Text {
  table_json(point_names[@first.name], @points().map(point => point.fields()))
}

// The name that an answering point of the old table goes by in a comparison.
fn model_name(older: [Point], newer: [Point], old_name: Str) -> Text {
  for point in newer {
    same = if older.any(other => other.name == point.name) {
      some(point.name)
    } else {
      point.formerly
    }

    if same is some(index) and point_names[index] == old_name { return point_names[point.name] }
  }

  old_name
}

// Goes by the columns of the two reports alone.
fn model_kind(before: [Text], after: [Text], is_same_point: Bool) -> Str {
  ways = "{before[3]} {after[3]}"
  if ways is "location origin" | "location default" | "origin default" { return "worse" }
  if after[4].contains("in an overlap") and not before[4].contains("in an overlap") {
    return "overlap"
  }

  if ways is "origin location" | "default location" | "default origin" { return "better" }
  if is_same_point { "unchanged" } else { "moved" }
}

// `trips` has each call's answering point before and after.
fn model_totals(listed: [Text], trips: [(Text, Text)]) -> Text {
  var points = "", moves = ""
  for name in Set.of(listed).keys().sorted() {
    (before, after) = (trips.count(trip => trip.0 == name), trips.count(trip => trip.1 == name))
    stayed = trips.count(trip => trip == (name, name))
    points.add("point\t{name}\t{before}\t{before - stayed}\t{after - stayed}\t{after}\n")
    for to in point_names.sorted() {
      count = trips.count(trip => trip == (name, to))
      if to != name and count > 0 { moves.add("move\t{name}\t{to}\t{count}\n") }
    }
  }

  points + moves
}

fn report_columns(table_file: Str) -> List<List<Text>> {
  run_command("{table_file} calls").stdout
    .lines()
    .map(line => line.split('\t').map(cell => "{cell}"))
}

test "a comparison agrees with a plain model of the two reports" (older: Draft, newer: Draft)
    with scenarios {
  calls = [0.5, 1, 2, 2.5, 4].map(longitude => call_at("trunk-1", 1, longitude)) + [
    call_at("trunk-9", 1, 3),
    call_at("trunk-1", 1, 1.5).trim_suffix("ter--\r\n"),
    call_from("trunk-1", "town: Alder"),
    call_from("trunk-\t9", "town: Alder"),
    "",
  ]
  (old_points, new_points) = (older.points(), newer.points())
  with_change(older.json(), newer.json(), calls, () => {
    (old_report, new_report) = (report_columns("old.json"), report_columns("new.json"))
    var lines = "", kinds = List<Text>(), trips = List<(Text, Text)>()
    for at in 0..calls.size {
      (before, after) = (old_report[at], new_report[at])
      from = model_name(old_points, new_points, before[2])
      kind = model_kind(before, after, is_same_point: from == after[2])
      kinds.push(kind)
      trips.push((from, after[2]))
      if kind != "unchanged" {
        lines.add("{before[..2].join("\t")}\t{kind}\t{(before[2..] + after[2..]).join("\t")}\n")
      }
    }

    counts = ["worse", "overlap", "better", "moved", "unchanged"].map(
      kind => "{kinds.count(other => other == kind)} {kind}"
    )
    expected = CommandResult {
      exit_code: if kinds.has("worse") or kinds.has("overlap") { 4 } else { 0 },
      stdout: lines,
      stderr: "10 calls: {counts.join(", ")}\n",
    }

    expect run_command("--since old.json new.json calls") == expected

    listed = old_points.map(point => model_name(old_points, new_points, point_names[point.name]))
      + new_points.map(point => point_names[point.name])
    expect run_command("--since old.json --totals new.json calls")
      == CommandResult { ..expected, stdout: model_totals(listed, trips) }
  })
}

test "a comparison over no calls doesn't pass, though a report of none does" with scenarios {
  with_change(table_json("west", [west]), table_json("east", [east]), [], () => {
    folder = each("calls", "calls/a/.b")
    main_host().edit_disk(disk => { disk.folders[folder] = true })
    totals = each("", "--totals ")
    expect run_command("--since old.json {totals}new.json calls")
      == CommandResult { exit_code: 2, stderr: "route-calls: the batch has no calls\n" }
    expect run_command("new.json calls")
      == CommandResult { stderr: "0 calls: 0 by location, 0 by origin, 0 by default\n" }

    write_file("bad", table_json("a", []))
    expect run_command("--since {each("old.json bad", "bad new.json")} {totals}calls")
      == CommandResult {
        exit_code: 2,
        stderr: "route-calls: bad: \"default\": isn't an answering point\n",
      }

    // An empty file is still a call.
    write_file("{folder}/.empty", "")
    expect run_command("--since old.json {totals}new.json calls").exit_code == 0
  })
}
