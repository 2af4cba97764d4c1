// Writes generated tables as JSON, and compares each call's line with a plain model of README.md.
import system { FakeDisk }
import ./messages { invite, located, record }
import ./sample_tables { named, table_json }

// A square with sides of 8. Neighbors overlap, share an edge or stand apart.
data Square { column: Column, holes: List<Hole> } where holes.size <= 3
type Column = Int where 0 <= it <= 3

// A square with sides of 2, in one quarter of its outline.
data Hole { is_east: Bool, is_north: Bool }

data Rectangle { west: Int, south: Int, side: Int }

fn Square.outline(self) -> Rectangle { Rectangle { west: 4 * @column, south: 0, side: 8 } }

fn Square.hole_rectangles(self) -> List<Rectangle> {
  @holes.map(hole => Rectangle {
    west: 4 * @column + if hole.is_east { 5 } else { 1 },
    south: if hole.is_north { 5 } else { 1 },
    side: 2,
  })
}

// A margin of 0 includes the edges, and one of 1 leaves them out.
fn Rectangle.has(self, east: Int, north: Int, margin: Int) -> Bool {
  @west + margin <= east <= @west + @side - margin
    and @south + margin <= north <= @south + @side - margin
}

fn Square.has(self, east: Int, north: Int) -> Bool {
  @outline().has(east, north, margin: 0)
    and not @hole_rectangles().any(hole => hole.has(east, north, margin: 1))
}

type Town = alder | birch
type Street = mill | high
type Number = Int where 0 <= it <= 4
type Entry = town(Town) | street(Town, Street) | numbers(Town, Street, Number, Number)

// A higher score is a narrower entry, and 0 is one that doesn't cover the address.
fn Entry.score(self, town: Town, street: Street, number: Int) -> Int {
  match self {
    :town(t) if t == town => 1
    :street(t, s) if (t, s) == (town, street) => 2
    :numbers(t, s, a, b) if (t, s) == (town, street) and min(a, b) <= number <= max(a, b) => 3
    else => 0
  }
}

data Area { squares: List<Square>, entries: List<Entry> } where squares.size <= 2

// The names aren't in order, and a capital sorts first.
const names: List<Text> = ["b", "Z", "a"]

fn Rectangle.json(self) -> Text {
  (east, north) = (@west + @side, @south + @side)
  "[[{@west}, {@south}], [{east}, {@south}], [{east}, {north}], [{@west}, {north}]]"
}

fn Square.json(self) -> Text {
  "[{([@outline()] + @hole_rectangles()).map(ring => ring.json()).join(", ")}]"
}

fn Entry.json(self) -> Text {
  match self {
    :town(town) => "\{\"town\": \"{town}\"}"
    :street(town, street) => "\{\"town\": \"{town}\", \"street\": \"{street}\"}"
    :numbers(town, street, a, b) =>
      "\{\"town\": \"{town}\", \"street\": \"{street}\", \"numbers\": [{min(a, b)}, {max(a, b)}]}"
  }
}

fn Area.fields(self, name: Str, formerly: Str? = none) -> Text {
  polygons = @squares.map(square => square.json()).join(", ")
  entries = @entries.map(entry => entry.json()).join(", ")
  "{named(name, formerly)}, \"origins\": [\"trunk-{name}\", \"cell-{name}\"], "
    + "\"polygons\": [{polygons}], \"addresses\": [{entries}]"
}

fn with_areas(areas: [Area; 3]) -> RoutingTable {
  tables.parse(table_json("Z", [0, 1, 2].map(at => areas[at].fields(names[at]))))
}

// Returns the answering point and how the call was routed, as the report gives them.
fn route_call(routes: RoutingTable, fields: Str, origin: Str = "unknown") -> Text {
  message = located(fields).replace("trunk-12", origin)
  route_capture(routes, "f", message).line().split('\t').list()[2..4].join(" ")
}

// The highest score wins, and then the first name.
fn best_of(scores: [Int]) -> Text {
  best = scores.max() else 0
  if best == 0 { return "Z default" }
  winners = [0, 1, 2].filter(index => scores[index] == best).map(index => names[index])
  "{winners.sorted()[0]} location"
}

test "a position goes to the first name whose polygons contain it" (areas: [Area; 3]) {
  routes = with_areas(areas)
  for east in 0..=21 {
    for north in [0, 1, 2, 4, 6, 8, 9] {
      scores = areas.map(area => min(area.squares.count(square => square.has(east, north)), 1))
      expect route_call(routes, "latitude: {north}\r\nlongitude: {east}") == best_of(scores)
    }
  }
}

test "an address goes to the first name with the narrowest entry" (areas: [Area; 3]) {
  routes = with_areas(areas)
  for town in Town.all {
    for street in Street.all {
      for number in 0..=5 {
        scores = areas.map(
          area => area.entries.map(entry => entry.score(town, street, number)).max() else 0
        )
        expect route_call(routes, "town: {town}\r\nstreet: {street}\r\nnumber: {number}")
          == best_of(scores)
      }
    }
  }
}

test "former names never change a call's line" (areas: [Area; 3]) {
  // These sort in the opposite order, so a tie that went by them would show.
  formers: List<Text> = ["A", "z", "trunk-b"]
  points = [0, 1, 2].map(at => areas[at].fields(names[at], formers[at]))
  (plain, renamed) = (with_areas(areas), tables.parse(table_json("Z", points)))
  expect renamed.former_names.size == 3
  positions = [0, 4, 6, 8, 12, 16, 21].map(east => "latitude: 4\r\nlongitude: {east}")
  for fields in positions + ["town: alder\r\nstreet: mill\r\nnumber: 1", "town: birch"] {
    for origin in ["trunk-b", "z"] {
      message = invite([record("loc@caller", fields)]).replace("trunk-12", origin)
      expect route_capture(renamed, "f", message) == route_capture(plain, "f", message)
    }
  }
}

test "each origin of each answering point is kept, and compared exactly" {
  empty = Area { squares: [], entries: [] }
  routes = with_areas([empty, empty, empty])
  name = each(names)
  expect route_call(routes, "town: Cedar", "{each("trunk", "cell")}-{name}") == "{name} origin"
  expect route_call(routes, "town: Cedar", each("TRUNK-{name}", "trunk-{name}2", "trunk-"))
    == "Z default"
}

test "each hole of each polygon in the table counts" {
  holes: List<Hole> = [
    Hole { is_east: false, is_north: false },
    Hole { is_east: true, is_north: false },
    Hole { is_east: true, is_north: true },
  ]
  holed = Area { squares: [Square { column: 0, holes }, Square { column: 3, holes }], entries: [] }
  empty = Area { squares: [], entries: [] }
  routes = with_areas([holed, empty, empty])
  west = each(0, 12)
  (east, north) = each((2, 2), (6, 2), (6, 6))
  expect route_call(routes, "latitude: {north}\r\nlongitude: {west + east}") == "Z default"
  expect route_call(routes, "latitude: {north}\r\nlongitude: {west + east + 1}") == "b location"
}

fn disk_with_calls() -> FakeDisk {
  var disk = FakeDisk.new()
  for town in Town.all {
    disk.files["calls/{town}"] = invite([record("loc@caller", "town: {town}")]).into_bytes()
  }

  disk
}

test "each file gets a row from each table"
    with Fs, Disk, FileInfo, FileControl = disk_with_calls() {
  empty = Area { squares: [], entries: [] }
  with_town = Area { squares: [], entries: [:town(:alder)] }
  (older, newer) = (with_areas([with_town, empty, empty]), with_areas([empty, empty, with_town]))
  expect route_by_both(older, newer, "calls")
      .map(pair => "{pair.before.file} {pair.before.point}, {pair.after.file} {pair.after.point}")
    == ["alder b, alder a", "birch Z, birch Z"]
  expect route_by_both(older, newer, "calls/alder")
      .map(pair => "{pair.before.point}, {pair.after.point}")
    == ["b, a"]
}
