// Routes a batch, which is a folder with a file for each call, or else one call's file.
import io
import ./calls
import ./report { Row }
import ./routing
import ./tables { RoutingTable }

// Gives each file a row for each table. A file is read once, so they all see the same bytes.
pub fn route(routes: [RoutingTable], batch: Path) -> List<List<Row>> {
  require not routes.is_empty()

  claim if succeeds {
    every rows in result { rows.size == routes.size }
  }

  claim if succeeds {
    (any route_folder(used, folder) returned rows {
      identical(used, routes) and folder == batch and result == rows
    })
      or any route_one_file(used, file) returned rows {
        identical(used, routes) and file == batch and result == [rows]
      }
  }

  if io.stat(batch)?.kind is some(:folder) {
    route_folder(routes, batch)
  } else {
    [route_one_file(routes, batch)]
  }
}

fn route_one_file(routes: [RoutingTable], file: Path) -> List<Row> {
  require not routes.is_empty()

  claim if succeeds {
    any io.read(from, _) returned capture {
      from == file and are_for_capture(routes, result, result[0].file, capture)
    }
  }

  (name, capture) = ("{file}", io.read(file))
  routes.map(one => route_capture(one, name, capture))
}

fn route_folder(routes: [RoutingTable], batch: Path) -> List<List<Row>> {
  require not routes.is_empty()

  // Only folders are left out of what was listed, so a hidden file is a call like any other.
  claim if succeeds {
    any io.Folder.walk(_, _, _, _) returned entries {
      result.map(rows => rows[0].file)
        == entries.filter(entry => entry.stat.kind is not :folder).map(entry => entry.name)
    }
  }

  claim if succeeds {
    every rows in result { are_from_their_file(routes, rows) }
  }

  // A Folder refuses to read a link or a pipe, so one of those can't mislead or stall the run.
  folder = io.Folder.open_to_read(batch)
  files = folder.walk(enter: _ => true).filter(entry => entry.stat.kind is not :folder)
  route_files(routes, folder, files.map(entry => entry.name))
}

// The rows are for the bytes of one read of the file that they name. If that read failed, each row
// goes to its table's default and is flagged.
spec fn are_from_their_file(routes: [RoutingTable], rows: [Row]) -> Bool {
  0 < rows.size == routes.size
    and ((any io.Folder.read(_, file, _) returned capture {
      file == rows[0].file and are_for_capture(routes, rows, file, capture)
    })
      or (io.Folder.read(path: rows[0].file) failed _ and every at, row in rows {
        row.file == rows[0].file
          and row.point == routes[at].default_point
          and row.routed_by is :default
          and row.may_have_missed_a_call
      }))
}

spec fn are_for_capture(routes: [RoutingTable], rows: [Row], file: Str, capture: [u8]) -> Bool {
  rows.size == routes.size
    and every at, row in rows { row == route_capture(routes[at], file, capture) }
}

fn route_files(routes: [RoutingTable], folder: io.Folder, files: [Text]) -> List<List<Row>> {
  require not routes.is_empty()

  // Each file gets its rows once, in order, whatever is in it and even if it can't be read.
  claim succeeds and result.size == files.size
  claim every index, rows in result { rows[0].file == files[index] }
  claim every rows in result { are_from_their_file(routes, rows) }

  var routed = List<List<Row>>()
  for file in files { routed.push(route_file(routes, folder, file)) }
  routed
}

fn route_file(routes: [RoutingTable], folder: io.Folder, file: Str) -> List<Row> {
  capture = folder.read(file) catch e {
    return routes.map(one => Row.of_unreadable_file(file, one.default_point, e))
  }

  routes.map(one => route_capture(one, file, capture))
}

pub fn route_capture(routes: RoutingTable, file: Str, capture: [u8]) -> Row {
  call = calls.parse(capture)
  Row.of_call(file, call, routing.decide(routes, call))
}

// The last three columns, as someone who splits the line at its tabs would read them.
pub proof fn a_line_carries_its_decision(routes: RoutingTable, file: Str, capture: [u8]) {
  spec call = calls.parse(capture)
  spec decision = routing.decide(routes, call)
  spec reason = Row.of_call(file, call, decision).reason
  spec columns = route_capture(routes, file, capture).line().bytes.parts('\t')

  claim tables.has_point(routes.points, decision.point)
  claim columns.size == 5 and columns[2] == decision.point.bytes
  claim match decision.basis {
    :by_location(_, _) => columns[3] == "location".bytes
    :by_origin(_) => columns[3] == "origin".bytes
    :by_default(_) => columns[3] == "default".bytes
  }

  claim if tables.is_printable(reason) { columns[4] == reason.bytes }
}

pub proof fn an_unreadable_file_shows_the_default(
  routes: RoutingTable,
  file: Str,
  error: io.Error,
) {
  spec columns = Row.of_unreadable_file(file, routes.default_point, error).line().bytes.parts('\t')

  claim columns.size == 5
    and columns[2] == routes.default_point.bytes
    and columns[3] == "default".bytes
}
