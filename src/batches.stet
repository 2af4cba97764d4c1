// Routes a batch, which is a folder with a file for each call, or else one call's file.
import io
import ./calls
import ./report { Row }
import ./routing
import ./tables { RoutingTable }

pub fn route(routes: RoutingTable, batch: Path) -> List<Row> {
  claim if succeeds {
    (any route_folder(used, folder) returned rows {
      identical(used, routes) and folder == batch and result == rows
    })
      or any route_one_file(used, file) returned row {
        identical(used, routes) and file == batch and result == [row]
      }
  }

  if io.stat(batch)?.kind is some(:folder) {
    route_folder(routes, batch)
  } else {
    [route_one_file(routes, batch)]
  }
}

fn route_one_file(routes: RoutingTable, file: Path) -> Row {
  claim if succeeds {
    any io.read(from, _) returned capture {
      from == file and result == route_capture(routes, result.file, capture)
    }
  }

  route_capture(routes, "{file}", io.read(file))
}

fn route_folder(routes: RoutingTable, batch: Path) -> List<Row> {
  // Only folders are left out of what was listed, so a hidden file is a call like any other.
  claim if succeeds {
    any io.Folder.walk(_, _, _, _) returned entries {
      result.map(row => row.file)
        == entries.filter(entry => entry.stat.kind is not :folder).map(entry => entry.name)
    }
  }

  claim if succeeds {
    every row in result { is_from_its_file(routes, row) }
  }

  // A Folder refuses to read a link or a pipe, so one of those can't mislead or stall the run.
  folder = io.Folder.open_to_read(batch)
  files = folder.walk(enter: _ => true).filter(entry => entry.stat.kind is not :folder)
  route_files(routes, folder, files.map(entry => entry.name))
}

// The row is for the bytes that were read from the file that it names. If that read failed, the row
// goes to the default and is flagged.
spec fn is_from_its_file(routes: RoutingTable, row: Row) -> Bool {
  (any io.Folder.read(_, file, _) returned capture {
    file == row.file and row == route_capture(routes, file, capture)
  })
    or (io.Folder.read(path: row.file) failed _
      and row.point == routes.default_point
      and row.routed_by is :default
      and row.may_have_missed_a_call)
}

fn route_files(routes: RoutingTable, folder: io.Folder, files: [Text]) -> List<Row> {
  // Each file gets one row, in order, whatever is in it and even if it can't be read.
  claim succeeds and result.size == files.size
  claim every index, row in result { row.file == files[index] }
  claim every row in result { is_from_its_file(routes, row) }

  var rows = List<Row>()
  for file in files { rows.push(route_file(routes, folder, file)) }
  rows
}

fn route_file(routes: RoutingTable, folder: io.Folder, file: Str) -> Row {
  capture = folder.read(file) catch e {
    return Row.of_unreadable_file(file, routes.default_point, e)
  }

  route_capture(routes, file, capture)
}

fn route_capture(routes: RoutingTable, file: Str, capture: [u8]) -> Row {
  call = calls.parse(capture)
  Row.of_call(file, call, routing.decide(routes, call))
}

// The last three columns, as someone who splits the line at its tabs would read them.
pub proof fn a_line_carries_its_decision(routes: RoutingTable, file: Str, capture: [u8]) {
  spec call = calls.parse(capture)
  spec decision = routing.decide(routes, call)
  spec reason = Row.of_call(file, call, decision).reason
  spec columns = route_capture(routes, file, capture).line().bytes.parts('\t')

  claim tables.has_point(routes.points, decision.point)
  claim columns.size == 5 and columns[2] == decision.point.bytes
  claim match decision.basis {
    :by_location(_, _) => columns[3] == "location".bytes
    :by_origin(_) => columns[3] == "origin".bytes
    :by_default(_) => columns[3] == "default".bytes
  }

  claim if tables.is_printable(reason) { columns[4] == reason.bytes }
}

pub proof fn an_unreadable_file_shows_the_default(
  routes: RoutingTable,
  file: Str,
  error: io.Error,
) {
  spec columns = Row.of_unreadable_file(file, routes.default_point, error).line().bytes.parts('\t')

  claim columns.size == 5
    and columns[2] == routes.default_point.bytes
    and columns[3] == "default".bytes
}
