// Routes a batch, which is a folder with a file for each call, or else one call's file.
import io
import ./calls
import ./report { Row }
import ./routing
import ./tables { RoutingTable }

pub fn route(routes: RoutingTable, batch: Path) -> List<Row> {
  if io.stat(batch)?.kind is not some(:folder) {
    return [route_capture(routes, "{batch}", io.read(batch))]
  }

  // A Folder refuses to read a link or a pipe, so one of those can't mislead or stall the run.
  folder = io.Folder.open_to_read(batch)
  files = folder.walk(enter: _ => true).filter(entry => entry.stat.kind is not :folder)
  route_files(routes, folder, files.map(entry => entry.name))
}

fn route_files(routes: RoutingTable, folder: io.Folder, files: [Text]) -> List<Row> {
  // Each file gets one row, in order, whatever is in it and even if it can't be read.
  claim succeeds and result.size == files.size
  claim every index, row in result { row.file == files[index] }

  var rows = List<Row>()
  for file in files { rows.push(route_file(routes, folder, file)) }
  rows
}

fn route_file(routes: RoutingTable, folder: io.Folder, file: Str) -> Row {
  capture = folder.read(file) catch e {
    return Row.of_unreadable_file(file, routes.default_point, e)
  }

  route_capture(routes, file, capture)
}

fn route_capture(routes: RoutingTable, file: Str, capture: [u8]) -> Row {
  call = calls.parse(capture)
  Row.of_call(file, call, routing.decide(routes, call))
}
