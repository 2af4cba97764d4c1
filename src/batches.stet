// Routes a batch, which is a folder with a file for each call, or else one call's file.
import io
import ./calls
import ./report { Row }
import ./routing
import ./tables { RoutingTable }

pub fn route(routes: RoutingTable, path: Path) -> List<Row> {
  // Each file gets its row once, in order, whatever is in it.
  claim if succeeds { are_the_files(path, result.map(row => row.file)) } else { is_unusable() }
  claim if succeeds {
    every row in result {
      any Batch.read(from, file) returned contents {
        is_batch_at(path, from) and is_row_for(routes, file, contents, row)
      }
    }
  }

  batch = Batch.open(path)
  var rows = List<Row>()
  for at, file in batch.files {
    invariant rows.map(row => row.file) == batch.files[..at]

    rows.push(route_file(routes, file, batch.read(file)))
  }

  rows
}

// One file's rows under an older table and a newer one.
pub data RowPair { before: Row, after: Row }

pub fn route_by_both(older: RoutingTable, newer: RoutingTable, path: Path) -> List<RowPair> {
  claim if succeeds {
    are_the_files(path, result.map(pair => pair.before.file))
  } else {
    is_unusable()
  }

  // Both rows are for the same bytes.
  claim if succeeds {
    every pair in result {
      any Batch.read(from, file) returned contents {
        is_batch_at(path, from)
          and is_row_for(older, file, contents, pair.before)
          and is_row_for(newer, file, contents, pair.after)
      }
    }
  }

  batch = Batch.open(path)
  var pairs = List<RowPair>()
  for at, file in batch.files {
    invariant pairs.map(pair => pair.before.file) == batch.files[..at]

    contents = batch.read(file)
    pairs.push(RowPair {
      before: route_file(older, file, contents),
      after: route_file(newer, file, contents),
    })
  }

  pairs
}

spec fn is_batch_at(path: Path, batch: Batch) -> Bool {
  any Batch.open(from) returned opened { from == path and identical(opened, batch) }
}

spec fn are_the_files(path: Path, files: [Text]) -> Bool {
  any Batch.open(from) returned opened { from == path and files == opened.files }
}

// A folder's unreadable file doesn't stop the run, but a batch that's just that file does.
spec fn is_unusable() -> Bool { Batch.open failed _ or io.read failed _ }

// If the file couldn't be read, its row goes to the table's default and is flagged.
spec fn is_row_for(routes: RoutingTable, file: Str, contents: Contents, row: Row) -> Bool {
  row.file == file and match contents {
    :capture(capture) => row == route_capture(routes, file, capture)
    :unreadable(_) =>
      row.point == routes.default_point and row.routed_by is :default and row.may_have_missed_a_call
  }
}

// `folder` is none if the batch is one call's file.
type Batch { path: Path, folder: io.Folder?, files: List<Text> }

fn Batch.open(path: Path) -> Batch {
  // Only folders are left out of what was listed, so a hidden file is a call like any other.
  claim if succeeds {
    result.path == path
      and if result.folder is none {
        result.files.size == 1
      } else {
        any io.Folder.walk(_, _, _, _) returned entries {
          result.files
            == entries.filter(entry => entry.stat.kind is not :folder).map(entry => entry.name)
        }
      }
  }

  if io.stat(path)?.kind is not some(:folder) {
    return Batch { path, folder: none, files: ["{path}"] }
  }

  // A Folder refuses to read a link or a pipe, so one of those can't mislead or stall the run.
  folder = io.Folder.open_to_read(path)
  entries = folder.walk(enter: _ => true).filter(entry => entry.stat.kind is not :folder)
  Batch { path, folder, files: entries.map(entry => entry.name) }
}

type Contents = capture(List<u8>) | unreadable(io.Error)

fn Batch.read(self, file: Str) -> Contents {
  claim if @folder is none and succeeds {
    any io.read(from, _) returned capture { from == @path and result == :capture(capture) }
  }

  claim if @folder is not none {
    succeeds and match result {
      :capture(bytes) => any io.Folder.read(_, name, _) returned capture {
        name == file and capture == bytes
      }
      :unreadable(_) => io.Folder.read(path: file) failed _
    }
  }

  some(folder) = @folder else return :capture(io.read(@path))
  :capture(folder.read(file) catch e { return :unreadable(e) })
}

fn route_file(routes: RoutingTable, file: Str, contents: Contents) -> Row {
  claim is_row_for(routes, file, contents, result)

  match contents {
    :capture(capture) => route_capture(routes, file, capture)
    :unreadable(error) => Row.of_unreadable_file(file, routes.default_point, error)
  }
}

pub fn route_capture(routes: RoutingTable, file: Str, capture: [u8]) -> Row {
  call = calls.parse(capture)
  Row.of_call(file, call, routing.decide(routes, call))
}

// The last three columns, as someone who splits the line at its tabs would read them.
pub proof fn a_line_carries_its_decision(routes: RoutingTable, file: Str, capture: [u8]) {
  spec call = calls.parse(capture)
  spec decision = routing.decide(routes, call)
  spec reason = Row.of_call(file, call, decision).reason
  spec columns = route_capture(routes, file, capture).line().bytes.parts('\t')

  claim tables.has_point(routes.points, decision.point)
  claim columns.size == 5 and columns[2] == decision.point.bytes
  claim match decision.basis {
    :by_location(_, _) => columns[3] == "location".bytes
    :by_origin(_) => columns[3] == "origin".bytes
    :by_default(_) => columns[3] == "default".bytes
  }

  claim if tables.is_printable(reason) { columns[4] == reason.bytes }
}

pub proof fn an_unreadable_file_shows_the_default(
  routes: RoutingTable,
  file: Str,
  error: io.Error,
) {
  spec columns = Row.of_unreadable_file(file, routes.default_point, error).line().bytes.parts('\t')

  claim columns.size == 5
    and columns[2] == routes.default_point.bytes
    and columns[3] == "default".bytes
}
