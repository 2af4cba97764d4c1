must only panic explicitly

import cli
import io
import system
import ./batches
import ./report { Row }
import ./tables

// Prints the answering point for each captured emergency call, and the reason.
data Options {
  routing_table: cli.File,  // the answering points and their areas, as JSON
  batch: cli.File,          // a folder with a file for each call, or one such file
}

Options is cli.Cli { routing_table as "TABLE", batch as "BATCH" }

fn main() -> u8 {
  // It routes the batch that was named, by the table that was named.
  claim before batches.route(used, batch) {
    any cli.read<Options>(_, _, _, _, _) returned given {
      batch == given.batch.path() and any io.read(path, _) returned contents {
        path == given.routing_table.path()
          and tables.parse(contents) returns parsed
          and used.size == 1
          and identical(used[0], parsed)
      }
    }
  }

  // Apart from --help, a run that exits with 0 or 1 has printed each row once, and nothing else.
  claim if result <= 1 {
    cli.read<Options> failed _ or any batches.route(_, _) returned routed {
      io.printed() == routed.flat_map(rows => "{rows[0].line()}\n".bytes)
    }
  }

  options = cli.read<Options>("route-calls") catch e { return cli.report(e) }
  source = io.read(options.routing_table.path()) catch e { return complain(2, "{e}") }
  routes = tables.parse(source) catch e { return complain(2, "{options.routing_table}: {e}") }
  routed = batches.route([routes], options.batch.path()) catch e { return complain(2, "{e}") }
  var rows = List<Row>()
  for row in take routed { rows.append(row) }
  print_rows(rows) catch e { return complain(3, "the report is incomplete: {e}") }
  io.print_error(report.summary(rows))

  to_check = rows.count(row => row.may_have_missed_a_call)
  if to_check == 0 { return 0 }
  complain(1, "{to_check.with_noun("file", "files")} couldn't be read, or held several messages")
}

fn print_rows(rows: [Row]) fails io.Error {
  claim if succeeds { io.printed() == rows.flat_map(row => "{row.line()}\n".bytes) }

  io.with_stdout(add => for row in rows { add("{row.line()}\n") })
}

fn complain(exit_code: u8, message: Str) -> u8 {
  io.report(exit_code, "route-calls: {system.unquoted_line(message)}")
}
