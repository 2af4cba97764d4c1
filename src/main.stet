must only panic explicitly

import cli
import io
import system
import ./batches
import ./changes { ComparedCall }
import ./report { Row }
import ./tables { RoutingTable }
import ./totals

// Prints the answering point for each captured emergency call, and the reason.
data Options {
  routing_table: cli.File,  // the answering points and their areas, as JSON
  batch: cli.File,  // a folder with a file for each call, or one such file
  since: cli.File?,  // an older table: print just the calls that changed since then
  totals: Bool,  // with --since, print each answering point's totals in place of the calls
} where since is not none or not totals, "--totals needs --since"

Options is cli.Cli {
  routing_table as "TABLE", batch as "BATCH", since as "--since OLD"
}

type BadTable { message: Text }

pub fn main() -> u8 {
  // It routes the batch that was named, by the table or the two tables that were named.
  claim before batches.route(routes, batch) {
    any cli.read<Options>(_, _, _, _, _) returned given {
      batch == given.batch.path() and given.since is none and was_read(routes, given.routing_table)
    }
  }

  claim before batches.route_by_both(older, newer, batch) {
    any cli.read<Options>(_, _, _, _, _) returned given {
      batch == given.batch.path()
        and given.since is some(since)
        and was_read(older, since)
        and was_read(newer, given.routing_table)
    }
  }

  // Apart from --help, a run that exits with 0, 1 or 4 has printed all its lines, and nothing else.
  claim if result is 0 | 1 | 4 {
    cli.read<Options> failed _ or any cli.read<Options>(_, _, _, _, _) returned given {
      if given.since is none {
        printed_report() and result != 4
      } else {
        printed_comparison(given, result)
      }
    }
  }

  options = cli.read<Options>("route-calls") catch e { return cli.report(e) }
  (if options.since is some(since) {
    run_comparison(since, options)
  } else {
    run_report(options)
  }) catch e {
    match e {
      BadTable(bad) => complain(2, bad.message)
      io.Error(error) => complain(2, "{error}")
    }
  }
}

spec fn was_read(routes: RoutingTable, file: cli.File) -> Bool {
  any io.read(path, _) returned contents {
    path == file.path() and tables.parse(contents) returns parsed and identical(routes, parsed)
  }
}

spec fn printed_report() -> Bool {
  any batches.route(_, _) returned rows {
    io.printed() == rows.flat_map(row => "{row.line()}\n".bytes)
  }
}

// At least one file was compared, so a table can't pass by being checked against nothing.
spec fn printed_comparison(given: Options, exit_code: u8) -> Bool {
  any batches.route_by_both(routed_older, routed_newer, _) returned routed {
    any changes.compare(older, newer, compared) returned calls {
      not calls.is_empty()
        and identical(older, routed_older)
        and identical(newer, routed_newer)
        and compared == routed
        and is_complete(comparison_lines(given, older, newer, calls), calls, exit_code)
    }
  }
}

// The lines were printed, and the exit code is 4 just when a call is `worse` or `overlap`.
spec fn is_complete(lines: [Text], calls: [ComparedCall], exit_code: u8) -> Bool {
  io.printed() == lines.flat_map(line => "{line}\n".bytes)
    and (exit_code == 4) == calls.any(call => call.change() is some(:worse | :overlap))
}

fn read_table(file: cli.File) -> RoutingTable {
  source = io.read(file.path())
  tables.parse(source) catch e { fail BadTable { message: "{file}: {e}" } }
}

fn run_report(options: Options) -> u8 {
  claim if succeeds { result == 3 or (result <= 1 and printed_report()) }

  rows = batches.route(read_table(options.routing_table), options.batch.path())
  print_rows(rows) catch e { return complain(3, "the report is incomplete: {e}") }
  io.print_error(report.summary(rows))
  warn_of_missed_calls(rows.count(row => row.may_have_missed_a_call))
}

fn run_comparison(since: cli.File, options: Options) -> u8 {
  claim if succeeds { result is 2 | 3 or printed_comparison(options, result) }

  (older, newer) = (read_table(since), read_table(options.routing_table))
  calls = changes.compare(older, newer, batches.route_by_both(older, newer, options.batch.path()))
  if calls.is_empty() { return complain(2, "the batch has no calls") }
  print_comparison(comparison_lines(options, older, newer, calls), calls)
}

fn print_comparison(lines: [Text], calls: [ComparedCall]) -> u8 {
  claim result == 3 or is_complete(lines, calls, result)

  print_lines(lines) catch e { return complain(3, "the comparison is incomplete: {e}") }
  io.print_error(changes.summary(calls))
  exit_code = warn_of_missed_calls(calls.count(call => call.after.may_have_missed_a_call))
  if calls.any(call => call.change() is some(change) and change.is_harmful) { 4 } else { exit_code }
}

fn comparison_lines(
  options: Options,
  older: RoutingTable,
  newer: RoutingTable,
  calls: [ComparedCall],
) -> List<Text> {
  claim options.totals or result == changes.lines(calls)

  if options.totals {
    totals.lines(changes.point_names(older, newer), calls)
  } else {
    changes.lines(calls)
  }
}

fn warn_of_missed_calls(to_check: Int) -> u8 {
  if to_check == 0 { return 0 }
  complain(1, "{to_check.with_noun("file", "files")} couldn't be read, or held several messages")
}

fn print_rows(rows: [Row]) fails io.Error {
  claim if succeeds { io.printed() == rows.flat_map(row => "{row.line()}\n".bytes) }

  io.with_stdout(add => for row in rows { add("{row.line()}\n") })
}

fn print_lines(lines: [Text]) fails io.Error {
  claim if succeeds { io.printed() == lines.flat_map(line => "{line}\n".bytes) }

  io.with_stdout(add => for line in lines { add("{line}\n") })
}

fn complain(exit_code: u8, message: Str) -> u8 {
  io.report(exit_code, "route-calls: {system.unquoted_line(message)}")
}
