must only panic explicitly

import cli
import io
import system
import ./batches
import ./changes { ComparedCall }
import ./report
import ./tables { RoutingTable }
import ./totals

// Prints the answering point for each captured emergency call, and the reason.
data Options {
  routing_table: cli.File,  // the answering points and their areas, as JSON
  batch: cli.File,  // a folder with a file for each call, or one such file
  since: cli.File?,  // an older table: print just the calls that changed since then
  totals: Bool,  // with --since, print each answering point's totals in place of the calls
} where since is not none or not totals, "--totals needs --since"

Options is cli.Cli {
  routing_table as "TABLE", batch as "BATCH", since as "--since OLD"
}

table Exit       | code: u8 {
  success        | 0
  missed_calls   | 1
  nothing_routed | 2
  output_lost    | 3
  harmful_change | 4
}

// What a report or a comparison has to say. `kind` is which of those it is.
data Output { kind: Str, lines: List<Text>, summary: Text, files_to_check: Int, is_harmful: Bool }

type Refusal { message: Text }

pub fn main() -> u8 {
  // It routes the batch that was named, by the table or the two tables that were named.
  claim before batches.route(routes, batch) {
    any cli.read<Options>(_, _, _, _, _) returned given {
      batch == given.batch.path() and given.since is none and was_read(routes, given.routing_table)
    }
  }

  claim before batches.route_by_both(older, newer, batch) {
    any cli.read<Options>(_, _, _, _, _) returned given {
      batch == given.batch.path()
        and given.since is some(since)
        and was_read(older, since)
        and was_read(newer, given.routing_table)
    }
  }

  // Apart from --help, a run that exits with 0, 1 or 4 has printed all its lines, and nothing else.
  // It exits with 4 just when a call is `worse` or `overlap`. Scripts rely on these very numbers.
  claim if result is 0 | 1 | 4 {
    cli.read<Options> failed _ or any cli.read<Options>(_, _, _, _, _) returned given {
      any print_output(printed) returned _ {
        were_printed(printed.lines)
          and (result == 4) == printed.is_harmful
          and if given.since is none { is_report(printed) } else { is_comparison(given, printed) }
      }
    }
  }

  options = cli.read<Options>("route-calls") catch e { return cli.report(e) }
  output = (if options.since is some(since) {
    make_comparison(since, options)
  } else {
    make_report(options)
  }) catch e {
    message = match e {
      Refusal(refusal) => refusal.message
      io.Error(error) => "{error}"
    }

    return complain(:nothing_routed, message).code
  }

  print_output(output).code
}

spec fn was_read(routes: RoutingTable, file: cli.File) -> Bool {
  any io.read(path, _) returned contents {
    path == file.path() and tables.parse(contents) returns parsed and identical(routes, parsed)
  }
}

spec fn is_report(output: Output) -> Bool {
  not output.is_harmful
    and any batches.route(_, _) returned rows { output.lines == rows.map(row => row.line()) }
}

// At least one file was compared, so a table can't pass by being checked against nothing.
spec fn is_comparison(given: Options, output: Output) -> Bool {
  any batches.route_by_both(routed_older, routed_newer, _) returned routed {
    any changes.compare(older, newer, compared) returned calls {
      not calls.is_empty()
        and identical(older, routed_older)
        and identical(newer, routed_newer)
        and compared == routed
        and output.lines == comparison_lines(given, older, newer, calls)
        and output.is_harmful == calls.any(call => call.change() is some(:worse | :overlap))
    }
  }
}

spec fn were_printed(lines: [Text]) -> Bool {
  io.printed() == lines.flat_map(line => "{line}\n".bytes)
}

fn read_table(file: cli.File) -> RoutingTable {
  source = io.read(file.path())
  tables.parse(source) catch e { fail Refusal { message: "{file}: {e}" } }
}

fn make_report(options: Options) -> Output {
  claim if succeeds { is_report(result) }

  rows = batches.route(read_table(options.routing_table), options.batch.path())
  Output {
    kind: "report",
    lines: rows.map(row => row.line()),
    summary: report.summary(rows),
    files_to_check: rows.count(row => row.may_have_missed_a_call),
    is_harmful: false,
  }
}

fn make_comparison(since: cli.File, options: Options) -> Output {
  claim if succeeds { is_comparison(options, result) }

  (older, newer) = (read_table(since), read_table(options.routing_table))
  calls = changes.compare(older, newer, batches.route_by_both(older, newer, options.batch.path()))
  if calls.is_empty() { fail Refusal { message: "the batch has no calls" } }
  Output {
    kind: "comparison",
    lines: comparison_lines(options, older, newer, calls),
    summary: changes.summary(calls),
    files_to_check: calls.count(call => call.after.may_have_missed_a_call),
    is_harmful: calls.any(call => call.change() is some(change) and change.is_harmful),
  }
}

fn comparison_lines(
  options: Options,
  older: RoutingTable,
  newer: RoutingTable,
  calls: [ComparedCall],
) -> List<Text> {
  claim options.totals or result == changes.lines(calls)

  if options.totals {
    totals.lines(changes.point_names(older, newer), calls)
  } else {
    changes.lines(calls)
  }
}

fn print_output(output: Output) -> Exit {
  claim result is :output_lost
    or (were_printed(output.lines) and (result is :harmful_change) == output.is_harmful)

  print_lines(output.lines) catch e {
    return complain(:output_lost, "the {output.kind} is incomplete: {e}")
  }

  io.print_error(output.summary)
  exit = warn_of_missed_calls(output.files_to_check)
  if output.is_harmful { :harmful_change } else { exit }
}

fn print_lines(lines: [Text]) fails io.Error {
  claim if succeeds { were_printed(lines) }

  io.with_stdout(add => for line in lines { add("{line}\n") })
}

fn warn_of_missed_calls(files: Int) -> Exit {
  if files == 0 { return :success }
  complain(
    :missed_calls,
    "{files.with_noun("file", "files")} couldn't be read, or held several messages",
  )
}

fn complain(exit: Exit, message: Str) -> Exit {
  _ = io.report(exit.code, "route-calls: {system.unquoted_line(message)}")
  exit
}
