// Runs comparisons by the real main, on a simulated machine.
import server/scenarios { CommandResult, main_host, run_command, write_file }
import ./main
import ./messages { alder_message, call_at, call_from }
import ./sample_tables { rectangle, table_json, towns }

// Writes the tables to old.json and new.json, and the calls to calls/1.sip and onward.
pub fn with_change(older: Str, newer: Str, calls: [Text], scene: fn()) {
  scenarios.run(main.main, autostart: false, () => {
    write_file("old.json", older)
    write_file("new.json", newer)
    for at, call in calls {
      write_file("calls/{at + 1}.sip", call.replace("c1", "call-{at + 1}"))
    }

    scene()
  })
}

const west_area = rectangle(-123, 45, -122, 46)
const east_area = rectangle(-122, 45, -121, 46)
const west = `"name": "west", "origins": ["trunk-1"], ` + west_area
const east = `"name": "east", "origins": ["trunk-12"], ` + east_area
const regional = `"name": "regional"`

// West grows and loses a cell site. East shrinks, leaving a gap, and gains a town.
fn with_moved_boundary(scene: fn()) {
  older = table_json("regional", [
    `"name": "west", "origins": ["trunk-1", "cell-17"], ` + "{west_area}, {towns(["Alder"])}",
    east,
    regional,
  ])
  newer = table_json("regional", [
    `"name": "west", "origins": ["trunk-1"], `
      + rectangle(-123, 45, -121.8, 46)
      + `, "addresses": [{"town": "Alder"}, {"town": "Alder", "street": "Mill Road"}]`,
    `"name": "east", "origins": ["trunk-12"], `
      + "{rectangle(-121.8, 45.1, -121, 46)}, {towns(["Birch"])}",
    regional,
  ])
  calls = [
    call_at("trunk-1", 45.2, -122.8),
    call_at("trunk-12", 45.5, -121.9),
    call_at("trunk-12", 45.05, -121.5),
    call_at("cell-17", 45.2, -122.8).replace("cid:loc", "cid:gone"),
    call_from("trunk-1", "town: Birch"),
    call_from("trunk-1", "town: Alder\r\nstreet: Mill Road"),
    call_at("trunk-12", 45.5, -122),
  ]
  with_change(older, newer, calls, scene)
}

test "a comparison lists the changed calls, and exits with 4 if one is worse" with scenarios {
  with_moved_boundary(() => {
    expect run_command("--since old.json new.json calls") == CommandResult {
      exit_code: 4,
      stdout: "2.sip\tcall-2\tmoved\t"
        + "east\tlocation\tlatitude 45.5, longitude -121.9 is inside its area\t"
        + "west\tlocation\tlatitude 45.5, longitude -121.9 is inside its area\n"
        + "3.sip\tcall-3\tworse\t"
        + "east\tlocation\tlatitude 45.05, longitude -121.5 is inside its area\t"
        + "east\torigin\tlatitude 45.05, longitude -121.5 is in no area; routed by origin trunk-12\n"
        + "4.sip\tcall-4\tworse\t"
        + "west\torigin\treference <gone@caller> names no body part; routed by origin cell-17\t"
        + "regional\tdefault\treference <gone@caller> names no body part; "
        + "origin cell-17 isn't in the table\n"
        + "5.sip\tcall-5\tbetter\t"
        + "west\torigin\tBirch is in no area; routed by origin trunk-1\t"
        + "east\tlocation\tBirch is listed by town\n"
        + "7.sip\tcall-7\tmoved\t"
        + "east\tlocation\tlatitude 45.5, longitude -122 is on the boundary shared with west, "
        + "and the first name wins\t"
        + "west\tlocation\tlatitude 45.5, longitude -122 is inside its area\n",
      stderr: "7 calls: 2 worse, 0 overlap, 1 better, 2 moved, 2 unchanged\n",
    }

    expect run_command("--since old.json new.json calls/1.sip")
      == CommandResult { stderr: "1 call: 0 worse, 0 overlap, 0 better, 0 moved, 1 unchanged\n" }
  })
}

test "a comparison shows that a boundary moved the calls that were cut short" with scenarios {
  older = table_json("regional", [west, east, regional])
  newer = table_json("regional", [
    west.replace("-122", "-121.8"),
    east.replace(east_area, rectangle(-121.8, 45.1, -121, 46)),
    regional,
  ])
  ending = "\r\n--outer--\r\n"
  calls = [
    call_at("trunk-12", 45.2, -122.8).trim_suffix(ending),
    call_at("trunk-12", 45.5, -121.9).trim_suffix(ending),
    call_at("trunk-12", 45.05, -121.5).trim_suffix(ending) + "--ou",
    call_at("trunk-12", 45.5, -121.95).trim_suffix("5\r\n{ending}"),
  ]
  cut = "the message was cut short"
  moved = "location\tlatitude 45.5, longitude -121.9 is inside its area; {cut}"
  with_change(older, newer, calls, () => {
    expect run_command("--since old.json new.json calls") == CommandResult {
      exit_code: 4,
      stdout: "2.sip\tcall-2\tmoved\teast\t{moved}\twest\t{moved}\n"
        + "3.sip\tcall-3\tworse\t"
        + "east\tlocation\tlatitude 45.05, longitude -121.5 is inside its area; {cut}\t"
        + "east\torigin\tlatitude 45.05, longitude -121.5 is in no area; "
        + "routed by origin trunk-12; {cut}\n",
      stderr: "4 calls: 1 worse, 0 overlap, 0 better, 1 moved, 2 unchanged\n",
    }
  })
}

test "a rename only lists the calls whose tie it changes" with scenarios {
  coast = west.replace(`"west"`, `"coast", "formerly": "west"`)
  calls = [
    call_at("trunk-1", 45.2, -122.8),
    call_at("trunk-1", 45.5, -122),
    call_at("trunk-1", 10, 10),
    call_at("trunk-9", 10, 10),
  ]
  shared = "location\tlatitude 45.5, longitude -122 is on the boundary shared with"
  to_coast = "coast\t{shared} east, and the first name wins\n"
  with_change(table_json("west", [west, east]), table_json("coast", [coast, east]), calls, () => {
    expect run_command("--since old.json new.json calls") == CommandResult {
      stdout: "2.sip\tcall-2\tmoved\teast\t{shared} west, and the first name wins\t{to_coast}",
      stderr: "4 calls: 0 worse, 0 overlap, 0 better, 1 moved, 3 unchanged\n",
    }

    report = run_command("new.json calls")
    expect report.exit_code == 0
      and report.stdout.starts_with(
        "1.sip\tcall-1\tcoast\tlocation\tlatitude 45.2, longitude -122.8 is inside its area\n"
          + "2.sip\tcall-2\t{to_coast}"
      )
  })
}

test "a new overlap is listed, but an old one or a shared boundary isn't one" with scenarios {
  older = table_json("regional", [
    "{west}, {towns(["Alder", "Cedar"])}",
    "{east}, {towns(["Birch", "Cedar"])}",
    regional,
  ])
  newer = table_json("regional", [
    "{west.replace("-122", "-121.8")}, {towns(["Alder", "Cedar", "Dock"])}",
    "{east}, {towns(["Alder", "Birch", "Cedar", "Dock"])}",
    `"name": "north", ` + rectangle(-123, 46, -122, 47),
    regional,
  ])
  calls = [call_at("trunk-1", 45.5, -121.9)]
    + ["Alder", "Cedar", "Dock"].map(town => call_from("trunk-1", "town: {town}"))
    + [call_at("trunk-1", 46, -122.5)]
  overlap = "is in an overlap with west, and the first name wins"
  with_change(older, newer, calls, () => {
    expect run_command("--since old.json new.json calls") == CommandResult {
      exit_code: 4,
      stdout: "1.sip\tcall-1\toverlap\t"
        + "east\tlocation\tlatitude 45.5, longitude -121.9 is inside its area\t"
        + "east\tlocation\tlatitude 45.5, longitude -121.9 {overlap}\n"
        + "2.sip\tcall-2\toverlap\twest\tlocation\tAlder is listed by town\t"
        + "east\tlocation\tAlder {overlap}\n"
        + "4.sip\tcall-4\toverlap\twest\torigin\tDock is in no area; routed by origin trunk-1\t"
        + "east\tlocation\tDock {overlap}\n"
        + "5.sip\tcall-5\tmoved\t"
        + "west\tlocation\tlatitude 46, longitude -122.5 is on the boundary of its area\t"
        + "north\tlocation\tlatitude 46, longitude -122.5 is on the boundary shared with west, "
        + "and the first name wins\n",
      stderr: "5 calls: 0 worse, 3 overlap, 0 better, 1 moved, 1 unchanged\n",
    }
  })
}

test "a file with two messages is compared, and its warning stays with code 4" with scenarios {
  older = table_json("west", [west, `"name": "east"`])
  newer =
    table_json("east", [west.replace("trunk-1", "trunk-9"), east.replace("trunk-12", "trunk-1")])
  var calls = ["trunk-1", "trunk-9", "trunk-5"].map(origin => call_from(origin, "town: Alder"))
  calls[0] += call_from("trunk-1", "town: Alder").replace("c1", "call-9")
  several = "origin\treference <loc@caller> may name more than one body part; "
    + "routed by origin trunk-1; the file holds more messages, which weren't routed"
  unlisted = "default\tAlder is in no area; origin trunk-5 isn't in the table"
  warning = "route-calls: 1 file couldn't be read, or held several messages\n"
  with_change(older, newer, calls, () => {
    expect run_command("--since old.json new.json calls") == CommandResult {
      exit_code: 1,
      stdout: "1.sip\tcall-1\tmoved\twest\t{several}\teast\t{several}\n"
        + "2.sip\tcall-2\tbetter\t"
        + "west\tdefault\tAlder is in no area; origin trunk-9 isn't in the table\t"
        + "west\torigin\tAlder is in no area; routed by origin trunk-9\n"
        + "3.sip\tcall-3\tmoved\twest\t{unlisted}\teast\t{unlisted}\n",
      stderr: "3 calls: 0 worse, 0 overlap, 1 better, 2 moved, 0 unchanged\n{warning}",
    }

    undone = run_command("--since new.json old.json calls")
    expect undone.exit_code == 4
    expect undone.stderr == "3 calls: 1 worse, 0 overlap, 0 better, 2 moved, 0 unchanged\n{warning}"
  })
}

test "nothing is compared without two good tables and a batch" with scenarios {
  bad = table_json("coast", [`"name": "coast", "formerly": "east"`, `"name": "east"`])
  with_change(table_json("west", [west, east]), bad, [alder_message], () => {
    expect run_command("--since {each("old.json new.json", "new.json old.json")} calls")
      == CommandResult {
        exit_code: 2,
        stderr: "route-calls: new.json: \"answering_points[0].formerly\": is already in use\n",
      }

    for operands in ["x old.json calls", "old.json x calls", "old.json old.json x"] {
      expect run_command("--since {operands}")
        == CommandResult { exit_code: 2, stderr: "route-calls: \"x\": no such file or folder\n" }
    }
  })
}

test "totals count a call that changes its answering point, whatever its kind" with scenarios {
  with_moved_boundary(() => {
    expect run_command("--since old.json --totals new.json calls") == CommandResult {
      exit_code: 4,
      stdout: "point\teast\t3\t2\t1\t2\npoint\tregional\t0\t0\t1\t1\npoint\twest\t4\t2\t2\t4\n"
        + "move\teast\twest\t2\nmove\twest\teast\t1\nmove\twest\tregional\t1\n",
      stderr: "7 calls: 2 worse, 0 overlap, 1 better, 2 moved, 2 unchanged\n",
    }
  })
}

test "totals have each answering point of either table, under its new name" with scenarios {
  older = table_json("regional", [
    `"name": "west", ` + towns(["Alder"]),
    `"name": "east", ` + towns(["Birch"]),
    `"name": "hills", ` + towns(["Cedar"]),
    `"name": "port", "formerly": "Harbor", ` + towns(["Dock"]),
    `"name": "spare"`,
    regional,
  ])
  newer = table_json("regional", [
    `"name": "coast", "formerly": "west", ` + towns(["Alder"]),
    `"name": "east", "formerly": "hills", ` + towns(["Birch", "Cedar"]),
    `"name": "Harbor", ` + towns(["Dock"]),
    `"name": "regional", "formerly": "state"`,
  ])
  calls = ["Alder", "Alder", "Birch", "Cedar", "Cedar", "Dock", "Elm"].map(
    town => call_from("trunk-9", "town: {town}")
  )
  with_change(older, newer, calls, () => {
    expect run_command("--since old.json --totals new.json calls") == CommandResult {
      stdout: "point\tHarbor\t0\t0\t1\t1\npoint\tcoast\t2\t0\t0\t2\npoint\teast\t1\t0\t2\t3\n"
        + "point\thills\t2\t2\t0\t0\npoint\tport\t1\t1\t0\t0\npoint\tregional\t1\t0\t0\t1\n"
        + "point\tspare\t0\t0\t0\t0\nmove\thills\teast\t2\nmove\tport\tHarbor\t1\n",
      stderr: "7 calls: 0 worse, 0 overlap, 0 better, 3 moved, 4 unchanged\n",
    }
  })
}

test "a comparison over no calls doesn't pass, though a report of none does" with scenarios {
  with_change(table_json("west", [west]), table_json("east", [east]), [], () => {
    folder = each("calls", "calls/a/.b")
    main_host().edit_disk(disk => { disk.folders[folder] = true })
    totals = each("", "--totals ")
    expect run_command("--since old.json {totals}new.json calls")
      == CommandResult { exit_code: 2, stderr: "route-calls: the batch has no calls\n" }
    expect run_command("new.json calls")
      == CommandResult { stderr: "0 calls: 0 by location, 0 by origin, 0 by default\n" }

    write_file("bad", table_json("a", []))
    expect run_command("--since {each("old.json bad", "bad new.json")} {totals}calls")
      == CommandResult {
        exit_code: 2,
        stderr: "route-calls: bad: \"default\": isn't an answering point\n",
      }

    // An empty file is still a call.
    write_file("{folder}/.empty", "")
    expect run_command("--since old.json {totals}new.json calls").exit_code == 0
  })
}
