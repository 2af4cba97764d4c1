// Runs reports by the real main, on a simulated machine. Comparisons are in comparison_runs.tests.
import server/scenarios { CommandResult, main_host, run_command, write_file }
import ./messages { alder_message, in_west, invite, located, record }
import ./sample_tables { example_json, named, one_polygon, table_json }

fn with_tool(scene: fn()) {
  files = [
    ("table.json", example_json.bytes),
    ("calls/b", alder_message.bytes),
    ("calls/a/empty", "".bytes),
  ]
  scenarios.run(main, autostart: false, files: files, scene)
}

const alder_columns = "c1\twest\tlocation\tAlder is listed by town"

const empty_columns = "-\tregional\tdefault\tthere is no location reference; the call has no "
  + "origin; the first line isn't an INVITE; the message was cut short"

test "each file below the folder gets a line, in order of name" with scenarios {
  with_tool(() => {
    write_file("calls/c\td", alder_message)
    expect run_command("table.json calls") == CommandResult {
      stdout: "a/empty\t{empty_columns}\nb\t{alder_columns}\nc�d\t{alder_columns}\n",
      stderr: "3 calls: 2 by location, 0 by origin, 1 by default\n",
    }
  })
}

test "no file is left out for its name, its folder or being a copy" with scenarios {
  names = [".call", ".hidden/.deeper/c", ".hidden/c", "B", "a-b", "a/b/c/d/e.txt", "a0", "b", "b~"]
  with_tool(() => {
    for name in names.reversed() { write_file("more/{name}", alder_message) }
    expect run_command("table.json more") == CommandResult {
      stdout: names.map(name => "{name}\t{alder_columns}\n").join(""),
      stderr: "9 calls: 9 by location, 0 by origin, 0 by default\n",
    }
  })
}

test "a call gets its line without a Call-ID or a request line" with scenarios {
  message = located(in_west)
  inside = "west\tlocation\tlatitude 45.2, longitude -122.8 is inside its area"
  with_tool(() => {
    write_file("odd/.hidden", message)
    write_file("odd/B.sip", message.replace("c1", "c\t2"))
    write_file("odd/a/deep/c.sip", message.replace("Call-ID: c1\r\n", ""))
    write_file("odd/b.sip", message.trim_prefix("INVITE urn:service:sos SIP/2.0\r\n"))
    write_file("odd/empty", "")
    expect run_command("table.json odd") == CommandResult {
      stdout: ".hidden\tc1\t{inside}\nB.sip\tc�2\t{inside}\na/deep/c.sip\t-\t{inside}\n"
        + "b.sip\tc1\t{inside}; the first line isn't an INVITE\n"
        + "empty\t{empty_columns}\n",
      stderr: "5 calls: 4 by location, 0 by origin, 1 by default\n",
    }
  })
}

test "a folder that can't be listed isn't passed over" with scenarios {
  with_tool(() => {
    // On the fake disk, this makes the listing of calls/a fail, and not just the read.
    main_host().edit_disk(disk => { disk.denied = ["calls/a/empty"] })
    expect run_command("table.json calls")
      == CommandResult { exit_code: 2, stderr: "route-calls: \"calls/a\": access is denied\n" }
  })
}

test "one call can be routed by itself" with scenarios {
  with_tool(() => {
    expect run_command("table.json calls/b") == CommandResult {
      stdout: "calls/b\t{alder_columns}\n",
      stderr: "1 call: 1 by location, 0 by origin, 0 by default\n",
    }
  })
}

test "a file with two messages isn't passed off as one call" with scenarios {
  with_tool(() => {
    write_file("two", alder_message + alder_message)
    expect run_command("table.json two") == CommandResult {
      exit_code: 1,
      stdout: "two\tc1\teast\torigin\treference <loc@caller> may name more than one body part; "
        + "routed by origin trunk-12; the file holds more messages, which weren't routed\n",
      stderr: "1 call: 0 by location, 1 by origin, 0 by default\n"
        + "route-calls: 1 file couldn't be read, or held several messages\n",
    }
  })
}

test "nothing is routed without a good table and a batch" with scenarios {
  with_tool(() => {
    missing = CommandResult { exit_code: 2, stderr: "route-calls: \"x\": no such file or folder\n" }
    expect run_command("x calls") == missing
    expect run_command("table.json x") == missing

    write_file("bad", table_json("a", []))
    expect run_command("bad calls") == CommandResult {
      exit_code: 2,
      stderr: "route-calls: bad: \"default\": isn't an answering point\n",
    }

    write_file("twice", example_json.replace(`"airport",`, `"airport", "origins": ["trunk-1"],`))
    expect run_command("twice calls") == CommandResult {
      exit_code: 2,
      stderr: "route-calls: twice: \"answering_points[2].origins[0]\": is already listed\n",
    }

    expect run_command("table.json").exit_code == 2
  })
}

const east_by_origin = `"name": "east", "origins": ["trunk-12"]`
const west_outline = "[[-123, 45], [-122, 45], [-122, 46], [-123, 46], [-123, 45]]"

test "a table with a hole outside its outline is refused" with scenarios {
  second_outline = "[[-125, 45], [-124, 45], [-124, 46], [-125, 46], [-125, 45]]"
  hole = "[[-122.6, 45.4], [-122.4, 45.4], [-122.4, 45.6], [-122.6, 45.6], [-122.6, 45.4]]"
  with_tool(() => {
    area = each(one_polygon([west_outline, second_outline]), one_polygon([hole, west_outline]))
    write_file("bad", table_json("east", [east_by_origin, "{named("west")}, {area}"]))
    expect run_command("bad calls") == CommandResult {
      exit_code: 2,
      stderr: "route-calls: bad: \"answering_points[1].polygons[0][1]\": is a hole that lies "
        + "outside its outline, which is the polygon's first ring\n",
    }
  })
}

test "a hole that only crosses or touches its outline is accepted" with scenarios {
  crossing = "[[-123.5, 45.4], [-121.9, 45.4], [-121.9, 45.6], [-123.5, 45.6], [-123.5, 45.4]]"
  touching = "[[-124, 46], [-123, 46], [-123, 47], [-124, 47], [-124, 46]]"
  with_tool(() => {
    area = one_polygon([west_outline, crossing, touching])
    write_file("good", table_json("east", [east_by_origin, "{named("west")}, {area}"]))
    for latitude in ["45.2", "45.5"] {
      fields = "latitude: {latitude}\r\nlongitude: -122.8"
      write_file("at/{latitude}", invite([record("loc@caller", fields)]))
    }

    expect run_command("good at") == CommandResult {
      stdout: "45.2\tc1\twest\tlocation\tlatitude 45.2, longitude -122.8 is inside its area\n"
        + "45.5\tc1\teast\torigin\tlatitude 45.5, longitude -122.8 is in no area; "
        + "routed by origin trunk-12\n",
      stderr: "2 calls: 1 by location, 1 by origin, 0 by default\n",
    }
  })
}

test "totals need an older table" with scenarios {
  with_tool(() => {
    run = run_command("--totals table.json calls")
    expect (run.exit_code, run.stdout) == (2, "")
    expect run.stderr.contains("--totals needs --since")
  })
}
