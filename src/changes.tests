import ./sample_tables { named, table_json }

fn row(point: Str, routed_by: RoutedBy, is_in_overlap: Bool = false) -> Row {
  Row {
    file: "f",
    call_id: none,
    point,
    routed_by,
    reason: "why",
    is_in_overlap,
    may_have_missed_a_call: false,
  }
}

// How a call was routed, with a location in an overlap as a way of its own.
table Way  | routed_by: RoutedBy {
  location | :location
  overlap  | :location
  origin   | :origin
  default  | :default
}

fn kind(before: Way, after: Way, to: Str) -> Text {
  call = ComparedCall {
    before: row("a", before.routed_by, before is :overlap),
    after: Row { ..row(to, after.routed_by, after is :overlap), reason: "another reason" },
    from: "a",
  }

  call.change()?.name else "unchanged"
}

test "a change is of the first kind that fits" {
  (to, otherwise) = each(("a", "unchanged"), ("b", "moved"))
  expect Way.all.map(before => Way.all.map(after => kind(before, after, to)).join(" ")) == [
    "{otherwise} overlap worse worse",
    "{otherwise} {otherwise} worse worse",
    "better overlap {otherwise} worse",
    "better overlap better {otherwise}",
  ]
}

// Reads answering points such as "a b<c", in which b was formerly c.
fn with_names(shorthand: Str) -> RoutingTable {
  points = shorthand.words().map(word => {
    (name, former) = word.cut('<')
    named(name, former)
  })

  tables.parse(table_json("z", [named("z")] + points))
}

fn is_moved(older: Str, newer: Str, was: Str, now: Str) -> Bool {
  pair = RowPair { before: row(was, :origin), after: row(now, :origin) }
  calls = compare(with_names(older), with_names(newer), [pair])
  calls[0].change() == :moved
}

test is_moved {
  "a", "a", "a", "a"       => false
  "a", "b", "a", "b"       => true
  "a", "b<a", "a", "b"     => false
  "a", "b<A", "a", "b"     => true
  "a c", "b<a c", "c", "b" => true
  "a c", "b<a c", "a", "c" => true
  // A name that the old table has comes first, so this is a merger and not a rename.
  "a b", "b<a", "a", "b"   => true
  "a b", "b<a", "b", "b"   => false
  // The old table's former names match nothing.
  "a<b", "b", "a", "b"     => true
  "a<c", "b<c", "a", "b"   => true
  "a<b", "b<a", "a", "b"   => false
  "b<a", "b<a", "b", "b"   => false
}
