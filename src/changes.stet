// Compares each call's decisions under an old table and a new one.
import ./batches { RowPair }
import ./report { RoutedBy, Row }
import ./tables { RoutingTable }

pub table Change | is_harmful: Bool {
  worse          | true
  overlap        | true
  better         | false
  moved          | false
}

// `from` is the answering point in `before`, under its new name if it was renamed.
pub data ComparedCall { before: Row, after: Row, from: Text }

// Whether `now`, in the new table, is the same answering point as `was` in the old one.
pub spec fn is_same_point(older: RoutingTable, newer: RoutingTable, was: Text, now: Text) -> Bool {
  if tables.has_point(older.points, now) { was == now } else { newer.former_names.get(now) == was }
}

pub fn compare(
  older: RoutingTable,
  newer: RoutingTable,
  take routed: List<RowPair>,
) -> List<ComparedCall> {
  claim result.size == routed.size
  claim every at, call in result {
    call.before == routed[at].before and call.after == routed[at].after
  }

  claim every call in result {
    if tables.has_point(older.points, call.before.point)
        and tables.has_point(newer.points, call.after.point) {
      (call.from == call.after.point)
        == is_same_point(older, newer, call.before.point, call.after.point)
    }
  }

  renames = find_renames(older, newer)
  var calls = List<ComparedCall>()
  for pair in take routed {
    RowPair { before, after } = take pair
    calls.push(ComparedCall { before, after, from: renames.get(before.point) else before.point })
  }

  calls
}

// The answering points of both tables. One that's in both comes twice, under its new name.
pub fn point_names(older: RoutingTable, newer: RoutingTable) -> List<Text> {
  renames = find_renames(older, newer)
  older.points.map(point => renames.get(point.name) else point.name)
    + newer.points.map(point => point.name)
}

// The new name of each answering point that was renamed, by its old name.
fn find_renames(older: RoutingTable, newer: RoutingTable) -> Map<Text, Text> {
  claim every was, now in result {
    newer.former_names.get(now) == was and not tables.has_point(older.points, now)
  }

  claim every now, was in newer.former_names {
    tables.has_point(older.points, now) or result.get(was) == now
  }

  old_names = Set.of(older.points.map(point => point.name))
  var renames = Map<Text, Text>()
  for name, former in newer.former_names {
    if not old_names.has(name) { renames[former] = name }
  }

  renames
}

spec fn is_above(a: RoutedBy, b: RoutedBy) -> Bool {
  (a, b) is (:location, :origin | :default) | (:origin, :default)
}

// It's none if the call is unchanged.
pub fn ComparedCall.change(self) -> Change? {
  spec has_dropped = is_above(@before.routed_by, @after.routed_by)
  spec is_new_overlap = @after.is_in_overlap and not @before.is_in_overlap

  claim (result == :worse) == has_dropped
  claim (result == :overlap) == (is_new_overlap and not has_dropped)
  claim (result == :better)
    == (is_above(@after.routed_by, @before.routed_by) and not is_new_overlap)

  // No call changes its answering point or how it's routed, or enters an overlap, unnoticed.
  claim (result is none)
    == (@from == @after.point and @before.routed_by == @after.routed_by and not is_new_overlap)

  (was, now) = (Int(@before.routed_by), Int(@after.routed_by))
  if now > was { return :worse }
  if @after.is_in_overlap and not @before.is_in_overlap { return :overlap }
  if now < was { return :better }
  if @from != @after.point { :moved } else { none }
}

// A line for each changed call, in order.
pub fn lines(calls: [ComparedCall]) -> List<Text> {
  spec changed = calls.filter(call => call.change() is not none)

  claim result.size == changed.size
  claim every at, call in changed {
    call.change() is some(change) and result[at] == call.line(change)
  }

  calls.filter_map(call => call.line(try call.change()))
}

// The nine columns, with tabs between them and no line ending.
fn ComparedCall.line(self, change: Change) -> Text {
  spec before = @before.line().bytes.parts('\t')
  spec after = @after.line().bytes.parts('\t')

  claim not result.bytes.has('\n') and not result.bytes.has('\r')
  claim result.bytes.parts('\t') == after[..2] + [change.name.bytes] + before[2..] + after[2..]

  "{@after.call_columns()}\t{change.name}\t{@before.decision_columns()}\t{@after.decision_columns()}"
}

pub fn summary(calls: [ComparedCall]) -> Text {
  counts = Change.all.map(
    change => "{calls.count(call => call.change() == change).with_commas()} {change.name}"
  )
  unchanged = calls.count(call => call.change() is none)
  "{calls.size.with_noun("call", "calls")}: {counts.join(", ")}, {unchanged.with_commas()} unchanged"
}
