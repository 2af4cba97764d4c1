// Reads and decides a call for the other tests, by the example's table unless they give another.
import ./batches
import ./calls
import ./messages
import ./report { Row }
import ./routing { Decision, Fallback }
import ./sample_tables { example_table }
import ./tables { RoutingTable }

pub fn decision_for(message: [u8], routes: RoutingTable = example_table) -> Decision {
  routing.decide(routes, calls.parse(message))
}

// The report's row, if the message were in a file named f.
pub fn row_for(message: [u8], routes: RoutingTable = example_table) -> Row {
  batches.route_capture(routes, "f", message)
}

// The answering point and the reason, for a call whose record has these fields.
pub fn route_record(fields: Str, routes: RoutingTable = example_table) -> Text {
  row = row_for(messages.located(fields), routes)
  "{row.point}: {row.reason}"
}

// The test messages come from trunk-12, which belongs to east.
pub fn by_origin(fallback: Fallback) -> Decision {
  Decision { point: "east", basis: :by_origin(fallback) }
}

// The line for a call whose record is `in_west`, if it's cut but can still be used.
pub const cut_in_west =
  "f\tc1\twest\tlocation\tlatitude 45.2, longitude -122.8 is inside its area; "
    + "the message was cut short"
