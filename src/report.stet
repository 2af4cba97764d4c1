// Words each decision as one line of the report.
import io
import printf
import ./areas { Choice }
import ./calls { Call }
import ./records { Location }
import ./routing { Basis, Decision, Fallback }
import ./tables

pub data Row {
  file: Text,
  call_id: Text?,
  point: Text,
  routed_by: RoutedBy,
  reason: Text,
  is_in_overlap: Bool,
  may_have_missed_a_call: Bool,
}

// These go from the best to the worst.
pub type RoutedBy = location | origin | default

pub fn Row.of_call(file: Str, call: Call, decision: Decision) -> Row {
  claim result.file == file and result.call_id == call.id and result.point == decision.point
  claim match decision.basis {
    :by_location(_, _) => result.routed_by is :location
    :by_origin(_) => result.routed_by is :origin
    :by_default(_) => result.routed_by is :default
  }

  // If the reference names no part or several, that's the first thing that the reason says.
  claim if call.reference is :content_id(id) {
    match routing.falls_back_for(decision.basis) {
      some(:names_no_part) => result.reason.starts_with("reference <{id}> names no body part")
      some(:names_several_parts(count)) =>
        result.reason.starts_with("reference <{id}> names {count} body parts")
      else => true
    }
  }

  (routed_by, cause) = match decision.basis {
    :by_location(location, choice) => (RoutedBy.location, explain_choice(location, choice))
    :by_origin(fallback) => (RoutedBy.origin, explain_fallback(call, fallback))
    :by_default(fallback) => (RoutedBy.default, explain_fallback(call, fallback))
  }

  clauses = [cause] + explain_origin(call, decision.basis) + warnings(call)
  Row {
    file,
    call_id: call.id,
    point: decision.point,
    routed_by,
    reason: clauses.join("; "),
    is_in_overlap: decision.basis is :by_location(_, choice) and choice.is_overlap(),
    may_have_missed_a_call: call.condition is :several_messages,
  }
}

pub fn Row.of_unreadable_file(file: Str, default_point: Str, error: io.Error) -> Row {
  Row {
    file,
    call_id: none,
    point: default_point,
    routed_by: :default,
    reason: "the file can't be read: {error.reason}",
    is_in_overlap: false,
    may_have_missed_a_call: true,
  }
}

pub fn summary(rows: [Row]) -> Text {
  counts =
    RoutedBy.all.map(way => "{rows.count(row => row.routed_by == way).with_commas()} by {way.name}")
  "{rows.size.with_noun("call", "calls")}: {counts.join(", ")}"
}

// The five columns, with tabs between them and no line ending.
pub fn Row.line(self) -> Text {
  claim not result.bytes.has('\n') and not result.bytes.has('\r')
  claim result.bytes.count(byte => byte == '\t') == 4
  claim result.bytes.parts('\t') == [
    cell(@file).bytes,
    cell(@call_id else "-").bytes,
    cell(@point).bytes,
    @routed_by.name.bytes,
    cell(@reason).bytes,
  ]

  "{@call_columns()}\t{@decision_columns()}"
}

pub fn Row.call_columns(self) -> Text { "{cell(@file)}\t{cell(@call_id else "-")}" }

pub fn Row.decision_columns(self) -> Text { "{cell(@point)}\t{@routed_by.name}\t{cell(@reason)}" }

fn cell(text: Str) -> Text {
  claim if tables.is_printable(text) { result == text }

  printf.replace_control_chars(text)
}

fn explain_choice(location: Location, choice: Choice) -> Text {
  place = location.describe()
  others = choice.tied.map(other => other.name).join(", ")
  if not choice.tied.is_empty() {
    how = if choice.is_overlap() { "in an overlap with" } else { "on the boundary shared with" }
    return "{place} is {how} {others}, and the first name wins"
  }

  match choice.winner.fit {
    :inside => "{place} is inside its area"
    :on_boundary => "{place} is on the boundary of its area"
    :house_number => "{place} is listed by house number"
    :street => "{place} is listed by street"
    :town => "{place} is listed by town"
  }
}

fn explain_fallback(call: Call, fallback: Fallback) -> Text {
  reference = if call.reference is :content_id(id) { "reference <{id}>" } else { "reference" }
  match fallback {
    :no_reference => "there is no location reference"
    :unusable_reference => "the Geolocation header names no body part"
    :names_no_part => "{reference} names no body part"
    :names_several_parts(count) => "{reference} names {count} body parts"
    :parts_may_be_hidden => "{reference} may name more than one body part"
    :flawed_part(flaw) => "the part named by {reference} {flaw.message}"
    :in_no_area(location) => "{location.describe()} is in no area"
  }
}

fn explain_origin(call: Call, basis: Basis) -> List<Text> {
  match (basis, call.origin) {
    (:by_location(_, _), _) => []
    (_, none) => ["the call has no origin"]
    (:by_origin(_), some(origin)) => ["routed by origin {origin}"]
    (:by_default(_), some(origin)) => ["origin {origin} isn't in the table"]
  }
}

// What an auditor should know about the capture, however the call was routed.
fn warnings(call: Call) -> List<Text> {
  var found = List<Text>()
  if not call.is_invite { found.push("the first line isn't an INVITE") }
  if call.has_several_references {
    found.push("there are several references, and only the first cid: counts")
  }

  match call.condition {
    :whole => {}
    :cut_short => found.push("the message was cut short")
    :malformed(defect) => found.push("the message is malformed: {defect.describe()}")
    :several_messages => found.push("the file holds more messages, which weren't routed")
  }

  found
}
