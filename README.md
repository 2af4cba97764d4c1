# Emergency Call Location Router

Reads a routing table and a batch of captured call setup messages, and prints the answering point
for each call with the reason. Routing staff use it to test and audit the table.

    stet build
    tmp/main example/table.json example/calls

The second argument is a folder with **one message in each file**, at any depth, or a single such
file. The report has a line for each file, in order of name, with five columns between tabs: the
file, the Call-ID, the answering point, how it was routed (`location`, `origin` or `default`) and the
reason. Totals go to standard error. Two lines of [the example's report](example/report.tsv):

    2-boundary.sip	call-2	east	location	latitude 45.5, longitude -122 is on the boundary shared with west, and the first name wins
    4-twice.sip	call-4	west	origin	reference <loc@caller> names 2 body parts; routed by origin trunk-1

| Exit code | Meaning |
|-|-|
| 0 | Every call has its decision, including those that fell back. |
| 1 | Every file has its decision, but one couldn't be read or held several messages. |
| 2 | Nothing was routed: the arguments or a table are wrong, the batch can't be opened or listed, or a comparison's batch has no calls. |
| 3 | The output couldn't be written in full. |
| 4 | A comparison was printed in full, and a call is `worse` or `overlap`. This comes before 1, whose warning is still given. |
| 141 | The pipe that it was written to was closed, as by `head`. |

## Comparing two tables

`--since OLD` routes each call by both tables, and prints only the calls that changed. In
[example/new-table.json](example/new-table.json), west is renamed coast and has lost a cell site:

    tmp/main --since example/table.json example/new-table.json example/calls

It prints these lines, and exits with 4, so that a script can hold the change back:

    2-boundary.sip	call-2	moved	east	location	latitude 45.5, longitude -122 is on the boundary shared with west, and the first name wins	coast	location	latitude 45.5, longitude -122 is on the boundary shared with east, and the first name wins
    6-cut.sip	call-6	worse	west	origin	the part named by reference <loc@caller> was cut short; routed by origin cell-17; the message was cut short	regional	default	the part named by reference <loc@caller> was cut short; origin cell-17 isn't in the table; the message was cut short

The nine columns are the file, the Call-ID, the kind of change, the last three columns of the old
table's report, and those three of the new table's. The kind is the first of these that fits:

1. `worse`: how it's routed has dropped, in the order location, origin, default, even at the same
   answering point.
2. `overlap`: its location is now in an overlap, and wasn't before. A shared boundary isn't an
   overlap, but two equally narrow address entries are.
3. `better`: how it's routed has risen.
4. `moved`: it goes to another answering point.

Any other call is unchanged, even if its reason differs. Standard error has the count:

    6 calls: 1 worse, 0 overlap, 0 better, 1 moved, 4 unchanged

If the batch has no files at any depth, a comparison prints nothing, says `the batch has no calls`
on standard error and exits with 2. A refused table is reported first.

An answering point in the new table is the same as the old one with its name. Only if there's none
is it the same as the old one that its `formerly` names. The old table's own `formerly` fields match
nothing. Ties go by present names, so a rename can really move a call, as it does call-2 above.

With `--totals` as well, totals replace the calls' lines:

    tmp/main --since example/table.json --totals example/new-table.json example/calls

Each answering point in either table has a `point` line, with its calls before, those it lost, those
it gained and its calls after. A renamed one is under its new name. Then each `move` line has a
loser, a gainer and a count. A call is lost and gained whenever its answering point differs,
whatever its kind.

    point	airport	0	0	0	0
    point	coast	3	1	1	3
    point	east	2	1	0	1
    point	regional	1	0	1	2
    move	coast	regional	1
    move	east	coast	1

## A call

    INVITE urn:service:sos SIP/2.0
    Call-ID: call-1
    Origin: trunk-12
    Geolocation: <cid:loc@caller>
    Content-Type: multipart/mixed; boundary=part

    --part
    Content-Type: application/sdp

    v=0
    --part
    Content-Type: application/x-location-record
    Content-ID: <loc@caller>

    latitude: 45.2
    longitude: -122.8
    --part--

A location record has `latitude` and `longitude` in degrees, or a `town` with an optional `street`
and `number`. Any Unicode white space around a field's name or value, such as a no-break space, is
ignored, and left out of the reason.

A house number is its leading digits, so `12B` is 12. One `#` in front is skipped, with any white
space after it. One or two digits, a comma and exactly three more digits are one number. So `1,200B`
is 1200, `12,14` and `12,1400` are 12, and `100,102` is 100. The limit is that a comma can also
separate two houses: `12,140` is always read as 12140, and a number of 100,000 or more has to be
written without one.

Towns and streets ignore case, in records and in the table. So that Turkish names do too, `I`, `i`,
`İ` and `ı` count as one letter. Names that differ only in these letters, such as `Kır` and `Kir`,
can't be told apart.

A call is routed by its location if the reference names exactly one part, that part is a valid
record, and an area contains the location. Otherwise it goes to the answering point that lists its
`Origin`, or failing that to the table's default. So does a malformed message, such as one with a
line like `--part x`, which begins with the boundary but isn't one, and could hide a second part.

A record with no boundary line after it was cut short. It's still used if it has a valid latitude
and longitude, and **both of their lines have ended**. The start of a boundary line at the very end
of the capture, such as `-`, `--pa` or `--part-`, isn't part of the record. The reason is the usual
one, and ends with `the message was cut short`. These cut records aren't used:

- One that stops inside a coordinate's line, since `longitude: -122` may be the start of `-122.8`.
  That's why [example/calls/6-cut.sip](example/calls/6-cut.sip) goes by its origin.
- One with only an address, one coordinate, an invalid position, a repeated field or any other flaw.

The line ending is the only sign that a coordinate is whole. So don't let an editor or a script add
one to the end of a capture, or half a number will pass for a whole one.

### A second message in a file

A request line of any method, such as `UPDATE sip:psap@net SIP/2.0`, or a status line, such as
`SIP/2.0 183 Session Progress`, begins a second message, even in mid-line. The call falls back, the
reason says that the file holds more messages, and the run exits with 1. The call's Call-ID, origin
and reference come only from the lines before that one, so if it has no origin there, it goes to the
default.

After the closing boundary of the call's body, only an INVITE line counts. So a whole call that's
followed by its `200 OK` and `ACK` still goes by location. The rule has these limits:

- A quoted line can't be told from a real one. So a sound call falls back if it quotes one, as a
  message/sipfrag part may, or has free text that looks like one, such as
  `Subject: try sip:desk@net SIP/2.0`.
- A stray space in the call's own URI, as in `INVITE urn service:sos SIP/2.0`, looks like a cut with
  another request line after it. Nothing comes before that line, so the call goes to the default.
- A call whose body isn't multipart has no closing boundary, so even its `200 OK` counts.
- After the closing boundary, any other message goes unmentioned, even if it's another caller's. If
  it has parts with the call's boundary, the call is malformed, and goes by its origin.
- A message isn't noticed if its own first line is lost or cut. Nor is one that begins in the file's
  first line, unless `INVITE` and a space begin that line.
- If just a one-line timestamp comes before the INVITE line, the call keeps its Call-ID and goes by
  its origin. The reason says that the file holds more messages, and the run exits with 1. After any
  other lines, the INVITE is a second message.

## The table

See [example/table.json](example/table.json). `default` names one of the `answering_points`. Each of
those has a `name`, and may have:

- `formerly`: one earlier name, which never changes where a call goes. The table is refused if
  that's a name in it, or another answering point's `formerly`.
- `origins`: the trunks and cell sites whose calls fall back to it.
- `polygons`: its area, written as the coordinates of a GeoJSON MultiPolygon. Each polygon is an
  outline followed by any holes, and each corner is `[longitude, latitude]`. An area includes its
  boundary. The table is refused, with the hole's place, if no point along a hole's edges is inside
  or on its outline, as when a second outline is nested too deep or a hole is listed first.
- `addresses`: entries with a `town`, and optionally a `street` and its first and last `numbers`.
  An entry with numbers beats one for the street, which beats one for the town.

On a shared boundary or in an overlap, the name that sorts first wins, and the reason names the
others.

These doubtful polygons are accepted without a warning, so check for them yourself:

- Neighbors that list different corners along a slanted boundary. Rounding may leave a sliver, about
  a centimeter wide, whose calls go by origin.
- A polygon drawn across the 180th meridian. It covers the other way round the world, so split it.
- A hole that shares an edge with another hole or the outline. That edge stays in the area.
- A hole that only touches or crosses its outline. So a second outline that's nested too deep is
  still taken for a hole if it borders the first, and its calls go by origin.

[NOTES.md](NOTES.md) has the finer rules.

## What's proved, and what's tested

Proved, about a call as it was read:

- Among the body parts that were found, a location is used only if the reference names exactly one,
  the message wasn't seen to be malformed or to have another after it, and it's that part's
  location. If it names none or several, the call goes to its origin's answering point, or else the
  default, and the reason begins by saying so. Finding the parts and their identifiers is only
  tested.
- A usable location that some area contains is routed to such an area, and a tie goes to the first
  name. No call is routed by its location to an area that doesn't contain it. Which areas count as
  tied is only tested.
- A part that was seen to be cut short never gives an address, and its message is never taken for a
  whole one. That the reason says so, and that a position has lost no digits, are only tested.
- The order of the answering points in the table, once it's read, never changes where a call goes.

Proved, about the polygons as they were read, with their corners rounded. Telling the inside of one
outline or hole from its outside is only tested, and these rules rest on it:

- An area contains just what its polygons and its address entries do. A position on the 180th
  meridian goes to the same area whether its longitude is 180 or -180.
- A polygon contains what's inside or on its outline, except what's inside a hole. Its boundary is
  what it contains of the edges of its outline and its holes.
- A position on an outline goes to some area, unless it's inside one of that polygon's holes. An
  edge gives the same answer from either end, so neighbors may draw it in opposite directions.
- In a table that is accepted, every hole has a corner inside its outline, or an edge that meets the
  outline. That every such hole is accepted is only tested.

Proved, about the rest of the table as it was read:

- An entry covers just the addresses that match its town, and its street and numbers if it has them.
  Adding an entry loses no other. How the words of a town or a street are spaced never changes what
  matches. The rest of matching is only tested: splitting a name into words, ignoring case, keeping
  different names apart and reading a house number.
- In a table that is accepted, no two answering points have one name, and the default and every
  origin lead to one of them. No `formerly` is one of those names, or is given twice.
- Two tables with the same areas, origins and default give each call the same decision, whatever
  their former names. That `formerly` doesn't change how the rest is read is only tested.

Proved, about the report of a run that exits with 0 or 1:

- Each file that was listed gets exactly one line, in order, and nothing else is printed on standard
  output. Nothing in a call can add a line or a column. That the listing is complete is only tested.
- A file's line carries the decision for the bytes that were read from that file, under the table
  that the command named. If the file can't be read, its line gives the default.
- The third column is exactly the name of an answering point in that table, and the fourth says how
  the call was routed. The fifth is the reason, unchanged if all of it is printable.

Proved, about a comparison that exits with 0, 1 or 4:

- It has checked at least one file.
- Each file that was listed is routed by both of the tables that the command named, from the same
  bytes, and just as their own reports would route it.
- Without `--totals`, each changed call gets exactly one line, in order, and nothing else is printed
  on standard output. Its nine columns are the kind and those of the two reports' lines, and nothing
  in a call can add a line or a column.
- The kind is the first that fits, and renamed answering points are matched as described above. The
  exit code is 4 just when a call is `worse` or `overlap`. Telling whether a location is in an
  overlap is only tested.
- For `--totals`, only the adding up is proved. Each call that's counted is counted once, so an
  answering point's before minus lost plus gained is its after. The rest is only tested: that the
  whole batch is counted, that a call that moved is taken from the right answering point, and that
  every answering point is listed, sorted and printed.

The program's own indexes and arithmetic are also proved not to fail. That leaves out its libraries,
and running out of memory.

Only tested:

- Reading the headers, the body parts and the records, and noticing that a part was cut short or may
  be hidden. Generated messages, with nested parts and many spellings of Content-ID, are cut at
  every byte, to check that each captured identifier is found, that an address is used just when its
  record is whole, and that a position is used just when its lines have ended. The cut bodies are
  also wrapped in whole ones. Another message is damaged at random, to check that it doesn't stop
  the run.
- Noticing a line that begins with a boundary but isn't one, such as `--part x`. Such lines are put
  before, in and after the parts of generated multiparts, whose boundaries begin with each other.
- That identifiers and origins are compared byte for byte.
- That white space around a record's names and values changes nothing, in whole and cut records.
- That a second message is noticed, and gives the call no Call-ID, origin, reference or part.
  Generated calls are cut at every byte, and followed by each kind of message.
- That the table is read as it was written, and that the narrowest address entry wins. Decisions are
  compared with a plain model on generated tables.
- Whether a position is inside one ring, and which holes are accepted. Each is compared with an
  independent model.
- Listing the batch, including hidden files and folders, the rest of each reason, the counts on
  standard error and the other exit codes.
- A whole comparison, with and without `--totals`, is checked on generated pairs of tables against a
  plain model that works from their two reports.

By hand, 300,000 calls against 400 areas of 2,000 corners each took about 8 seconds.

[REVIEWS.md](REVIEWS.md) has the bugs that reviews found in what's only tested, and says which are
still open.
