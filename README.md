# Emergency Call Location Router

This command tells routing staff where emergency calls would go. It reads a routing table and a
batch of captured call setup messages, and prints each call's answering point with the reason. Run
it on archived calls to audit a table, or to see what a change to the table would do.

## Routing a batch

Build the program, and give it a table and a batch:

    stet build
    tmp/main example/table.json example/calls

It prints this report, and then a count of the calls on standard error:

    1-position.sip	call-1	west	location	latitude 45.2, longitude -122.8 is inside its area
    2-boundary.sip	call-2	east	location	latitude 45.5, longitude -122 is on the boundary shared with west, and the first name wins
    3-address.sip	call-3	east	location	120 Mill Road, Alder is listed by house number
    4-twice.sip	call-4	west	origin	reference <loc@caller> names 2 body parts; routed by origin trunk-1
    5-dangling.sip	call-5	regional	default	reference <loc@caller> names no body part; origin trunk-9 isn't in the table
    6-cut.sip	call-6	west	origin	the part named by reference <loc@caller> was cut short; routed by origin cell-17; the message was cut short

A batch is a folder with **one message in each file**, at any depth, or a single such file. Each
file gets a line, in order of name. The five columns, with tabs between them, are the file, the
Call-ID, the answering point, how the call was routed and the reason. There are three ways:

1. A call is routed by `location` if its reference names exactly one body part, that part is a valid
   location record, and an area contains the location. If several areas do, the name that sorts
   first wins, and the reason names the others.
2. Otherwise it's routed by `origin`, to the answering point that lists its `Origin` header. So is a
   call that's malformed, or whose file holds a second message.
3. Failing that, it goes to the table's `default`.

## A call

In this call, the `Geolocation` header refers to the second part by its `Content-ID`:

    INVITE urn:service:sos SIP/2.0
    Call-ID: call-1
    Origin: trunk-12
    Geolocation: <cid:loc@caller>
    Content-Type: multipart/mixed; boundary=part

    --part
    Content-Type: application/sdp

    v=0
    --part
    Content-Type: application/x-location-record
    Content-ID: <loc@caller>

    latitude: 45.2
    longitude: -122.8
    --part--

A location record has a `latitude` and a `longitude` in degrees, or a `town` with an optional
`street` and `number`. Towns and streets ignore case and spacing. A record that was cut short is
used only if it has a position, and the lines of both coordinates have ended.

## The table

This table gives west a square and a town. [example/table.json](example/table.json) is a fuller one.

    {
      "default": "regional",
      "answering_points": [
        {
          "name": "west",
          "origins": ["trunk-1"],
          "polygons": [[[[-123, 45], [-122, 45], [-122, 46], [-123, 46], [-123, 45]]]],
          "addresses": [{"town": "Alder"}]
        },
        {"name": "regional"}
      ]
    }

`default` names one of the answering points. Each of those has a `name`, and may have these fields:

- `origins` lists the trunks and cell sites whose calls fall back to it.
- `polygons` is its area, boundary included, as the coordinates of a GeoJSON MultiPolygon. Each
  polygon is an outline followed by any holes, and each corner is `[longitude, latitude]`.
- `addresses` lists entries with a `town`, and optionally a `street` and its first and last
  `numbers`. An entry with numbers beats one for the street, which beats one for the town.
- `formerly` is its earlier name, so that a comparison can follow a rename.

## Comparing two tables

`--since OLD` routes each call by both tables, and prints only the calls that changed. In
[example/new-table.json](example/new-table.json), west is renamed coast and has lost a cell site:

    tmp/main --since example/table.json example/new-table.json example/calls

It prints these lines and this count, and exits with 4, so that a script can hold the change back:

    2-boundary.sip	call-2	moved	east	location	latitude 45.5, longitude -122 is on the boundary shared with west, and the first name wins	coast	location	latitude 45.5, longitude -122 is on the boundary shared with east, and the first name wins
    6-cut.sip	call-6	worse	west	origin	the part named by reference <loc@caller> was cut short; routed by origin cell-17; the message was cut short	regional	default	the part named by reference <loc@caller> was cut short; origin cell-17 isn't in the table; the message was cut short
    6 calls: 1 worse, 0 overlap, 0 better, 1 moved, 4 unchanged

The nine columns are the file, the Call-ID, the kind of change, and the last three columns of the
old report and of the new one. The kind is the first of these that fits:

1. It's `worse` if the way of routing has dropped, in the order location, origin, default.
2. It's `overlap` if the location is newly in an overlap. A shared boundary isn't one.
3. It's `better` if the way of routing has risen.
4. It's `moved` if the call goes to another answering point. Ties go by present names, so a rename
   can really move a call, as it does call-2.

Add `--totals` to print totals in place of the calls. A `point` line has an answering point's calls
before, lost, gained and after, and a `move` line has a loser, a gainer and a count:

    point	airport	0	0	0	0
    point	coast	3	1	1	3
    point	east	2	1	0	1
    point	regional	1	0	1	2
    move	coast	regional	1
    move	east	coast	1

## Exit codes

| Code | Meaning |
|-|-|
| 0 | Every call has its decision, including those that fell back. |
| 1 | Every file has its decision, but one couldn't be read or held several messages. |
| 2 | Nothing was routed: the arguments or a table are wrong, the batch can't be opened or listed, or a comparison's batch has no calls. |
| 3 | The output couldn't be written in full. |
| 4 | A comparison was printed in full, and a call is `worse` or `overlap`. This comes before 1, whose warning is still given. |
| 141 | The pipe that it was written to was closed, as by `head`. |

## Limits

**These can send a call to the wrong answering point by its location:**

- Lost bytes can go unnoticed, since Content-Length is ignored. They can shorten a coordinate, join
  two parts, drop a record's first lines or hide a second part with the same identifier.
- A line ending that's added to a cut capture passes half a coordinate for a whole one, so don't let
  an editor or a script add one.
- An address that isn't understood goes to its town's entry. That happens with `Mill Rd`, `No. 120`,
  a missing accent, a curly apostrophe or a misspelled field. `12,140` is always read as 12140, and
  `Kır` can't be told from `Kir`.
- Two ranges of house numbers tie, however narrow one is, so the first name wins.
- An attached message's record passes for the call's own if it comes last and has the same boundary.
- A second message isn't noticed if its first line is lost or cut. After the call's closing
  boundary, only an INVITE is noticed, so another caller's message may go unmentioned.

**These make a call fall back, though its location is there to read:**

- A whole position is dropped if the capture ends in a name such as `caller na`, or in `--part` when
  the record's own boundary is `part-2`. So it is if the cut damages the record's encoding, or if
  NULs pad the capture.
- Text that looks like the start of a SIP message counts as one, as in
  `Subject: try sip:desk@net SIP/2.0`. So does the INVITE itself, after a timestamp or a banner.
- A message is malformed if a line such as `--partial fix` begins with its boundary, or if it has
  over 10,000 parts, 100 levels of nesting or 1 MiB in one header.
- A record isn't used if it's the whole body, if only a second `cid:` reference names it, if its
  identifier has parentheses, or if it's in Latin-1 and doesn't say so.

**These can let a bad table pass, so check for them yourself:**

- A call exactly on the seam between an area's own polygons counts as on its boundary, so a
  comparison can miss an overlap there.
- Neighbors that list different corners along a slanted boundary may leave a sliver between them,
  about a centimeter wide, whose calls go by origin.
- A polygon that's drawn across the 180th meridian covers the other way round the world, so split
  it.
- A hole is accepted if it so much as touches its outline, so a second outline that's nested too
  deep may be taken for one. An edge that a hole shares with another ring stays in the area.
- A ring that crosses or repeats itself, an outline that's repeated as a hole, and an island that's
  listed as a hole are accepted, and each leaves out ground.
- An origin that ends in a no-break space is accepted, so the real origin's calls go to the default.
- Gzipped or UTF-16 captures go to the default under both tables, and don't raise the exit code.
- If `--since` is given twice, only the last one counts.

**Speed and output have limits too.** By hand, 300,000 calls against 400 areas of 2,000 corners each
took about 10 seconds. Many holes, many small polygons or a very long border make a run over ten
times slower. The report has no quoting, so turn quotes off in a CSV reader.

## What's proved, and what's only tested

These rules are proved for every call and table, as the program has read them:

- A location is used only if the reference names exactly one of the parts that were found, it's that
  part's location, and the message wasn't seen to be malformed or to have another after it. If the
  reference names none or several, the call falls back, and the reason begins by saying so.
- A part that was seen to be cut short never gives an address, and its message isn't taken for
  whole.
- A usable location goes to an area that contains it, if there is one, and never to one that
  doesn't. A tie goes to the first name. The table's order and its former names never change where a
  call goes.
- An area contains just what its polygons and address entries do. A polygon contains what's inside
  or on its outline, except what's inside a hole. An edge is the same from either end, and so is the
  180th meridian from either side. How an address's words are spaced never changes what it matches.
- In an accepted table, no name or former name is used twice, the default and every origin lead to
  an answering point, and every hole meets its outline or has a corner inside it.

These are proved of a run that exits with 0, 1 or 4:

- A report prints one line for each file that was listed, in order, and nothing else. The line has
  the decision for that file's bytes under the named table, or the default if it couldn't be read.
  Nothing in a call can add a line or a column, here or in a comparison.
- A comparison has checked at least one file, and routes each from the same bytes, just as the two
  reports would. Without `--totals`, it prints one line for each changed call, with the right kind.
  It exits with 4 just when a call is `worse` or `overlap`.
- In the totals, an answering point's before minus lost plus gained is its after.

The program's own indexes and arithmetic are also proved not to fail. That leaves out its libraries,
and running out of memory.

The proofs rest on these jobs, which are only tested:

- Reading a call is only tested. That includes finding its parts and identifiers, noticing a cut, a
  hidden part or a second message, and telling that a cut position has lost no digits. Generated
  messages are cut at every byte, and another is damaged at random.
- Reading the table, telling the inside of a ring from its outside, accepting every sound hole and
  ranking address entries are each compared with a plain model.
- Ignoring case and a record's white space, splitting names into words, reading house numbers, and
  telling which areas are tied and whether they overlap are tested on examples and generated input.
- Which calls and answering points go into the totals, and how those are printed, is checked against
  a plain model of a whole comparison.
- Listing the batch, the rest of each reason, the counts and the other exit codes are tested on
  examples.

[NOTES.md](NOTES.md) has the finer rules, and [AGENTS.md](AGENTS.md) says where the code and its
tests are.
