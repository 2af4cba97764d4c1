# Reviews

Each review describes the program as it was then. Since then, bugs 1 and 2 of each have been mended,
and so has the comparison of a batch with no calls. Of the first review's bug 3, only the indented
name has. The other findings are still open.

## 2027-01-07, of 0ee10bb

I ran the built program on about 130 odd messages (identifiers, nesting, charsets, encodings and
each limit), on 11 messages cut at every byte from the record on, and on 100,000 damaged at random.
I tried links, pipes, odd file names, deep folders and a full disk. On 200 random pairs of tables,
the reports, comparisons and totals agreed with a model of my own. Nothing panicked, every file got
its one line, and the given cases pass.

Unless it says otherwise, a case below is README.md's sample call, from trunk-12, with another
record, and the table is example/table.json. Lines end in CR LF.

### Bugs, worst first

**1. A cut address is used as a whole one if a message that isn't an INVITE follows it.** The record
is `town: Alder`, `street: Terminal Way`. The capture loses everything after the town's line, and
the file goes on with the call's next message, which has the same boundary:

    town: Alder
    UPDATE sip:psap@net SIP/2.0
    Call-ID: call-1
    Content-Type: multipart/mixed; boundary=part

    --part
    Content-Type: application/sdp

    v=0
    --part--

- Right: east, by origin, as without the UPDATE, since no call is routed on half a record (rule 5).
  README.md also gives exit code 1 for a file that held several messages.
- It gave: `west location Alder is listed by town`, with no warning, and exit code 0. The caller is
  in the airport's area.
- A whole call followed by a `MESSAGE` request with another Call-ID and boundary also exits with 0,
  and nothing mentions the second. NOTES.md only names INVITE as the sign of a second message.

**2. A no-break space before a house number sends the call to the wrong answering point.** The
record is `town: Alder`, `street: Mill Road`, and `number:` followed by U+00A0 and `120`.

- Right: east, by house number, as with a plain space. The same character is taken for a space
  before the town, before the street and after a `#`.
- It gave: `west location  120 Mill Road, Alder is listed by town`. The reason shows the number, so
  nothing looks lost. U+3000 does the same.
- Likewise, `street`, U+00A0, `: Terminal Way` goes to west and not the airport, and a no-break
  space before or after a coordinate sends the call by its origin.

**3. A whole position is dropped if the capture ends in certain field names.** The capture ends with
`latitude: 45.2`, `longitude: -122.8`, both ended, and then `caller na`, from `caller name: Jo`.

- Right: west, by location. NOTES.md says that a last line that's cut in its name is skipped, and
  the whole record is accepted. Ending in `caller_na` or `caller name:` does give west.
- It gave: `east origin the part named by reference <loc@caller> was cut short`. So do the endings
  `hö`, `geo/` and an indented `  f`.

**4. A whole position is dropped at one cut in a nested boundary line.** The outer boundary is
`part`, and the record is in an inner multipart whose boundary is `part-2`. The capture ends with
`latitude: 45.2`, `longitude: -122.8`, both ended, and then `--part`.

- Right: west, by location. That's the start of the record's own boundary line, which the ticket and
  NOTES.md say isn't part of the record. Ending in `--par` or `--part-` does give west. NOTES.md
  also says that a capture that ends in `--part` ends in a boundary, so its two rules meet here.
- It gave: `east origin the part named by reference <loc@caller> was cut short`.

**5. An area with many holes makes a run take minutes.** The table has a county of 2,000 corners,
and 400 towns of 500 corners each inside it. The batch is 300,000 calls spread over the county.

- Right: seconds. It takes 7.5 s if the towns just overlap the county, and README.md gives 8 s for a
  table with more corners.
- It took 109 s once the towns were cut out of the county as holes, which is how to draw them.

### For the owner to decide

README.md or NOTES.md allows each of these, but each could hurt. I saw them all. These give a wrong
or doubtful answering point "by location":

- **Bytes lost inside a message aren't noticed,** since Content-Length is ignored. With `.8` gone
  from `-122.8`, and a Content-Length that shows it, the call goes to east with no warning.
- **A line ending added to a cut capture passes half a number.** `longitude: -122` and a line feed
  goes to east, though the reason says that it was cut. A cut inner multipart does the same if its
  wrapper is also cut, within the line ending or the dashes of the outer boundary.
- **A cut can hide a second part with the same identifier.** The first is then used, and the reason
  only says that the message was cut short.
- **An address that isn't understood goes to the town's entry, with no warning.** That's so for
  `Mill Rd`, `No. 120`, `１２０`, `12,140`, `street: 120 Mill Road` and a misspelled `stret:`.
- **A polygon drawn across the 180th meridian** takes a call at longitude 0, and loses one at 179.5.
- **A hole that shares an edge with the outline** leaves that edge in the area.

These send a call by its origin, though its location is there to read:

- **A capture that ends in `longitude: -122.8`, with no line ending.** This departs from the ticket,
  and is the first open question in NOTES.md. I'd keep it, since digits may have been lost.
- **A cut after both coordinates that damages the encoding,** as at many bytes of a base64 or UTF-16
  record. So does a cut between a later nested multipart's Content-Type and its first boundary.
- **A line before the INVITE line, such as a capture tool's timestamp,** or a quoted INVITE line.
  The reason says that the file holds more messages, which it doesn't.
- **A line such as `--partial fix` in a text part,** when the boundary is `part`.
- **A Latin-1 town in a record that names no charset,** even beside a valid position.
- **A record that is the whole body,** or one that only the second `cid:` reference names.
- **A position in no area,** even if the record's address is listed.
- **A sliver between neighbors.** One has the edge `[0,0]` to `[3,1]`, and the other adds the corner
  `[1.5,0.5000001]`. Longitude 1.4999999, latitude 0.5 is in no area, despite rule 4.
- **A second outline that's nested too deep** and borders the first. The table is accepted.

## 2027-01-07, of af21fd0

The code is the same as in the review above, so its five bugs are still open. I looked where it
didn't: cuts in the call's own header, areas made of several polygons, other alphabets, other shapes
of large table, repeated options, and a batch that changes during the run. I also tried about 220
odd messages, 15 very large ones, and 141,000 cuts of nested messages in quoted-printable, base64,
uuencode and plain text. None of those cuts gave a wrong location, and nothing panicked. Files that
were renamed into place during a run each got their one line.

The sample call and the table are as above.

### Bugs, worst first

**1. A call that's cut in its header is routed by the next caller's location or origin.** The file
has these lines of call-1, and then another caller's message, which begins in mid-line:

    INVITE urn:service:sos SIP/2.0
    Call-ID: call-1
    Origin: trunk-12
    Via: SIP/2.0/UDP gwMESSAGE urn:service:sos SIP/2.0
    Call-ID: call-2
    Origin: trunk-1

The rest is the sample call, from its `Geolocation` on.

- Right: east, by origin, as when the file ends at `gw`. Nothing of call-1's gives a location.
  README.md also gives exit code 1 for a file that held several messages.
- It gave: `call-1 west location latitude 45.2, longitude -122.8 is inside its area`, with no
  warning, and exit code 0. That's call-2's position.
- Unlike bug 1 above, this also goes wrong when the second message is an INVITE, and is noticed. Cut
  call-1 after its Call-ID's line, and follow it with the whole of call-2, from trunk-1. Call-1 has
  no origin, so it should go to regional, by default. It gave `call-1 west origin`, and `routed by
  origin trunk-1; the file holds more messages, which weren't routed`, with exit code 1.

**2. A Turkish street in another case silently goes to the wrong answering point.** Add
`{"town": "Alder", "street": "Işık Sokak"}` to the airport's addresses. The record is `town: Alder`,
`street: IŞIK SOKAK`, which is that name in capitals.

- Right: airport, by street. NOTES.md says that towns and streets ignore case, with no exception.
- It gave: `west location IŞIK SOKAK, Alder is listed by town`. So does `ışık sokak`. Likewise,
  `İZMİR` is in no area when the table lists `İzmir`.

**3. An overlap is missed where an area's own polygons meet.** In the old table, east is two
rectangles from latitude 45 to 46: one from longitude -123 to -122.5, and one from -122.5 to -122.
The new table gives west a copy of both. The call is at latitude 45.2, longitude -122.5, which is
over 20 km inside both areas.

- Right: `overlap`, and exit code 4. That's what it gives if the same areas are each drawn as one
  rectangle.
- It gave: `1 unchanged` and exit code 0, so a script would let the change through. The new table's
  report says `is on the boundary shared with west`, and the old one's says `is on the boundary of
  its area`. Only calls exactly on the seam are affected.

**4. A detailed border, or many small polygons, makes a run take minutes.** Neither table has a
hole, and both have fewer corners than README.md's table that takes 8 s. The batch is 300,000 calls
spread evenly over one square degree.

- Right: seconds, as in the second figure of each pair.
- Two areas divide the square, along a wavy border of 100,000 corners. A report took 52 s and a
  comparison 105 s. With 2,000 corners, they took 6 s and 8 s.
- 400 areas are each made of 225 small squares, as if from census blocks. A report took 85 s. With
  the same areas as one square each, it took 8 s.

### For the owner to decide

I saw each of these, and none is in the list above. These can let a table change pass unchecked:

- **A batch with no calls in it passes a comparison.** An empty folder gives `0 calls` and exit
  code 0. A gzipped or UTF-16 capture goes to the default, and doesn't raise the exit code either.
- **If `--since` is given twice, the last one counts,** even if the first names no file.

These give a wrong or doubtful answering point "by location":

- **A range of house numbers doesn't beat a wider one.** An entry for 120 to 120 ties with another
  area's 1 to 999, and the first name wins, though README.md says that the narrowest entry does.
- **A street that looks the same goes to the town's entry.** That's so for `St John’s Road` against
  `St John's Road`, for `RUE EMILE` against `Rue Émile`, and for an unseen soft hyphen.
- **An attached message's record is taken for the call's own** if the attachment is the last part
  and has the same boundary. With another boundary, the reference rightly names nothing.
- **A missing line ending before a boundary joins two parts.** If an address record and a position
  record have the same Content-ID, and `--part` is joined to the first one's last line, the position
  is used with no warning.
- **If the blank line before a record is lost, and the record has one of its own,** the lines above
  that are dropped. `street: Terminal Way`, a blank line and `town: Alder` goes to west.

These make a call fall back, though its location or origin is there to read:

- **An identifier with parentheses can't be named.** `<cid:loc(2)@caller>` doesn't find
  `<loc(2)@caller>`, since `(2)` is taken for a comment in just one of them.
- **A NUL or Ctrl-Z straight after `--part--`** loses the last part's record, as "cut short". So do
  NULs that pad a capture that was cut after both coordinates.
- **More doubtful polygons are accepted without a warning:** a ring that crosses itself, one that's
  traced twice, an outline that's repeated as its own hole, and an island that's listed as a second
  hole. Each leaves out ground that was meant to be in the area.
- **An origin in the table that ends in a no-break space** is accepted, so the real origin's calls
  go to the default.

And two that concern the report:

- **A second call that's cut in its request line isn't mentioned,** and the exit code is 0.
- **A Call-ID that begins with `"` is printed as it is.** A reader that honors quotes, such as
  Python's csv, then takes the lines after it for part of that cell.
