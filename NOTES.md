# Notes

## Rules that must always hold
1. Every call in the batch gets exactly one decision from each table, however damaged it is. Its
   line carries that decision, and names an answering point that is in the table.
2. A location is used only if the reference names exactly one body part, and no line that begins
   with the boundary could hide a second. If it names none, or more than one, the call routes by its
   origin and the reason says so.
3. A call with a usable location goes to an answering point whose area contains it, if there is one.
4. A position on a shared boundary always goes to the same answering point, whichever area is
   checked first, and never falls between the two.
5. No call is routed on half a location record.
6. A call is never routed by the location or origin of a message that's seen to follow it.
7. How much white space surrounds a record's names and values, or separates the words of a town or a
   street, never changes where a call goes.
8. Nothing that a caller sends can add a line or a column to the report, or to a comparison.
9. In an accepted table, every hole meets its outline or lies inside it.
10. `formerly` never changes where a call goes.
11. A comparison lists exactly the changed calls, once each, with the decisions that each table's
    own report gives for the same bytes.
12. In a comparison's totals, each answering point's before minus lost plus gained is its after.
    Before and after each add up to the batch.
13. A comparison that exits with 0 has checked at least one file.

## Other rules that a user would notice

### The batch and the report
- One file is one call, so a retransmission in a second file gets a second line. Hidden files count,
  and so do those in hidden folders. Links and pipes in a folder aren't read, and go to the default.
- A folder that can't be listed stops the run, with no report, since its calls can't be counted.
- A missing Call-ID is shown as `-`, and a control character or a byte that isn't UTF-8 as U+FFFD.

### A call's header
- A file that doesn't begin with an INVITE line is still routed, and the reason says so.
- If `Origin`, `Call-ID` or `Content-Type` is repeated, the first counts, even if it's blank. In the
  call's own header, `i` and `c` are short names for the last two.
- A field is left out if the capture ends inside one of its lines. A line that begins with `--`
  isn't a field.
- A URI in `Geolocation` is a reference only in angle brackets, and not inside a quoted parameter.
  The first `cid:` reference decides. The others aren't tried, even if the first can't be used, and
  the reason says that there were several.
- Content identifiers and origins are compared byte for byte, so case counts. A reference's percent
  escapes are decoded first. A Content-ID may lack either or both of its angle brackets, and its
  comments and spaces are ignored.

### A call's body
- Every part counts toward "exactly one", whatever its type, including those of nested multiparts.
  The parts of an attached message don't, and a body that isn't multipart has no parts.
- A message is malformed if a header has a line that isn't a field, a multipart's boundary never
  appears, parts follow the closing boundary, or a part is message/partial.
- It's malformed, too, if a line anywhere in a multipart begins with `--` and that multipart's
  boundary, but isn't a boundary line of that or another multipart. Any other way in which it's
  malformed is reported instead. A last line with no line ending doesn't count.
  - The multiparts of an attached message count. Another multipart's boundary is only a boundary
    line inside that multipart, up to its closing line.
  - A boundary line may end in up to 998 spaces or tabs, or 999 if its line ending has no CR.
  - A line ends at LF or CR LF, and not at a CR alone.
  - A boundary that's only given as `boundary*`, in a field that isn't plain ASCII, can't be
    checked, so its message is treated the same way.

### A capture that was cut short
- A part is whole only if a boundary line of its own multipart follows it. That line may lack its
  line ending, so a capture that ends in `--part` ends in a boundary.
- A whole record is used if the reference names no other captured part. Whatever the route, the
  reason ends with `the message was cut short`. A cut before a multipart's first boundary is
  malformed.
- A Content-ID that's cut counts as far as it was captured, so `<loc@a` from `<loc@ab>` is a second
  part for `cid:loc@a`, and `<loc@` isn't.
- A cut record's position is used even if the cut is in a later line, as in `town: Ald`. That isn't
  half a record, since the position is all that the call is routed on. But a cut inside a
  coordinate's line sends the call by its origin, even if no digit was lost, and so does any flaw
  that would spoil a whole record.
  - The lines are those of the decoded text. A CR just before the cut ends one, since no digit can
    follow it.
  - A last line that's cut in its name is skipped, with any white space around it, if it could be
    the name of a SIP field and doesn't begin with `--`. One that's cut in its value can still
    repeat a field.
  - The start of a boundary line at the very end, such as `-`, `--pa` or `--part-`, isn't part of
    the record. If it's the record's own, all of the record is there, so its text needs no last
    line ending.
  - The line ending before an outer multipart's boundary line, or before the start of one that can't
    be the record's own, belongs to that boundary. It doesn't end a coordinate's line.

### A second message in a file
- A request line or a status line begins a second message, even in mid-line or in a quotation such
  as a message/sipfrag part. The reason then says that the file holds more messages.
  - A request line ends in `SIP/2.0`, in either case. Before that come a method and a URI, which
    begins with a letter and has a colon inside it. Any word is a method, even in lower case. If the
    method is in capitals and begins the line, any words will do for the URI.
  - A status line has `SIP/2.0`, in either case, and then a word of exactly three digits.
  - In the call's first line, one counts only if the line begins with `INVITE` and a space. So a
    stray space in the call's own URI, as in `INVITE urn service:sos SIP/2.0`, sends it to the
    default.
- The call is read as if the capture ended inside that line. So a field that the line continues is
  left out, later parts aren't counted, and a call with no origin before it goes to the default.
- A whole call that's followed by its `200 OK` and `ACK` still goes by location, unless they have
  parts with the call's boundary, which makes it malformed. Any start line counts if it's joined to
  the closing boundary, or if the call's body isn't multipart, and so has none.
- A timestamp is a file's first line, if an INVITE line is next and it has at least four digits. It
  can't have `INVITE` in it, or be a request line, a status line or a header field other than
  `Date`, `Time` or `Timestamp`. It counts as a second message, but the call keeps its Call-ID and
  its origin. After any other lines, the INVITE itself is the second message.

### Records and addresses
- In a record, names ignore case, and blank or unknown fields are skipped. A repeated field makes
  the record unusable.
- A record with a latitude or a longitude is routed by position. Its address isn't tried, even if
  the position is invalid or in no area.
- White space is any of Unicode's, such as tabs and no-break spaces. Around a record's names and
  values, it's left out of the reason too. Inside a town or a street, in a record or in the table, a
  run of it counts as one space, so `MillRoad` isn't `Mill Road`. The reason shows those words as
  the caller wrote them.
- So that Turkish names ignore case too, `I`, `i`, `İ` and `ı` count as one letter, and a dot that's
  typed as a separate accent on one is ignored. Other accents count.
- A house number is its leading digits, so `12B` is 12. One `#` in front is skipped, with any white
  space after it. One or two digits, a comma and exactly three more digits are one number. So
  `1,200B` is 1200, `12,14` and `12,1400` are 12, and `100,102` is 100.

### The table
- A table is refused, with the place of the mistake, for an unknown field, a repeated name or
  origin, a `formerly` that's a name in it or another's `formerly`, or a hole with no point along
  its edges inside or on its outline. Overlaps aren't refused.
- Names sort by their bytes, so capitals come before lower case.
- Coordinates are rounded to seven decimal places, which is about a centimeter, and edges are
  straight in longitude and latitude. Longitudes 180 and -180 are the same place, but a pole's
  longitudes aren't. Whether a hole touches its outline goes by the coordinates as written, so a
  hole at longitude -180 doesn't touch an outline at 180.
- A `formerly` is compared byte for byte, and one that's null is left out. One that names nothing in
  the old table is ignored without a warning. If two answering points have the same one, the refusal
  gives the later one's place.

### Comparisons
- An answering point in the new table is the same as the old one with its name. Only if there's none
  is it the same as the old one that its `formerly` names. The old table's own `formerly` fields
  match nothing.
- A call can be `worse` at the same answering point, but one whose reason alone differs is
  unchanged.
- Two address entries that tie are an overlap. A call that was already in an overlap isn't
  `overlap`, even if it's now with other areas.
- In the totals, each answering point of either table has a line, under its new name if it was
  renamed. A call is lost and gained whenever its answering point differs, whatever its kind.
- A file that can't be read is compared as going to each table's default, so it's `moved` if those
  are different answering points.
- The count on standard error is worded like the report's, as in `1 call` and `20,000 calls`. It's
  the same with `--totals`, and so is the exit code.
- The old table is read first, so if both are refused, the message names only that one. A refused
  table is reported before a batch that has no files at any depth, which gives `the batch has no
  calls`.
