# Notes

## Open questions about the spec
1. **May a reference be used when the capture was cut short?** A second part with the same
   identifier could have been in the bytes that were lost. We use it if it names exactly one of the
   captured parts and that part arrived whole, and the reason says that the body was cut short. If
   the body is malformed, so that captured parts may have been missed, the call routes by origin.
2. **Which answering point gets a shared boundary?** The spec only says that it's always the same
   one. We take the name that sorts first, so renaming an answering point can move these calls.
3. **What if the headers hold several references?** The first `cid:` reference decides. The others
   aren't tried, even if the first can't be used, and the reason says that there were several.
4. **What is a call's origin, and what if it's unknown?** It's the trunk or cell site in the `Origin`
   header. A call with no origin that the table lists goes to the table's default answering point.
5. **What are the formats?** The spec gives none for the batch, the location record or the
   boundaries, so the ones in README.md are ours.

## Rules that must always hold
1. Every call in the batch gets exactly one decision, however damaged it is.
2. A location is used only if the reference names exactly one body part. If it names none, or more
   than one, the call routes by its origin and the reason says so.
3. A call with a usable location goes to an answering point whose area contains it, if there is one.
4. A position on a shared boundary always goes to the same answering point, whichever area is
   checked first, and never falls between the two.
5. No call is routed on half a location record.
6. Nothing that a caller sends can add a line or a column to the report.
