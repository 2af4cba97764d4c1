1-position.sip	call-1	west	location	latitude 45.2, longitude -122.8 is inside its area
2-boundary.sip	call-2	east	location	latitude 45.5, longitude -122 is on the boundary shared with west, and the first name wins
3-address.sip	call-3	east	location	120 Mill Road, Alder is listed by house number
4-twice.sip	call-4	west	origin	reference <loc@caller> names 2 body parts; routed by origin trunk-1
5-dangling.sip	call-5	regional	default	reference <loc@caller> names no body part; origin trunk-9 isn't in the table
6-cut.sip	call-6	west	origin	the part named by reference <loc@caller> was cut short; routed by origin cell-17; the message was cut short
