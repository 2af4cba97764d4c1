INVITE urn:service:sos SIP/2.0
Call-ID: call-5
Origin: trunk-9
Geolocation: <cid:loc@caller>
Content-Type: multipart/mixed; boundary=part

--part
Content-Type: application/sdp

v=0
m=audio 49170 RTP/AVP 0
--part
Content-Type: application/x-location-record
Content-ID: <tower@carrier>

town: Birch
--part--
