INVITE urn:service:sos SIP/2.0
Call-ID: call-1
Origin: trunk-12
Geolocation: <cid:loc@caller>
Content-Type: multipart/mixed; boundary=part

--part
Content-Type: application/sdp

v=0
m=audio 49170 RTP/AVP 0
--part
Content-Type: application/x-location-record
Content-ID: <loc@caller>

latitude: 45.2
longitude: -122.8
--part
Content-Type: application/x-location-record
Content-ID: <tower@carrier>

latitude: 45.2
longitude: -121.5
--part--
