INVITE urn:service:sos SIP/2.0
Call-ID: call-2
Origin: trunk-1
Geolocation: <cid:loc@caller>
Content-Type: multipart/mixed; boundary=part

--part
Content-Type: application/sdp

v=0
m=audio 49170 RTP/AVP 0
--part
Content-Type: application/x-location-record
Content-ID: <loc@caller>

latitude: 45.5
longitude: -122
--part--
