flight,aircraft,wingspan,arrives,departs,preferred
EI152,A320,35.80,2027-01-06 07:50,2027-01-06 08:40,B1 B2
EK29,A388,79.75,2027-01-06 08:00,2027-01-06 10:30,A1
KL1007,B738,35.79,2027-01-06 08:10,2027-01-06 09:00,B1 B2
SQ308,A359,64.75,2027-01-06 08:20,2027-01-06 10:20,A2
LH900,A321,35.80,2027-01-06 09:00,2027-01-06 09:50,B1 A3
AF1080,A220,35.10,2027-01-06 09:20,2027-01-06 10:10,B2
QR3,B77W,64.80,2027-01-06 10:40,2027-01-06 12:30,A2 A1
UA934,B789,60.12,2027-01-06 11:00,2027-01-06 13:00,A2
AC856,B77W,64.80,2027-01-06 11:10,2027-01-06 13:10,A1
CX251,A359,64.75,2027-01-06 11:20,2027-01-06 13:30,A2 A1
