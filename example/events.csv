event,first_night,last_night,movable,hotel
Easter,2026-04-03,2026-04-05,yes,
Easter,2027-03-26,2027-03-28,yes,
Boat Show,2027-03-30,2027-03-30,no,Harbor
