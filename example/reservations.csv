hotel,id,changed_at,status,arrival,departure,rooms,rate,customer_type,group
Harbor,101,2025-12-08 10:15,booked,2026-04-03,2026-04-06,22,150.00,leisure,
Harbor,102,2026-01-14 09:30,booked,2026-03-26,2026-03-28,14,125.00,business,
Harbor,103,2026-02-02 16:45,booked,2026-03-30,2026-04-01,8,105.00,group,Dentists
Harbor,104,2026-02-10 11:00,booked,2026-04-03,2026-04-05,18,165.00,leisure,
Harbor,105,2026-02-23 14:20,booked,2026-03-30,2026-04-03,12,130.00,business,
Harbor,106,2026-03-02 08:05,booked,2026-04-04,2026-04-06,9,170.00,leisure,
Harbor,107,2026-03-12 13:40,booked,2026-03-30,2026-04-03,31,140.00,business,
Harbor,108,2026-03-18 19:10,booked,2026-03-26,2026-03-28,26,135.00,leisure,
Harbor,109,2026-03-20 12:00,booked,2026-04-03,2026-04-06,28,180.00,leisure,
Harbor,106,2026-03-25 17:30,canceled,,,,,,
Harbor,201,2026-11-30 10:00,booked,2027-03-26,2027-03-29,20,160.00,leisure,
Harbor,202,2027-01-11 15:25,booked,2027-03-26,2027-03-28,15,175.00,leisure,
Harbor,203,2027-01-25 09:10,booked,2027-03-29,2027-03-31,12,115.00,group,Boat Builders
Harbor,204,2027-02-08 11:45,booked,2027-03-29,2027-04-01,10,138.00,business,
Harbor,205,2027-02-15 18:00,booked,2027-04-02,2027-04-04,13,128.00,leisure,
Harbor,202,2027-02-22 08:30,canceled,,,,,,
Harbor,204,2027-02-24 14:05,booked,2027-03-29,2027-04-02,16,138.00,business,
Park,101,2026-01-06 10:30,booked,2026-04-03,2026-04-06,9,95.00,leisure,
Park,102,2026-02-12 12:15,booked,2026-03-30,2026-04-03,11,88.00,business,
Park,103,2026-03-09 20:40,booked,2026-03-27,2026-03-29,17,92.50,leisure,
Park,104,2026-03-21 09:00,booked,2026-03-30,2026-04-06,16,99.00,leisure,
Park,201,2026-12-14 13:20,booked,2027-03-26,2027-03-29,12,102.00,leisure,
Park,202,2027-02-03 10:50,booked,2027-03-29,2027-04-02,10,91.00,business,
Park,203,2027-02-26 16:35,booked,2027-03-27,2027-03-30,10,110.00,leisure,
