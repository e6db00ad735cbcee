hotel,id,changed_at,status,arrival,departure,rooms,rate,customer_type,group,release_on
Harbor,H1,2025-11-03,booked,2026-03-30,2026-04-01,10,105.00,group,Dentists,2026-03-16
Harbor,H2,2026-10-12,booked,2027-03-29,2027-03-31,40,115.00,group,Boat Builders,2027-03-15
Harbor,H2,2027-01-20,booked,2027-03-29,2027-03-31,30,115.00,group,Boat Builders,2027-03-15
