hotel,first_night,rooms,changed_on
Harbor,2025-01-01,80,
Park,2025-01-01,40,
Park,2027-03-29,30,2026-12-01
