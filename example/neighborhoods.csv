monitor,neighborhood,from
Market,Saket,2026-10-01
Park,Saket,2026-10-01
