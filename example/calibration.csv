monitor,pollutant,from,factor
Okhla,PM2.5,2026-10-01,0.88
Okhla,PM10,2026-10-01,1.05
