name,date,band,index,pollutant,standing,note
Okhla,2026-11-01,Satisfactory,97,PM10,within,
Okhla,2026-11-02,Very Poor,310,PM2.5,over,
Okhla,2026-11-03,,,PM2.5,over,"Enough valid hours for 2 pollutants, and a band needs 3."
