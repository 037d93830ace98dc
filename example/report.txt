Okhla, 2026-11-01: Satisfactory (index 97), set by PM10, within the limit
  To reach Good:
    cut PM2.5 by 19.352 µg/m³ (40%), to 30
    cut PM10 by 46.343 µg/m³ (49%), to 50
    cut CO by 0.107 mg/m³ (10%), to 1
  PM2.5 (22 valid hours, 2 missing): 49.352 µg/m³, index 83
  PM10 (22 valid hours, 2 missing): 96.343 µg/m³, index 97
  NO2 (22 valid hours, 2 missing): 35.919 µg/m³, index 45
  SO2 (0 valid hours, 24 missing): not counted, needs 16 in the day
  CO (22 valid hours, 2 missing): 1.107 mg/m³, index 56
  O3 (0 valid hours, 24 missing): not counted, needs 16 in the day

Okhla, 2026-11-02: Very Poor (index 310), set by PM2.5, over the limit
  To reach Poor:
    cut PM2.5 by 12.495 µg/m³ (10%), to 120
  PM2.5 (24 valid hours): 132.495 µg/m³, index 310
  PM10 (24 valid hours): 296.647 µg/m³, index 247
  NO2 (23 valid hours, 1 impossible): 62.74 µg/m³, index 79
  SO2 (0 valid hours, 24 missing): not counted, needs 16 in the day
  CO (23 valid hours, 1 missing): 2.236 mg/m³, index 103
  O3 (0 valid hours, 24 missing): not counted, needs 16 in the day

Okhla, 2026-11-03: over the limit, but the evidence is too thin to publish a band
  Enough valid hours for 2 pollutants, and a band needs 3.
  PM2.5 puts the day over the limit.
  PM2.5 (11 valid hours, 13 missing): not counted, needs 16 in the day
  PM10 (0 valid hours, 24 stuck): not counted, needs 16 in the day
  NO2 (24 valid hours): 70.717 µg/m³, index 89
  SO2 (0 valid hours, 24 missing): not counted, needs 16 in the day
  CO (24 valid hours): 2.797 mg/m³, index 110
  O3 (0 valid hours, 24 missing): not counted, needs 16 in the day

Okhla, 2026-11-01 to 2026-11-03 (3 days): 1 within the limit of Satisfactory, 2 over it, 0 unknown
