Saket, 2026-11-01: Satisfactory (index 97), set by PM10, within the limit
  Hot spot: Market is over the limit.
  To reach Good:
    cut PM2.5 by 23.43 µg/m³ (44%), to 30
    cut PM10 by 46.098 µg/m³ (48%), to 50
  PM2.5 (24 valid hours): 53.43 µg/m³, index 90
  PM10 (24 valid hours): 96.098 µg/m³, index 97
  NO2 (24 valid hours): 34.259 µg/m³, index 43
  SO2 (0 valid hours, 24 missing): not counted, needs 16 in the day
  CO (0 valid hours, 24 missing): not counted, needs 16 in the day
  O3 (0 valid hours, 24 missing): not counted, needs 16 in the day
  Monitor Market: Moderate, over the limit
  Monitor Park: Good, within the limit

Saket, 2026-11-02: Good (index 49), set by PM10, within the limit
  This is the cleanest band.
  PM2.5 (24 valid hours): 24.234 µg/m³, index 41
  PM10 (24 valid hours): 48.513 µg/m³, index 49
  NO2 (24 valid hours): 19.496 µg/m³, index 25
  SO2 (0 valid hours, 24 missing): not counted, needs 16 in the day
  CO (0 valid hours, 24 missing): not counted, needs 16 in the day
  O3 (0 valid hours, 24 missing): not counted, needs 16 in the day
  Monitor Market: no band, unknown
  Monitor Park: Good, within the limit

Saket, 2026-11-01 to 2026-11-02 (2 days): 2 within the limit of Satisfactory, 0 over it, 0 unknown; 1 day with a hot spot
