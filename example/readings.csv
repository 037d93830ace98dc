monitor,time,pollutant,value
Okhla,2026-11-01 00:00,PM2.5,65.1
Okhla,2026-11-01 00:00,PM10,105.1
Okhla,2026-11-01 00:00,NO2,42.1
Okhla,2026-11-01 00:00,CO,1.06
Okhla,2026-11-01 01:00,PM2.5,65.3
Okhla,2026-11-01 01:00,PM10,110.6
Okhla,2026-11-01 01:00,NO2,45.3
Okhla,2026-11-01 01:00,CO,1.15
Okhla,2026-11-01 02:00,PM2.5,70.6
Okhla,2026-11-01 02:00,PM10,109.4
Okhla,2026-11-01 02:00,NO2,43.9
Okhla,2026-11-01 02:00,CO,1.10
Okhla,2026-11-01 03:00,PM2.5,66.0
Okhla,2026-11-01 03:00,PM10,107.3
Okhla,2026-11-01 03:00,NO2,42.2
Okhla,2026-11-01 03:00,CO,1.17
Okhla,2026-11-01 04:00,PM2.5,69.1
Okhla,2026-11-01 04:00,PM10,112.8
Okhla,2026-11-01 04:00,NO2,43.9
Okhla,2026-11-01 04:00,CO,1.06
Okhla,2026-11-01 05:00,PM2.5,63.5
Okhla,2026-11-01 05:00,PM10,107.3
Okhla,2026-11-01 05:00,NO2,42.1
Okhla,2026-11-01 05:00,CO,1.10
Okhla,2026-11-01 06:00,PM2.5,64.2
Okhla,2026-11-01 06:00,PM10,97.1
Okhla,2026-11-01 06:00,NO2,39.8
Okhla,2026-11-01 06:00,CO,1.03
Okhla,2026-11-01 07:00,PM2.5,58.6
Okhla,2026-11-01 07:00,PM10,92.7
Okhla,2026-11-01 07:00,NO2,37.2
Okhla,2026-11-01 07:00,CO,0.92
Okhla,2026-11-01 08:00,PM2.5,57.4
Okhla,2026-11-01 08:00,PM10,93.3
Okhla,2026-11-01 08:00,NO2,35.2
Okhla,2026-11-01 08:00,CO,0.88
Okhla,2026-11-01 09:00,PM2.5,53.5
Okhla,2026-11-01 09:00,PM10,84.8
Okhla,2026-11-01 09:00,NO2,34.0
Okhla,2026-11-01 09:00,CO,0.87
Okhla,2026-11-01 10:00,PM2.5,48.2
Okhla,2026-11-01 10:00,PM10,78.1
Okhla,2026-11-01 10:00,NO2,30.9
Okhla,2026-11-01 10:00,CO,0.78
Okhla,2026-11-01 11:00,PM2.5,43.7
Okhla,2026-11-01 11:00,PM10,72.6
Okhla,2026-11-01 11:00,NO2,29.7
Okhla,2026-11-01 11:00,CO,0.71
Okhla,2026-11-01 12:00,PM2.5,41.1
Okhla,2026-11-01 12:00,PM10,71.4
Okhla,2026-11-01 12:00,NO2,26.8
Okhla,2026-11-01 12:00,CO,0.71
Okhla,2026-11-01 15:00,PM2.5,41.1
Okhla,2026-11-01 15:00,PM10,70.0
Okhla,2026-11-01 15:00,NO2,26.1
Okhla,2026-11-01 15:00,CO,0.69
Okhla,2026-11-01 16:00,PM2.5,44.8
Okhla,2026-11-01 16:00,PM10,67.7
Okhla,2026-11-01 16:00,NO2,26.2
Okhla,2026-11-01 16:00,CO,0.69
Okhla,2026-11-01 17:00,PM2.5,46.5
Okhla,2026-11-01 17:00,PM10,74.9
Okhla,2026-11-01 17:00,NO2,28.1
Okhla,2026-11-01 17:00,CO,0.73
Okhla,2026-11-01 18:00,PM2.5,46.6
Okhla,2026-11-01 18:00,PM10,78.4
Okhla,2026-11-01 18:00,NO2,29.2
Okhla,2026-11-01 18:00,CO,0.80
Okhla,2026-11-01 19:00,PM2.5,53.5
Okhla,2026-11-01 19:00,PM10,88.0
Okhla,2026-11-01 19:00,NO2,33.5
Okhla,2026-11-01 19:00,CO,0.88
Okhla,2026-11-01 20:00,PM2.5,52.4
Okhla,2026-11-01 20:00,PM10,88.1
Okhla,2026-11-01 20:00,NO2,36.6
Okhla,2026-11-01 20:00,CO,0.92
Okhla,2026-11-01 21:00,PM2.5,58.0
Okhla,2026-11-01 21:00,PM10,100.1
Okhla,2026-11-01 21:00,NO2,37.7
Okhla,2026-11-01 21:00,CO,0.99
Okhla,2026-11-01 22:00,PM2.5,60.6
Okhla,2026-11-01 22:00,PM10,98.1
Okhla,2026-11-01 22:00,NO2,39.2
Okhla,2026-11-01 22:00,CO,0.98
Okhla,2026-11-01 23:00,PM2.5,64.0
Okhla,2026-11-01 23:00,PM10,110.8
Okhla,2026-11-01 23:00,NO2,40.5
Okhla,2026-11-01 23:00,CO,1.01
Okhla,2026-11-02 00:00,PM2.5,174.2
Okhla,2026-11-02 00:00,PM10,335.2
Okhla,2026-11-02 00:00,NO2,77.6
Okhla,2026-11-02 00:00,CO,2.28
Okhla,2026-11-02 01:00,PM2.5,182.3
Okhla,2026-11-02 01:00,PM10,339.6
Okhla,2026-11-02 01:00,NO2,80.7
Okhla,2026-11-02 01:00,CO,2.34
Okhla,2026-11-02 02:00,PM2.5,182.0
Okhla,2026-11-02 02:00,PM10,340.6
Okhla,2026-11-02 02:00,NO2,74.1
Okhla,2026-11-02 02:00,CO,2.30
Okhla,2026-11-02 03:00,PM2.5,189.5
Okhla,2026-11-02 03:00,PM10,341.4
Okhla,2026-11-02 03:00,NO2,73.4
Okhla,2026-11-02 03:00,CO,2.36
Okhla,2026-11-02 04:00,PM2.5,177.9
Okhla,2026-11-02 04:00,PM10,364.0
Okhla,2026-11-02 04:00,NO2,72.6
Okhla,2026-11-02 04:00,CO,NA
Okhla,2026-11-02 05:00,PM2.5,181.3
Okhla,2026-11-02 05:00,PM10,332.3
Okhla,2026-11-02 05:00,NO2,76.5
Okhla,2026-11-02 05:00,CO,2.23
Okhla,2026-11-02 06:00,PM2.5,164.4
Okhla,2026-11-02 06:00,PM10,317.8
Okhla,2026-11-02 06:00,NO2,66.5
Okhla,2026-11-02 06:00,CO,2.12
Okhla,2026-11-02 07:00,PM2.5,155.7
Okhla,2026-11-02 07:00,PM10,315.3
Okhla,2026-11-02 07:00,NO2,68.2
Okhla,2026-11-02 07:00,CO,2.02
Okhla,2026-11-02 08:00,PM2.5,143.0
Okhla,2026-11-02 08:00,PM10,278.0
Okhla,2026-11-02 08:00,NO2,60.4
Okhla,2026-11-02 08:00,CO,1.84
Okhla,2026-11-02 09:00,PM2.5,136.5
Okhla,2026-11-02 09:00,PM10,276.4
Okhla,2026-11-02 09:00,NO2,-999
Okhla,2026-11-02 09:00,CO,1.70
Okhla,2026-11-02 10:00,PM2.5,136.9
Okhla,2026-11-02 10:00,PM10,251.0
Okhla,2026-11-02 10:00,NO2,56.9
Okhla,2026-11-02 10:00,CO,1.65
Okhla,2026-11-02 11:00,PM2.5,128.4
Okhla,2026-11-02 11:00,PM10,238.2
Okhla,2026-11-02 11:00,NO2,52.5
Okhla,2026-11-02 11:00,CO,1.60
Okhla,2026-11-02 12:00,PM2.5,117.5
Okhla,2026-11-02 12:00,PM10,214.2
Okhla,2026-11-02 12:00,NO2,47.2
Okhla,2026-11-02 12:00,CO,1.54
Okhla,2026-11-02 13:00,PM2.5,118.3
Okhla,2026-11-02 13:00,PM10,225.4
Okhla,2026-11-02 13:00,NO2,46.3
Okhla,2026-11-02 13:00,CO,1.46
Okhla,2026-11-02 14:00,PM2.5,115.9
Okhla,2026-11-02 14:00,PM10,216.8
Okhla,2026-11-02 14:00,NO2,48.0
Okhla,2026-11-02 14:00,CO,1.43
Okhla,2026-11-02 15:00,PM2.5,115.5
Okhla,2026-11-02 15:00,PM10,220.2
Okhla,2026-11-02 15:00,NO2,45.9
Okhla,2026-11-02 15:00,CO,1.50
Okhla,2026-11-02 16:00,PM2.5,122.9
Okhla,2026-11-02 16:00,PM10,213.8
Okhla,2026-11-02 16:00,NO2,50.9
Okhla,2026-11-02 16:00,CO,1.56
Okhla,2026-11-02 17:00,PM2.5,125.6
Okhla,2026-11-02 17:00,PM10,223.9
Okhla,2026-11-02 17:00,NO2,53.1
Okhla,2026-11-02 17:00,CO,1.51
Okhla,2026-11-02 18:00,PM2.5,137.4
Okhla,2026-11-02 18:00,PM10,253.5
Okhla,2026-11-02 18:00,NO2,51.9
Okhla,2026-11-02 18:00,CO,1.61
Okhla,2026-11-02 19:00,PM2.5,142.2
Okhla,2026-11-02 19:00,PM10,268.4
Okhla,2026-11-02 19:00,NO2,59.4
Okhla,2026-11-02 19:00,CO,1.85
Okhla,2026-11-02 20:00,PM2.5,145.8
Okhla,2026-11-02 20:00,PM10,270.8
Okhla,2026-11-02 20:00,NO2,64.6
Okhla,2026-11-02 20:00,CO,1.81
Okhla,2026-11-02 21:00,PM2.5,165.7
Okhla,2026-11-02 21:00,PM10,291.8
Okhla,2026-11-02 21:00,NO2,68.1
Okhla,2026-11-02 21:00,CO,2.08
Okhla,2026-11-02 22:00,PM2.5,175.1
Okhla,2026-11-02 22:00,PM10,322.2
Okhla,2026-11-02 22:00,NO2,72.4
Okhla,2026-11-02 22:00,CO,2.07
Okhla,2026-11-02 23:00,PM2.5,179.5
Okhla,2026-11-02 23:00,PM10,329.7
Okhla,2026-11-02 23:00,NO2,75.8
Okhla,2026-11-02 23:00,CO,2.30
Okhla,2026-11-03 00:00,PM2.5,400.3
Okhla,2026-11-03 00:00,PM10,412.0
Okhla,2026-11-03 00:00,NO2,81.1
Okhla,2026-11-03 00:00,CO,2.78
Okhla,2026-11-03 01:00,PM2.5,413.6
Okhla,2026-11-03 01:00,PM10,412.0
Okhla,2026-11-03 01:00,NO2,90.1
Okhla,2026-11-03 01:00,CO,3.01
Okhla,2026-11-03 02:00,PM2.5,397.6
Okhla,2026-11-03 02:00,PM10,412.0
Okhla,2026-11-03 02:00,NO2,89.8
Okhla,2026-11-03 02:00,CO,3.01
Okhla,2026-11-03 03:00,PM2.5,389.6
Okhla,2026-11-03 03:00,PM10,412.0
Okhla,2026-11-03 03:00,NO2,89.8
Okhla,2026-11-03 03:00,CO,2.86
Okhla,2026-11-03 04:00,PM2.5,403.2
Okhla,2026-11-03 04:00,PM10,412.0
Okhla,2026-11-03 04:00,NO2,87.6
Okhla,2026-11-03 04:00,CO,2.86
Okhla,2026-11-03 05:00,PM2.5,378.0
Okhla,2026-11-03 05:00,PM10,412.0
Okhla,2026-11-03 05:00,NO2,86.2
Okhla,2026-11-03 05:00,CO,2.71
Okhla,2026-11-03 06:00,PM2.5,356.9
Okhla,2026-11-03 06:00,PM10,412.0
Okhla,2026-11-03 06:00,NO2,81.8
Okhla,2026-11-03 06:00,CO,2.70
Okhla,2026-11-03 07:00,PM2.5,349.0
Okhla,2026-11-03 07:00,PM10,412.0
Okhla,2026-11-03 07:00,NO2,76.6
Okhla,2026-11-03 07:00,CO,2.44
Okhla,2026-11-03 08:00,PM2.5,342.6
Okhla,2026-11-03 08:00,PM10,412.0
Okhla,2026-11-03 08:00,NO2,68.6
Okhla,2026-11-03 08:00,CO,2.48
Okhla,2026-11-03 09:00,PM2.5,306.3
Okhla,2026-11-03 09:00,PM10,412.0
Okhla,2026-11-03 09:00,NO2,63.3
Okhla,2026-11-03 09:00,CO,2.33
Okhla,2026-11-03 10:00,PM2.5,279.4
Okhla,2026-11-03 10:00,PM10,412.0
Okhla,2026-11-03 10:00,NO2,61.2
Okhla,2026-11-03 10:00,CO,2.07
Okhla,2026-11-03 11:00,PM10,412.0
Okhla,2026-11-03 11:00,NO2,58.8
Okhla,2026-11-03 11:00,CO,1.88
Okhla,2026-11-03 12:00,PM10,412.0
Okhla,2026-11-03 12:00,NO2,54.8
Okhla,2026-11-03 12:00,CO,1.92
Okhla,2026-11-03 13:00,PM10,412.0
Okhla,2026-11-03 13:00,NO2,51.7
Okhla,2026-11-03 13:00,CO,1.88
Okhla,2026-11-03 14:00,PM10,412.0
Okhla,2026-11-03 14:00,NO2,55.1
Okhla,2026-11-03 14:00,CO,1.82
Okhla,2026-11-03 15:00,PM10,412.0
Okhla,2026-11-03 15:00,NO2,52.1
Okhla,2026-11-03 15:00,CO,1.90
Okhla,2026-11-03 16:00,PM10,412.0
Okhla,2026-11-03 16:00,NO2,53.8
Okhla,2026-11-03 16:00,CO,1.95
Okhla,2026-11-03 17:00,PM10,412.0
Okhla,2026-11-03 17:00,NO2,57.3
Okhla,2026-11-03 17:00,CO,1.90
Okhla,2026-11-03 18:00,PM10,412.0
Okhla,2026-11-03 18:00,NO2,62.2
Okhla,2026-11-03 18:00,CO,2.02
Okhla,2026-11-03 19:00,PM10,412.0
Okhla,2026-11-03 19:00,NO2,67.5
Okhla,2026-11-03 19:00,CO,2.17
Okhla,2026-11-03 20:00,PM10,412.0
Okhla,2026-11-03 20:00,NO2,70.5
Okhla,2026-11-03 20:00,CO,2.36
Okhla,2026-11-03 21:00,PM10,412.0
Okhla,2026-11-03 21:00,NO2,73.8
Okhla,2026-11-03 21:00,CO,2.67
Okhla,2026-11-03 22:00,PM10,412.0
Okhla,2026-11-03 22:00,NO2,77.4
Okhla,2026-11-03 22:00,CO,2.65
Okhla,2026-11-03 23:00,PM10,412.0
Okhla,2026-11-03 23:00,NO2,86.1
Okhla,2026-11-03 23:00,CO,2.92
