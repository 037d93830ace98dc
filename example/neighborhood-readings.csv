monitor,time,pollutant,value
Market,2026-11-01 00:00,PM2.5,77.3
Market,2026-11-01 00:00,PM10,132.1
Market,2026-11-01 00:00,NO2,50.4
Market,2026-11-01 01:00,PM2.5,75.3
Market,2026-11-01 01:00,PM10,130.5
Market,2026-11-01 01:00,NO2,50.5
Market,2026-11-01 02:00,PM2.5,94.5
Market,2026-11-01 02:00,PM10,163.5
Market,2026-11-01 02:00,NO2,56.1
Market,2026-11-01 03:00,PM2.5,77.0
Market,2026-11-01 03:00,PM10,151.7
Market,2026-11-01 03:00,NO2,48.5
Market,2026-11-01 04:00,PM2.5,75.8
Market,2026-11-01 04:00,PM10,132.3
Market,2026-11-01 04:00,NO2,47.5
Market,2026-11-01 05:00,PM2.5,94.8
Market,2026-11-01 05:00,PM10,164.8
Market,2026-11-01 05:00,NO2,56.8
Market,2026-11-01 06:00,PM2.5,91.6
Market,2026-11-01 06:00,PM10,136.2
Market,2026-11-01 06:00,NO2,49.0
Market,2026-11-01 07:00,PM2.5,87.2
Market,2026-11-01 07:00,PM10,160.4
Market,2026-11-01 07:00,NO2,57.5
Market,2026-11-01 08:00,PM2.5,93.6
Market,2026-11-01 08:00,PM10,131.4
Market,2026-11-01 08:00,NO2,53.7
Market,2026-11-01 09:00,PM2.5,88.3
Market,2026-11-01 09:00,PM10,150.3
Market,2026-11-01 09:00,NO2,47.0
Market,2026-11-01 10:00,PM2.5,83.3
Market,2026-11-01 10:00,PM10,131.5
Market,2026-11-01 10:00,NO2,58.8
Market,2026-11-01 11:00,PM2.5,93.2
Market,2026-11-01 11:00,PM10,152.1
Market,2026-11-01 11:00,NO2,48.9
Market,2026-11-01 12:00,PM2.5,94.3
Market,2026-11-01 12:00,PM10,153.3
Market,2026-11-01 12:00,NO2,58.0
Market,2026-11-01 13:00,PM2.5,92.8
Market,2026-11-01 13:00,PM10,150.4
Market,2026-11-01 13:00,NO2,50.7
Market,2026-11-01 14:00,PM2.5,86.5
Market,2026-11-01 14:00,PM10,146.9
Market,2026-11-01 14:00,NO2,46.7
Market,2026-11-01 15:00,PM2.5,79.1
Market,2026-11-01 15:00,PM10,164.1
Market,2026-11-01 15:00,NO2,44.9
Market,2026-11-01 16:00,PM2.5,72.6
Market,2026-11-01 16:00,PM10,155.7
Market,2026-11-01 16:00,NO2,48.6
Market,2026-11-01 17:00,PM2.5,84.9
Market,2026-11-01 17:00,PM10,148.7
Market,2026-11-01 17:00,NO2,49.5
Market,2026-11-01 18:00,PM2.5,96.5
Market,2026-11-01 18:00,PM10,136.3
Market,2026-11-01 18:00,NO2,50.6
Market,2026-11-01 19:00,PM2.5,76.5
Market,2026-11-01 19:00,PM10,156.0
Market,2026-11-01 19:00,NO2,48.5
Market,2026-11-01 20:00,PM2.5,80.4
Market,2026-11-01 20:00,PM10,161.1
Market,2026-11-01 20:00,NO2,49.2
Market,2026-11-01 21:00,PM2.5,85.5
Market,2026-11-01 21:00,PM10,168.2
Market,2026-11-01 21:00,NO2,45.8
Market,2026-11-01 22:00,PM2.5,73.0
Market,2026-11-01 22:00,PM10,137.8
Market,2026-11-01 22:00,NO2,56.1
Market,2026-11-01 23:00,PM2.5,86.9
Market,2026-11-01 23:00,PM10,138.2
Market,2026-11-01 23:00,NO2,49.4
Park,2026-11-01 00:00,PM2.5,19.9
Park,2026-11-01 00:00,PM10,43.5
Park,2026-11-01 00:00,NO2,15.5
Park,2026-11-01 01:00,PM2.5,23.3
Park,2026-11-01 01:00,PM10,49.2
Park,2026-11-01 01:00,NO2,20.5
Park,2026-11-01 02:00,PM2.5,23.6
Park,2026-11-01 02:00,PM10,50.1
Park,2026-11-01 02:00,NO2,15.4
Park,2026-11-01 03:00,PM2.5,20.6
Park,2026-11-01 03:00,PM10,50.2
Park,2026-11-01 03:00,NO2,19.5
Park,2026-11-01 04:00,PM2.5,21.4
Park,2026-11-01 04:00,PM10,49.9
Park,2026-11-01 04:00,NO2,18.7
Park,2026-11-01 05:00,PM2.5,24.1
Park,2026-11-01 05:00,PM10,41.3
Park,2026-11-01 05:00,NO2,16.3
Park,2026-11-01 06:00,PM2.5,21.6
Park,2026-11-01 06:00,PM10,39.2
Park,2026-11-01 06:00,NO2,17.4
Park,2026-11-01 07:00,PM2.5,25.0
Park,2026-11-01 07:00,PM10,41.8
Park,2026-11-01 07:00,NO2,15.4
Park,2026-11-01 08:00,PM2.5,19.0
Park,2026-11-01 08:00,PM10,39.6
Park,2026-11-01 08:00,NO2,19.5
Park,2026-11-01 09:00,PM2.5,21.1
Park,2026-11-01 09:00,PM10,41.2
Park,2026-11-01 09:00,NO2,15.8
Park,2026-11-01 10:00,PM2.5,25.2
Park,2026-11-01 10:00,PM10,43.0
Park,2026-11-01 10:00,NO2,16.4
Park,2026-11-01 11:00,PM2.5,19.1
Park,2026-11-01 11:00,PM10,38.1
Park,2026-11-01 11:00,NO2,16.2
Park,2026-11-01 12:00,PM2.5,23.2
Park,2026-11-01 12:00,PM10,39.4
Park,2026-11-01 12:00,NO2,15.5
Park,2026-11-01 13:00,PM2.5,21.9
Park,2026-11-01 13:00,PM10,40.7
Park,2026-11-01 13:00,NO2,20.7
Park,2026-11-01 14:00,PM2.5,19.5
Park,2026-11-01 14:00,PM10,44.4
Park,2026-11-01 14:00,NO2,19.5
Park,2026-11-01 15:00,PM2.5,21.4
Park,2026-11-01 15:00,PM10,50.4
Park,2026-11-01 15:00,NO2,17.9
Park,2026-11-01 16:00,PM2.5,20.3
Park,2026-11-01 16:00,PM10,42.8
Park,2026-11-01 16:00,NO2,15.5
Park,2026-11-01 17:00,PM2.5,21.5
Park,2026-11-01 17:00,PM10,40.7
Park,2026-11-01 17:00,NO2,20.1
Park,2026-11-01 18:00,PM2.5,24.2
Park,2026-11-01 18:00,PM10,44.0
Park,2026-11-01 18:00,NO2,15.5
Park,2026-11-01 19:00,PM2.5,20.4
Park,2026-11-01 19:00,PM10,40.6
Park,2026-11-01 19:00,NO2,16.4
Park,2026-11-01 20:00,PM2.5,20.2
Park,2026-11-01 20:00,PM10,48.9
Park,2026-11-01 20:00,NO2,16.1
Park,2026-11-01 21:00,PM2.5,19.0
Park,2026-11-01 21:00,PM10,49.7
Park,2026-11-01 21:00,NO2,18.4
Park,2026-11-01 22:00,PM2.5,25.2
Park,2026-11-01 22:00,PM10,42.7
Park,2026-11-01 22:00,NO2,20.2
Park,2026-11-01 23:00,PM2.5,23.0
Park,2026-11-01 23:00,PM10,47.8
Park,2026-11-01 23:00,NO2,19.3
Park,2026-11-02 00:00,PM2.5,24.0
Park,2026-11-02 00:00,PM10,40.4
Park,2026-11-02 00:00,NO2,18.3
Park,2026-11-02 01:00,PM2.5,26.7
Park,2026-11-02 01:00,PM10,51.5
Park,2026-11-02 01:00,NO2,22.5
Park,2026-11-02 02:00,PM2.5,22.8
Park,2026-11-02 02:00,PM10,48.2
Park,2026-11-02 02:00,NO2,21.8
Park,2026-11-02 03:00,PM2.5,25.0
Park,2026-11-02 03:00,PM10,50.3
Park,2026-11-02 03:00,NO2,20.2
Park,2026-11-02 04:00,PM2.5,25.1
Park,2026-11-02 04:00,PM10,48.6
Park,2026-11-02 04:00,NO2,18.6
Park,2026-11-02 05:00,PM2.5,27.0
Park,2026-11-02 05:00,PM10,52.3
Park,2026-11-02 05:00,NO2,17.4
Park,2026-11-02 06:00,PM2.5,27.4
Park,2026-11-02 06:00,PM10,52.4
Park,2026-11-02 06:00,NO2,21.0
Park,2026-11-02 07:00,PM2.5,20.7
Park,2026-11-02 07:00,PM10,51.5
Park,2026-11-02 07:00,NO2,17.8
Park,2026-11-02 08:00,PM2.5,27.4
Park,2026-11-02 08:00,PM10,48.3
Park,2026-11-02 08:00,NO2,17.4
Park,2026-11-02 09:00,PM2.5,21.6
Park,2026-11-02 09:00,PM10,47.9
Park,2026-11-02 09:00,NO2,20.4
Park,2026-11-02 10:00,PM2.5,25.8
Park,2026-11-02 10:00,PM10,51.9
Park,2026-11-02 10:00,NO2,18.3
Park,2026-11-02 11:00,PM2.5,20.4
Park,2026-11-02 11:00,PM10,51.8
Park,2026-11-02 11:00,NO2,17.1
Park,2026-11-02 12:00,PM2.5,26.7
Park,2026-11-02 12:00,PM10,40.7
Park,2026-11-02 12:00,NO2,21.9
Park,2026-11-02 13:00,PM2.5,26.0
Park,2026-11-02 13:00,PM10,51.2
Park,2026-11-02 13:00,NO2,20.3
Park,2026-11-02 14:00,PM2.5,26.7
Park,2026-11-02 14:00,PM10,41.9
Park,2026-11-02 14:00,NO2,21.0
Park,2026-11-02 15:00,PM2.5,22.8
Park,2026-11-02 15:00,PM10,51.4
Park,2026-11-02 15:00,NO2,21.6
Park,2026-11-02 16:00,PM2.5,23.8
Park,2026-11-02 16:00,PM10,46.4
Park,2026-11-02 16:00,NO2,17.2
Park,2026-11-02 17:00,PM2.5,20.6
Park,2026-11-02 17:00,PM10,47.3
Park,2026-11-02 17:00,NO2,19.9
Park,2026-11-02 18:00,PM2.5,26.6
Park,2026-11-02 18:00,PM10,47.5
Park,2026-11-02 18:00,NO2,17.8
Park,2026-11-02 19:00,PM2.5,23.0
Park,2026-11-02 19:00,PM10,49.7
Park,2026-11-02 19:00,NO2,20.1
Park,2026-11-02 20:00,PM2.5,20.5
Park,2026-11-02 20:00,PM10,50.7
Park,2026-11-02 20:00,NO2,22.0
Park,2026-11-02 21:00,PM2.5,21.0
Park,2026-11-02 21:00,PM10,46.6
Park,2026-11-02 21:00,NO2,19.3
Park,2026-11-02 22:00,PM2.5,26.1
Park,2026-11-02 22:00,PM10,43.4
Park,2026-11-02 22:00,NO2,18.4
Park,2026-11-02 23:00,PM2.5,23.9
Park,2026-11-02 23:00,PM10,52.4
Park,2026-11-02 23:00,NO2,17.6
